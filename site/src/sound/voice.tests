import ../rules/scale { Scale, pitches }

// A consonant and then so many seconds of its note, looped as the speakers loop it.
fn sing_for(tone: Tone, seconds: F64) -> List<F32> {
  (sound, size) = (sing(tone), ((lead_in + seconds) * sample_rate).to_int_clamped())
  var samples = copy sound.samples
  while samples.size < size { samples.extend(sound.samples[sound.loop_start..]) }
  samples[..size]
}

// How much of one frequency there is in a sound.
fn strength_at(samples: [F32], frequency: F64) -> F64 {
  var real = 0.0, imaginary = 0.0
  for index, sample in samples {
    angle = tau * frequency * F64(index) / sample_rate
    real += F64(sample) * angle.cos()
    imaginary += F64(sample) * angle.sin()
  }

  real.hypot(imaginary)
}

test "every guest sings the A above middle C at 440 hertz" {
  samples = sing_for(Tone { guest: Guest.all[each(0..6)], syllable: :la, semitones: 9 }, 0.5)
  for wrong in [220.0, 415.3, 433.0, 447.0, 466.2] {
    expect strength_at(samples, 440.0) > 2.0 * strength_at(samples, wrong)
  }
}

// A piano's white keys in hertz, from the G below middle C. They're all that the four scales use.
const piano: List<F64> = [
  196.0, 220.0, 246.94, 261.63, 293.66, 329.63, 349.23, 392.0, 440.0, 493.88, 523.25, 587.33,
]

test "every guest sings every note of every scale at a piano's pitch" {
  (scale, first_key) =
    each((Scale.mixolydian, 0), (Scale.minor, 1), (Scale.major, 3), (Scale.dorian, 4))
  guest = Guest.all[each(0..6)]
  for pitch in pitches {
    tone = Tone { guest, syllable: scale.syllable(pitch), semitones: scale.semitones(pitch) }
    (samples, hertz) = (sing_for(tone, 0.5), piano[first_key + pitch])
    strength = strength_at(samples, hertz)

    // It isn't a harmonic of some lower note, or even a third of a semitone flat or sharp.
    for wrong in [1.0 / 3.0, 0.5, 0.984, 1.016] {
      expect strength > 2.0 * strength_at(samples, wrong * hertz)
    }
  }
}

fn level_between(samples: [F32], from: F64, to: F64) -> F64 {
  part = samples[(from * sample_rate).to_int_clamped()..(to * sample_rate).to_int_clamped()]
  (part.sum(sample => F64(sample) * F64(sample)) / F64(part.size)).sqrt()
}

test "at any tempo, every guest's vowel opens on the beat and is held until the next" {
  seconds = each(1.0 / 3.0, 1.0, 4.0)
  samples = sing_for(Tone { guest: Guest.all[each(0..6)], syllable: :do, semitones: 0 }, seconds)

  held = level_between(samples, lead_in + seconds - 0.16, lead_in + seconds - 0.12)
  expect level_between(samples, lead_in - 0.04, lead_in - 0.02) < 0.25 * held
  expect level_between(samples, lead_in + 0.02, lead_in + 0.04) > 0.75 * held
}

test "fa has the open sound of ah, and ti has the bright one of ee" {
  fa = sing_for(Tone { guest: :cat, syllable: :fa, semitones: 0 }, 0.2)
  ti = sing_for(Tone { guest: :cat, syllable: :ti, semitones: 0 }, 0.2)
  expect strength_at(fa, 3.0 * middle_c) > 5.0 * strength_at(ti, 3.0 * middle_c)
  expect strength_at(ti, 9.0 * middle_c) > 2.0 * strength_at(fa, 9.0 * middle_c)
}

test "every note is audible, starts without a click, and leaves room for the other voices" {
  scale = Scale.all[each(0..4)]
  for pitch in pitches {
    var peaks: F32 = 0.0
    for guest in Guest.all {
      samples = sing_for(
        Tone { guest, syllable: scale.syllable(pitch), semitones: scale.semitones(pitch) },
        0.3,
      )
      peak = samples.map(sample => sample.abs()).max() else panic("there's no sound")
      expect peak > 0.05 and samples[0].abs() < 0.001
      peaks += peak
    }

    expect peaks < 1.0
  }
}

// How sharply a sound bends at one sample. A click is a sharp bend.
fn bend_at(samples: [F32], index: Int) -> F32 {
  samples[index - 1] - 2.0 * samples[index] + samples[index + 1]
}

test "every note comes round to the start of its loop just as it first arrived there" {
  (scale, guest) = (Scale.all[each(0..4)], Guest.all[each(0..6)])
  for pitch in pitches {
    tone = Tone { guest, syllable: scale.syllable(pitch), semitones: scale.semitones(pitch) }
    (sound, samples) = (sing(tone), sing_for(tone, 0.7))
    expect (bend_at(samples, sound.samples.size) - bend_at(samples, sound.loop_start)).abs() < 1e-5
  }
}
