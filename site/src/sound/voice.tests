import ../rules/scale { Scale, pitches }

// How much of one frequency there is in a sound.
fn strength_at(samples: [F32], frequency: F64) -> F64 {
  var real = 0.0, imaginary = 0.0
  for index, sample in samples {
    angle = tau * frequency * F64(index) / sample_rate
    real += F64(sample) * angle.cos()
    imaginary += F64(sample) * angle.sin()
  }

  real.hypot(imaginary)
}

test "every guest sings the A above middle C at 440 hertz" {
  samples = sing(Tone { guest: Guest.all[each(0..6)], syllable: :la, semitones: 9 }, 0.5)
  for wrong in [220.0, 415.3, 433.0, 447.0, 466.2] {
    expect strength_at(samples, 440.0) > 2.0 * strength_at(samples, wrong)
  }
}

test "fa has the open sound of ah, and ti has the bright one of ee" {
  fa = sing(Tone { guest: :cat, syllable: :fa, semitones: 0 }, 0.2)
  ti = sing(Tone { guest: :cat, syllable: :ti, semitones: 0 }, 0.2)
  expect strength_at(fa, 3.0 * middle_c) > 5.0 * strength_at(ti, 3.0 * middle_c)
  expect strength_at(ti, 9.0 * middle_c) > 2.0 * strength_at(fa, 9.0 * middle_c)
}

test "every note is audible, has no click at either end, and leaves room for the other voices" {
  scale = Scale.all[each(0..4)]
  for pitch in pitches {
    var peaks: F32 = 0.0
    for guest in Guest.all {
      samples = sing(
        Tone { guest, syllable: scale.syllable(pitch), semitones: scale.semitones(pitch) },
        0.3,
      )
      peak = samples.map(sample => sample.abs()).max() else panic("there's no sound")
      expect peak > 0.05 and samples[0].abs() < 0.001 and samples[samples.size - 1].abs() < 0.001
      peaks += peak
    }

    expect peaks < 1.0
  }
}
