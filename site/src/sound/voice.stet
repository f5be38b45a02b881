// A singing voice. It adds up a note's harmonics, each as loud as the shape of the mouth makes it.
import math { tau }
import random
import ../rules/guests { Guest }
import ../rules/scale { Syllable }

pub const sample_rate = 24_000.0

// A singer starts the consonant this many seconds early, so that the vowel lands on the beat.
pub const lead_in = 0.06

// By this many seconds the vowel is open and the vibrato has grown, and the sound just repeats.
const settling_time = 0.4

const middle_c = 261.63
const highest_harmonic = 4200.0
const samples_in_a_block = 32

// This is low enough that six voices together can't overload the speakers.
const loudness = 0.085

// `semitones` counts from middle C.
pub data Tone { guest: Guest, syllable: Syllable, semitones: Int }

// A mouth's three lowest resonances, in hertz.
type Mouth = [F64; 3]

// `hiss` is how much breath the consonant has, and `hum` is how much of the note sounds through it.
data Diction { consonant: Mouth, vowel: Mouth, hiss: F64 = 0.0, hum: F64 = 0.0 }

const ah: Mouth = [780.0, 1180.0, 2800.0]
const eh: Mouth = [480.0, 2000.0, 2750.0]
const ee: Mouth = [320.0, 2350.0, 3050.0]
const oh: Mouth = [470.0, 830.0, 2800.0]

table diction_of(syllable: Syllable) -> Diction {
  :do  => Diction { consonant: [250.0, 1700.0, 2700.0], vowel: oh, hum: 0.15 }
  :re  => Diction { consonant: [330.0, 1100.0, 1600.0], vowel: eh, hum: 0.6 }
  :mi  => Diction { consonant: [220.0, 500.0, 1100.0], vowel: ee, hum: 0.6 }
  :fa  => Diction { consonant: [400.0, 1000.0, 2400.0], vowel: ah, hiss: 0.05 }
  :sol => Diction { consonant: [350.0, 1400.0, 2700.0], vowel: oh, hiss: 0.14 }
  :la  => Diction { consonant: [320.0, 1300.0, 2900.0], vowel: ah, hum: 0.6 }
  :ti  => Diction { consonant: [300.0, 1900.0, 2800.0], vowel: ee, hiss: 0.1 }
}

// A small head has higher resonances. `softness` is how quickly the harmonics die away, and
// `vibrato` is in hertz.
data Throat { resonance: F64, softness: F64, vibrato: F64 }

table throat_of(guest: Guest) -> Throat {
  :cat    => Throat { resonance: 1.0, softness: 1.1, vibrato: 5.4 }
  :frog   => Throat { resonance: 0.9, softness: 0.9, vibrato: 4.7 }
  :fox    => Throat { resonance: 1.06, softness: 1.0, vibrato: 5.8 }
  :rabbit => Throat { resonance: 1.16, softness: 1.3, vibrato: 6.2 }
  :owl    => Throat { resonance: 0.96, softness: 1.8, vibrato: 5.1 }
  :bear   => Throat { resonance: 0.83, softness: 1.2, vibrato: 4.4 }
}

// The samples from `loop_start` on can be repeated for as long as the note lasts.
pub data Sound { samples: List<F32>, loop_start: Int }

// The sound of one syllable, up to the end of its first full wave of vibrato.
pub fn sing(tone: Tone) -> Sound {
  (diction, throat) = (diction_of(tone.syllable), throat_of(tone.guest))
  ideal = middle_c * (F64(tone.semitones) / 12.0).exp2()

  // The loop has a whole number of the note's cycles, and of samples, so it joins without a click.
  cycles = (ideal / throat.vibrato).round()
  loop_size = (cycles / ideal * sample_rate).round()
  vibrato = sample_rate / loop_size
  frequency = cycles * vibrato
  loop_start = (settling_time * sample_rate).round().to_int_clamped()

  var samples = List<F32>(), harmonics = List<F64>(), phase = 0.0
  var breath = random.new(Int(tone.guest)), last_puff = 0.0

  for index in 0..loop_start + loop_size.to_int_clamped() {
    time = F64(index) / sample_rate
    openness = ease(time, lead_in - 0.02, lead_in + 0.05)
    if index % samples_in_a_block == 0 and openness < 1.0 {
      harmonics = spectrum(frequency, diction, throat, openness)
    }

    phase += tau * frequency * waver(vibrato, time) / sample_rate
    swell = max(diction.hum * ease(time, 0.0, 0.04), ease(time, lead_in - 0.015, lead_in + 0.03))
    voiced = wave(harmonics, phase) * swell

    // The difference between one puff of noise and the next has only the high frequencies.
    puff = breath.float()
    hiss = (puff - replace(edit last_puff, puff)) * ease(time, 0.0, 0.03) * (1.0 - swell)
    samples.push(F32(loudness * (voiced + diction.hiss * hiss)))
  }

  Sound { samples, loop_start }
}

// The vibrato grows as a note is held.
fn waver(vibrato: F64, time: F64) -> F64 {
  1.0 + 0.008 * ease(time, 0.08, settling_time) * (tau * vibrato * time).sin()
}

// The strength of each harmonic. They always have the same power in all, so that no vowel shouts.
fn spectrum(frequency: F64, diction: Diction, throat: Throat, openness: F64) -> List<F64> {
  strengths = List.filled_by((highest_harmonic / frequency).to_int_clamped(1, 32), index => {
    number = F64(index + 1)
    var gain = if index == 0 { 0.35 } else { 0.01 }
    for formant, from in diction.consonant {
      center = throat.resonance * (from + (diction.vowel[formant] - from) * openness)
      width = 90.0 + 0.04 * center
      gain += 1.0 / (1.0 + ((number * frequency - center) / width).powi(2))
    }

    gain / number.pow(throat.softness)
  })

  total = strengths.sum(strength => strength * strength).sqrt()
  strengths.map(strength => strength / total)
}

// Each harmonic's sine follows from the two below it, which is much quicker than calling `sin`.
fn wave(harmonics: [F64], phase: F64) -> F64 {
  twice_cosine = 2.0 * phase.cos()
  var sum = 0.0, below = 0.0, sine = phase.sin()
  for strength in harmonics {
    sum += strength * sine
    (below, sine) = (sine, twice_cosine * sine - below)
  }

  sum
}

// Rises smoothly from 0 to 1 between two times.
fn ease(time: F64, from: F64, to: F64) -> F64 {
  part = ((time - from) / (to - from)).clamp(0.0, 1.0)
  part * part * (3.0 - 2.0 * part)
}
