// A plain model of a round, which shares no code with the judge, and a way to generate rounds.
import ./harmony { Harmony }
import ./round { Round }
import ./scale { Pitch }
import ./setting { Beats, Setting }

pub type Seat = Int where 1 <= it <= 23

pub data AnySetting { beats: Beats, first_seat: Seat, seats: List<Seat>, harmony: Harmony }

pub fn AnySetting.setting(self) -> Setting {
  var delays: List<Int> = [0, 1 + @first_seat % (@beats - 1)]
  for seat in @seats {
    if delays.size < 6 and not delays.has(seat % @beats) { delays.push(seat % @beats) }
  }

  Setting { beats: @beats, delays: delays.sorted(), harmony: @harmony }
}

// The notes are repeated until they fill the loop.
pub fn AnySetting.round(self, notes: [Pitch?]) -> Round {
  melody =
    List.filled_by(@beats, beat => if notes.is_empty() { none } else { notes[beat % notes.size] })
  Round { setting: @setting(), notes: melody }
}

const names_by_semitones: List<Text> = [
  "unison", "second", "second", "third", "third", "fourth", "tritone", "fifth", "sixth", "sixth",
  "seventh", "seventh", "octave",
]

// Writes out each singer's part, with silence before it, and counts what's wrong in the second lap.
pub fn count_sour_moments(round: Round) -> Int {
  (beats, harmony) = (round.setting.beats, round.setting.harmony)
  silence: Pitch? = none
  parts = round.setting.delays.map(
    delay => List.filled(delay, silence) + round.notes + round.notes + round.notes
  )

  var count = 0
  for time in beats..2 * beats {
    for singer, part in parts {
      note = part[time] else continue
      for other in parts[..singer] {
        name = name_of(harmony, note, other[time] else continue)
        if harmony.clashes.any(clash => clash.name == name) { count += 1 }
      }

      next = part[time + 1] else continue
      if (note - next).abs() > harmony.widest_leap or name_of(harmony, note, next) == "tritone" {
        count += 1
      }
    }
  }

  count
}

pub fn sounds_right(round: Round) -> Bool {
  not round.notes.has(none) and count_sour_moments(round) == 0
}

fn name_of(harmony: Harmony, a: Pitch, b: Pitch) -> Text {
  names_by_semitones[(harmony.scale.semitones(a) - harmony.scale.semitones(b)).abs()]
}
