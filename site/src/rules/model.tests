// A plain model of a round, which shares no code with the judge, and a way to generate rounds.
import ./harmony { Harmony }
import ./round { Fault, Round }
import ./scale { Pitch }
import ./setting { Beats, Setting }

pub type Seat = Int where 1 <= it <= 23

pub data AnySetting { beats: Beats, first_seat: Seat, seats: List<Seat>, harmony: Harmony }

pub fn AnySetting.setting(self) -> Setting {
  var delays: List<Int> = [0, 1 + @first_seat % (@beats - 1)]
  for seat in @seats {
    if delays.size < 6 and not delays.has(seat % @beats) { delays.push(seat % @beats) }
  }

  Setting { beats: @beats, delays: delays.sorted(), harmony: @harmony }
}

// The notes are repeated until they fill the loop.
pub fn AnySetting.round(self, notes: [Pitch?]) -> Round {
  melody =
    List.filled_by(@beats, beat => if notes.is_empty() { none } else { notes[beat % notes.size] })
  Round { setting: @setting(), notes: melody }
}

// Six singers at uneven seats, with a melody in which every two of them clash somewhere.
pub fn crowded_scribble() -> Round {
  setting = Setting { beats: 13, delays: [0, 1, 3, 7, 8, 11], harmony: Harmony { scale: :minor } }
  Round { setting, notes: [0, 1, 5, 2, none, 3, 7, 6, 4, 2, 1, 3, 6] }
}

const names_by_semitones: List<Text> = [
  "unison", "second", "second", "third", "third", "fourth", "tritone", "fifth", "sixth", "sixth",
  "seventh", "seventh", "octave",
]

// A note as one singer sings it, with the place in the melody that it was read from.
pub data SungNote { singer: Int, place: Int, pitch: Pitch }

// Two notes that clash on a beat, or that one singer leaps between after it.
pub data SourMoment { beat: Int, is_leap: Bool, interval: Text, from: SungNote, to: SungNote }

// Writes out each singer's part, with silence before it, and lists what's wrong in the second lap.
pub fn sour_moments(round: Round) -> List<SourMoment> {
  (beats, harmony) = (round.setting.beats, round.setting.harmony)
  parts = List.filled_by(round.setting.delays.size, singer => part_of(round, singer))

  var moments = List<SourMoment>()
  for beat in 0..beats {
    for singer, part in parts {
      from = part[beats + beat] else continue
      for other in parts[singer + 1..] {
        to = other[beats + beat] else continue
        interval = name_of(harmony, from.pitch, to.pitch)
        if harmony.clashes.any(clash => clash.name == interval) {
          moments.push(SourMoment { beat, is_leap: false, interval, from, to })
        }
      }

      to = part[beats + beat + 1] else continue
      interval = name_of(harmony, from.pitch, to.pitch)
      if (from.pitch - to.pitch).abs() > harmony.widest_leap or interval == "tritone" {
        moments.push(SourMoment { beat, is_leap: true, interval, from, to })
      }
    }
  }

  moments
}

fn part_of(round: Round, singer: Int) -> List<SungNote?> {
  silence: SungNote? = none
  lap = List.filled_by(round.notes.size, place => {
    round.notes[place].map(pitch => SungNote { singer, place, pitch })
  })

  List.filled(round.setting.delays[singer], silence) + lap + lap + lap
}

// The two places at fault. A leap has a direction, but a clash is the same whoever sings which.
pub fn SourMoment.places(self) -> List<Int> {
  places: List<Int> = [@from.place, @to.place]
  if @is_leap { places } else { places.sorted() }
}

// The same moment, in the judge's words.
pub fn SourMoment.fault(self) -> Fault {
  Fault {
    beat: @beat,
    singer: @from.singer,
    kind: if @is_leap { :leap } else { :clash(@to.singer) },
  }
}

pub fn sounds_right(round: Round) -> Bool {
  not round.notes.has(none) and sour_moments(round).is_empty()
}

fn name_of(harmony: Harmony, a: Pitch, b: Pitch) -> Text {
  names_by_semitones[(harmony.scale.semitones(a) - harmony.scale.semitones(b)).abs()]
}
