// A plain model of a round, which shares no code with the judge, and a way to generate rounds.
import ./harmony { Harmony }
import ./melody { Melody, Sign }
import ./round { Fault, Round }
import ./scale { Pitch }
import ./setting { Beats, Setting }

pub type Seat = Int where 1 <= it <= 23

pub data AnySetting { beats: Beats, first_seat: Seat, seats: List<Seat>, harmony: Harmony }

pub fn AnySetting.setting(self) -> Setting {
  var delays: List<Int> = [0, 1 + @first_seat % (@beats - 1)]
  for seat in @seats {
    if delays.size < 6 and not delays.has(seat % @beats) { delays.push(seat % @beats) }
  }

  Setting { beats: @beats, delays: delays.sorted(), harmony: @harmony }
}

// A press of Hold or Rest, on some beat.
pub data Press { at: u8, is_hold: Bool }

pub fn Press.sign(self) -> Sign {
  if @is_hold { :hold } else { :rest }
}

// The notes are repeated until they fill the loop, and then given a rhythm.
pub fn AnySetting.round(self, notes: [Pitch?], rhythm: [Press]) -> Round {
  var melody = Melody.plain(List.filled_by(@beats, beat => if notes.is_empty() {
    none
  } else {
    notes[beat % notes.size]
  }))

  for press in rhythm { _ = melody.write(press.at % @beats, press.sign()) }
  Round { setting: @setting(), melody }
}

const syllables: List<Text> = ["do", "re", "mi", "fa", "sol", "la", "ti", "do'"]

// Reads a word for each beat, in C major. A dash is undrawn, and do' is high do.
pub fn signs_of(words: Str) -> List<Sign> {
  words.words().list().map(word => match word {
    "-" => Sign.undrawn
    "hold" => Sign.hold
    "rest" => Sign.rest
    else => Sign.note(syllables.find_where(it => it == word) else panic("that isn't a note"))
  })
}

pub fn melody_of(words: Str) -> Melody {
  Melody.from_signs(signs_of(words)) else panic("its rhythm isn't allowed")
}

// A melody at a table with Tea for Two's intervals and leaps.
pub fn round_from(delays: List<Int>, words: Str) -> Round {
  melody = melody_of(words)
  Round { setting: Setting { beats: melody.signs.size, delays }, melody }
}

// Spells out two laps, and looks for a run that the rules forbid.
pub fn is_allowed(signs: [Sign]) -> Bool {
  lap = signs.map(sign => match sign {
    :note(_) => "n"
    :hold => "h"
    :rest => "r"
    :undrawn => "-"
  })

  laps = lap.join("").repeat(2)
  lap.count(letter => letter == "r") <= signs.size / 4
    and not ["hhhh", "rh", "-h"].any(run => laps.contains(run))
}

// What a singer sings in their second lap, by when any hold has had its note.
pub fn pitches_heard(signs: [Sign]) -> List<Pitch?> {
  var heard = List<Pitch?>(), pitch: Pitch? = none
  for step in 0..2 * signs.size {
    match signs[step % signs.size] {
      :note(fresh) => pitch = fresh
      :rest | :undrawn => pitch = none
      :hold => {}
    }

    if step >= signs.size { heard.push(pitch) }
  }

  heard
}

// Six singers at uneven seats, with a melody in which every two of them clash somewhere.
pub fn crowded_scribble() -> Round {
  setting = Setting { beats: 13, delays: [0, 1, 3, 7, 8, 11], harmony: Harmony { scale: :minor } }
  Round { setting, melody: Melody.plain([0, 1, 5, 2, none, 3, 7, 6, 4, 2, 1, 3, 6]) }
}

const names_by_semitones: List<Text> = [
  "unison", "second", "second", "third", "third", "fourth", "tritone", "fifth", "sixth", "sixth",
  "seventh", "seventh", "octave",
]

// A note as one singer sings it, with the place in the melody that it was read from.
pub data SungNote { singer: Int, place: Int, pitch: Pitch }

// Two notes that clash on a beat, or that one singer leaps between after it.
pub data SourMoment { beat: Int, is_leap: Bool, interval: Text, from: SungNote, to: SungNote }

// Writes out each singer's part, with silence before it, and lists what's wrong in the second lap.
pub fn sour_moments(round: Round) -> List<SourMoment> {
  (beats, harmony) = (round.setting.beats, round.setting.harmony)
  parts = List.filled_by(round.setting.delays.size, singer => part_of(round, singer))

  var moments = List<SourMoment>()
  for beat in 0..beats {
    for singer, part in parts {
      from = part[beats + beat] else continue
      for other in parts[singer + 1..] {
        to = other[beats + beat] else continue
        interval = name_of(harmony, from.pitch, to.pitch)
        if harmony.clashes.any(clash => clash.name == interval) {
          moments.push(SourMoment { beat, is_leap: false, interval, from, to })
        }
      }

      to = part[beats + beat + 1] else continue
      interval = name_of(harmony, from.pitch, to.pitch)
      if (from.pitch - to.pitch).abs() > harmony.widest_leap or interval == "tritone" {
        moments.push(SourMoment { beat, is_leap: true, interval, from, to })
      }
    }
  }

  moments
}

fn part_of(round: Round, singer: Int) -> List<SungNote?> {
  silence: SungNote? = none
  heard = pitches_heard(round.melody.signs)
  lap = List.filled_by(heard.size, place => {
    heard[place].map(pitch => SungNote { singer, place, pitch })
  })

  List.filled(round.setting.delays[singer], silence) + lap + lap + lap
}

// The two places at fault. A leap has a direction, but a clash is the same whoever sings which.
pub fn SourMoment.places(self) -> List<Int> {
  places: List<Int> = [@from.place, @to.place]
  if @is_leap { places } else { places.sorted() }
}

// The same moment, in the judge's words.
pub fn SourMoment.fault(self) -> Fault {
  Fault {
    beat: @beat,
    singer: @from.singer,
    kind: if @is_leap { :leap } else { :clash(@to.singer) },
  }
}

pub fn sounds_right(round: Round) -> Bool {
  signs = round.melody.signs
  is_allowed(signs) and not signs.has(:undrawn) and sour_moments(round).is_empty()
}

fn name_of(harmony: Harmony, a: Pitch, b: Pitch) -> Text {
  names_by_semitones[(harmony.scale.semitones(a) - harmony.scale.semitones(b)).abs()]
}
