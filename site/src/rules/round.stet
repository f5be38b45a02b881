// A melody at a table, and the judge of whether it works as a round.
import ./harmony { Interval }
import ./melody { Melody, Sign }
import ./scale { Pitch, pitches }
import ./setting { Setting }

// There's only one melody, which every singer reads.
pub data Round { setting: Setting, melody: Melody } where melody.signs.size == setting.beats

// On some beat, a singer clashes with a later singer, or sets off on a leap that's too far.
pub data Fault { beat: Int, singer: Int, kind: FaultKind }
pub type FaultKind = clash(other: Int) | leap

// The last resort at a tight table, since it has no leaps and no interval but the unison.
pub fn Round.on_one_pitch(take setting: Setting) -> Round {
  claim result.setting == setting
  claim result.is_harmonious() or setting.harmony.clashes.has(:unison)

  round = Round { melody: Melody.plain(List.filled(setting.beats, some(pitches[0]))), setting }
  proof one_pitch_passes(round, pitches[0])
  round
}

pub fn Round.sign(self, place: Int) -> Sign { @melody.signs[place] }

// A held beat has its note's pitch, and so is judged as if that were sung afresh.
pub fn Round.sung(self, singer: Int, beat: Int) -> Pitch? {
  require 0 <= singer < @setting.singers() and 0 <= beat < @setting.beats
  claim result == @melody.pitch((beat - @setting.delays[singer]).floor_mod(@setting.beats))

  @melody.pitch(@setting.place(singer, beat))
}

// What it means for a round to pass, as a listener would put it.
pub spec fn Round.is_harmonious(self) -> Bool {
  @is_complete() and every beat in 0..@setting.beats {
    every singer in 0..@setting.singers() { @is_clean(beat, singer) }
  }
}

spec fn Round.is_clean(self, beat: Int, singer: Int) -> Bool {
  require 0 <= singer < @setting.singers() and 0 <= beat < @setting.beats

  not @leaps(beat, singer)
    and every other in singer + 1..@setting.singers() { not @clashes(beat, singer, other) }
}

pub fn Round.passes(self) -> Bool {
  claim result == @is_harmonious()

  faults = @faults()
  prove every beat in 0..@setting.beats {
    every singer in 0..@setting.singers() { not faults.is_empty() or @is_clean(beat, singer) }
  } by {
    clean_without_faults(self, faults, beat, singer)
  }

  @is_complete() and faults.is_empty()
}

proof fn clean_without_faults(round: Round, faults: [Fault], beat: Int, singer: Int) {
  require 0 <= singer < round.setting.singers() and 0 <= beat < round.setting.beats
  require every fault: Fault { faults.has(fault) == round.has_fault(fault) }
  claim if faults.is_empty() { round.is_clean(beat, singer) }

  if not faults.is_empty() { return }
  prove not faults.has(Fault { beat, singer, kind: :leap })
  prove every other in singer + 1..round.setting.singers() {
    not round.clashes(beat, singer, other)
  } by {
    prove not faults.has(Fault { beat, singer, kind: :clash(other) })
  }
}

pub fn Round.is_complete(self) -> Bool { @melody.signs.all(sign => sign != :undrawn) }

// Everything that goes wrong in one lap with everyone singing, with the leader's faults first.
pub fn Round.faults(self) -> List<Fault> {
  claim every fault: Fault { result.has(fault) == @has_fault(fault) }

  var faults = List<Fault>()
  for singer in 0..@setting.singers() {
    for beat in 0..@setting.beats {
      invariant every fault: Fault {
        faults.has(fault) == (@has_fault(fault) and (fault.singer, fault.beat) < (singer, beat))
      }

      faults.append(@faults_at(beat, singer))
    }
  }

  faults
}

fn Round.faults_at(self, beat: Int, singer: Int) -> List<Fault> {
  require 0 <= singer < @setting.singers() and 0 <= beat < @setting.beats
  claim every fault: Fault {
    result.has(fault) == (@has_fault(fault) and fault.beat == beat and fault.singer == singer)
  }

  var faults = List<Fault>()
  for other in singer + 1..@setting.singers() {
    invariant every fault: Fault {
      faults.has(fault)
        == (fault.beat == beat
          and fault.singer == singer
          and fault.kind is :clash(later)
          and singer < later < other
          and @clashes(beat, singer, later))
    }

    if @clashes(beat, singer, other) { faults.push(Fault { beat, singer, kind: :clash(other) }) }
  }

  if @leaps(beat, singer) { faults.push(Fault { beat, singer, kind: :leap }) }

  faults
}

pub spec fn Round.has_fault(self, fault: Fault) -> Bool {
  (beat, singer) = (fault.beat, fault.singer)
  0 <= beat < @setting.beats and 0 <= singer < @setting.singers() and match fault.kind {
    :clash(other) => singer < other < @setting.singers() and @clashes(beat, singer, other)
    :leap => @leaps(beat, singer)
  }
}

fn Round.clashes(self, beat: Int, singer: Int, other: Int) -> Bool {
  require 0 <= singer < other < @setting.singers() and 0 <= beat < @setting.beats

  interval = @interval(@setting.place(singer, beat), @setting.place(other, beat)) else return false
  @setting.harmony.is_clash(interval)
}

fn Round.leaps(self, beat: Int, singer: Int) -> Bool {
  require 0 <= singer < @setting.singers() and 0 <= beat < @setting.beats

  next = @setting.place(singer, @setting.after(beat))
  interval = @interval(@setting.place(singer, beat), next) else return false
  @setting.harmony.is_too_far(interval)
}

// The interval between two places in the melody, unless either is a rest or undrawn.
pub fn Round.interval(self, first: Int, second: Int) -> Interval? {
  require 0 <= first < @setting.beats and 0 <= second < @setting.beats

  @setting.harmony.interval(try @melody.pitch(first), try @melody.pitch(second))
}

// Whichever two singers you listen to in a round that passes, on whichever beat, each has a note
// or a rest. The table allows any two notes together, and the move to a note on the next beat too.
pub proof fn nothing_sour_is_heard(round: Round, beat: Int, singer: Int, other: Int) {
  require round.is_harmonious() and 0 <= beat < round.setting.beats
  require 0 <= singer < round.setting.singers() and 0 <= other < round.setting.singers()
  require singer != other

  spec harmony = round.setting.harmony
  claim (round.sung(singer, beat) is none) == round.is_resting(singer, beat)
  claim if round.sung(singer, beat) is some(note) and round.sung(other, beat) is some(against) {
    not harmony.is_clash(harmony.interval(note, against))
  }

  spec following = round.sung(singer, (beat + 1) % round.setting.beats)
  claim if round.sung(singer, beat) is some(note) and following is some(next) {
    not harmony.is_too_far(harmony.interval(note, next))
  }

  claim round.sounds_sweet(beat, singer, other)

  prove round.is_clean(beat, singer) and round.is_clean(beat, other)
  prove (beat + 1) % round.setting.beats == round.setting.after(beat)
  prove every a: Pitch {
    every b: Pitch { harmony.interval(a, b) == harmony.interval(b, a) }
  }
}

spec fn Round.is_resting(self, singer: Int, beat: Int) -> Bool {
  require 0 <= singer < @setting.singers() and 0 <= beat < @setting.beats

  @sign((beat - @setting.delays[singer]).floor_mod(@setting.beats)) == :rest
}

// Whether a singer has a rest on this beat, or a note with which they do nothing that the table
// forbids. It reads the table's own fields, so that a slip in the judge's helpers can't hide.
spec fn Round.sounds_sweet(self, beat: Int, singer: Int, other: Int) -> Bool {
  require 0 <= beat < @setting.beats
  require 0 <= singer < @setting.singers() and 0 <= other < @setting.singers()

  harmony = @setting.harmony
  note = @sung(singer, beat) else return @is_resting(singer, beat)
  if @sung(other, beat) is some(against) and harmony.clashes.has(harmony.interval(note, against)) {
    return false
  }

  next = @sung(singer, (beat + 1) % @setting.beats) else return true
  (note - next).abs() <= harmony.widest_leap and harmony.interval(note, next) != :tritone
}

// The judge asks for nothing more, either. A whole melody in which nothing sour is heard passes.
pub proof fn whatever_sounds_sweet_passes(round: Round) {
  require every beat in 0..round.setting.beats {
    every singer in 0..round.setting.singers() {
      every other in 0..round.setting.singers() {
        singer == other or round.sounds_sweet(beat, singer, other)
      }
    }
  }

  claim round.is_harmonious()
}

pub proof fn a_copy_passes_too(round: Round, same: Round) {
  require round.is_harmonious() and round.setting == same.setting
  claim if round.melody.signs == same.melody.signs { same.is_harmonious() }

  if round.melody.signs != same.melody.signs { return }

  prove every beat in 0..same.setting.beats {
    every singer in 0..same.setting.singers() { same.is_clean(beat, singer) }
  } by {
    prove round.is_clean(beat, singer)
  }
}

// Wherever the guests sit, only a ban on unisons can fail a melody that stays on one pitch.
pub proof fn one_pitch_passes(round: Round, pitch: Pitch) {
  require every sign in round.melody.signs { sign == :note(pitch) }
  claim round.is_harmonious() or round.setting.harmony.clashes.has(:unison)
}
