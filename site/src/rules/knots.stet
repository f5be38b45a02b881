// Since everyone sings the same notes, one mistake can be heard at several places round the table.
// A knot gathers the faults that the same two notes cause, so that it's one thing to mend.
import ./harmony { Interval }
import ./round { Fault, Round }
import ./scale { Pitch, pitches }

pub type KnotKind = clash | leap

// `first` and `second` are places in the melody.
pub data Cause { kind: KnotKind, first: Int, second: Int }

pub data Knot { cause: Cause, interval: Interval, faults: List<Fault> }

pub fn Cause.involves(self, place: Int) -> Bool { place == @first or place == @second }

// The round's knots, in the order of the melody.
pub fn knots_of(round: Round) -> List<Knot> {
  var by_cause = Map<Cause, List<Fault>>()
  for fault in round.faults() {
    by_cause.get_or_insert(cause_of(round, fault), []).push(fault)
  }

  var knots = List<Knot>()
  for cause, faults in by_cause {
    interval = round.interval(cause.first, cause.second) else panic("a fault needs two notes")
    knots.push(Knot { cause, interval, faults })
  }

  knots.sorted_by(knot => (knot.cause.first, knot.cause.second))
}

fn cause_of(round: Round, fault: Fault) -> Cause {
  here = round.setting.place(fault.singer, fault.beat)
  match fault.kind {
    :leap => Cause { kind: :leap, first: here, second: round.setting.after(here) }
    :clash(other) => {
      there = round.setting.place(other, fault.beat)
      Cause { kind: :clash, first: min(here, there), second: max(here, there) }
    }
  }
}

// The pitches that could go at a place without being part of any knot.
pub fn fitting_pitches(round: Round, place: Int) -> List<Pitch> {
  pitches.filter(pitch => {
    var trial = copy round
    trial.notes[place] = pitch
    not trial.faults().any(fault => cause_of(trial, fault).involves(place))
  })
}
