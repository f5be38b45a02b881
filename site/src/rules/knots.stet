// Since everyone sings the same notes, one mistake can be heard at several places round the table.
// A knot gathers the faults that the same two notes cause, so that it's one thing to mend.
import ./harmony { Interval }
import ./round { Fault, Round }
import ./scale { Pitch, pitches }

pub type KnotKind = clash | leap

// `first` and `second` are places in the melody.
pub data Cause { kind: KnotKind, first: Int, second: Int }

pub data Knot { cause: Cause, interval: Interval, faults: List<Fault> }

pub fn Cause.involves(self, place: Int) -> Bool { place == @first or place == @second }

// Whether these are the two places that are being sung at a fault. A clash has the earlier one
// first, whoever sings it, so the same two notes can't be the cause in two ways.
spec fn Cause.explains(self, round: Round, fault: Fault) -> Bool {
  if not round.has_fault(fault) { return false }
  (beats, delays) = (round.setting.beats, round.setting.delays)
  here = (fault.beat - delays[fault.singer]).floor_mod(beats)
  match fault.kind {
    :leap => @kind == :leap and @first == here and @second == (here + 1) % beats
    :clash(other) => {
      there = (fault.beat - delays[other]).floor_mod(beats)
      @kind == :clash
        and @first < @second
        and ((@first, @second) == (here, there) or (@first, @second) == (there, here))
    }
  }
}

// The round's knots, in the order of the melody.
pub fn knots_of(round: Round) -> List<Knot> {
  // Every fault is in a knot.
  claim every fault: Fault {
    if round.has_fault(fault) {
      any knot in result { knot.faults.has(fault) }
    }
  }

  // A knot holds real faults, and names their two notes and the interval between those.
  claim every knot in result {
    not knot.faults.is_empty()
      and knot.interval == round.interval(knot.cause.first, knot.cause.second)
      and every fault in knot.faults { knot.cause.explains(round, fault) }
  }

  // Nobody is told off for an interval that the table allows.
  spec harmony = round.setting.harmony
  claim every knot in result {
    match knot.cause.kind {
      :clash => harmony.is_clash(knot.interval)
      :leap => harmony.is_too_far(knot.interval)
    }
  }

  // No mistake is counted twice.
  claim every knot in result { result.count(other => other.cause == knot.cause) == 1 }

  var knots = List<Knot>()
  for cause, faults in faults_by_cause(round) {
    interval = round.interval(cause.first, cause.second) else panic("a fault needs two notes")
    knots.push(Knot { cause, interval, faults })
  }

  knots.sorted_by(knot => (knot.cause.first, knot.cause.second))
}

fn faults_by_cause(round: Round) -> Map<Cause, List<Fault>> {
  claim every fault: Fault {
    if round.has_fault(fault) {
      any _, faults in result { faults.has(fault) }
    }
  }

  claim every cause, faults in result {
    not faults.is_empty() and every fault in faults { cause.explains(round, fault) }
  }

  var by_cause = Map<Cause, List<Fault>>()
  for fault in round.faults() {
    by_cause.get_or_insert(cause_of(round, fault), []).push(fault)
  }

  by_cause
}

fn cause_of(round: Round, fault: Fault) -> Cause {
  claim if round.has_fault(fault) { result.explains(round, fault) }

  here = round.setting.place(fault.singer, fault.beat)
  match fault.kind {
    :leap => Cause { kind: :leap, first: here, second: round.setting.after(here) }
    :clash(other) => {
      there = round.setting.place(other, fault.beat)
      Cause { kind: :clash, first: min(here, there), second: max(here, there) }
    }
  }
}

// The pitches at which a note could start here, without it or its holds being part of any knot.
pub fn fitting_pitches(round: Round, place: Int) -> List<Pitch> {
  moved = round.setting.places()
    .filter(other => other == place or round.melody.is_held_from(place, other))
  pitches.filter(pitch => {
    var trial = copy round
    _ = trial.melody.write(place, :note(pitch))
    not trial.faults().any(fault => moved.any(other => cause_of(trial, fault).involves(other)))
  })
}
