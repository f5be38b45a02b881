// Any melody can be made into any whole one a beat at a time, without breaking the rules of rhythm.
import ./melody { Melody, Sign, fewer_rests, is_well_timed, sounding }

// The melody with one beat changed to the goal's. It's none if they already agree there, or if
// another beat has to change first, as a hold's note may.
pub fn step_toward(from: Melody, goal: Melody, place: Int) -> Melody? {
  require from.signs.size == goal.signs.size and 0 <= place < goal.signs.size
  claim (result is not none) == is_open(from.signs, goal.signs, place)
  claim if result is some(next) {
    next.signs == from.signs.with_item_at(place, goal.signs[place])
  }

  if from.signs[place] == goal.signs[place] { return none }
  var signs = copy from.signs
  signs[place] = goal.signs[place]
  Melody.from_signs(signs)
}

// The places at which a step can be taken now.
pub fn open_steps(from: Melody, goal: Melody) -> List<Int> {
  require from.signs.size == goal.signs.size
  claim every place in result { is_open(from.signs, goal.signs, place) }
  claim if result.is_empty() and not goal.signs.has(:undrawn) { from.signs == goal.signs }

  var places = List<Int>()
  for place in 0..goal.signs.size {
    if step_toward(from, goal, place) is not none { places.push(place) }
  }

  prove if places.is_empty() {
    every place in 0..goal.signs.size { not is_open(from.signs, goal.signs, place) }
  }

  proof only_the_goal_is_a_dead_end(from.signs, goal.signs)
  places
}

spec fn is_open(signs: [Sign], goal: [Sign], place: Int) -> Bool {
  signs.size == goal.size
    and 0 <= place < goal.size
    and signs[place] != goal[place]
    and is_well_timed(signs.with_item_at(place, goal[place]))
}

spec fn is_dead_end(signs: [Sign], goal: [Sign]) -> Bool {
  signs.size == goal.size
    and is_well_timed(signs)
    and is_well_timed(goal)
    and not goal.has(:undrawn)
    and every place in 0..goal.size { not is_open(signs, goal, place) }
}

spec fn has_the_notes(signs: [Sign], goal: [Sign]) -> Bool {
  signs.size == goal.size
    and every place in 0..goal.size { goal[place] is not :note(_) or signs[place] == goal[place] }
}

spec fn sounds_at_holds(signs: [Sign], goal: [Sign]) -> Bool {
  signs.size == goal.size
    and every place in 0..goal.size { goal[place] != :hold or signs[place] is :note(_) | :hold }
}

spec fn back(size: Int, place: Int) -> Int {
  if place == 0 { size - 1 } else { place - 1 }
}

spec fn onward(size: Int, place: Int) -> Int {
  if place == size - 1 { 0 } else { place + 1 }
}

// The goal's notes can go in first, then its holds where there's silence, then its rests, and then
// its other holds.
proof fn only_the_goal_is_a_dead_end(signs: [Sign], goal: [Sign]) {
  claim if is_dead_end(signs, goal) { signs == goal }

  if not is_dead_end(signs, goal) { return }
  prove every place in 0..goal.size { goal[place] is not :note(_) or signs[place] == goal[place] }

  prove every place in 0..goal.size {
    goal[place] != :hold or signs[place] is :note(_) | :hold
  } by {
    a_silence_can_be_filled(signs, goal, place)
  }

  prove every place in 0..goal.size { goal[place] != :rest or signs[place] == :rest } by {
    a_rest_can_go_in(signs, goal, place)
  }
}

// Of a note's holds, the first that's missing can go in.
proof fn a_silence_can_be_filled(signs: [Sign], goal: [Sign], place: Int) {
  require is_dead_end(signs, goal) and has_the_notes(signs, goal) and 0 <= place < goal.size
  claim goal[place] != :hold or signs[place] is :note(_) | :hold

  one = back(goal.size, place)
  a_note_can_grow(signs, goal, back(goal.size, one))
  a_note_can_grow(signs, goal, one)
  a_note_can_grow(signs, goal, place)  // It may be this one.
}

proof fn a_note_can_grow(signs: [Sign], goal: [Sign], place: Int) {
  require signs.size == goal.size and is_well_timed(signs) and 0 <= place < goal.size
  claim if goal[place] == :hold and signs[place] is :rest | :undrawn {
    sounding(signs.with_item_at(place, :hold), place) is none or is_open(signs, goal, place)
  }
}

// A rest can go in where no hold follows it, and that's at most three beats on.
proof fn a_rest_can_go_in(signs: [Sign], goal: [Sign], place: Int) {
  require is_dead_end(signs, goal) and has_the_notes(signs, goal) and sounds_at_holds(signs, goal)
  require 0 <= place < goal.size
  claim goal[place] != :rest or signs[place] == :rest

  one = onward(goal.size, place)
  two = onward(goal.size, one)
  a_note_can_shrink(signs, goal, place)  // It may be right here.
  a_note_can_shrink(signs, goal, one)
  a_note_can_shrink(signs, goal, two)
  a_note_can_shrink(signs, goal, onward(goal.size, two))
}

proof fn a_note_can_shrink(signs: [Sign], goal: [Sign], place: Int) {
  require is_well_timed(signs) and is_well_timed(goal) and not goal.has(:undrawn)
  require has_the_notes(signs, goal) and sounds_at_holds(signs, goal) and 0 <= place < goal.size
  claim if goal[place] == :rest and signs[onward(goal.size, place)] != :hold {
    signs[place] == :rest or is_open(signs, goal, place)
  }

  fewer_rests(signs.with_item_at(place, goal[place]), goal)
}
