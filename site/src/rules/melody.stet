// A loop of notes, holds and rests, and the rules of its rhythm.
import ./scale { Pitch }

// The claims spell these numbers out, so that they notice if one changes.
const longest_note = 4
const beats_for_a_rest = 4

// What's written on one beat. A hold has no pitch of its own, so it moves with its note.
pub type Sign = undrawn | note(Pitch) | hold | rest

pub fn Sign.from_pitch(pitch: Pitch?) -> Sign { :note(pitch else return :undrawn) }

// Whether both are holds, or both are rests, or neither is either.
pub fn Sign.is_timed_like(self, other: Sign) -> Bool {
  self == other or (self is :note(_) | :undrawn and other is :note(_) | :undrawn)
}

// Why a hold or a rest can't be written.
pub table Refusal | reason: Str {
  nothing_to_hold | "A hold can't follow a rest or an undrawn beat."
  too_long        | "A note lasts four beats at most."
  no_rests_left   | "No rests are left. Only a quarter of the beats may be rests."
  required        | "A required beat always starts a note."
}

// Only this file can make or change one, so these hold however a melody came about.
pub type Melody { pub readonly signs: List<Sign> }
  claim is_well_timed(@signs)

// Each hold continues a note of four beats at most, and at most a quarter of the beats are rests.
pub spec fn is_well_timed(signs: [Sign]) -> Bool {
  4 * signs.count(sign => sign == :rest) <= signs.size
    and every place in 0..signs.size { signs[place] != :hold or sounding(signs, place) is not none }
}

// The pitch of the note that starts here, or up to three beats back with only holds since.
pub spec fn sounding(signs: [Sign], place: Int) -> Pitch? {
  require 0 <= place < signs.size

  one = if place == 0 { signs.size - 1 } else { place - 1 }
  two = if one == 0 { signs.size - 1 } else { one - 1 }
  three = if two == 0 { signs.size - 1 } else { two - 1 }
  match (signs[three], signs[two], signs[one], signs[place]) {
    (_, _, _, :note(pitch)) => pitch
    (_, _, :note(pitch), :hold) => pitch
    (_, :note(pitch), :hold, :hold) => pitch
    (:note(pitch), :hold, :hold, :hold) => pitch
    else => none
  }
}

pub fn Melody.from_signs(take signs: List<Sign>) -> Melody? {
  claim (result is not none) == is_well_timed(signs)
  claim if result is some(melody) { melody.signs == signs }

  if refusal_of(signs) is not none { return none }
  Melody { signs }
}

// A melody with no holds or rests. A beat that has no pitch is undrawn.
pub fn Melody.plain(pitches: [Pitch?]) -> Melody {
  claim result.signs == pitches.map(Sign.from_pitch)

  Melody { signs: pitches.map(Sign.from_pitch) }
}

fn refusal_of(signs: [Sign]) -> Refusal? {
  claim (result is none) == is_well_timed(signs)

  if spare_rests(signs) < 0 { return :no_rests_left }
  for place, sign in signs {
    if sign != :hold { continue }
    if signs[before(signs, place)] is :rest | :undrawn { return :nothing_to_hold }
  }

  is_too_long =
    signs.size.any_below(place => signs[place] == :hold and pitch_at(signs, place) is none)
  if is_too_long { :too_long } else { none }
}

pub fn most_rests(beats: Int) -> Int { beats / beats_for_a_rest }

fn spare_rests(signs: [Sign]) -> Int { most_rests(signs.size) - signs.count(sign => sign == :rest) }

fn before(signs: [Sign], place: Int) -> Int {
  if place == 0 { signs.size - 1 } else { place - 1 }
}

fn pitch_at(signs: [Sign], place: Int) -> Pitch? {
  require 0 <= place < signs.size
  claim result == sounding(signs, place)

  var start = place
  for _ in 0..longest_note {
    match signs[start] {
      :note(pitch) => return pitch
      :hold => start = before(signs, start)
      :rest | :undrawn => return none
    }
  }

  none
}

// The pitch that's heard on a beat, whether it starts there or is held.
pub fn Melody.pitch(self, place: Int) -> Pitch? {
  require 0 <= place < @signs.size

  pitch_at(@signs, place)
}

pub fn Melody.pitches(self) -> List<Pitch?> { List.filled_by(@signs.size, place => @pitch(place)) }

pub fn Melody.rests_left(self) -> Int {
  claim result == @signs.size / 4 - @signs.count(sign => sign == :rest) and result >= 0

  spare_rests(@signs)
}

// The place that's some beats later, which may be across the join.
fn Melody.ahead(self, place: Int, beats: Int) -> Int { (place + beats) % @signs.size }

// How many holds come straight after a beat.
pub fn Melody.holds_after(self, place: Int) -> Int {
  require 0 <= place < @signs.size
  claim 0 <= result <= 3 and @signs[@ahead(place, result + 1)] != :hold
  claim every beats in 1..=result { @signs[@ahead(place, beats)] == :hold }

  for count in 0..longest_note - 1 {
    if @signs[@ahead(place, count + 1)] != :hold { return count }
  }

  longest_note - 1
}

// Whether `other` is one of the holds that come straight after a beat.
pub fn Melody.is_held_from(self, place: Int, other: Int) -> Bool {
  require 0 <= place < @signs.size and 0 <= other < @signs.size

  spec one = before(@signs, other)
  spec two = before(@signs, one)
  claim result
    == (@signs[other] == :hold
      and (one == place
        or (@signs[one] == :hold
          and (two == place or (@signs[two] == :hold and before(@signs, two) == place)))))

  0 < (other - place).floor_mod(@signs.size) <= @holds_after(place)
}

// Nothing is refused unless it would break a rule.
pub spec fn Melody.allows(self, place: Int, sign: Sign) -> Bool {
  require 0 <= place < @signs.size

  match sign {
    :note(_) | :undrawn => true
    :rest => @signs[place] == :rest or @rests_left() > 0
    :hold => is_well_timed(@signs.with_item_at(place, :hold))
  }
}

// Changes one beat, or says why it can't. Holds that are left with no note become undrawn.
pub fn Melody.write(edit self, place: Int, sign: Sign) -> Refusal? {
  require 0 <= place < @signs.size
  claim @signs.size == old @signs.size
  claim if result is none { @signs[place] == sign } else { identical(self, old self) }
  claim if result is none {
    every other in 0..@signs.size {
      is_orphan = sign is :rest | :undrawn and (old self).is_held_from(place, other)
      other == place or @signs[other] == if is_orphan { :undrawn } else { old @signs[other] }
    }
  }

  claim (result is none) == old @allows(place, sign)

  signs = List.filled_by(@signs.size, other => {
    if other == place { return sign }
    if sign is :rest | :undrawn and @is_held_from(place, other) { :undrawn } else { @signs[other] }
  })

  proof fewer_rests(signs, @signs.with_item_at(place, sign))

  // A hold that outlasts the edit still has a note to continue.
  prove every other in 0..signs.size {
    sign == :hold or signs[other] != :hold or sounding(signs, other) is not none
  }

  refusal = refusal_of(signs)
  if refusal is none { @signs = signs }
  refusal
}

pub proof fn fewer_rests(fewer: [Sign], more: [Sign]) {
  require fewer.size == more.size
  require every place in 0..fewer.size { fewer[place] != :rest or more[place] == :rest }
  claim fewer.count(sign => sign == :rest) <= more.count(sign => sign == :rest)

  if fewer.size > 0 { fewer_rests(fewer[1..], more[1..]) }
}
