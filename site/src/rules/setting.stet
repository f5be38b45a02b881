// How a table is laid: the length of the loop, when each singer comes in, and what may be sung.
import ./harmony { Harmony }

pub const max_singers = 6

pub type Beats = Int where 4 <= it <= 24

// `delays` says how many beats after the leader each singer comes in. The leader is singer 0.
pub data Setting { beats: Beats, delays: List<Int>, harmony: Harmony = Harmony {} }
  where is_seating(beats, delays)

// Whether there are enough singers for a round, each at a beat of their own, in order.
pub fn is_seating(beats: Int, delays: [Int]) -> Bool {
  2 <= delays.size <= max_singers
    and delays[0] == 0
    and delays.all(delay => 0 <= delay < beats)
    and (delays.size - 1).all_below(singer => delays[singer] < delays[singer + 1])
}

pub fn Setting.singers(self) -> Int { @delays.size }

pub fn Setting.places(self) -> List<Int> { List.filled_by(@beats, place => place) }

// The delays that a singer could have, without reaching anyone else's. The leader is offered none.
pub fn Setting.seats_for(self, singer: Int) -> List<Int> {
  require 0 <= singer < @singers()

  spec limit = if singer == @singers() - 1 { @beats } else { @delays[singer + 1] }
  claim every seat: Int {
    result.has(seat) == (singer > 0 and @delays[singer - 1] < seat < limit)
  }

  if singer == 0 { return [] }
  (earlier, later) = (@delays[singer - 1], @delays.get(singer + 1) else @beats)
  @places().filter(seat => earlier < seat < later)
}

pub fn Setting.with_seat(self, singer: Int, seat: Int) -> Setting {
  require 0 <= singer < @singers() and @seats_for(singer).has(seat)

  var delays = copy @delays
  delays[singer] = seat
  Setting { ..self, delays }
}

pub fn Setting.is_same_but_for_seats(self, other: Setting) -> Bool {
  @beats == other.beats and @harmony == other.harmony and @singers() == other.singers()
}

// The last beat is followed by the first.
pub fn Setting.after(self, beat: Int) -> Int {
  if beat + 1 == @beats { 0 } else { beat + 1 }
}

// The place in the melody that a singer has reached at one of the loop's beats.
pub fn Setting.place(self, singer: Int, beat: Int) -> Int {
  require 0 <= singer < @singers() and 0 <= beat < @beats
  claim 0 <= result < @beats
  claim result == (beat - @delays[singer]).floor_mod(@beats)

  delay = @delays[singer]
  if beat >= delay { beat - delay } else { beat - delay + @beats }
}

// Whether one singer is ever at the first of these places while another is at the second.
pub fn Setting.are_sung_together(self, first: Int, second: Int) -> Bool {
  gap = (second - first).floor_mod(@beats)
  gap != 0 and @delays.any(delay => @delays.has((delay + gap) % @beats))
}
