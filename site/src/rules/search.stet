// Looks for a passing round that's close to a given melody. Nothing here is proved, since whatever
// it finds goes before the judge.
import ./melody { Melody, Sign, most_rests }
import ./round { Round }
import ./scale { Pitch, pitches }
import ./setting { Setting }

// A set of pitches, with a bit for each, and one more for a rest.
type Choices = u16

const any_pitch: Choices = 0xff
const silence: Choices = 0x100

fn only(pitch: Pitch) -> Choices { u16(1) << pitch }

fn has_silence(choices: Choices) -> Bool { (choices & silence) != 0 }

fn members(choices: Choices) -> List<Pitch> {
  pitches.filter(pitch => (choices & only(pitch)) != 0)
}

// What's wanted at one place in the melody. A hold or a rest is as binding as a `must`.
pub type Wish = must(Pitch) | keep(Pitch) | near(Pitch) | near_or_rest(Pitch) | hold | rest

fn Wish.pitch(self) -> Pitch? {
  match self {
    :must(pitch) | :keep(pitch) | :near(pitch) | :near_or_rest(pitch) => pitch
    :hold | :rest => none
  }
}

fn Wish.choices(self) -> Choices {
  match self {
    :must(pitch) => only(pitch)
    :keep(_) | :near(_) | :hold => any_pitch
    :near_or_rest(_) => any_pitch | silence
    :rest => silence
  }
}

// Returns the round that loses the fewest notes to `keep`, of those that it meets in `steps` steps.
// It's none if they all lose more than `max_losses`.
pub fn nearest_round(setting: Setting, wishes: [Wish], max_losses: Int, steps: Int) -> Round? {
  require wishes.size == setting.beats

  partners =
    List.filled_by(setting.beats, gap => pitches.map(pitch => partners_of(setting, gap, pitch)))
  var search = Search { wishes, partners, max_losses, steps_left: steps }
  search.explore(wishes.map(wish => wish.choices()), List.filled_by(setting.beats, place => place))

  best = try search.best
  signs = List.filled_by(setting.beats, place => {
    if wishes[place] is :hold {
      Sign.hold
    } else if best[place] == silence {
      Sign.rest
    } else {
      Sign.note(members(best[place])[0])
    }
  })

  Round { setting: copy setting, melody: try Melody.from_signs(signs) }
}

// The pitches that may come `gap` beats after this one. That's the same all the way round the loop.
fn partners_of(setting: Setting, gap: Int, pitch: Pitch) -> Choices {
  are_neighbors = gap == 1 or gap == setting.beats - 1
  are_together = setting.are_sung_together(0, gap)

  var partners: Choices = 0
  for other in pitches {
    interval = setting.harmony.interval(pitch, other)
    if are_neighbors and setting.harmony.is_too_far(interval) { continue }
    if are_together and setting.harmony.is_clash(interval) { continue }
    partners |= only(other)
  }

  partners
}

type Search {
  wishes: List<Wish>,
  partners: List<List<Choices>>,
  max_losses: Int,
  steps_left: Int,
  best: List<Choices>? = none,
}

// Each call settles one more note, so this goes no deeper than the melody is long.
fn Search.explore(edit self, take choices: List<Choices>, take changed: List<Int>) {
  if @steps_left <= 0 or @max_losses < 0 { return }
  @steps_left -= 1

  if not @narrow(edit choices, changed) or not @ration_rests(edit choices) { return }
  losses = @count_losses(choices)
  if losses > @max_losses { return }

  place = @most_pressing(choices) else {
    @best = choices
    @max_losses = losses - 1
    return
  }

  wanted = @wishes[place].pitch() else panic("only a note has a pitch to settle")
  may_rest = has_silence(choices[place])
  for pitch in members(choices[place]).sorted_by(pitch => (pitch - wanted).abs()) {
    choices[place] = only(pitch)
    @explore(copy choices, [place])
  }

  if may_rest {
    choices[place] = silence
    @explore(choices, [place])
  }
}

// Once all the rests are used, the other places need notes. Returns false if that can't be.
fn Search.ration_rests(self, edit choices: List<Choices>) -> Bool {
  rests_left = most_rests(choices.size) - choices.count(it => it == silence)
  if rests_left != 0 { return rests_left > 0 }

  var changed = List<Int>()
  for place in 0..choices.size {
    if choices[place] == silence or not has_silence(choices[place]) { continue }
    choices[place] &= any_pitch
    changed.push(place)
  }

  @narrow(edit choices, changed)
}

// Removes the pitches that the changed places rule out, and those that this rules out in turn.
// Returns false if some place has none left.
fn Search.narrow(self, edit choices: List<Choices>, take changed: List<Int>) -> Bool {
  while changed.pop() is some(place) {
    if has_silence(choices[place]) { continue }
    possible = members(choices[place])
    for gap in 1..choices.size {
      other = (place + gap) % choices.size
      var allowed = silence
      for pitch in possible { allowed |= @partners[gap][pitch] }

      is_one_note = (gap == 1 and @wishes[other] is :hold)
        or (gap == choices.size - 1 and @wishes[place] is :hold)
      if is_one_note { allowed &= choices[place] }

      if (choices[other] & ~allowed) == 0 { continue }
      choices[other] &= allowed
      if choices[other] == 0 { return false }
      changed.push(other)
    }
  }

  true
}

fn Search.count_losses(self, choices: [Choices]) -> Int {
  var losses = 0
  for place, wish in @wishes {
    if wish is :keep(pitch) and (choices[place] & only(pitch)) == 0 { losses += 1 }
  }

  losses
}

// The unsettled note to try next. Notes that can still be kept come first, and then the places
// with the fewest choices.
fn Search.most_pressing(self, choices: [Choices]) -> Int? {
  open = List
    .filled_by(choices.size, place => place)
    .filter(place => choices[place].count_ones() > 1 and @wishes[place].pitch() is not none)
  open.min_by(place => {
    can_keep = @wishes[place] is :keep(pitch) and (choices[place] & only(pitch)) != 0
    (not can_keep, choices[place].count_ones())
  })
}
