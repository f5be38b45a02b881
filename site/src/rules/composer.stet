// Composes new puzzles. It hums a few tunes at random, bends each until it works as a round, and
// keeps the most tuneful.
import random { Rng }
import ./puzzle { Puzzle }
import ./round { Round }
import ./scale { Pitch, pitches }
import ./search { Wish, nearest_round }
import ./setting { Setting }

const tunes_tried = 40
const steps_for_a_tune = 150
const spreads_tried = 12

// Returns none if it finds no round that passes. Some settings have none.
pub fn compose(setting: Setting, required_count: Int, seed: Int) -> Puzzle? {
  require 0 <= required_count <= setting.beats

  var rng = random.new(seed), rounds = List<Round>()
  for _ in 0..tunes_tried {
    rounds.push(
      nearest_round(setting, hum(setting.beats, edit rng), 0, steps_for_a_tune) else continue
    )
  }

  // At the tightest tables no tune can be bent to fit, but one that stays on a pitch may still
  // pass.
  round = rounds.max_by(tunefulness) else Round.on_one_pitch(setting)
  Puzzle.from_round(round, choose_required(round, required_count, edit rng))
}

// A tune that starts on the home chord, and wanders mostly by step.
fn hum(beats: Int, edit rng: Rng) -> List<Wish> {
  var pitch = pitches[2 * rng.below(3)], direction = 1, tune = List<Wish>()
  while tune.size < beats {
    tune.push(:near(pitch))
    stride = if rng.chance(0.35) { 2 } else { 1 }
    if rng.chance(0.25) { direction = -direction }
    if Pitch.of(pitch + direction * stride) is none { direction = -direction }
    pitch += direction * stride
  }

  tune
}

// A good tune uses many pitches and moves by step. It seldom stands still.
fn tunefulness(round: Round) -> Int {
  var score = 4 * Set.of(round.melody.pitches()).size
  for place in 0..round.setting.beats {
    score += match round.interval(place, round.setting.after(place)) {
      some(:second) => 2
      some(:third) => 1
      some(:unison) => -2
      else => 0
    }
  }

  score
}

// Required notes of many pitches keep a flat line, or a single chord, from solving the puzzle.
fn choose_required(round: Round, count: Int, edit rng: Rng) -> List<Int> {
  spreads = List.filled_by(spreads_tried, _ => spread(round.setting.beats, count, edit rng))
  spreads.max_by(places => Set.of(places.map(place => round.melody.pitch(place))).size)
    else panic("some spreads were tried")
}

// Cuts the loop into `count` arcs, and picks a place in each.
fn spread(beats: Int, count: Int, edit rng: Rng) -> List<Int> {
  List.filled_by(count, arc => {
    (start, end) = (arc * beats / count, (arc + 1) * beats / count)
    start + rng.below(end - start)
  })
}
