// The conductor. It reads the melody afresh for each beat, so it can be redrawn while it's sung.
import ../rules/performance { count_steps }
import ../rules/scale { Pitch }
import ../sound/cues { cues_at, heard_at, tone_of }
import ../sound/speakers { Cue, Speakers }
import ./game

// Each beat is sent to the speakers this long before it's due, so that a busy page keeps time.
const head_start = 200ms

pub var is_singing = false
pub var beats_a_minute = 120
pub var hushed = Set<Int>()
live beat_length = 1m / @beats_a_minute

// How many beats of the performance have gone by. It's none until the first has begun.
pub var progress: F64? = none
pub live step = @progress.map(beats => beats.floor().to_int_clamped())

// The step that was last sent to the speakers.
data Downbeat { step: Int, due: MonotonicTime, length: Duration }
var downbeat: Downbeat? = none

pub fn start() { @is_singing = true }

pub fn stop() {
  if @is_singing { Speakers.hush() }
  finish()
}

pub fn start_or_stop() {
  if @is_singing { stop() } else { start() }
}

pub fn dismiss() {
  stop()
  @hushed = Set<Int>()
}

fn finish() {
  @is_singing = false
  @downbeat = none
  @progress = none
}

pub fn set_tempo(tempo: Int) { @beats_a_minute = tempo }

pub fn toggle_hushed(singer: Int) {
  if @hushed.has(singer) { @hushed.swap_remove(singer) } else { @hushed.add(singer) }
}

// The note that a singer can be heard singing now.
pub fn note_of(singer: Int) -> Pitch? { heard_at(game.round, @hushed, singer, try @step) }

pub fn is_holding(singer: Int) -> Bool {
  performance.is_holding(game.round, singer, @step else return false)
}

// Whether a singer can be heard clashing with another now.
pub fn is_clashing(singer: Int) -> Bool {
  pitch = note_of(singer) else return false
  harmony = game.setting.harmony
  game.setting.singers().any_below(other => {
    other != singer
      and note_of(other) is some(against)
      and harmony.is_clash(harmony.interval(pitch, against))
  })
}

task conduct {
  run while @is_singing

  // A guest's move can end one performance and begin the next at once.
  restart on game.setting.delays

  rehearse(0)
  var due = Clock.monotonic() + head_start
  for next in 0..count_steps(game.setting) {
    length = @beat_length

    // After a stall, carry on from now, and don't sing all the missed beats at once.
    due = max(due, Clock.monotonic())
    Speakers.play(cues_at(game.round, @hushed, next), length, due - Clock.monotonic())
    @downbeat = Downbeat { step: next, due, length }
    due += length
    rehearse(next + 1)
    await sleep(due - head_start - Clock.monotonic())
  }

  await sleep(head_start)
  finish()
}

fn rehearse(step: Int) { Speakers.rehearse(cues_at(game.round, @hushed, step)) }

task follow_the_beat {
  run while @is_singing

  loop {
    _ = await Window.next_frame()
    latest = @downbeat else continue
    beats = F64(latest.step) + F64((Clock.monotonic() - latest.due).ms()) / F64(latest.length.ms())
    if beats >= 0.0 { @progress = beats }
  }
}

live selected_note =
  game.selected.map(place => (place, game.round.sign(place), game.round.melody.pitch(place)))

// Between performances, the leader tries out each note as it's drawn.
task try_out_note {
  restart on @selected_note

  (_, _, some(pitch)) = @selected_note else return
  if @is_singing or @hushed.has(0) { return }
  Speakers.play([Cue { tone: tone_of(game.setting.harmony.scale, 0, pitch) }], 280ms, 70ms)
}
