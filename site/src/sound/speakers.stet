// Plays tones through the browser. It's a port, so that a test can listen in.
import browser
import random
import ./voice { Tone }

// A note dies away over its last so many seconds, to run into the next.
const fade_out = 0.12

// `pan` goes from -1 on the left to 1 on the right. A cue that `is_held` goes on with the sound
// from the beat before, and `beats_to_come` is how many more such cues to expect.
pub data Cue { tone: Tone, pan: F64 = 0.0, is_held: Bool = false, beats_to_come: Int = 0 }

pub port Speakers {
  // Gets the cues ready to play. That can take most of a beat, so call it as early as possible.
  rehearse(cues: List<Cue>)

  // Sings the cues together, on a beat that's `wait` from now. A held note that has no cue ends
  // there.
  play(cues: List<Cue>, length: Duration, wait: Duration)

  // Silences all that's playing or waiting to play.
  hush()
}

// A browser only allows sound after a click or a key press, so the room is made for the first note.
var room: Room? = none

pub data BrowserSpeakers {}

pub BrowserSpeakers is Speakers {
  fn rehearse(self, cues: List<Cue>) { rehearse_in_room(cues) }

  fn play(self, cues: List<Cue>, length: Duration, wait: Duration) {
    play_in_room(cues, length, wait)
  }

  fn hush(self) { hush_room() }
}

fn open_room() {
  // A first touch doesn't allow sound until it lifts, and its notes would then all come at once.
  if window.supports("UserActivation") and not navigator.user_activation.has_been_active { return }
  if @room is none and window.supports("AudioContext") { @room = Room() }
  wake()
}

fn rehearse_in_room(cues: [Cue]) {
  open_room()
  if edit @room is some(room) {
    for cue in cues { _ = room.sound_of(cue.tone) }
  }
}

fn play_in_room(cues: [Cue], length: Duration, wait: Duration) {
  open_room()
  if edit @room is some(room) {
    room.play(cues, length.float_seconds(), wait.float_seconds())
  }
}

fn hush_room() {
  if edit @room is some(room) { room.hush() }
}

// A phone suspends a page's sound for a call. If it won't resume yet, the next note tries again.
action wake() {
  restart if running

  context = @room?.context else return
  if context.state != :running {
    await context.resume() catch _ { return }
  }
}

// Sound goes from `voices` to `mix`, and from there both straight out and by way of an echo.
type Room {
  context: AudioContext,
  voices: GainNode,
  mix: GainNode,
  next_beat: F64 = 0.0,
  sounds: Map<Tone, Sound> = Map(),
  // The notes of the last beat that was sent.
  notes: Map<Tone, Note> = Map(),
}

type Sound { buffer: AudioBuffer, loop_start: F64 }

// One voice's note, from when it's sent to the speakers.
type Note {
  source: AudioBufferSourceNode,
  volume: GainNode,
  fade_start: F64 = 0.0,
  expects_more: Bool = false,
}

fn Room.new() -> Room {
  context = AudioContext()
  (voices, mix) = (GainNode(context), GainNode(context, gain: 1.6))
  limiter = DynamicsCompressorNode(context, threshold: -8, knee: 6)
  voices.connect(mix).connect(limiter).connect(context.destination)
  echo = ConvolverNode(context, buffer: echo_of_a_clap(context.sample_rate))
  mix.connect(echo).connect(GainNode(context, gain: 0.45)).connect(limiter)
  Room { context, voices, mix }
}

fn Room.play(edit self, cues: [Cue], length: F64, wait: F64) {
  // The audio clock is read in coarse ticks, so a beat that's nearly on time is put exactly on
  // time.
  asked = @context.current_time + wait
  beat = if (asked - @next_beat).abs() < 0.03 { @next_beat } else { asked }
  @next_beat = beat + length

  // Each note's end is planned afresh on every beat, since the tempo or the melody may have
  // changed.
  var earlier = replace(edit @notes, Map()), fresh = List<Cue>()
  now = @context.current_time
  earlier.retain((_, note) => now < note.fade_start)
  for cue in cues {
    if cue.is_held and earlier.swap_remove(cue.tone) is some(note) {
      @plan_end(note, cue, length)
    } else {
      fresh.push(cue)
    }
  }

  for _, note in earlier {
    if note.expects_more { note.fade_from(max(beat - fade_out, now)) }
  }

  // A note that's late starts at once. So they're all made before any is started, or on a slow
  // device each voice would trail the one before it.
  var made = List<Note>()
  for cue in fresh { made.push(@make_note(cue)) }
  for note in made { note.source.start(max(beat - voice.lead_in, 0.0)) }
  for index, note in made { @plan_end(note, fresh[index], length) }
}

// A note that's late for its end still fades, since it would click otherwise.
fn Room.plan_end(edit self, note: Note, cue: Cue, length: F64) {
  end = @next_beat + F64(cue.beats_to_come) * length
  fade_start = max(end - fade_out, @context.current_time)
  note.fade_from(fade_start)
  @notes[cue.tone] = Note { ..note, fade_start, expects_more: cue.beats_to_come > 0 }
}

fn Room.make_note(edit self, cue: Cue) -> Note {
  sound = @sound_of(cue.tone)
  source = AudioBufferSourceNode(
    @context,
    buffer: sound.buffer,
    loop_value: true,
    loop_start: sound.loop_start,
    loop_end: sound.buffer.duration,
  )
  volume = GainNode(@context)
  source.connect(volume).connect(StereoPannerNode(@context, pan: cue.pan)).connect(@voices)
  Note { source, volume }
}

fn Note.fade_from(self, time: F64) {
  @volume.gain.cancel_scheduled_values(0)
  @volume.gain.set_value_at_time(1, time)
  @volume.gain.linear_ramp_to_value_at_time(0, time + fade_out)
  @source.stop(time + fade_out)
}

fn Room.sound_of(edit self, tone: Tone) -> Sound {
  if @sounds.get(tone) is some(sound) { return sound }

  sung = voice.sing(tone)
  buffer = AudioBuffer(length: sung.samples.size, sample_rate: voice.sample_rate)
  buffer.copy_to_channel(sung.samples, 0)
  sound = Sound { buffer, loop_start: F64(sung.loop_start) / voice.sample_rate }
  @sounds[tone] = sound
  sound
}

fn Room.hush(edit self) {
  @notes.clear()
  @voices.gain.set_target_at_time(0, @context.current_time, 0.03)
  @voices = GainNode(@context)
  @voices.connect(@mix)
}

// A room's echo is much like noise that dies away.
fn echo_of_a_clap(sample_rate: F64) -> AudioBuffer {
  length = (1.3 * sample_rate).to_int_clamped(1, 1_000_000)
  buffer = AudioBuffer(length: length, number_of_channels: 2, sample_rate: sample_rate)
  var rng = random.new(1)
  for channel in 0..2 {
    noise =
      List.filled_by(length, at => F32((rng.float() - 0.5) * (-6.0 * F64(at) / F64(length)).exp()))
    buffer.copy_to_channel(noise, channel)
  }

  buffer
}
