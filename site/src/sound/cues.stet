// Who sings what on each step of a performance.
import ../drawing/geometry { on_spoke }
import ../rules/guests { Guest }
import ../rules/performance { beats_to_come, is_holding, note_at }
import ../rules/round { Round }
import ../rules/scale { Pitch, Scale }
import ./speakers { Cue }
import ./voice { Tone }

pub fn cues_at(round: Round, hushed: Set<Int>, step: Int) -> List<Cue> {
  require step >= 0

  // Each cue is for a singer at this table, and has the note from that singer's own part.
  spec scale = round.setting.harmony.scale
  claim every cue in result {
    Int(cue.tone.guest) < round.setting.singers()
      and note_at(round, Int(cue.tone.guest), step) is some(pitch)
      and cue.tone.semitones == scale.semitones(pitch)
      and cue.tone.syllable == scale.syllable(pitch)
  }

  // A cue goes on with a sound just where that singer's part has a hold, and says when it ends.
  claim every cue in result {
    cue.is_held == is_holding(round, Int(cue.tone.guest), step)
      and cue.beats_to_come == beats_to_come(round, Int(cue.tone.guest), step)
  }

  // Everyone who has a note sings it once, unless they're hushed.
  claim every singer in 0..round.setting.singers() {
    is_due = note_at(round, singer, step) is not none and not hushed.has(singer)
    result.count(cue => Int(cue.tone.guest) == singer) == if is_due { 1 } else { 0 }
  }

  var cues = List<Cue>()
  for singer, delay in round.setting.delays {
    invariant every other in 0..round.setting.singers() {
      has_sung = other < singer and heard_at(round, hushed, other, step) is not none
      cues.count(cue => Int(cue.tone.guest) == other) == if has_sung { 1 } else { 0 }
    }

    pitch = heard_at(round, hushed, singer, step) else continue
    tone = tone_of(round.setting.harmony.scale, singer, pitch)
    cues.push(Cue {
      tone,
      pan: on_spoke(delay, round.setting.beats, 0.7).x,
      is_held: is_holding(round, singer, step),
      beats_to_come: beats_to_come(round, singer, step),
    })
  }

  cues
}

pub fn heard_at(round: Round, hushed: Set<Int>, singer: Int, step: Int) -> Pitch? {
  if hushed.has(singer) { none } else { note_at(round, singer, step) }
}

pub fn tone_of(scale: Scale, singer: Int, pitch: Pitch) -> Tone {
  Tone {
    guest: Guest.all[singer],
    syllable: scale.syllable(pitch),
    semitones: scale.semitones(pitch),
  }
}
