// A performance of a round. The singers come in one by one, each sings the melody three times, and
// they drop out in the same order. A step is a beat, counted from the start of the performance.
import ./round { Round }
import ./scale { Pitch }
import ./setting { Setting }

// The claims spell this number out, so that they notice if it changes.
const laps = 3

pub fn count_steps(setting: Setting) -> Int {
  laps * setting.beats + setting.delays[setting.singers() - 1]
}

pub fn note_at(round: Round, singer: Int, step: Int) -> Pitch? {
  require 0 <= singer < round.setting.singers() and step >= 0

  // What's performed is what was judged.
  claim result is none or result == round.sung(singer, step % round.setting.beats)

  // A singer is silent before their entry, and after their third lap.
  spec entry = round.setting.delays[singer]
  claim if step < entry or step >= entry + 3 * round.setting.beats { result is none }

  (beats, delay) = (round.setting.beats, round.setting.delays[singer])
  if delay <= step < delay + laps * beats { round.sung(singer, step % beats) } else { none }
}

// Whether a singer goes on with their last note. If they enter on a hold, they have to start it.
pub fn is_holding(round: Round, singer: Int, step: Int) -> Bool {
  require 0 <= singer < round.setting.singers() and step >= 0

  spec count = step - round.setting.delays[singer]
  claim result
    == (0 < count < 3 * round.setting.beats and round.sign(count % round.setting.beats) == :hold)

  (beats, delay) = (round.setting.beats, round.setting.delays[singer])
  delay < step < delay + laps * beats and round.sign((step - delay) % beats) == :hold
}

// How many more beats a singer holds their note for, after this step.
pub fn beats_to_come(round: Round, singer: Int, step: Int) -> Int {
  require 0 <= singer < round.setting.singers() and step >= 0
  claim terminates
  claim result >= 0 and not is_holding(round, singer, step + result + 1)
  claim every later in step + 1..=step + result { is_holding(round, singer, later) }

  var count = 0
  while is_holding(round, singer, step + count + 1) {
    decreases round.setting.delays[singer] + laps * round.setting.beats - step - count

    count += 1
  }

  count
}

// Every singer sings exactly the melody's notes, in order, starting at their own delay.
pub proof fn everyone_sings_the_melody(round: Round, singer: Int, count: u8) {
  require 0 <= singer < round.setting.singers() and count < 3 * round.setting.beats
  claim note_at(round, singer, round.setting.delays[singer] + count)
    == round.melody.pitch(count % round.setting.beats)
}

// The performance lasts until every singer has finished.
pub proof fn nobody_is_cut_off(round: Round, singer: Int, step: Size) {
  require 0 <= singer < round.setting.singers() and step >= count_steps(round.setting)
  claim note_at(round, singer, step) is none
}

// And it ends there, on the last singer's last note or rest.
pub proof fn it_ends_on_the_last_note(round: Round) {
  claim note_at(round, round.setting.singers() - 1, count_steps(round.setting) - 1)
    == round.melody.pitch(round.setting.beats - 1)
}
