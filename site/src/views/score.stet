// The round as a songbook would print it, with a number where each voice comes in.
import ../rules/guests { Guest }
import ../rules/round { Round }

const width = 600.0
const staff_height = 136.0
const most_on_a_staff = 12

// A treble clef, for a staff whose lines are at 0, 10, 20, 30 and 40.
const clef = "M23 35 C14 30 19 20 27 22 C38 25 35 41 23 41 C9 41 5 26 16 16 C24 9 31 1 27 -12 C17 -8 19 5 21 15 L27 46 C29 58 14 58 15 49"

pub view Score(round: Round) {
  live staves = round.setting.beats.ceil_div(most_on_a_staff)
  live per_staff = round.setting.beats.ceil_div(@staves)

  <svg
    viewBox="0 0 {width} {staff_height * F64(@staves) + 4.0}"
    role="img"
    aria-label="The round as sheet music"
  >
    for staff in 0..@staves {
      <g transform="translate(0 {42.0 + staff_height * F64(staff)})">
        <Staff is_last={staff == @staves - 1}/>
        for place in staff * @per_staff..min((staff + 1) * @per_staff, round.setting.beats) {
          x = 56.0 + (F64(place % @per_staff) + 0.5) * (width - 92.0) / F64(@per_staff)
          <g transform="translate({x} 0)"><Note round={round} place={place}/></g>
        }
      </g>
    }
  </svg>
}

view Staff(is_last: Bool) {
  end = width - 14.0

  for line in 0..5 { <path class="rule" d="M 14 {line * 10} H {end}"/> }
  <path class="clef" transform="translate(12 0)" d={clef}/>
  if is_last {
    <path d="M {end - 8.0} 0 v 40"/>
    <rect x={end - 4.0} width="4" height="40"/>
    for y in [15, 25] { <circle cx={end - 14.0} cy={y} r="2"/> }
  }
}

view Note(round: Round, place: Int) {
  pitch = round.melody.pitch(place) else return
  scale = round.setting.harmony.scale

  // Middle C is on the first ledger line below the staff.
  y = 50 - 5 * scale.white_key(pitch)

  for ledger in [50, 60] {
    if y >= ledger { <path class="ledger" d="M -10 {ledger} h 20"/> }
  }
  <ellipse data-beat={place + 1} cy={y} rx="6.4" ry="4.5" transform="rotate(-20 0 {y})"/>
  <path d={if y > 20 { "M 5.7 {y - 1} v -32" } else { "M -5.7 {y + 1} v 32" }}/>
  <text class="lyric" y="78">{scale.syllable(pitch).name}</text>
  if round.setting.delays.find(place) is some(singer) {
    <circle cy="-22" r="10" fill={Guest.all[singer].color}/>
    <text class="entry" data-beat={place + 1} y="-22">"{singer + 1}"</text>
  }
}
