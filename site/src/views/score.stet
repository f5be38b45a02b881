// The round as a songbook would print it, with a number where each voice comes in.
import ../drawing/notation { beats_in_a_bar, head_at, rest_path }
import ../rules/guests { Guest }
import ../rules/round { Round }

const width = 600.0
const staff_end = width - 14.0
const staff_height = 144.0
const most_on_a_staff = 12

// The beats share the room between the time signature and the repeat sign.
const music_start = 76.0
const music_end = width - 36.0

// A treble clef, for a staff whose lines are at 0, 10, 20, 30 and 40.
const clef = "M23 35 C14 30 19 20 27 22 C38 25 35 41 23 41 C9 41 5 26 16 16 C24 9 31 1 27 -12 C17 -8 19 5 21 15 L27 46 C29 58 14 58 15 49"

pub view Score(round: Round) {
  live staves = round.setting.beats.ceil_div(most_on_a_staff)
  live bar = beats_in_a_bar(round.setting)
  live per_staff = min(round.setting.beats.ceil_div(@bar * @staves) * @bar, round.setting.beats)

  <svg
    viewBox="0 0 {width} {staff_height * F64(@staves) + 4.0}"
    role="img"
    aria-label="The round as sheet music"
  >
    for staff in 0..@staves {
      <g transform="translate(0 {42.0 + staff_height * F64(staff)})">
        <Staff is_last={staff == @staves - 1}/>
        if staff == 0 {
          <text class="time" x="64" y="10">"{@bar}"</text>
          <text class="time" x="64" y="30">"4"</text>
        }
        first = staff * @per_staff
        columns = min(@per_staff, round.setting.beats - first)
        for column in 0..columns {
          <Beat round={round} place={first + column} column={column} columns={columns}/>
        }
      </g>
    }
  </svg>
}

view Staff(is_last: Bool) {
  for line in 0..5 { <path class="rule" d="M 14 {line * 10} H {staff_end}"/> }
  <path class="clef" transform="translate(12 0)" d={clef}/>
  if is_last {
    <path d="M {staff_end - 8.0} 0 v 40"/>
    <rect x={staff_end - 4.0} width="4" height="40"/>
    for y in [15, 25] { <circle cx={staff_end - 14.0} cy={y} r="2"/> }
  }
}

view Beat(round: Round, place: Int, column: Int, columns: Int) {
  gap = (music_end - music_start) / F64(columns)
  x = music_start + (F64(column) + 0.5) * gap
  beats_left = columns - column

  <g data-beat={place + 1} transform="translate({x} 0)">
    if head_at(round, place) is some(head) {
      scale = round.setting.harmony.scale

      // Middle C is on the first ledger line below the staff.
      y = 50 - 5 * scale.white_key(head.pitch)
      <Note place={place} beats={head.beats} y={y}/>
      if not head.is_tied_in {
        <text class="lyric" y="86">{scale.syllable(head.pitch).name}</text>
      }

      // A tie that runs off a staff is drawn in two halves.
      reach = min(F64(head.beats) * gap, (F64(beats_left) - 0.5) * gap + 12.0)
      if head.is_tied_in and column == 0 { <Tie from={-0.5 * gap - 8.0} to={0.0} y={y}/> }
      if head.is_tied_out { <Tie from={0.0} to={reach} y={y}/> }
    }
    if round.sign(place) == :rest {
      <path class="rest" transform="translate(0 20)" d={rest_path}/>
    }
    if round.setting.delays.find(place) is some(singer) {
      <circle cy="-22" r="10" fill={Guest.all[singer].color}/>
      <text class="entry" data-beat={place + 1} y="-22">"{singer + 1}"</text>
    }
    if (place + 1) % beats_in_a_bar(round.setting) == 0 and place + 1 < round.setting.beats {
      <path
        class="bar-line"
        d="M {if beats_left == 1 { staff_end - x } else { gap / 2.0 }} 0 v 40"
      />
    }
  </g>
}

view Note(place: Int, beats: Int, y: Int) {
  for ledger in [50, 60] {
    if y >= ledger { <path class="ledger" d="M -11 {ledger} h 22"/> }
  }
  if beats == 4 {
    <ellipse class="hollow" data-beat={place + 1} cy={y} rx="7.2" ry="4.2"/>
  } else {
    <ellipse
      class.hollow={beats > 1}
      data-beat={place + 1}
      cy={y}
      rx="6.4"
      ry="4.5"
      transform="rotate(-20 0 {y})"
    />
    <path class="stem" d={if y > 20 { "M 5.7 {y - 1} v -32" } else { "M -5.7 {y + 1} v 32" }}/>
  }

  // A dot goes in a space, and never on a line.
  if beats == 3 {
    <circle class="dot" cx="14" cy={if y % 10 == 0 { y - 5 } else { y }} r="2"/>
  }
}

// It curves away from the stems.
view Tie(from: F64, to: F64, y: Int) {
  side = if y > 20 { 1 } else { -1 }

  <path
    class="tie"
    d="M {from + 6.0} {y + 6 * side} Q {(from + to) / 2.0} {y + 17 * side} {to - 6.0} {y + 6 * side}"
  />
}
