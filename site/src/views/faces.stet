// The guests' faces. Each is drawn round the origin, and is about 80 units across.
import ../rules/guests { Guest }

pub type Mood = waiting | singing | wincing | pleased

pub view Face(guest: Guest, mood: Mood = :waiting) {
  <g class="face {guest.name}" fill={guest.color} data-mood={mood.name}>
    <Head guest={guest}/>
    <g class="eyes"><Eyes mood={mood}/></g>
    <Mouth mood={mood}/>
  </g>
}

// A face as a small picture of its own, to go in a button.
pub view Portrait(guest: Guest) {
  <svg class="portrait" viewBox="-48 -52 96 96" aria-hidden="true"><Face guest={guest}/></svg>
}

view Head(guest: Guest) {
  match guest {
    :cat => {
      <path
        class="fur"
        d="M-33 -8 L-31 -40 L-11 -27 Q0 -29 11 -27 L31 -40 L33 -8 C42 44 -42 44 -33 -8 Z"
      />
      <path class="blush" d="M-27 -32 L-17 -25 L-27 -18 Z M27 -32 L17 -25 L27 -18 Z"/>
      <path class="pale" d="M0 -6 C8 8 20 8 19 20 C14 34 -14 34 -19 20 C-20 8 -8 8 0 -6 Z"/>
      <path class="blush" d="M-5 5 H5 L0 11 Z"/>
      <path class="whiskers" d="M-24 10 L-44 6 M-24 15 L-43 19 M24 10 L44 6 M24 15 L43 19"/>
    }
    :frog => {
      <path
        class="fur"
        d="M-28 -14 C-34 -40 -2 -42 0 -22 C2 -42 34 -40 28 -14 C50 6 34 32 0 32 C-34 32 -50 6 -28 -14 Z"
      />
      <circle class="pale" cx="-14" cy="-20" r="10"/>
      <circle class="pale" cx="14" cy="-20" r="10"/>
      <circle class="blush" cx="-24" cy="10" r="6"/>
      <circle class="blush" cx="24" cy="10" r="6"/>
      <path class="line" d="M-4 1 v1 M4 1 v1"/>
    }
    :fox => {
      <path
        class="fur"
        d="M-32 -10 L-33 -44 L-10 -26 H10 L33 -44 L32 -10 L41 6 Q22 32 0 34 Q-22 32 -41 6 Z"
      />
      <path class="soot" d="M-28 -34 L-17 -25 L-27 -18 Z M28 -34 L17 -25 L27 -18 Z"/>
      <path class="pale" d="M-41 6 Q-14 -2 0 8 Q14 -2 41 6 Q22 32 0 34 Q-22 32 -41 6 Z"/>
      <ellipse class="soot" cy="8" rx="5" ry="3.5"/>
    }
    :rabbit => {
      <path
        class="fur"
        d="M-23 -16 C-42 -52 -6 -60 -5 -24 H5 C6 -60 42 -52 23 -16 C42 6 30 32 0 32 C-30 32 -42 6 -23 -16 Z"
      />
      <path class="blush" d="M-17 -23 C-29 -44 -12 -48 -11 -25 Z M17 -23 C29 -44 12 -48 11 -25 Z"/>
      <ellipse class="pale" cy="17" rx="16" ry="13"/>
      <path class="blush" d="M-5 5 H5 L0 11 Z"/>
    }
    :owl => {
      <path
        class="fur"
        d="M-32 -16 L-35 -38 L-16 -29 Q0 -33 16 -29 L35 -38 L32 -16 C50 48 -50 48 -32 -16 Z"
      />
      <circle class="pale" cx="-14" cy="-6" r="14"/>
      <circle class="pale" cx="14" cy="-6" r="14"/>
      <path class="beak" d="M0 0 L6 5 L0 14 L-6 5 Z"/>
    }
    :bear => {
      for x in [-25, 25] {
        <circle class="fur" cx={x} cy="-25" r="13"/>
        <circle class="blush" cx={x} cy="-25" r="6"/>
      }
      <ellipse class="fur" cy="1" rx="35" ry="32"/>
      <ellipse class="pale" cy="16" rx="17" ry="14"/>
      <ellipse class="soot" cy="7" rx="6" ry="4"/>
    }
  }
}

view Eyes(mood: Mood) {
  match mood {
    :waiting => for x in [-14, 14] { <circle class="pupil" cx={x} cy="-6" r="4.2"/> }
    :singing => <path class="line" d="M-20 -7 q6 6 12 0 M8 -7 q6 6 12 0"/>
    :wincing => <path class="line" d="M-19 -11 l9 5 l-9 5 M19 -11 l-9 5 l9 5"/>
    :pleased => <path class="line" d="M-20 -4 q6 -8 12 0 M8 -4 q6 -8 12 0"/>
  }
}

view Mouth(mood: Mood) {
  match mood {
    :waiting => <path class="line" d="M-6 18 q6 4 12 0"/>
    :singing => <ellipse class="soot open" cy="21" rx="6.5" ry="7.5"/>
    :wincing => <path class="line" d="M-10 21 l5 -4 l5 4 l5 -4 l5 4"/>
    :pleased => <path class="soot" d="M-9 16 H9 C8 29 -8 29 -9 16 Z"/>
  }
}
