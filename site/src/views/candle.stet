// The candle in the middle of the table, which is lit while the round passes.
import ../drawing/geometry { cloth_radius }

pub view Candle(is_lit: Bool) {
  <defs>
    <radialGradient id="candlelight">
      <stop offset="0" stop-color="#ffb92e" stop-opacity="0.8"/>
      <stop offset="0.35" stop-color="#ffc94d" stop-opacity="0.35"/>
      <stop offset="1" stop-color="#ffd977" stop-opacity="0.08"/>
    </radialGradient>
  </defs>
  if is_lit {
    <circle class="glow" fill="url(#candlelight)" r={cloth_radius}/>
  }
  <circle class="mat" r="72"/>
  <circle class="stitches" r="65"/>
  <circle class="handle" cx="36" cy="30" r="8"/>
  <path class="holder" d="M-34 36 H34 Q28 50 0 50 Q-28 50 -34 36 Z M-16 27 H16 L12 37 H-12 Z"/>
  <path class="wax" d="M-11 27 V-12 Q0 -8 11 -14 V27 Z"/>
  <path class="drip" d="M-7 -8 V4 M-1 -7 V-2"/>
  if is_lit {
    <g class="flame">
      <path fill="#ffa62b" d="M0 -58 C18 -34 14 -15 0 -15 C-14 -15 -15 -34 0 -58 Z"/>
      <path fill="#fff3b8" d="M0 -42 C8 -30 7 -17 0 -17 C-7 -17 -7 -30 0 -42 Z"/>
    </g>
  }
  <path class="wick" d="M0 -11 q-1 -6 2 -11"/>
}
