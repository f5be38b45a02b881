// How a round is written as sheet music.

// SVG path data for a quarter rest round the origin, on a staff whose lines are 10 apart.
pub const rest_path = "M-3 -15 L5 -6 C0 -2 0 1 5 8 C-1 5 -3 9 1 15 C-7 10 -7 2 1 4 L-5 -3 C0 -7 0 -10 -3 -15 Z"
