// The codes of the puzzles that several tests use. A link to one is "/#{code}".

// "do do mi do" and "sol sol mi sol", each for two voices, with a pin on beat 1.
pub const duet = "major-0.2-168-4-a020"
pub const other_duet = "major-0.2-168-4-e424"

// "la la do do mi mi", for three voices.
pub const trio = "minor-0.2.4-168-4-a02244"

// "do re mi do mi fa sol sol", with pins on beats 1, 3 and 6. The second has a rest on beat 1.
pub const tea_for_two = "major-0.4-168-4-a1c02d44"
pub const tea_with_a_rest = "major-0.4-168-4-r1c02d44"

// Sixteen beats with no pins. Each sol is held in the first, and followed by a rest in the second.
pub const frere_jacques = "major-0.8-168-4-01200120234t234t"
pub const frere_jacques_with_rests = "major-0.8-168-4-01200120234r234r"

// Twelve beats, with guests on beats 5 and 9. The first has no pins, and the second has four.
pub const long_trio = "major-0.4.8-168-4-0123457543r3"
pub const pinned_trio = "major-0.4.8-168-4-a12d45h543c3"

// The largest table, with six voices on 24 beats.
pub const midnight_feast = "major-0.5.8.13.16.21-168-3-a12457652124324541243210"

// It has no rests, but its pins need some if Fox moves to beat 5.
pub const small_leaps = "minor-0.3.5-168-2-e6h644c4"

// Only thirds are sweet at these, so Frog can't come in on beat 3 without two rests.
pub const thirds_on_six_beats = "major-0.3-01345678-4-a00222"
pub const thirds_on_ten_beats = "major-0.5-01345678-4-a000022222"
