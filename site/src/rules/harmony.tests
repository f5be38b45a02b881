test "fa with ti is a tritone, whichever is on top" {
  expect Harmony { scale: :major }.interval(3, 6) == :tritone
  expect Harmony { scale: :minor }.interval(5, 1) == :tritone
  expect Harmony { scale: :minor }.interval(3, 6) == :fourth
  expect Harmony { scale: :major }.interval(5, 1) == :fifth
}

test "the widest leap is allowed, but nothing wider, and never a tritone" {
  harmony = Harmony { widest_leap: 4 }
  too_far = Interval.all.filter(interval => harmony.is_too_far(interval))
  expect too_far == [:sixth, :seventh, :octave, :tritone]
}
