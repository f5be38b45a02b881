test "the line meets each note, and stays between it and the next" (
  a: Pitch?,
  b: Pitch,
  c: Pitch,
  d: Pitch?,
) {
  notes: List<Pitch?> = [c, d, a, b]
  (from, to) = (ring_radius(b), ring_radius(c))
  expect radius_at(notes, 3, 0.0) == from and radius_at(notes, 3, 1.0) == to
  for tenth in 1..10 {
    radius = radius_at(notes, 3, F64(tenth) / 10.0) else panic("the line is broken")
    expect min(from, to) <= radius <= max(from, to)
  }
}

test "there's no line to or from a note that hasn't been drawn" {
  expect path([0, none, 2, none]) == ""
  expect path([0, none, none, 2]).ends_with(" 0.0 -119.0")
}
