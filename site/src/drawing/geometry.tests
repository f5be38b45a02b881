test "the beats go clockwise from the top" {
  expect on_spoke(0, 8, 100.0).svg() == "0.0 -100.0"
  expect on_spoke(3, 8, 100.0).svg() == "70.7 70.7"
}

test "a note is found where it's drawn" (pitch: Pitch) {
  beat = each(1..13)
  spot = on_spoke(beat, 13, ring_radius(pitch)).spot(13)
  expect spot.beat.is_near(F64(beat), 1e-9) and nearest_ring(spot.radius) == pitch
}
