// Each point is a beat and a ring, on a table of eight beats.
fn drawn(points: [(F64, Pitch)]) -> List<Pitch?> {
  spots = points.map(((beat, pitch)) => Spot { beat, radius: ring_radius(pitch) })
  var stroke = Stroke(8, spots[0])
  for spot in spots[1..] { stroke.move_to(spot) }
  List.filled_by(8, place => stroke.notes().get(place))
}

test "a quick sweep draws every beat that it passes" {
  expect drawn([(1.0, 0), (4.0, 6)]) == [none, 0, 2, 4, 6, none, none, none]
}

test "a sweep crosses the join the short way, in either direction" {
  expected: List<Pitch?> = [3, 4, none, none, none, none, none, 2]
  expect drawn([(7.0, 2), (1.0, 4)]) == expected
  expect drawn([(1.0, 4), (7.0, 2)]) == expected
}

test "a shaky drag along a spoke moves just that note" {
  expect drawn([(2.1, 1), (2.6, 3), (1.7, 6)]) == [none, none, 6, none, none, none, none, none]
}

test "a note stays where the line crossed its spoke, though the line climbs steeply after it" {
  expect drawn([(0.0, 1), (1.0, 1), (1.6, 7)]) == [1, 1, none, none, none, none, none, none]
}

test "cutting across the middle leaves the beats on either side alone" {
  var stroke = Stroke(8, Spot { beat: 0.0, radius: ring_radius(2) })
  stroke.move_to(Spot { beat: 2.0, radius: 10.0 })
  stroke.move_to(Spot { beat: 4.0, radius: ring_radius(0) })
  stroke.move_to(Spot { beat: 4.0, radius: ring_radius(3) })
  expect stroke.notes().keys() == [0, 4] and stroke.notes().values() == [2, 3]
}
