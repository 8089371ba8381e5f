import ./helpers { at, distance_from, path_of, trail_of }

test "dabs are evenly spaced, however the path was cut up" {
  expected = path_of([(0, 5), (4, 5), (8, 5), (10, 7)])
  expect spaced_along(path_of([(0, 5), (10, 5), (10, 8)]), 4.0) == expected
  expect spaced_along(path_of([(0, 5), (1, 5), (1, 5), (10, 5), (10, 8)]), 4.0) == expected
  expect spaced_along([], 4.0).is_empty()
}

test "a trail runs from 0 percent to 100" {
  trail = trail_of([at(100, 50), at(300, 50)], 12)
  expect [at(0, 0), at(150, 60), at(900, 600)].map(it => trail.percent_at(it)) == [0, 25, 100]
  expect trail_of([at(9, 9)], 12).percent_at(at(0, 0)) == 50
}

type Offset = Int where -200 <= it < 1000

test "a trail never strays a pixel from the pointer's path, and passes each of its turns" (
  turns: [(Offset, Offset); 4],
  radius: Radius,
) {
  places = turns.map(((x, y)) => (Int(x), Int(y)))
  path = path_of(places)
  dabs = Trail.along(path, radius).dabs
  for dab in dabs { expect distance_from(places, dab.x, dab.y) < 1.0 }

  for turn in path {
    if not turn.is_on_sheet() { continue }
    expect dabs.any(dab => dab.distance(turn) < F64(max(radius / 6, 1) + 1))
  }
}

test "a trail that leaves the sheet is broken there, and only what reaches the sheet counts" {
  trail = Trail.along(path_of([(100, 100), (-900, 100), (-900, 300), (100, 300)]), 30)
  expect List.filled_by(trail.dabs.size, i => i).filter(i => trail.starts_at(i)) == [0, 27]
  expect [at(100, 100), at(0, 100), at(0, 300), at(100, 300)].map(it => trail.percent_at(it))
    == [0, 37, 62, 100]
}
