import ./helpers { at, distance_from, path_of, trail_of }
import ./trail { spaced_along }

test "dabs are evenly spaced, however the path was cut up" {
  expected = path_of([(0, 5), (4, 5), (8, 5), (10, 7)])
  expect spaced_along(path_of([(0, 5), (10, 5), (10, 8)]), 4.0) == expected
  expect spaced_along(path_of([(0, 5), (1, 5), (1, 5), (10, 5), (10, 8)]), 4.0) == expected
  expect spaced_along([], 4.0).is_empty()
}

test "a trail runs from 0 percent to 100" {
  trail = trail_of([at(100, 50), at(300, 50)], 12)
  expect [at(0, 0), at(150, 60), at(900, 600)].map(it => trail.percent_at(it)) == [0, 25, 100]
  expect trail_of([at(9, 9)], 12).percent_at(at(0, 0)) == 50
}

test "one quick move brushes an unbroken band with round ends" {
  area = Area.under(trail_of([at(100, 100), at(400, 100)], 30))
  expect area.bounds() == Frame { left: 70, top: 70, right: 431, bottom: 131 }
  expect Frame.clipped(100, 71, 400, 130).pixels().all(pixel => area.has(pixel))
  expect not area.has(at(75, 75).pixel())
}

test "a disc at the side of the sheet doesn't wrap round to the other" {
  area = Area.under(trail_of([at(959, 0)], 10))
  expect area.bounds() == Frame { left: 949, top: 0, right: 960, bottom: 11 }
  expect Area.empty().bounds() is none
}

test "a closed loop is filled in, and an open one isn't" {
  corners = [at(100, 100), at(300, 100), at(300, 300), at(100, 300), at(100, 100)]
  closed = Area.under(trail_of(corners, 10)).filled_in()
  expect closed.has(at(200, 200).pixel()) and not closed.has(at(320, 200).pixel())
  expect not Area.under(trail_of(corners[..4], 10)).filled_in().has(at(200, 200).pixel())
}

type Offset = Int where -200 <= it < 1000

test "a trail never strays a pixel from the pointer's path, and passes each of its turns" (
  turns: [(Offset, Offset); 4],
  radius: Radius,
) {
  places = turns.map(((x, y)) => (Int(x), Int(y)))
  path = path_of(places)
  dabs = Trail.following(path, radius).dabs
  for dab in dabs { expect distance_from(places, dab.x, dab.y) < 1.0 }

  for turn in path {
    if turn != turn.nearest().position() { continue }
    expect dabs.any(dab => dab.distance(turn.nearest()) < F64(max(radius / 6, 1) + 1))
  }
}

test "a trail that leaves the sheet is broken there, and only what reaches the sheet counts" {
  trail = Trail.following(path_of([(100, 100), (-900, 100), (-900, 300), (100, 300)]), 30)
  expect List.filled_by(trail.dabs.size, i => i).filter(i => trail.starts_at(i)) == [0, 27]
  expect [at(100, 100), at(0, 100), at(0, 300), at(100, 300)].map(it => trail.percent_at(it))
    == [0, 37, 62, 100]
}
