import ./helpers { at }

test "a straight course runs from 0 percent to 100, and no further" {
  course = Course.straight(at(700, 440), at(260, 440))
  places = [at(959, 0), at(700, 440), at(590, 0), at(480, 639), at(260, 440), at(0, 9)]
  expect places.map(it => course.percent_at(it)) == [0, 0, 25, 50, 100, 100]
  expect Course.straight(at(9, 9), at(9, 9)).percent_at(at(0, 0)) == 50
}

test "a place is as far along as its nearest point of the line" (
  from: Point,
  to: Point,
  place: Point,
) {
  if from == to { return }
  nearest = List.filled_by(101, i => i).min_by(percent => {
    across = 100 * (from.x - place.x) + percent * (to.x - from.x)
    down = 100 * (from.y - place.y) + percent * (to.y - from.y)
    across * across + down * down
  }) else panic("there are 101")

  // It's rounded down.
  expect 0 <= nearest - Course.straight(from, to).percent_at(place) <= 1
}
