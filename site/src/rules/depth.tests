import ./helpers { area_of, at, square }

test "depth is the distance to the nearest edge, other than the sheet's" {
  depths = Depths.of(area_of(square(0, 100, 40)), square(0, 100, 40))
  points = [at(40, 120), at(39, 120), at(30, 120), at(0, 120), at(20, 104), at(20, 137)]
  expect points.map(point => depths.at(point.pixel())) == [0, 1, 10, 20, 5, 3]
}
