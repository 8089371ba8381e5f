import ./helpers { area_of, at, square, trail_of }
import ./sheet { Point }

test "depth is the distance to the nearest edge, other than the sheet's" {
  depths = Depths.of(area_of(square(0, 100, 40)), square(0, 100, 40))
  points = [at(40, 120), at(39, 120), at(30, 120), at(0, 120), at(20, 104), at(20, 137)]
  expect points.map(point => depths.at(point.pixel())) == [0, 1, 10, 20, 5, 3]
}

test "depth is never less than the true distance, and at most an eighth more, rounded up" {
  area = Area.under(trail_of([at(100, 100), at(130, 115)], 20))
  frame = area.bounds() else panic("no area")
  depths = Depths.of(area, frame)
  outside = frame.grown(1).pixels().filter(pixel => not area.has(pixel)).map(it => Point.of(it))
  for pixel in frame.pixels() {
    point = Point.of(pixel)
    nearest = outside.min_by(it => it.squared_distance(point)) else panic("nothing is outside")
    expect point.distance(nearest)
      <= F64(depths.at(pixel))
      <= (point.distance(nearest) * 1.125).ceil()
  }
}
