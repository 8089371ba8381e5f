import ./area { Area }
import ./color
import ./helpers { area_of, at, speckles }
import ./sheet { pixel_count, whole }
import ./trail { Trail }

fn speckled(area: Area) -> Sample {
  Sample.of(area, List.filled_by(pixel_count, it => speckles(Point.of(it)))) else panic("no area")
}

test "the pieces are the squares that fit inside a bent patch" {
  sample = speckled(Area.under(Trail.along([at(0, 0), at(40, 10), at(40, 50)], 14)))
  expected = sample.frame.pixels().filter(pixel => {
    corner = Point.of(pixel)
    fits = square(pixel, 16).pixels().all(it => sample.has(it))
    fits and corner.x % 2 == 0 and corner.y % 2 == 0
  })

  expect expected.size > 50 and corners(sample, :tiny) == expected
}

test "pieces that are mostly paper are left out" {
  colors: List<color.Color> =
    List.filled_by(pixel_count, it => if it % width < 60 { 0 } else { paper })
  sample = Sample.of(area_of(Frame.clipped(0, 0, 100, 16)), colors) else panic("no area")
  expect corners(sample, :tiny) == List.filled_by(25, i => 2 * i)
}

test "the smaller sample decides the grain" {
  big = Frozen.of(speckled(area_of(square(0, 200))))
  little = Frozen.of(speckled(area_of(square(0, 60))))
  expect grain_for([big], :large) == :large
  expect grain_for([big, little], :large) == :small
}

test "a sample too thin for any piece has none, and the whole sheet doesn't have too many" {
  expect corners(speckled(area_of(Frame.clipped(0, 0, 500, 15))), :tiny).is_empty()
  expect corners(speckled(area_of(whole)), :large).size == 4000
}
