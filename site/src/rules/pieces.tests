import random
import ./area { Area }
import ./color { paper }
import ./grain { grain_for }
import ./helpers { area_of, at, lone_patch, sample_of, speckles, square, trail_of }
import ./sheet { whole, width }

test "the pieces are the squares that fit inside a bent patch" {
  sample = sample_of(Area.under(trail_of([at(0, 0), at(40, 10), at(40, 50)], 14)), speckles)
  expected = sample.frame.pixels().filter(pixel => {
    corner = Point.of(pixel)
    fits = square_at(pixel, 16).pixels().all(it => sample.has(it))
    fits and corner.x % 2 == 0 and corner.y % 2 == 0
  })

  expect expected.size > 50 and corners(sample, :finest) == expected
}

test "pieces that are mostly paper are left out" {
  sample = sample_of(area_of(Frame.clipped(0, 0, 100, 16)), it => if it.x < 60 { 0 } else { paper })
  expect corners(sample, :finest) == List.filled_by(25, i => 2 * i)
}

test "a sample too thin for any piece has none, and the whole sheet doesn't have too many" {
  expect corners(sample_of(area_of(Frame.clipped(0, 0, 500, 15)), speckles), :finest).is_empty()
  expect corners(sample_of(area_of(whole), speckles), :medium).size == 4000
}

test "the pieces of a large sample come from all over it" {
  points = corners(sample_of(area_of(whole), speckles), :medium).map(corner => Point.of(corner))
  for (left, top) in [(0, 0), (446, 0), (0, 286), (446, 286)] {
    expect 950
      <= points.count(it => Frame.clipped(left, top, left + 446, top + 286).has(it))
      <= 1050
  }
}

// How many pixels of a square have some ink within five columns and five rows of them.
fn lushness(corner: Pixel, dots: [Point]) -> Int {
  square_at(corner, 16).pixels().count(pixel => {
    Point { x, y } = Point.of(pixel)
    dots.any(dot => (dot.x - x).abs() <= 5 and (dot.y - y).abs() <= 5)
  })
}

test "a piece is left out just if it's barer than is usual for its sample" (seed: Int) {
  set_time_limit(120s)
  var rng = random.new(seed)
  frame = Frame.clipped(916, 600, 960, 640)
  dots = List.filled_by(1 + rng.below(30), _ => at(916 + rng.below(44), 600 + rng.below(40)))
  sample = sample_of(area_of(frame), it => if dots.has(it) { 0 } else { paper })

  squares = Frame.clipped(916, 600, 945, 625).pixels().filter(it => {
    it % 2 == 0 and it / width % 2 == 0 and dots.any(dot => square_at(it, 16).has(dot))
  })

  usual = squares.map(it => lushness(it, dots)).sorted()[squares.size * 2 / 3]
  expect corners(sample, :finest) == squares.filter(it => 100 * lushness(it, dots) >= 97 * usual)
}

type Length = Int where 1 <= it <= 60

test "every piece has some drawing in it, wherever that lies in the taste" (
  side: Length,
  offset: Length,
  wanted: Grain,
) {
  set_time_limit(120s)
  patch = square(300 + offset, 300, side)
  sample = sample_of(Area.under(trail_of([at(300, 300)], 60)), it => lone_patch(patch, it))
  grain = grain_for([Frozen.of(sample)], wanted)
  for corner in corners(sample, grain) {
    piece = square_at(corner, grain.side)
    expect piece.left < patch.right and patch.left < piece.right
    expect piece.top < patch.bottom and patch.top < piece.bottom
  }
}
