import random
import ./helpers { at, square }
import ./sheet { Point, width }

fn turn(from: Point, to: Point, point: Point) -> Int {
  (to.x - from.x) * (point.y - from.y) - (to.y - from.y) * (point.x - from.x)
}

// A point is outside if a line through two of the dots has it on one side, and no dot there.
fn is_among(dots: [Point], point: Point) -> Bool {
  is_boxed = dots.any(it => it.x <= point.x)
    and dots.any(it => it.x >= point.x)
    and dots.any(it => it.y <= point.y)
    and dots.any(it => it.y >= point.y)
  is_boxed and dots.all(from => {
    dots.all(to => turn(from, to, point) >= 0 or dots.any(dot => turn(from, to, dot) < 0))
  })
}

test "a band holds just what lies among its dots" (seed: Int) {
  var rng = random.new(seed)
  frame = square(940, 620, 20)
  dots = List.filled_by(rng.below(9), _ => at(940 + rng.below(20), 620 + rng.below(20)))
  band = Band.around(frame, part => dots.any(dot => part.has(dot)))
  inside = frame.pixels().filter(pixel => is_among(dots, Point.of(pixel)))
  expect band.pixel_count() == inside.size
  for side in [1, 4, 7] {
    squares = Frame.clipped(940, 620, 961 - side, 641 - side)
      .pixels()
      .map(corner => { square(corner % width, corner / width, side) })

    held = squares.filter(it => it.pixels().all(pixel => inside.has(pixel)))
    expect squares.filter(it => band.holds(it)) == held
    expect band.has_room_for(side) == not held.is_empty()
  }
}
