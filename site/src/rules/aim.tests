import ./color { paper }
import ./edge { rim }
import ./grain { Grain }
import ./helpers { anywhere, at, draw_box, feed, painted, share_from, speckles, square, trail_of }
import ./picture { Slot, Source }
import ./sheet { pixel_count }
import ./stroke { Hindrance }
import ./trail { Radius }

fn click(x: Int, y: Int) -> Aim { :fill(at(x, y), at(x, y)) }

const wall = Frame.clipped(302, 402, 598, 598)
const window = Frame.clipped(342, 442, 398, 498)

// A wall with a window in it, and two samples.
fn house() -> Picture {
  var picture = Picture.blank()
  for left in [0, 100] { feed(edit picture, square(left, 0, 60), speckles) }
  for inside in [wall, window] { draw_box(edit picture, inside, 4) }
  picture
}

fn is_wall(point: Point) -> Bool { wall.has(point) and not window.grown(4).has(point) }

// The pixels that `is_due` picks are all from one sample, and no other has changed.
fn expect_only(before: Picture, after: Picture, slot: Slot, is_due: fn(Point) -> Bool) {
  for pixel in 0..pixel_count {
    if is_due(Point.of(pixel)) {
      expect after.source_at(pixel)?.slot == slot
    } else {
      expect after.cells[pixel] == before.cells[pixel]
    }
  }
}

test "a fill paints every pixel of its shape, and no other" {
  before = house()
  expect_only(before, painted(before, click(500, 550)), 0, is_wall)
}

test "a fill on paper keeps the paint that's there, and one on paint paints it all afresh" {
  set_time_limit(120s)
  before = painted(house(), anywhere([at(500, 500)], 40))
  on_paper = painted(before, click(310, 590), first: 1, last: 1)
  expect_only(before, on_paper, 1, it => is_wall(it) and not before.is_painted(it.pixel()))
  expect_only(before, painted(before, click(500, 500), first: 1, last: 1), 1, is_wall)
}

test "a fill that starts on a line or in a held patch is refused" {
  var picture = house()
  feed(edit picture, square(700, 0, 60), it => if it.x < 730 { speckles(it) } else { paper })
  expect painted(picture, click(450, 600)) fails Hindrance.on_a_line
  expect painted(picture, click(750, 30)) fails Hindrance.no_room
}

type Side = Int where 1 <= it <= 90

test "any box is filled to its last pixel, wherever it is and whatever the pieces" (
  corner: Point,
  columns: Side,
  rows: Side,
  grain: Grain,
  to: Point,
) {
  set_time_limit(240s)
  var before = Picture.blank()
  feed(edit before, square(if corner.x < 400 { 800 } else { 0 }, 0, 116), speckles)
  inside = Frame.clipped(corner.x, corner.y, corner.x + columns, corner.y + rows)
  draw_box(edit before, inside, 1)
  expect_only(before, painted(before, :fill(corner, to), grain: grain), 0, it => inside.has(it))
}

test "a blend changes gradually along the drag, though that ends outside the shape" {
  set_time_limit(120s)
  picture = painted(house(), :fill(at(500, 590), at(500, 380)), last: 1)
  shares = [574, 520, 470, 420].map(y => share_from(picture, 1, Frame.clipped(402, y, 598, y + 24)))
  expect shares[0] == 0 and 0 < shares[1] < shares[2] < shares[3]
}

test "with a drag of under 24 pixels, a blend runs from the left of what's painted to its right" {
  frame = Frame.clipped(100, 200, 301, 400)
  expect Aim.fill(at(250, 300), at(234, 283)).course_in(frame)
    == :straight(at(100, 300), at(300, 300))
  expect Aim.fill(at(250, 300), at(226, 300)).course_in(frame)
    == :straight(at(250, 300), at(226, 300))
}

test "paint that's kept doesn't count toward the left of a blend" {
  set_time_limit(120s)
  var before = house()
  for pixel in Frame.clipped(302, 402, 450, 598).pixels() {
    if is_wall(Point.of(pixel)) { before.paint(pixel, Source { slot: 0, pixel: 0 }) }
  }

  after = painted(before, click(500, 550), last: 1)
  expect share_from(after, 1, Frame.clipped(450, 402, 456, 598)) == 0
  expect share_from(after, 1, Frame.clipped(592, 402, 598, 598)) == 1000
}

fn inside_lines(path: [Point], radius: Radius) -> Aim { :inside_lines(trail_of(path, radius)) }

type BrushSize = Int where 24 <= it <= 80
type Nudge = Int where -110 <= it <= 110

test "a stroke that stays inside paints up to the lines, and only in the shape where it began" (
  start: (Nudge, Nudge),
  end: (Nudge, Nudge),
  radius: BrushSize,
) {
  set_time_limit(240s)
  before = house()
  path = [start, end].map(((x, y)) => at(380 + x, 500 + y))
  aim = inside_lines(path, radius)
  if before.color_at(path[0].pixel()) != paper {
    expect painted(before, aim) fails Hindrance.on_a_line
    return
  }

  after = painted(before, aim)
  dabs = trail_of(path, radius).dabs
  near = Frame.around(path[0]).joined(Frame.around(path[1])).grown(radius)
  for pixel in 0..pixel_count {
    point = Point.of(pixel)
    may_change = near.has(point)
      and before.color_at(pixel) == paper
      and [wall, window].all(box => box.has(point) == box.has(path[0]))
      and dabs.any(dab => dab.distance(point.on_desk()) <= F64(radius))
    if not may_change {
      expect after.cells[pixel] == before.cells[pixel]
    } else if dabs.any(dab => dab.distance(point.on_desk()) < F64(radius - rim(radius))) {
      expect after.is_painted(pixel)
    }
  }
}

test "a stroke that stays inside covers older paint, and goes right up to a held patch" {
  set_time_limit(120s)
  before = painted(house(), anywhere([at(130, 110)], 40))
  after = painted(before, inside_lines([at(130, 110), at(130, 40)], 50), first: 1, last: 1)
  expect share_from(after, 1, Frame.clipped(115, 60, 145, 120)) == 1000
  expect square(100, 0, 60).pixels().all(pixel => after.cells[pixel] == before.cells[pixel])
}

test "in the open, a stroke comes out the same whether or not it stays inside" {
  path = [at(700, 200), at(800, 260)]
  expect painted(house(), inside_lines(path, 40)).cells
    == painted(house(), anywhere(path, 40)).cells
}
