import math { tau }
import ./color { Color }
import ./helpers { at, draw_box, feed, ink, speckles, square }
import ./picture { Source }
import ./sheet { Frame, Point, whole }

fn shape_at(picture: Picture, x: Int, y: Int) -> Area {
  around(picture, at(x, y).pixel()) else panic("that's on a line")
}

fn pixels_of(area: Area) -> List<Pixel> { whole.pixels().filter(pixel => area.has(pixel)) }

test "a shape is all that's between its lines, however tiny or narrow" {
  for (columns, rows) in [(1, 1), (2, 3), (300, 1), (4, 200), (7, 7), (200, 100)] {
    var picture = Picture.blank()
    inside = Frame.clipped(100, 100, 100 + columns, 100 + rows)
    draw_box(edit picture, inside, 1)
    expect pixels_of(shape_at(picture, 100, 100)) == inside.pixels()
    expect around(picture, at(99, 100).pixel()) is none
  }
}

test "a shape ends where the sheet does, and doesn't slip through a thin slanting line" {
  var picture = Picture.blank()
  for i in 0..=50 { picture.ink(at(909 + i, i).pixel(), 0) }
  corner = whole.pixels().filter(pixel => pixel % 960 - 909 > pixel / 960)
  expect pixels_of(shape_at(picture, 959, 0)) == corner
  expect pixels_of(shape_at(picture, 0, 639)).size == pixel_count - 51 - corner.size
}

test "what's within 60 of the paper's color is paper" {
  // The paper is 255, 250, 239.
  for (shade, is_paper) in [
    (0xebe6db, true), (0xebe6da, false), (0xc3faef, true), (0xc2faef, false), (0xffffff, true),
    (0xd8ffff, true), (0xd7ffff, false),
  ] {
    var picture = Picture.blank()
    ink(edit picture, Frame.clipped(20, 0, 24, 640), Color(shade))
    expect shape_at(picture, 0, 0).has(at(500, 300).pixel()) == is_paper
    expect (around(picture, at(21, 9).pixel()) is not none) == is_paper
  }
}

test "paint isn't a line, but all of a patch is for as long as it's held" {
  var picture = Picture.blank()
  feed(edit picture, square(0, 0, 72), point => if point == at(9, 9) { 0 } else { paper })
  for pixel in Frame.clipped(200, 0, 220, 640).pixels() {
    picture.paint(pixel, Source { slot: 0, pixel: at(9, 9).pixel() })
  }

  expect pixels_of(shape_at(picture, 500, 300)).size == pixel_count - 72 * 72
  expect around(picture, at(40, 40).pixel()) is none
  picture.spit_out(0)
  expect pixels_of(shape_at(picture, 210, 300)).size == pixel_count - 1
}

type Degrees = Int where 0 <= it < 360
type Thickness = Int where 2 <= it <= 48

const middle = at(480, 320)

// A pixel's place, from near the middle of the sheet, as it is with the sheet turned.
fn turned(pixel: Pixel, degrees: Degrees) -> (F64, F64) {
  (x, y) = (F64(pixel % 960 - middle.x) + 0.3, F64(pixel / 960 - middle.y) + 0.1)
  angle = tau * F64(degrees) / 360.0
  (x * angle.cos() + y * angle.sin(), y * angle.cos() - x * angle.sin())
}

const figure = Frame.around(middle).grown(190)

fn drawn(degrees: Degrees, is_ink: fn(F64, F64) -> Bool) -> Picture {
  var picture = Picture.blank()
  for pixel in figure.pixels() {
    (x, y) = turned(pixel, degrees)
    if is_ink(x, y) { picture.ink(pixel, 0) }
  }

  picture
}

// A round outline with a radius of 100 inside, and a slot cut through it.
fn broken_ring(degrees: Degrees, thickness: Thickness, opening: Int) -> Picture {
  drawn(degrees, (x, y) => {
    100.0 < x.hypot(y) <= 100.0 + F64(thickness) and (x < 0.0 or y.abs() > F64(opening) / 2.0)
  })
}

// This is a shape as it would be if gaps didn't hold.
fn reachable(picture: Picture, start: Point) -> List<Pixel> {
  var found = Area.empty(), waiting: List<Pixel> = [start.pixel()]
  while waiting.pop() is some(pixel) {
    if found.has(pixel) or picture.color_at(pixel) == 0 { continue }
    found.add(pixel)
    sheet.push_neighbors(edit waiting, pixel)
  }

  pixels_of(found)
}

type Gap = Int where 1 <= it <= 6

test "a gap of up to 6 holds a shape in, from either side and at any angle" (
  degrees: Degrees,
  thickness: Thickness,
  gap: Gap,
) {
  set_time_limit(240s)
  picture = broken_ring(degrees, thickness, gap)
  (inside, outside) = (shape_at(picture, middle.x, middle.y), shape_at(picture, 0, 0))
  for pixel in figure.pixels() {
    (x, y) = turned(pixel, degrees)
    past = x.hypot(y) - 100.0
    if past <= 0.0 { expect inside.has(pixel) or outside.has(pixel) }
    if past <= -6.0 { expect inside.has(pixel) and not outside.has(pixel) }
    if past > F64(thickness) { expect inside.has(pixel) or outside.has(pixel) }
    if past > F64(thickness + 6) { expect outside.has(pixel) and not inside.has(pixel) }
  }
}

test "an opening of 9 or more lets a shape through at any angle" (
  degrees: Degrees,
  thickness: Thickness,
  is_wide: Bool,
) {
  set_time_limit(240s)
  picture = broken_ring(degrees, thickness, if is_wide { 16 } else { 9 })
  expect pixels_of(shape_at(picture, middle.x, middle.y)) == reachable(picture, middle)
}

test "square to the sheet, 6 pixels hold and 7 don't, between two lines or a line and the edge" {
  for top in [0, 300] {
    for (opening, holds) in [(6, true), (7, false)] {
      var picture = Picture.blank()
      ink(edit picture, Frame.clipped(400, 0, 401, top), 0)
      ink(edit picture, Frame.clipped(400, top + opening, 401, 640), 0)
      frame = shape_at(picture, 9, 9).bounds() else panic("it has a pixel")
      expect if holds { 400 <= frame.right <= 407 } else { frame.right == 960 }
    }
  }
}

test "a gap holds in a small shape or a narrow one, and keeps the outside out" {
  for (columns, rows, gap) in [(5, 5, 2), (7, 7, 4), (9, 9, 6), (200, 5, 1), (200, 9, 6)] {
    var picture = Picture.blank()
    inside = Frame.clipped(100, 100, 100 + columns, 100 + rows)
    draw_box(edit picture, inside, 2)
    left = 100 + (columns - gap) / 2
    ink(edit picture, Frame.clipped(left, 98, left + gap, 100), paper)
    shape = shape_at(picture, 100, 99 + rows)
    expect pixels_of(shape).all(pixel => inside.grown(3).has(Point.of(pixel)))
    expect inside.pixels().all(pixel => shape.has(pixel))
    expect not shape_at(picture, 0, 0).touches(inside)
  }
}

type Sharpness = Int where 2 <= it <= 60

// Its tip is 150 pixels from the middle, and it widens by `spread` in each 100.
fn is_in_wedge(x: F64, y: F64, spread: Sharpness) -> Bool {
  x > -90.0 and y.abs() < (150.0 - x) * F64(spread) / 200.0
}

test "a sharp corner belongs to its shape right to the tip, wherever that's pressed" (
  degrees: Degrees,
  spread: Sharpness,
) {
  set_time_limit(240s)
  picture = drawn(degrees, (x, y) => not is_in_wedge(x, y, spread))
  all = reachable(picture, middle)
  tip = all.max_by(pixel => Point.of(pixel).squared_distance(middle)) else panic("it has a pixel")
  for start in [middle, Point.of(tip)] {
    expect pixels_of(shape_at(picture, start.x, start.y)) == all
  }
}

test "a corner whose lines don't quite meet is filled as far as the gap" {
  for degrees in [0, 30, 45, 200] {
    picture = drawn(degrees, (x, y) => {
      not is_in_wedge(x, y, 30) and -94.0 < x < 140.0 and y.abs() < 50.0
    })

    shape = shape_at(picture, middle.x, middle.y)
    for pixel in figure.pixels() {
      (x, y) = turned(pixel, degrees)
      if is_in_wedge(x, y, 30) and x < 134.0 { expect shape.has(pixel) }
      if x > 146.0 { expect not shape.has(pixel) }
    }
  }
}

test "a narrow channel is one shape all the way round a bend, and so is a dead end" {
  set_time_limit(240s)
  is_channel = each(true, false)
  for tenths in 15..=100 {
    picture = drawn(tenths, (x, y) => {
      is_room = not is_channel and (x - 100.0).hypot(y) < 30.0
      not is_room
        and not (100.0 < x.hypot(y) <= 100.0 + F64(tenths) / 10.0 and (x < 0.0 or y > 0.0))
    })

    start = figure.pixels().first_where(pixel => picture.color_at(pixel) != 0) else panic("no ring")
    shape = around(picture, start) else panic("that's on a line")
    expect reachable(picture, Point.of(start)).count(pixel => not shape.has(pixel)) == 0
  }
}

test "on a sheet that's all specks, shapes keep off them, and are the same wherever they're pressed" {
  set_time_limit(120s)
  var picture = Picture.blank()
  rarity = i32(each(3, 12, 60))
  for pixel in 0..pixel_count {
    if speckles(Point.of(pixel)) % rarity == 0 { picture.ink(pixel, 0) }
  }

  for pixel in square(480, 320, 3).pixels() {
    shape = around(picture, pixel) else continue
    pixels = pixels_of(shape)
    expect pixels.all(it => picture.color_at(it) == paper)
    expect around(picture, pixels[0]) == shape
  }
}
