import ./color { Color }
import ./helpers { at, draw_box, feed, ink, square }
import ./picture { Source }
import ./sheet { Frame, Point, whole }

fn shape_at(picture: Picture, x: Int, y: Int) -> Area {
  around(picture, at(x, y).pixel()) else panic("that's on a line")
}

fn pixels_of(area: Area) -> List<Pixel> { whole.pixels().filter(pixel => area.has(pixel)) }

test "a shape is all that's between its lines, however tiny or narrow" {
  for (columns, rows) in [(1, 1), (2, 3), (300, 1), (4, 200), (7, 7), (200, 100)] {
    var picture = Picture.blank()
    inside = Frame.clipped(100, 100, 100 + columns, 100 + rows)
    draw_box(edit picture, inside, 1)
    expect pixels_of(shape_at(picture, 100, 100)) == inside.pixels()
    expect around(picture, at(99, 100).pixel()) is none
  }
}

test "a shape ends where the sheet does, and doesn't slip through a thin slanting line" {
  var picture = Picture.blank()
  for i in 0..=50 { picture.ink(at(909 + i, i).pixel(), 0) }
  corner = whole.pixels().filter(pixel => pixel % 960 - 909 > pixel / 960)
  expect pixels_of(shape_at(picture, 959, 0)) == corner
  expect pixels_of(shape_at(picture, 0, 639)).size == pixel_count - 51 - corner.size
}

test "what's within 60 of the paper's color is paper" {
  // The paper is 255, 250, 239.
  for (shade, is_paper) in [
    (0xebe6db, true), (0xebe6da, false), (0xc3faef, true), (0xc2faef, false), (0xffffff, true),
    (0xd8ffff, true), (0xd7ffff, false),
  ] {
    var picture = Picture.blank()
    ink(edit picture, Frame.clipped(20, 0, 24, 640), Color(shade))
    expect shape_at(picture, 0, 0).has(at(500, 300).pixel()) == is_paper
    expect (around(picture, at(21, 9).pixel()) is not none) == is_paper
  }
}

test "paint isn't a line, but all of a patch is for as long as it's held" {
  var picture = Picture.blank()
  feed(edit picture, square(0, 0, 72), point => if point == at(9, 9) { 0 } else { paper })
  for pixel in Frame.clipped(200, 0, 220, 640).pixels() {
    picture.paint(pixel, Source { slot: 0, pixel: at(9, 9).pixel() })
  }

  expect pixels_of(shape_at(picture, 500, 300)).size == pixel_count - 72 * 72
  expect around(picture, at(40, 40).pixel()) is none
  picture.spit_out(0)
  expect pixels_of(shape_at(picture, 210, 300)).size == pixel_count - 1
}
