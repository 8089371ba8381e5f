import ./color { Color, paper }
import ./grain { Grain }
import ./helpers { anywhere, at, fed, painted, path_of, share_from, speckles, square }

test "a stroke's edge goes round the dots of a pattern" {
  dots = fed(point => if point.x % 12 < 6 and point.y % 12 < 6 { 0 } else { paper })
  picture = painted(dots, anywhere([at(200, 200), at(300, 260)], 44))
  inked = picture.colors().count(color => color == 0) - 36 * 36
  expect inked > 40 * 36 and inked % 36 == 0
}

test "a stroke's edge follows a winding band in which the drawing agrees with it" {
  (teal, red) = (Color(0x008080), Color(0xff0000))
  var picture = fed(_ => teal)

  // The brush reaches up to row 250, and its edge may fall as low as row 280.
  for pixel in Frame.clipped(0, 240, 500, 300).pixels() {
    point = Point.of(pixel)
    picture.ink(pixel, if 0 <= point.y - band_top(point.x) < 4 { teal } else { red })
  }

  after = painted(picture, anywhere([at(100, 300), at(400, 300)], 50))
  for pixel in Frame.clipped(150, 240, 350, 300).pixels() {
    point = Point.of(pixel)
    expect after.color_at(pixel) == if point.y < band_top(point.x) { red } else { teal }
  }
}

fn band_top(x: Int) -> Int { 256 + (x / 3 % 24 - 12).abs() }

test "an edge falls short by three fifths of the radius, or 36 pixels, at most on any side" {
  set_time_limit(120s)
  middle = at(400, 300)
  for (radius, most) in [(25, 15.0), (60, 36.0), (140, 36.0)] {
    // Eight red stalks reach in just too far for the edge to go round their tips.
    var picture = fed(_ => 0x008080, patch: square(0, 0, 120))
    pixels = Frame.around(middle).grown(radius).pixels()
    for pixel in pixels {
      point = Point.of(pixel)
      (across, down) = ((point.x - middle.x).abs(), (point.y - middle.y).abs())
      is_stalk = min(min(across, down), (across - down).abs()) <= radius / 12
        and point.distance(middle) >= F64(radius) - most - 0.5
      picture.ink(pixel, if is_stalk { 0xff0000 } else { 0x008080 })
    }

    // With larger pieces, the edge is cut with more of a stalk in view.
    for grain in [Grain.fine, :large] {
      after = painted(picture, anywhere([middle], radius), grain: grain)
      for pixel in pixels {
        if not after.is_painted(pixel) {
          expect F64(radius) - Point.of(pixel).distance(middle) <= most
        }
      }
    }
  }
}

type Overhang = Int where 1 <= it <= 36

test "a brush whose middle is off the sheet paints what it overhangs" (
  out: Overhang,
  grain: Grain,
) {
  set_time_limit(120s)
  for (turns, edge) in [
    ([(0, 200), (-out, 200), (-out, 400)], Frame.clipped(0, 260, 1, 390)),
    ([(200, 639), (200, 639 + out), (400, 639 + out)], Frame.clipped(260, 639, 390, 640)),
  ] {
    aim = Aim.anywhere(Trail.along(path_of(turns), 40))
    expect share_from(painted(fed(speckles), aim, grain: grain), 0, edge) == 1000
  }
}
