import ./helpers { at, fed, speckles, square }
import ./picture { Source }

fn copy_square(edit picture: Picture, to: Frame, from: Point) {
  for pixel in to.pixels() {
    picture.paint(pixel, Source { slot: 0, pixel: from.pixel() + pixel - to.corner() })
  }
}

fn two_pieces() -> Picture {
  var picture = fed(speckles, patch: square(0, 0, 20))
  copy_square(edit picture, square(100, 100, 6), at(0, 0))
  copy_square(edit picture, square(104, 100, 6), at(9, 3))
  picture
}

test "a piece ends where another was laid over it" {
  picture = two_pieces()
  expect piece_at(picture, at(101, 102)).frame == Frame.clipped(100, 100, 104, 106)
  expect piece_at(picture, at(104, 102)).frame == square(104, 100, 6)
}

test "seams are between pieces and round the paint, and not in a drawing" {
  picture = two_pieces()
  row = List.filled_by(width, x => x)
  expect row.filter(x => is_on_seam(picture, at(x, 102))) == [99, 103, 109]
  expect not row.any(x => is_on_seam(picture, at(x, 5)) or is_on_seam(picture, at(x, 639)))
}

test "an outline has no line between two pixels of the shape" {
  expect outline(square(0, 0, 5), pixel => pixel == 1 or pixel == 2)
    == "M1 0h1M1 1h1M1 0v1M2 0h1M2 1h1M3 0v1"
}
