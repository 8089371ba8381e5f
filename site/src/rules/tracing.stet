// Traces paint back to where it came from.
import ./area { Area }
import ./picture { Picture }
import ./sheet { Frame, Pixel, Point, height, width }

// Whether two pixels were copied in one go: from the same sample, and by the same move.
fn are_joined(picture: Picture, a: Pixel, b: Pixel) -> Bool {
  first = picture.source_at(a) else return false
  second = picture.source_at(b) else return false
  first.slot == second.slot and first.pixel - a == second.pixel - b
}

// Whether there's a seam, or the edge of the paint, just to the right of a point or below it.
pub fn is_on_seam(picture: Picture, point: Point) -> Bool {
  pixel = point.pixel()
  (point.x < width - 1 and are_parted(picture, pixel, pixel + 1))
    or (point.y < height - 1 and are_parted(picture, pixel, pixel + width))
}

fn are_parted(picture: Picture, a: Pixel, b: Pixel) -> Bool {
  (picture.is_painted(a) or picture.is_painted(b)) and not are_joined(picture, a, b)
}

pub data Piece { area: Area, frame: Frame }

// All the paint that was copied along with a painted pixel, and still touches it.
pub fn piece_at(picture: Picture, start: Point) -> Piece {
  var piece = Piece { area: Area.empty(), frame: Frame.around(start) }
  var waiting: List<Pixel> = [start.pixel()]
  while waiting.pop() is some(pixel) {
    if piece.area.has(pixel) or not are_joined(picture, pixel, start.pixel()) { continue }
    piece.area.add(pixel)
    piece.frame = piece.frame.joined(Frame.around(Point.of(pixel)))
    sheet.push_neighbors(edit waiting, pixel)
  }

  piece
}

// The edge of a shape within a frame, as an SVG path.
pub fn outline(frame: Frame, has: fn(Pixel) -> Bool) -> Text {
  var path = ""
  for y in frame.top..frame.bottom {
    for x in frame.left..frame.right {
      pixel = y * width + x
      if not has(pixel) { continue }
      if y == frame.top or not has(pixel - width) { path.add("M{x} {y}h1") }
      if y == frame.bottom - 1 or not has(pixel + width) { path.add("M{x} {y + 1}h1") }
      if x == frame.left or not has(pixel - 1) { path.add("M{x} {y}v1") }
      if x == frame.right - 1 or not has(pixel + 1) { path.add("M{x + 1} {y}v1") }
    }
  }

  path
}
