// The shapes that the artist's lines divide the sheet into.
import ./area { Area }
import ./color { difference, paper }
import ./picture { Picture }
import ./rooms
import ./sheet { Pixel, pixel_count }

// Scanned paper is never quite the sheet's color.
const most_unlike_paper = 60

pub spec fn is_line(picture: Picture, pixel: Pixel) -> Bool {
  picture.is_fenced(pixel)
    or (picture.source_at(pixel) is none and difference(picture.color_at(pixel), paper) > 60)
}

fn between_lines(picture: Picture) -> Area {
  claim every pixel: Pixel { result.has(pixel) == not is_line(picture, pixel) }

  var open = Area.empty()
  for pixel in 0..pixel_count {
    if picture.is_painted(pixel) or difference(picture.cells[pixel], paper) <= most_unlike_paper {
      open.add(pixel)
    }
  }

  picture.unfenced(open)
}

// The shape that a pixel is in, unless it's on a line. Its room only tells it where to stop short.
pub fn around(picture: Picture, start: Pixel) -> Area? {
  claim (result is none) == is_line(picture, start)
  claim if result is some(shape) {
    shape.has(start) and every pixel: Pixel { not (shape.has(pixel) and is_line(picture, pixel)) }
  }

  open = between_lines(picture)
  if not open.has(start) { return none }
  room_at = rooms.numbered(open)
  var shape = Area.empty(), waiting: List<Pixel> = [start]
  while waiting.pop() is some(pixel) {
    if shape.has(pixel) or not open.has(pixel) or room_at[pixel] != room_at[start] { continue }
    shape.add(pixel)
    sheet.push_neighbors(edit waiting, pixel)
  }

  shape
}

// What a fill paints: all of its shape if it starts on paint, and otherwise only the paper there.
pub fn to_fill(picture: Picture, start: Pixel) -> Area? {
  var area = try around(picture, start)
  if picture.is_painted(start) { return area }
  for pixel in 0..pixel_count {
    if picture.is_painted(pixel) { area.remove(pixel) }
  }

  area
}
