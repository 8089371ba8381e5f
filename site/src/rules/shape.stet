// The shapes that the artist's lines divide the sheet into.
import ./area { Area }
import ./color { difference, is_pale, paper }
import ./picture { Picture }
import ./rooms
import ./sheet { Pixel, pixel_count }

pub spec fn is_line(picture: Picture, pixel: Pixel) -> Bool {
  picture.is_fenced(pixel)
    or (picture.source_at(pixel) is none and difference(picture.color_at(pixel), paper) > 60)
}

fn between_lines(picture: Picture) -> Area {
  claim every pixel: Pixel { result.has(pixel) == not is_line(picture, pixel) }

  var open = Area.empty()
  for pixel in 0..pixel_count {
    if picture.is_painted(pixel) or is_pale(picture.cells[pixel]) { open.add(pixel) }
  }

  picture.unfenced(open)
}

// Whether there's no way out of a region, across or down, but over a line.
pub spec fn is_enclosed(region: Area, picture: Picture) -> Bool {
  every pixel: Pixel {
    every next: Pixel {
      if region.has(pixel) and sheet.are_neighbors(pixel, next) {
        region.has(next) or is_line(picture, next)
      }
    }
  }
}

// The shape that a pixel is in, unless it's on a line. Its room only tells it where to stop short.
pub fn around(picture: Picture, start: Pixel) -> Area? {
  claim (result is none) == is_line(picture, start)
  claim if result is some(shape) {
    shape.has(start) and every pixel: Pixel { not (shape.has(pixel) and is_line(picture, pixel)) }
  }

  // It never gets out of an unbroken outline.
  claim if result is some(shape) {
    every region: Area {
      if region.has(start) and is_enclosed(region, picture) {
        every pixel: Pixel { region.has(pixel) or not shape.has(pixel) }
      }
    }
  }

  open = between_lines(picture)
  if not open.has(start) { return none }
  room_at = rooms.numbered(open)
  var shape = Area.empty(), waiting: List<Pixel> = [start]
  while waiting.pop() is some(pixel) {
    invariant shape.has(start) or waiting == [start]
    invariant every region: Area {
      if region.has(start) and is_enclosed(region, picture) {
        (every done: Pixel { region.has(done) or not shape.has(done) })
          and every next in waiting { region.has(next) or is_line(picture, next) }
      }
    }

    if shape.has(pixel) or not open.has(pixel) or room_at[pixel] != room_at[start] { continue }
    shape.add(pixel)
    sheet.push_neighbors(edit waiting, pixel)
  }

  shape
}

// What a fill paints: all of its shape if it starts on paint, and otherwise only the paper there.
pub fn to_fill(picture: Picture, start: Pixel) -> Area? {
  claim (result is none) == is_line(picture, start)
  claim if result is some(area) {
    around(picture, start) is some(shape) and every pixel: Pixel {
      area.has(pixel)
        == (shape.has(pixel) and (picture.is_painted(start) or not picture.is_painted(pixel)))
    }
  }

  var area = try around(picture, start)
  if picture.is_painted(start) { return area }
  for pixel in 0..pixel_count {
    if picture.is_painted(pixel) { area.remove(pixel) }
  }

  area
}
