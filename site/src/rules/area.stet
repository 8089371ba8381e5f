// A set of the sheet's pixels, of any shape.
import ./sheet { DeskPoint, Frame, Pixel, Point, height, pixel_count, width }
import ./trail { Radius, Trail, is_within }

pub type Area { marks: List<u8> }
  claim @marks.size == pixel_count

pub fn Area.empty() -> Area {
  claim every pixel: Pixel { not result.has(pixel) }

  Area { marks: List.filled(pixel_count, 0) }
}

pub fn Area.has(self, pixel: Pixel) -> Bool { @marks[pixel] != 0 }

pub fn Area.add(edit self, pixel: Pixel) { @marks[pixel] = 1 }

pub fn Area.remove(edit self, pixel: Pixel) { @marks[pixel] = 0 }

pub fn Area.touches(self, frame: Frame) -> Bool {
  claim every pixel: Pixel {
    if @has(pixel) and frame.has(Point.of(pixel)) { result }
  }

  for y in frame.top..frame.bottom {
    if @marks[y * width + frame.left..y * width + frame.right].any(mark => mark != 0) {
      return true
    }
  }

  false
}

pub fn Area.within(self, other: Area) -> Area {
  claim every pixel: Pixel { result.has(pixel) == (@has(pixel) and other.has(pixel)) }

  Area {
    marks: List.filled_by(pixel_count, pixel => if other.has(pixel) { @marks[pixel] } else { 0 }),
  }
}

pub fn Area.under(trail: Trail) -> Area {
  claim every pixel: Pixel { result.has(pixel) == trail.covers(pixel) }

  var area = Area.empty()
  for dab in trail.dabs { area.add_disc(dab, trail.radius) }

  area
}

fn Area.add_disc(edit self, middle: DeskPoint, radius: Radius) {
  claim every pixel: Pixel {
    @has(pixel) == ((old self).has(pixel) or is_within(pixel, middle, radius))
  }

  frame = Frame.clipped(
    middle.x - radius,
    middle.y - radius,
    middle.x + radius + 1,
    middle.y + radius + 1,
  )
  prove every pixel: Pixel {
    if is_within(pixel, middle, radius) { frame.has(Point.of(pixel)) }
  } by {
    inside_square(pixel % width - middle.x, pixel / width - middle.y, radius)
  }

  for y in frame.top..frame.bottom {
    invariant every done: Pixel {
      @has(done) == ((old self).has(done) or (done < y * width and is_within(done, middle, radius)))
    }

    for x in frame.left..frame.right {
      invariant every done: Pixel {
        @has(done)
          == ((old self).has(done) or (done < y * width + x and is_within(done, middle, radius)))
      }

      if middle.squared_distance(DeskPoint { x, y }) <= radius * radius { @add(y * width + x) }
    }
  }
}

proof fn inside_square(across: Int, down: Int, radius: Radius) {
  claim if across * across + down * down <= radius * radius {
    -radius <= across <= radius and -radius <= down <= radius
  }
}

// The smallest frame that holds the area, unless that's empty.
pub fn Area.bounds(self) -> Frame? {
  claim every pixel: Pixel {
    if @has(pixel) { result is some(frame) and frame.has(Point.of(pixel)) }
  }

  var left = width, top = height, right = 0, bottom = 0
  for y in 0..height {
    for x in 0..width {
      if not @has(y * width + x) { continue }
      (left, right) = (min(left, x), max(right, x + 1))
      (top, bottom) = (min(top, y), y + 1)
    }
  }

  if right == 0 { none } else { Frame { left, top, right, bottom } }
}

// The area and all that it encloses, so that to circle a patch is to take the whole of it.
pub fn Area.filled_in(self) -> Area {
  var filled = Area { marks: List.filled(pixel_count, 1) }
  var outside = List<Pixel>()
  for x in 0..width { outside.extend([x, pixel_count - 1 - x]) }
  for y in 0..height { outside.extend([y * width, y * width + width - 1]) }

  while outside.pop() is some(pixel) {
    if @has(pixel) or not filled.has(pixel) { continue }
    filled.remove(pixel)
    sheet.push_neighbors(edit outside, pixel)
  }

  filled
}
