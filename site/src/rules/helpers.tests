// Pictures and areas for the rules' tests.
import ./area { Area }
import ./color { Color }
import ./picture { Picture }
import ./sheet { Frame, Point, Position }

pub fn at(x: Int, y: Int) -> Point { Point { x, y } }

pub fn path_of(places: [(Int, Int)]) -> List<Position> { places.map(((x, y)) => Position { x, y }) }

pub fn square(left: Int, top: Int, side: Int) -> Frame {
  Frame.clipped(left, top, left + side, top + side)
}

pub fn area_of(frame: Frame) -> Area {
  var area = Area.empty()
  for pixel in frame.pixels() { area.add(pixel) }
  area
}

// Draws a patch, and feeds the whole of it to the goat.
pub fn feed(edit picture: Picture, frame: Frame, pattern: fn(Point) -> Color) {
  for pixel in frame.pixels() { picture.ink(pixel, pattern(Point.of(pixel))) }
  picture.taste(area_of(frame))
}

// This looks like noise, and never repeats.
pub fn speckles(point: Point) -> Color {
  hash = u32(point.pixel()) *% 2654435761
  Color(((hash ^ (hash >> 15)) *% 2246822519) >> 8)
}

pub fn ink(edit picture: Picture, frame: Frame, color: Color) {
  for pixel in frame.pixels() { picture.ink(pixel, color) }
}

// Draws a black outline just outside a frame.
pub fn draw_box(edit picture: Picture, inside: Frame, thickness: Int) {
  for pixel in inside.grown(thickness).pixels() {
    if not inside.has(Point.of(pixel)) { picture.ink(pixel, 0) }
  }
}

// A scan's paper: at each point, some color that's too pale to be a line.
pub fn pale(point: Point, seed: u8) -> Color {
  noise = speckles(point) + i32(seed) * 0x010305
  color.rgb(u8(235 + noise % 21), u8(230 + noise / 21 % 26), u8(219 + noise / 546 % 37))
}
