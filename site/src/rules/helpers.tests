// Pictures, samples and strokes for the rules' tests.
import ./aim { Aim }
import ./area { Area }
import ./color { Color, paper }
import ./grain { Grain }
import ./picture { Picture, Slot }
import ./sample { Sample }
import ./sheet { DeskPoint, Frame, Point, pixel_count }
import ./stroke { Recipe, Stroke }
import ./trail { Radius, Trail }

pub fn at(x: Int, y: Int) -> Point { Point { x, y } }

// The point that's some way from another, or else the nearest to that on the sheet.
pub fn nudged(point: Point, across: Int, down: Int) -> Point {
  DeskPoint { x: point.x + across, y: point.y + down }.nearest_on_sheet()
}

pub fn path_of(places: [(Int, Int)]) -> List<DeskPoint> {
  places.map(((x, y)) => DeskPoint { x, y })
}

pub fn trail_of(path: [Point], radius: Radius) -> Trail {
  Trail.along(path.map(point => point.on_desk()), radius)
}

// How far a place is from the nearest part of a path, which is straight between its turns.
pub fn distance_from(path: [(Int, Int)], x: Int, y: Int) -> F64 {
  var nearest = 1e9
  for i in 1..path.size {
    (from, to) = (path[i - 1], path[i])
    (across, down) = (F64(to.0 - from.0), F64(to.1 - from.1))
    (right, below) = (F64(x - from.0), F64(y - from.1))
    share =
      ((right * across + below * down) / max(across * across + down * down, 1.0)).clamp(0.0, 1.0)
    nearest = min(nearest, (right - share * across).hypot(below - share * down))
  }

  nearest
}

pub fn square(left: Int, top: Int, side: Int) -> Frame {
  Frame.clipped(left, top, left + side, top + side)
}

pub fn area_of(frame: Frame) -> Area {
  var area = Area.empty()
  for pixel in frame.pixels() { area.add(pixel) }
  area
}

// Draws a patch, and feeds the whole of it to the goat.
pub fn feed(edit picture: Picture, frame: Frame, pattern: fn(Point) -> Color) {
  for pixel in frame.pixels() { picture.ink(pixel, pattern(Point.of(pixel))) }
  picture.taste(area_of(frame))
}

// A blank sheet, but for one patch that the goat is holding.
pub fn fed(pattern: fn(Point) -> Color, patch: Frame = square(0, 0, 72)) -> Picture {
  var picture = Picture.blank()
  feed(edit picture, patch, pattern)
  picture
}

// A sample by itself, with no picture. Unlike the goat, this takes blank paper too.
pub fn sample_of(area: Area, pattern: fn(Point) -> Color) -> Sample {
  colors =
    List.filled_by(pixel_count, it => if area.has(it) { pattern(Point.of(it)) } else { paper })
  Sample.of(area, colors) else panic("the area is empty")
}

// The picture once a stroke or a fill has taken all its steps.
pub fn painted(
  take picture: Picture,
  aim: Aim,
  first: Slot = 0,
  last: Slot = 0,
  grain: Grain = :fine,
  seed: Int = 1,
) -> Picture {
  var stroke = Stroke(picture, aim, Recipe { first, last, grain }, seed)
  while stroke.steps_left() > 0 { _ = stroke.advance(edit picture) }
  picture
}

pub fn anywhere(path: [Point], radius: Radius) -> Aim { :anywhere(trail_of(path, radius)) }

// How many thousandths of a frame are painted from one sample.
pub fn share_from(picture: Picture, slot: Slot, frame: Frame) -> Int {
  pixels = frame.pixels()
  pixels.count(pixel => picture.source_at(pixel)?.slot == slot) * 1000 / pixels.size
}

// This looks like noise, and never repeats.
pub fn speckles(point: Point) -> Color {
  hash = u32(point.pixel()) *% 2654435761
  Color(((hash ^ (hash >> 15)) *% 2246822519) >> 8)
}

// A patch of speckles that's alone on the sheet.
pub fn lone_patch(patch: Frame, point: Point) -> Color {
  if patch.has(point) { speckles(point) } else { paper }
}

pub fn ink(edit picture: Picture, frame: Frame, color: Color) {
  for pixel in frame.pixels() { picture.ink(pixel, color) }
}

// Draws a black outline just outside a frame.
pub fn draw_box(edit picture: Picture, inside: Frame, thickness: Int) {
  for pixel in inside.grown(thickness).pixels() {
    if not inside.has(Point.of(pixel)) { picture.ink(pixel, 0) }
  }
}

// A scan's paper: at each point, some color that's too pale to be a line.
pub fn pale(point: Point, seed: u8) -> Color {
  noise = speckles(point) + i32(seed) * 0x010305
  color.rgb(u8(235 + noise % 21), u8(230 + noise / 21 % 26), u8(219 + noise / 546 % 37))
}
