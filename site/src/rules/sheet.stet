// The sheet's size, and places on it.

pub const width = 960
pub const height = 640
pub const pixel_count = width * height

// Pixels are numbered in reading order. So moving a piece of texture, however far and in whatever
// direction, adds the same number to each of its pixels.
pub type Pixel = Int where 0 <= it < pixel_count

pub spec fn are_neighbors(a: Pixel, b: Pixel) -> Bool {
  (a % width - b % width).abs() + (a / width - b / width).abs() == 1
}

// Adds the pixels that share a side with this one.
pub fn push_neighbors(edit pixels: List<Pixel>, pixel: Pixel) {
  if pixel % width > 0 { pixels.push(pixel - 1) }
  if pixel % width < width - 1 { pixels.push(pixel + 1) }
  if pixel >= width { pixels.push(pixel - width) }
  if pixel < pixel_count - width { pixels.push(pixel + width) }
}

// The pixel in the same row that's as far from the other side.
pub fn opposite(pixel: Pixel) -> Pixel {
  claim result % width == 959 - pixel % width and result / width == pixel / width

  pixel + width - 1 - 2 * (pixel % width)
}

pub type Column = Int where 0 <= it < width
pub type Row = Int where 0 <= it < height

// A pixel of the sheet, by its column and row.
pub data Point { x: Column, y: Row }

pub fn Point.of(pixel: Pixel) -> Point { Point { x: pixel % width, y: pixel / width } }

pub fn Point.pixel(self) -> Pixel {
  claim Point.of(result) == self

  @y * width + @x
}

pub fn Point.flipped(self) -> Point {
  claim result.pixel() == opposite(@pixel())

  Point { ..self, x: width - 1 - @x }
}

pub fn Point.on_desk(self) -> DeskPoint { DeskPoint { x: @x, y: @y } }

pub fn Point.squared_distance(self, other: Point) -> Int {
  @on_desk().squared_distance(other.on_desk())
}

pub fn Point.distance(self, other: Point) -> F64 { @on_desk().distance(other.on_desk()) }

// No screen lets a pointer get this far from the sheet.
const far = 1_000_000

pub type Coordinate = Int where -far <= it < width + far

// The sheet lies on a desk, and a drag may run off onto that. So a point of a pointer's path is one
// of these, which is counted as a Point is, but may be off the sheet.
pub data DeskPoint { x: Coordinate, y: Coordinate }

pub fn DeskPoint.of(x: F64, y: F64) -> DeskPoint {
  DeskPoint { x: x.floor().to_int_clamped(-far, far), y: y.floor().to_int_clamped(-far, far) }
}

pub fn DeskPoint.is_on_sheet(self) -> Bool { 0 <= @x < width and 0 <= @y < height }

pub fn DeskPoint.nearest_on_sheet(self) -> Point {
  Point { x: @x.clamp(0, width - 1), y: @y.clamp(0, height - 1) }
}

// The same place as `nearest_on_sheet`, for a path that has to keep to the sheet.
pub fn DeskPoint.moved_onto_sheet(self) -> DeskPoint { @nearest_on_sheet().on_desk() }

pub fn DeskPoint.flipped(self) -> DeskPoint { DeskPoint { ..self, x: width - 1 - @x } }

pub fn DeskPoint.squared_distance(self, other: DeskPoint) -> Int {
  (@x - other.x) * (@x - other.x) + (@y - other.y) * (@y - other.y)
}

pub fn DeskPoint.distance(self, other: DeskPoint) -> F64 { F64(@squared_distance(other)).sqrt() }

// A rectangle of the sheet. It stops just short of `right` and `bottom`.
pub data Frame { left: Int, top: Int, right: Int, bottom: Int }
  where 0 <= left <= right <= width and 0 <= top <= bottom <= height

pub const whole = Frame { left: 0, top: 0, right: width, bottom: height }

// The part of a rectangle that's on the sheet.
pub fn Frame.clipped(left: Int, top: Int, right: Int, bottom: Int) -> Frame {
  (first_column, first_row) = (left.clamp(0, width), top.clamp(0, height))
  Frame {
    left: first_column,
    top: first_row,
    right: right.clamp(first_column, width),
    bottom: bottom.clamp(first_row, height),
  }
}

pub fn Frame.around(point: Point) -> Frame {
  Frame { left: point.x, top: point.y, right: point.x + 1, bottom: point.y + 1 }
}

pub fn Frame.grown(self, margin: Int) -> Frame {
  Frame.clipped(@left - margin, @top - margin, @right + margin, @bottom + margin)
}

// The smallest frame that holds both.
pub fn Frame.joined(self, other: Frame) -> Frame {
  Frame {
    left: min(@left, other.left),
    top: min(@top, other.top),
    right: max(@right, other.right),
    bottom: max(@bottom, other.bottom),
  }
}

pub fn Frame.flipped(self) -> Frame { Frame { ..self, left: width - @right, right: width - @left } }

// The number of its top left pixel.
pub fn Frame.corner(self) -> Int { @top * width + @left }

pub fn Frame.columns(self) -> Int { @right - @left }

pub fn Frame.rows(self) -> Int { @bottom - @top }

pub fn Frame.has(self, point: Point) -> Bool {
  @left <= point.x < @right and @top <= point.y < @bottom
}

pub fn Frame.middle(self) -> Point {
  claim if @columns() > 0 and @rows() > 0 { @has(result) }

  DeskPoint { x: (@left + @right) / 2, y: (@top + @bottom) / 2 }.nearest_on_sheet()
}

// Its pixels, in reading order.
pub fn Frame.pixels(self) -> List<Pixel> {
  claim every pixel: Pixel { result.has(pixel) == @has(Point.of(pixel)) }

  var pixels = List<Pixel>()
  for y in @top..@bottom {
    for x in @left..@right { pixels.push(y * width + x) }
  }

  pixels
}

expect DeskPoint.of(-5.0, 1e9).nearest_on_sheet() == Point { x: 0, y: 639 }
expect DeskPoint.of(-0.5, 640.5) == DeskPoint { x: -1, y: 640 }
expect Frame.clipped(958, -3, 970, 2).pixels() == [958, 959, 1918, 1919]
expect Frame.clipped(-9, -9, -1, -1).pixels().is_empty()
