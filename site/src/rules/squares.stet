// The squares that the goat tasted all of. Each is known by its top left corner.
import ./sample { Sample }
import ./sheet { Frame, Pixel, Point, height, pixel_count, width }
import ./tally { Tally }

pub fn square_at(corner: Pixel, side: Int) -> Frame {
  Point { x, y } = Point.of(corner)
  Frame { left: x, top: y, right: x + side, bottom: y + side }
}

// Whether the goat tasted all of the square that has this top left corner.
pub spec fn is_inside(sample: Sample, corner: Pixel, side: Int) -> Bool {
  (left, top) = (corner % width, corner / width)
  left + side <= width and top + side <= height and every y in top..top + side {
    every x in left..left + side { has_point(sample, x, y) }
  }
}

spec fn has_point(sample: Sample, x: Int, y: Int) -> Bool { sample.has(y * width + x) }

// A window of such a square's size takes only tasted pixels from it.
pub proof fn is_tasted_at(sample: Sample, corner: Pixel, window: Frame, pixel: Pixel) {
  require is_inside(sample, corner, window.columns()) and window.rows() == window.columns()
  require window.has(Point.of(pixel))
  claim sample.has(corner + pixel - window.corner())

  spec y = corner / width + pixel / width - window.top
  spec x = corner % width + pixel % width - window.left
  prove has_point(sample, x, y)
}

pub type Squares { pub readonly sample: Sample, tasted: Tally }
  claim @tasted.frame == @sample.frame and @tasted.counts(pixel => @sample.has(pixel))

pub fn Squares.of(sample: Sample) -> Squares {
  claim identical(result.sample, sample)

  Squares { sample, tasted: Tally.of(sample.frame, pixel => sample.has(pixel)) }
}

// Those of one size that are wanted, at every second column and row. It stops once it has `most`.
pub fn Squares.find(
  self,
  side: Int,
  is_wanted: fn(Frame) -> Bool,
  most: Int = pixel_count,
) -> List<Pixel> {
  require side > 0
  claim every corner in result { is_inside(@sample, corner, side) }

  frame = @sample.frame
  var found = List<Pixel>()
  for y in frame.top..=frame.bottom - side by 2 {
    for x in frame.left..=frame.right - side by 2 {
      square = Frame { left: x, top: y, right: x + side, bottom: y + side }
      if not is_wanted(square) or @tasted.within(square) != side * side { continue }
      proof is_all_tasted(self, square, side)
      found.push(square.corner())
      if found.size == most { return found }
    }
  }

  found
}

proof fn is_all_tasted(squares: Squares, square: Frame, side: Int) {
  require side > 0 and square.columns() == side and square.rows() == side
  require squares.sample.frame.joined(square) == squares.sample.frame
  require squares.tasted.within(square) == side * side
  claim is_inside(squares.sample, square.corner(), side)

  tally.full_square(squares.tasted, pixel => squares.sample.has(pixel), square, side)
}
