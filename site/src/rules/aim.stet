// What the artist has asked the goat to paint.
import ./area { Area }
import ./course { Course }
import ./picture { Picture }
import ./shape
import ./sheet { Frame, Pixel, Point }
import ./trail { Trail }

pub type Aim =
  | anywhere(Trail)
  | inside_lines(Trail)
  // This has where the pointer was pressed, and where it was let go.
  | fill(from: Point, to: Point)

pub fn Aim.start(self) -> Point {
  match self {
    :anywhere(trail) | :inside_lines(trail) => trail.dabs[0].nearest_on_sheet()
    :fill(from, _) => from
  }
}

// A fill has no brush.
pub fn Aim.trail(self) -> read Trail? {
  match self {
    :anywhere(trail) | :inside_lines(trail) => trail
    :fill(_, _) => none
  }
}

pub fn Aim.flipped(self) -> Aim {
  match self {
    :anywhere(trail) => :anywhere(trail.flipped())
    :inside_lines(trail) => :inside_lines(trail.flipped())
    :fill(from, to) => :fill(from.flipped(), to.flipped())
  }
}

pub fn Aim.keeps_to_shape(self) -> Bool { self is not :anywhere(_) }

pub spec fn Aim.asks_for(self, pixel: Pixel, picture: Picture) -> Bool {
  start = @start().pixel()
  is_in_shape = shape.around(picture, start) is some(area) and area.has(pixel)
  match self {
    :anywhere(trail) => trail.covers(pixel) and not picture.is_fenced(pixel)
    :inside_lines(trail) => trail.covers(pixel) and is_in_shape
    :fill(_, _) => is_in_shape and (picture.is_painted(start) or not picture.is_painted(pixel))
  }
}

// All that may be painted. This is none if it needs a shape, and starts on a line.
pub fn Aim.area_in(self, picture: Picture) -> Area? {
  claim (result is none) == (@keeps_to_shape() and shape.is_line(picture, @start().pixel()))
  claim if result is some(area) {
    every pixel: Pixel { area.has(pixel) == @asks_for(pixel, picture) }
  }

  match self {
    :anywhere(trail) => picture.unfenced(Area.under(trail))
    :inside_lines(trail) => Area.under(trail).within(try shape.around(picture, @start().pixel()))
    :fill(from, _) => shape.to_fill(picture, from.pixel())
  }
}

// Anything shorter is taken for a click.
const shortest_drag = 24

pub fn is_drag(from: Point, to: Point) -> Bool {
  from.squared_distance(to) >= shortest_drag * shortest_drag
}

// `frame` is the smallest that holds what's to be painted.
pub fn Aim.course_in(self, frame: Frame) -> Course {
  claim if @trail() is some(trail) { result == :along(trail) }
  claim if self is :fill(from, to) {
    if (from.x - to.x).pow(2) + (from.y - to.y).pow(2) >= 24 * 24 {
      result == :straight(from, to)
    } else {
      result is :straight(left, right)
        and left.y == right.y
        and left.x == frame.left
        and right.x == frame.right - 1
    }
  }

  match self {
    :anywhere(trail) | :inside_lines(trail) => :along(trail)
    :fill(from, to) if is_drag(from, to) => :straight(from, to)
    :fill(_, _) => {
      y = frame.middle().y
      :straight(Point { x: frame.left, y }, Point { x: frame.right - 1, y })
    }
  }
}
