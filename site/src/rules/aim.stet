// What the artist has asked the goat to paint.
import ./area { Area }
import ./course { Course }
import ./picture { Picture }
import ./shape
import ./sheet { Frame, Pixel, Point }
import ./trail { Trail }

pub type Aim =
  | anywhere(Trail)
  | inside_lines(Trail)
  // This has where the pointer was pressed, and where it was let go.
  | fill(from: Point, to: Point)

pub fn Aim.start(self) -> Point {
  match self {
    :anywhere(trail) | :inside_lines(trail) => trail.dabs[0]
    :fill(from, _) => from
  }
}

// A fill has no brush.
pub fn Aim.trail(self) -> read Trail? {
  match self {
    :anywhere(trail) | :inside_lines(trail) => trail
    :fill(_, _) => none
  }
}

// All that may be painted. This is none if it needs a shape, and starts on a line.
pub fn Aim.area_in(self, picture: Picture) -> Area? {
  match self {
    :anywhere(trail) => picture.unfenced(Area.under(trail))
    :inside_lines(trail) => Area.under(trail).within(try shape.around(picture, @start().pixel()))
    :fill(from, _) => shape.to_fill(picture, from.pixel())
  }
}

// Anything shorter is taken for a click.
const shortest_drag = 24

pub fn is_drag(from: Point, to: Point) -> Bool {
  from.squared_distance(to) >= shortest_drag * shortest_drag
}

// `frame` is the smallest that holds what's to be painted.
pub fn Aim.course_in(self, frame: Frame) -> Course {
  match self {
    :anywhere(trail) | :inside_lines(trail) => :along(trail)
    :fill(from, to) if is_drag(from, to) => :straight(from, to)
    :fill(_, _) => {
      y = frame.middle().y
      :straight(Point { x: frame.left, y }, Point { x: frame.right - 1, y })
    }
  }
}
