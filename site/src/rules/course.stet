// The way that the goat works through what it paints, along which one sample changes to the other.
import ./sheet { Point }
import ./trail { Trail }

pub type Course = along(Trail) | straight(from: Point, to: Point)

// How far along a point is, from 0 at the start to 100 at the end. A course of no length is all
// middle.
pub fn Course.percent_at(self, point: Point) -> Int {
  claim 0 <= result <= 100
  claim if self is :along(trail) { result == trail.percent_at(point) }

  match self {
    :along(trail) => trail.percent_at(point)
    :straight(from, to) => percent_between(from, to, point)
  }
}

// This goes by the nearest point of the line. A trail's dabs are rounded to whole pixels, which
// would tilt the change for places that are far to one side.
fn percent_between(from: Point, to: Point, point: Point) -> Int {
  claim 0 <= result <= 100

  whole = from.squared_distance(to)
  if whole == 0 { return 50 }
  part = (point.x - from.x) * (to.x - from.x) + (point.y - from.y) * (to.y - from.y)
  (part * 100 / whole).clamp(0, 100)
}

// Nearer places are painted first.
pub fn Course.distance_to(self, point: Point) -> Int {
  match self {
    :along(trail) => trail.distance_to(point)
    :straight(from, _) => from.distance(point).to_int_clamped(0, 9999)
  }
}

// Where the goat walks meanwhile.
pub fn Course.walk(self) -> Trail {
  match self {
    :along(trail) => trail
    :straight(from, to) => Trail.along([from.on_desk(), to.on_desk()], 1)
  }
}
