// Where a round brush, or a goat's mouth, has been.
import ./sheet { DeskPoint, Frame, Pixel, Point, opposite, width }

pub type Radius = Int where 1 <= it <= 200

// A trail is a row of overlapping discs. Each one's middle is a dab, and may be off the sheet.
pub data Trail { dabs: List<DeskPoint>, radius: Radius }

// Discs that miss the sheet are left out, so that all of a blend can be seen.
pub fn Trail.along(path: [DeskPoint], radius: Radius) -> Trail {
  dabs = spaced_along(path, F64(spacing_for(radius)))
  Trail {
    dabs: dabs.filter(dab => dab.squared_distance(dab.moved_onto_sheet()) <= radius * radius),
    radius,
  }
}

// Each dab is rounded to a whole pixel, which can put two of them up to 1.42 pixels further apart.
const rounding_slack = 2

// Whether a dab begins a stretch of the trail. That's broken wherever dabs were left out, so two
// neighbors are further apart there than their spacing allows.
pub fn Trail.starts_at(self, i: Int) -> Bool {
  i == 0 or @dabs[i - 1].distance(@dabs[i]) > F64(spacing_for(@radius) + rounding_slack)
}

// The pixels along the sheet's edge that face a part of the trail which is beyond it.
pub fn Trail.overhang(self) -> List<Pixel> {
  step = spacing_for(@radius)
  @dabs.filter(dab => not dab.is_on_sheet()).flat_map(dab => {
    first = DeskPoint { x: dab.x - step, y: dab.y - step }.nearest_on_sheet()
    last = DeskPoint { x: dab.x + step, y: dab.y + step }.nearest_on_sheet()
    Frame.around(first).joined(Frame.around(last)).pixels()
  })
}

fn spacing_for(radius: Radius) -> Int { max(radius / 6, 1) }

pub fn Trail.flipped(self) -> Trail {
  claim every pixel: Pixel { result.covers(pixel) == @covers(opposite(pixel)) }

  Trail { ..self, dabs: @dabs.map(dab => dab.flipped()) }
}

pub spec fn Trail.covers(self, pixel: Pixel) -> Bool {
  any dab in @dabs { is_within(pixel, dab, @radius) }
}

// This measures for itself, so that a slip in the code's distances can't hide in a claim too.
pub spec fn is_within(pixel: Pixel, middle: DeskPoint, radius: Radius) -> Bool {
  (across, down) = (pixel % width - middle.x, pixel / width - middle.y)
  across * across + down * down <= radius * radius
}

// How far along the trail a point is, from 0 at the start to 100 at the end. A single dab is all
// middle.
pub fn Trail.percent_at(self, point: Point) -> Int {
  claim 0 <= result <= 100
  claim @dabs.size < 2 or any i, dab in @dabs {
    result == i * 100 / (@dabs.size - 1) and every other in @dabs {
      dab.squared_distance(point.on_desk()) <= other.squared_distance(point.on_desk())
    }
  }

  if @dabs.size < 2 { return 50 }
  @nearest_dab(point) * 100 / (@dabs.size - 1)
}

// The end of the trail, which is `left` out of `whole` of it.
pub fn Trail.last_part(self, left: Int, whole: Int) -> Trail {
  require 0 <= left <= whole and whole > 0

  Trail { dabs: @dabs.last_items(max(@dabs.size * left / whole, 1)).list(), radius: @radius }
}

// How far it is to a point, by following the trail and then turning off it.
pub fn Trail.distance_to(self, point: Point) -> Int {
  nearest = @nearest_dab(point)
  dab = @dabs.get(nearest) else return 0
  nearest * spacing_for(@radius) + dab.distance(point.on_desk()).to_int_clamped(0, 9999)
}

fn Trail.nearest_dab(self, point: Point) -> Int {
  place = point.on_desk()
  @dabs.find_min_by(dab => dab.squared_distance(place)) else 0
}

// Evenly spaced points from the start of a path, however fast or slowly it was drawn.
pub fn spaced_along(path: [DeskPoint], spacing: F64) -> List<DeskPoint> {
  require spacing > 0.0

  var points = path.first_items(1).list()
  var next = spacing
  for i in 1..path.size {
    (from, to) = (path[i - 1], path[i])
    length = from.distance(to)
    while next <= length {
      points.push(between(from, to, next / length))
      next += spacing
    }

    next -= length
  }

  points
}

fn between(from: DeskPoint, to: DeskPoint, share: F64) -> DeskPoint {
  x = F64(from.x) + F64(to.x - from.x) * share
  y = F64(from.y) + F64(to.y - from.y) * share
  DeskPoint.of(x.round(), y.round())
}
