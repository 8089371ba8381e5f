import random
import ./area { Area }
import ./color { Color }
import ./helpers { area_of, at, pale, sample_of, speckles, trail_of }
import ./sheet { pixel_count, whole }

test "the pieces are the squares that fit inside a bent patch" {
  sample = sample_of(Area.under(trail_of([at(0, 0), at(40, 10), at(40, 50)], 14)), speckles)
  expected = sample.frame.pixels().filter(pixel => {
    corner = Point.of(pixel)
    fits = square(pixel, 16).pixels().all(it => sample.has(it))
    fits and corner.x % 2 == 0 and corner.y % 2 == 0
  })

  expect expected.size > 50 and corners(sample, :tiny) == expected
}

test "pieces that are mostly paper are left out" {
  sample = sample_of(area_of(Frame.clipped(0, 0, 100, 16)), it => if it.x < 60 { 0 } else { paper })
  expect corners(sample, :tiny) == List.filled_by(25, i => 2 * i)
}

test "the smaller sample decides the grain" {
  big = Frozen.of(sample_of(area_of(square(0, 200)), speckles))
  little = Frozen.of(sample_of(area_of(square(0, 60)), speckles))
  expect grain_for([big], :large) == :large
  expect grain_for([big, little], :large) == :small
}

test "a sample too thin for any piece has none, and the whole sheet doesn't have too many" {
  expect corners(sample_of(area_of(Frame.clipped(0, 0, 500, 15)), speckles), :tiny).is_empty()
  expect corners(sample_of(area_of(whole), speckles), :large).size == 4000
}

test "the pieces of a large sample come from all over it" {
  points = corners(sample_of(area_of(whole), speckles), :large).map(corner => Point.of(corner))
  for (left, top) in [(0, 0), (446, 0), (0, 286), (446, 286)] {
    expect 950
      <= points.count(it => Frame.clipped(left, top, left + 446, top + 286).has(it))
      <= 1050
  }
}

// How many pixels of a square have some ink within five columns and five rows of them.
fn lushness(corner: Pixel, dots: [Point]) -> Int {
  square(corner, 16).pixels().count(pixel => {
    Point { x, y } = Point.of(pixel)
    dots.any(dot => (dot.x - x).abs() <= 5 and (dot.y - y).abs() <= 5)
  })
}

test "a piece is left out just if it's barer than is usual for its sample" (seed: Int) {
  set_time_limit(120s)
  var rng = random.new(seed)
  frame = Frame.clipped(916, 600, 960, 640)
  dots = List.filled_by(1 + rng.below(30), _ => at(916 + rng.below(44), 600 + rng.below(40)))
  sample = sample_of(area_of(frame), it => if dots.has(it) { 0 } else { paper })

  squares = Frame.clipped(916, 600, 945, 625).pixels().filter(it => {
    it % 2 == 0 and it / width % 2 == 0 and dots.any(dot => square(it, 16).has(dot))
  })

  usual = squares.map(it => lushness(it, dots)).sorted()[squares.size * 2 / 3]
  expect corners(sample, :tiny) == squares.filter(it => 100 * lushness(it, dots) >= 97 * usual)
}

// A patch of speckles that's alone on the sheet.
fn lone_patch(patch: Frame, point: Point) -> Color {
  if patch.has(point) { speckles(point) } else { paper }
}

type Length = Int where 1 <= it <= 60

test "every piece has some drawing in it, wherever that lies in the taste" (
  side: Length,
  offset: Length,
  wanted: Grain,
) {
  set_time_limit(120s)
  patch = helpers.square(300 + offset, 300, side)
  sample = sample_of(Area.under(trail_of([at(300, 300)], 60)), it => lone_patch(patch, it))
  grain = grain_for([Frozen.of(sample)], wanted)
  for corner in corners(sample, grain) {
    piece = square(corner, grain.side)
    expect piece.left < patch.right and patch.left < piece.right
    expect piece.top < patch.bottom and patch.top < piece.bottom
  }
}

test "a patch has the same pieces, however much spare paper was tasted round it" (
  side: Length,
  spare: Length,
  wanted: Grain,
) {
  set_time_limit(120s)
  patch = helpers.square(300, 300, side)
  near = sample_of(area_of(patch.grown(wanted.side)), it => lone_patch(patch, it))
  far = sample_of(area_of(patch.grown(wanted.side + 2 * spare)), it => lone_patch(patch, it))
  grain = grain_for([Frozen.of(near)], wanted)
  expect grain_for([Frozen.of(far)], wanted) == grain
  expect not corners(near, grain).is_empty() and corners(far, grain) == corners(near, grain)
}

test "a drawing has the same pieces on any paper that's too pale to be a line" (
  seed: u8,
  wanted: Grain,
) {
  set_time_limit(120s)
  var rng = random.new(seed)
  tasted = helpers.square(300, 300, 120)
  dots = List.filled_by(
    1 + rng.below(30),
    _ => helpers.square(320 + rng.below(60), 320 + rng.below(60), 1 + rng.below(16)),
  )

  [clean, scanned] = [false, true].map(is_scanned => {
    Frozen.of(sample_of(area_of(tasted), point => {
      // This gray is only just dark enough.
      if dots.any(dot => dot.has(point)) { return 0xebe6da }
      if is_scanned { pale(point, seed) } else { paper }
    }))
  }) else panic("there are two")

  grain = grain_for([clean], wanted)
  expect grain_for([scanned], wanted) == grain
  expect corners(scanned.value, grain) == corners(clean.value, grain)
}

test "a pale patch has its pieces, though the goat's mouth just caught something dark" {
  mouth = Area.under(trail_of([at(300, 300)], 40))
  plain = sample_of(mouth, _ => 0xebf0f5)
  caught = sample_of(mouth, it => if it == at(340, 300) { 0 } else { 0xebf0f5 })
  expect corners(plain, :small).size > 100 and corners(caught, :small) == corners(plain, :small)
}

type Form = box | oval | diamond
type Reach = Int where 33 <= it <= 80

fn is_in_form(form: Form, across: Int, down: Int, point: Point) -> Bool {
  (x, y) = ((point.x - 300).abs(), (point.y - 300).abs())
  match form {
    :box => 2 * x < across and 2 * y < down
    :oval => (x * down).pow(2) + (y * across).pow(2) <= (across * down).pow(2)
    :diamond => x * down + y * across <= across * down
  }
}

test "a solid patch that was circled has pieces, and none has any paper in it" (
  form: Form,
  across: Reach,
  down: Reach,
  spare: Length,
  wanted: Grain,
  is_scanned: Bool,
) {
  set_time_limit(240s)
  tasted = Frame.around(at(300, 300)).grown(max(across, down) + spare)
  sample = sample_of(area_of(tasted), point => {
    if is_in_form(form, across, down, point) { return 0x1e5a28 }
    if is_scanned { pale(point, 0) } else { paper }
  })

  grain = grain_for([Frozen.of(sample)], wanted)
  found = corners(sample, grain)
  expect not found.is_empty()
  for corner in found {
    // None of these forms has a dent, so a square is in it if its corners are.
    far = grain.side - 1
    expect [0, far, far * width, far * width + far].all(it => {
      is_in_form(form, across, down, Point.of(corner + it))
    })
  }
}

fn circled(is_ink: fn(Point) -> Bool) -> Frozen<Sample> {
  Frozen.of(sample_of(area_of(helpers.square(200, 200, 300)), it => if is_ink(it) {
    0
  } else {
    paper
  }))
}

test "a patch with paper in it keeps that, and loses the paper round it" {
  patch = helpers.square(300, 300, 70)
  checks = circled(it => patch.has(it) and (it.x / 10 + it.y / 10) % 2 == 0)
  expect grain_for([checks], :huge) == :medium
  expect corners(checks.value, :medium).all(it => square(it, 48).joined(patch) == patch)
}

test "a stamp, a row of them, a line or an outline isn't cut any finer for the paper round it" {
  for slight in [
    circled(it => it.distance(at(350, 350)) <= 14.0),
    circled(it => [280, 306, 332, 358].any(x => it.distance(at(x, 345 + x % 4 * 7)) <= 12.0)),
    circled(it => it.x == it.y),
    circled(it => 46.0 <= it.distance(at(350, 350)) <= 50.0),
  ] {
    expect grain_for([slight], :large) == :large
  }
}
