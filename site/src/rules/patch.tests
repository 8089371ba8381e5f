// What's ink, and where the patch ends, as they show in a sample's pieces.
import random
import ./area { Area }
import ./color { paper }
import ./grain { Grain, grain_for }
import ./helpers { area_of, at, lone_patch, pale, sample_of, square, trail_of }
import ./pieces { corners }
import ./sheet { Frame, Point, width }
import ./squares { square_at }

type Length = Int where 1 <= it <= 60

test "a patch has the same pieces, however much spare paper was tasted round it" (
  side: Length,
  spare: Length,
  wanted: Grain,
) {
  set_time_limit(120s)
  patch = square(300, 300, side)
  near = sample_of(area_of(patch.grown(wanted.side)), it => lone_patch(patch, it))
  far = sample_of(area_of(patch.grown(wanted.side + 2 * spare)), it => lone_patch(patch, it))
  grain = grain_for([Frozen.of(near)], wanted)
  expect grain_for([Frozen.of(far)], wanted) == grain
  expect not corners(near, grain).is_empty() and corners(far, grain) == corners(near, grain)
}

test "a drawing has the same pieces on any paper that's too pale to be a line" (
  seed: u8,
  wanted: Grain,
) {
  set_time_limit(120s)
  var rng = random.new(seed)
  tasted = square(300, 300, 120)
  dots = List.filled_by(
    1 + rng.below(30),
    _ => square(320 + rng.below(60), 320 + rng.below(60), 1 + rng.below(16)),
  )

  [clean, scanned] = [false, true].map(is_scanned => {
    Frozen.of(sample_of(area_of(tasted), point => {
      // This gray is only just dark enough.
      if dots.any(dot => dot.has(point)) { return 0xebe6da }
      if is_scanned { pale(point, seed) } else { paper }
    }))
  }) else panic("there are two")

  grain = grain_for([clean], wanted)
  expect grain_for([scanned], wanted) == grain
  expect corners(scanned.value, grain) == corners(clean.value, grain)
}

test "a pale patch has its pieces, though the goat's mouth just caught something dark" {
  mouth = Area.under(trail_of([at(300, 300)], 40))
  plain = sample_of(mouth, _ => 0xebf0f5)
  caught = sample_of(mouth, it => if it == at(340, 300) { 0 } else { 0xebf0f5 })
  expect corners(plain, :fine).size > 100 and corners(caught, :fine) == corners(plain, :fine)
}

type Form = box | oval | diamond
type Reach = Int where 33 <= it <= 80

fn is_in_form(form: Form, across: Int, down: Int, point: Point) -> Bool {
  (x, y) = ((point.x - 300).abs(), (point.y - 300).abs())
  match form {
    :box => 2 * x < across and 2 * y < down
    :oval => (x * down).pow(2) + (y * across).pow(2) <= (across * down).pow(2)
    :diamond => x * down + y * across <= across * down
  }
}

test "a solid patch that was circled has pieces, and none has any paper in it" (
  form: Form,
  across: Reach,
  down: Reach,
  spare: Length,
  wanted: Grain,
  is_scanned: Bool,
) {
  set_time_limit(240s)
  tasted = Frame.around(at(300, 300)).grown(max(across, down) + spare)
  sample = sample_of(area_of(tasted), point => {
    if is_in_form(form, across, down, point) { return 0x1e5a28 }
    if is_scanned { pale(point, 0) } else { paper }
  })

  grain = grain_for([Frozen.of(sample)], wanted)
  found = corners(sample, grain)
  expect not found.is_empty()
  for corner in found {
    // None of these forms has a dent, so a square is in it if its corners are.
    far = grain.side - 1
    expect [0, far, far * width, far * width + far].all(it => {
      is_in_form(form, across, down, Point.of(corner + it))
    })
  }
}

fn circled(is_ink: fn(Point) -> Bool) -> Frozen<Sample> {
  Frozen.of(sample_of(area_of(square(200, 200, 300)), it => if is_ink(it) { 0 } else { paper }))
}

test "a patch with paper in it keeps that, and loses the paper round it" {
  patch = square(300, 300, 70)
  checks = circled(it => patch.has(it) and (it.x / 10 + it.y / 10) % 2 == 0)
  expect grain_for([checks], :large) == :small
  expect corners(checks.value, :small).all(it => square_at(it, 48).joined(patch) == patch)
}

test "a stamp, a row of them, a line or an outline isn't cut any finer for the paper round it" {
  for slight in [
    circled(it => it.distance(at(350, 350)) <= 14.0),
    circled(it => [280, 306, 332, 358].any(x => it.distance(at(x, 345 + x % 4 * 7)) <= 12.0)),
    circled(it => it.x == it.y),
    circled(it => 46.0 <= it.distance(at(350, 350)) <= 50.0),
  ] {
    expect grain_for([slight], :medium) == :medium
  }
}
