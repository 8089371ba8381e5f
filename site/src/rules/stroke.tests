import ./color { Color, paper }
import ./edge { rim }
import ./helpers {
  anywhere, at, fed, feed, lone_patch, nudged, painted, share_from, speckles, square, trail_of,
}
import ./sheet { pixel_count, whole }

test "the middle of a stroke is all painted, and nothing beyond the brush is" {
  picture = painted(fed(speckles), anywhere([at(200, 200), at(400, 200)], 40))
  expect share_from(picture, 0, Frame.clipped(200, 178, 400, 223)) == 1000
  for pixel in 0..pixel_count {
    if picture.source_at(pixel) is not none {
      expect Frame.clipped(160, 160, 441, 241).has(Point.of(pixel))
    }
  }
}

test "a stroke reaches right into each corner of the sheet" {
  for corner in [at(959, 0), at(0, 639), at(959, 639)] {
    picture = painted(fed(speckles), anywhere([corner], 40))
    expect share_from(picture, 0, Frame.around(corner).grown(14)) == 1000
  }
}

test "a stroke across the sample leaves it as it was" {
  before = fed(speckles)
  after = painted(before, anywhere([at(0, 36), at(160, 36)], 30))
  expect square(0, 0, 72).pixels().all(pixel => after.cells[pixel] == before.cells[pixel])
  expect share_from(after, 0, Frame.clipped(90, 30, 160, 42)) == 1000
  expect painted(before, anywhere([at(36, 36)], 20)) fails Hindrance.no_room
  expect painted(before, anywhere([at(55, 36)], 20)) fails Hindrance.no_room
}

test "after a flip, a stroke paints from the flipped patch, and leaves that alone" {
  before = fed(speckles).flipped()
  after = painted(before, anywhere([at(959, 36), at(799, 36)], 30))
  patch = square(888, 0, 72)
  expect share_from(after, 0, patch) == 0
  for pixel in Frame.clipped(800, 30, 870, 42).pixels() {
    source = after.source_at(pixel) else panic("the stroke has a hole")
    expect patch.has(Point.of(source.pixel))
      and after.color_at(pixel) == before.color_at(source.pixel)
  }
}

test "shelves stay level all the way along a bent stroke" {
  shelves = fed(point => if point.y % 12 < 4 { 0x804000 } else { 0x0080ff })
  picture = painted(shelves, anywhere([at(200, 200), at(300, 240), at(400, 200)], 36))
  var boards = List<Int>()
  for pixel in 0..pixel_count {
    if picture.source_at(pixel) is not none and picture.color_at(pixel) == 0x804000 {
      boards.push_unique(Point.of(pixel).y % 12)
    }
  }

  expect boards.size == 4
}

test "two samples give way gradually, in the direction of the stroke" {
  var two = fed(speckles)
  feed(edit two, square(100, 0, 72), speckles)
  picture = painted(two, anywhere([at(900, 300), at(100, 300)], 50), last: 1)

  // These are whole percents.
  shares = [820, 620, 460, 300, 100].map(
    x => share_from(picture, 1, Frame.clipped(x, 272, x + 80, 328)) / 10
  )
  expect shares[0] == 0 and shares[4] == 100
  expect 0 < shares[1] < shares[2] < shares[3] < 100
}

test "the same stroke comes out differently with another seed" {
  picture = fed(speckles)
  strokes = [1, 2].map(seed => painted(picture, anywhere([at(300, 300)], 40), seed: seed).cells)
  expect strokes[0] != strokes[1]
}

type BrushSize = Int where 24 <= it <= 60
type Nudge = Int where -60 <= it <= 60

test "any stroke fills its middle, and stays inside the brush" (
  start: Point,
  moves: [(Nudge, Nudge); 2],
  radius: BrushSize,
  mouth: Point,
  grain: Grain,
) {
  set_time_limit(120s)
  var picture = Picture.blank()
  bite = trail_of([mouth], 40)
  for pixel in Frame.around(mouth).grown(40).pixels() {
    picture.ink(pixel, speckles(Point.of(pixel)))
  }

  picture.taste(Area.under(bite))
  before = picture

  path = [start] + moves.map(((x, y)) => nudged(start, x, y))
  trail = trail_of(path, radius)
  picture = painted(picture, :anywhere(trail), grain: grain) catch hindrance {
    expect hindrance == :no_room and start.distance(mouth) < 42.0 + F64(rim(radius))
    return
  }

  for pixel in 0..pixel_count {
    if picture.cells[pixel] == before.cells[pixel] { continue }
    point = Point.of(pixel)
    expect point.distance(mouth) > 40.0
    expect trail.dabs.any(dab => dab.distance(point.on_desk()) <= F64(radius))
  }

  for dab in trail.dabs {
    if dab.distance(mouth.on_desk()) > 44.0 + F64(rim(radius)) {
      expect picture.is_painted(dab.nearest_on_sheet().pixel())
    }
  }
}

test "a stroke finds the one perfect match for its surroundings, in any part of the sample" {
  set_time_limit(120s)
  var picture = fed(speckles, patch: square(0, 0, 150))
  shift = at(300, 200).pixel()
  for pixel in square(0, 0, 150).pixels() { picture.ink(pixel + shift, picture.color_at(pixel)) }

  for dab in [at(334, 234), at(414, 234), at(334, 314), at(414, 314)] {
    after = painted(picture, anywhere([dab], 12))
    expect after.is_painted(dab.pixel())
    for pixel in square(300, 200, 150).pixels() {
      if after.source_at(pixel) is some(source) { expect source.pixel == pixel - shift }
    }
  }
}

test "a stroke uses only the samples that it's asked to, though another would match better" {
  set_time_limit(120s)
  var picture = fed(_ => 0x008080)
  feed(edit picture, square(100, 0, 72), speckles)
  for pixel in Frame.clipped(200, 200, 600, 400).pixels() { picture.ink(pixel, 0x008080) }
  picture = painted(picture, anywhere([at(300, 300), at(500, 300)], 30), first: 1, last: 1)
  expect share_from(picture, 1, Frame.clipped(300, 290, 500, 310)) == 1000
  expect not whole.pixels().any(pixel => picture.source_at(pixel)?.slot == 0)
}

test "a stroke doesn't belong to a picture whose slot has been given to another sample" {
  picture = fed(speckles)
  trail = trail_of([at(300, 300)], 30)
  stroke = Stroke(picture, :anywhere(trail), Recipe { first: 0, last: 0, grain: :fine }, 1)
  expect stroke.belongs_to(picture)
  expect not stroke.belongs_to(fed(_ => 0)) and not stroke.belongs_to(Picture.blank())
}

test "a sample that's too thin for any piece is refused" {
  var picture = fed(speckles)
  feed(edit picture, Frame.clipped(100, 0, 400, 15), speckles)
  expect painted(picture, anywhere([at(300, 300)], 30), last: 1) fails Hindrance.sample_too_thin
}

test "a small patch that was circled widely fills a stroke from end to end" {
  set_time_limit(120s)
  patch = square(100, 100, 50)
  picture = fed(it => lone_patch(patch, it), patch: square(0, 0, 250))
  after = painted(picture, anywhere([at(100, 400), at(580, 400)], 40))
  for left in 100..580 by 60 {
    expect square(left, 370, 60).pixels().any(pixel => after.color_at(pixel) != paper)
  }
}
