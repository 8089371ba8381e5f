import random
import ./helpers { area_of, at, fed, pale, speckles, square }
import ./picture { Picture }

// The pieces are 32 pixels square, so a patch of that size has just one.
fn menu_of(patch: Frame, pattern: fn(Point) -> Color) -> Menu {
  Menu.of(fed(pattern, patch: patch), 0, :fine) else panic("no piece fits")
}

test "the overlap is the pieces already laid and the drawing outside, but not blank paper" {
  var backdrop = List.filled(pixel_count, paper)
  backdrop[at(99, 97).pixel()] = 0x112233
  var quilt = Quilt(area_of(Frame.clipped(100, 96, 300, 300)), backdrop)
  expect quilt.overlap(square(96, 96, 8)) == [Probe { offset: 963, color: 0x112233, weight: 1 }]

  var rng = random.new(1)
  corner = quilt.lay(square(100, 96, 32), menu_of(square(0, 0, 80), speckles), edit rng)
  expect quilt.overlap(Frame.clipped(130, 96, 150, 97))
    == [0, 1].map(x => Probe { offset: x, color: speckles(Point.of(corner + 30 + x)), weight: 4 })
}

test "beside a stroke, a scan's paper is no more in the overlap than the sheet's" (seed: u8) {
  var backdrop = List.filled(pixel_count, paper)
  window = square(96, 96, 32)
  for pixel in window.pixels() { backdrop[pixel] = pale(Point.of(pixel), seed) }
  backdrop[at(99, 97).pixel()] = 0xebe6da
  quilt = Quilt(area_of(Frame.clipped(110, 96, 300, 300)), backdrop)
  expect quilt.overlap(window) == [Probe { offset: 963, color: 0xebe6da, weight: 1 }]
}

test "the overlap takes in every pixel" {
  quilt = Quilt(Area.empty(), List.filled(pixel_count, 0))
  expect quilt.overlap(square(40, 50, 8)).map(probe => probe.offset) == square(0, 0, 8).pixels()
}

test "a piece carries on from the picture beside it, and the next carries on from that" {
  backdrop = List.filled_by(pixel_count, pixel => speckles(Point.of(max(pixel - 100, 0))))
  var quilt = Quilt(area_of(Frame.clipped(112, 0, 300, 32)), backdrop)
  var rng = random.new(1)
  expect quilt.lay(square(100, 0, 32), menu_of(square(0, 0, 80), speckles), edit rng) == 0
  expect quilt.lay(square(120, 0, 32), menu_of(square(0, 0, 80), speckles), edit rng) == 20
  expect quilt.source_at(151) == Source { slot: 0, pixel: 51 }
  expect quilt.source_at(111) is none and quilt.is_bare(152)
}

test "a piece that doesn't match is joined inside the overlap" {
  var quilt = Quilt(area_of(Frame.clipped(100, 0, 300, 32)), List.filled(pixel_count, paper))
  var rng = random.new(1)
  _ = quilt.lay(square(100, 0, 32), menu_of(square(0, 0, 32), speckles), edit rng)
  _ = quilt.lay(square(120, 0, 32), menu_of(square(0, 0, 32), speckles), edit rng)
  widths = List.filled_by(32, y => {
    row = Frame.clipped(100, y, 152, y + 1).pixels()
    row.count(pixel => quilt.source_at(pixel)?.pixel == pixel - 100)
  })

  expect widths.all(it => 21 <= it <= 32) and widths.min() != widths.max()
}

type Way = right | left | down | up

// How far a point is into the square at 100, 100 when that's entered in some way, and how far
// along the side that it's entered by.
fn into_and_along(point: Point, way: Way) -> (Int, Int) {
  match way {
    :right => (point.x - 100, point.y - 100)
    :left => (131 - point.x, point.y - 100)
    :down => (point.y - 100, point.x - 100)
    :up => (131 - point.y, point.x - 100)
  }
}

test "two pieces are joined along the one winding band in which they agree" (seed: Int) {
  set_time_limit(120s)
  var rng = random.new(seed), middles: List<Int> = [2 + rng.below(9)]
  for i in 0..31 { middles.push((middles[i] + rng.below(3) - 1).clamp(2, 10)) }

  // Both pieces look like noise, so the band can only be found by comparing the two.
  window = square(100, 100, 32)
  for (way, left, top) in [
    (Way.right, 80, 100),
    (:left, 120, 100),
    (:down, 100, 80),
    (:up, 100, 120),
  ] {
    earlier = square(left, top, 32)
    clashing = menu_of(window, point => {
      (into, along) = into_and_along(point, way)
      if -2 <= into - middles[along] < 2 { speckles(point) } else { speckles(point) ^ 0x808080 }
    })

    var quilt = Quilt(area_of(window.joined(earlier)), List.filled(pixel_count, paper))
    _ = quilt.lay(earlier, menu_of(earlier, speckles), edit rng)
    _ = quilt.lay(window, clashing, edit rng)
    for pixel in window.pixels() {
      (into, along) = into_and_along(Point.of(pixel), way)
      shows_earlier = quilt.colors[pixel] == speckles(Point.of(pixel))
      expect shows_earlier == (into < middles[along] + 2)
    }
  }
}

// Lays one of two black pieces where 12 columns of black are already laid, and says whether it was
// the first. Each is white at some places, which are counted along the rows of that overlap.
fn picks_first(first_whites: [Int], second_whites: [Int], seed: Int) -> Bool {
  var picture = Picture.blank(), both = Area.empty()
  for (left, whites) in [(0, first_whites), (40, second_whites)] {
    for pixel in square(left, 0, 32).pixels() {
      picture.ink(pixel, 0)
      both.add(pixel)
    }

    for place in whites {
      picture.ink(at(left + place % 12, place / 12).pixel(), 0xffffff)
    }
  }

  picture.taste(both)
  menu = Menu.of(picture, 0, :fine) else panic("no piece fits")
  expect menu.corners == [0, 40]

  var quilt = Quilt(area_of(Frame.clipped(100, 0, 152, 32)), List.filled(pixel_count, paper))
  var rng = random.new(seed)
  _ = quilt.lay(square(100, 0, 32), menu_of(square(0, 0, 32), _ => 0), edit rng)
  quilt.lay(square(120, 0, 32), menu, edit rng) == 0
}

test "a piece that's wrong in one pixel beats one that's wrong in ten" {
  expect picks_first([0], [1, 2, 3, 4, 5, 6, 7, 9, 10, 11], 1)
}

type Place = Int where 0 <= it < 12 * 32

test "one wrong pixel beats ten, wherever in the overlap they lie" (one: Place, seed: Int) {
  set_time_limit(120s)
  var rng = random.new(seed), places = List.filled_by(12 * 32, i => i)
  rng.shuffle(edit places)
  expect picks_first([one], places[..10], seed)
}
