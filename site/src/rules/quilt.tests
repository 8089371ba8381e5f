import random
import ./helpers { area_of, at, feed, speckles, square }
import ./picture { Picture }
import ./pieces

fn speckled_menu() -> Menu {
  var picture = Picture.blank()
  feed(edit picture, square(0, 0, 80), speckles)
  sample = picture.samples[0]
  Menu { slot: 0, sample, corners: pieces.corners(sample.value, :small) }
}

test "the overlap is the pieces already laid and the drawing outside, but not blank paper" {
  var backdrop = List.filled(pixel_count, paper)
  backdrop[at(98, 100).pixel()] = 0x112233
  var quilt = Quilt(area_of(Frame.clipped(100, 100, 300, 300)), backdrop)
  expect quilt.overlap(Frame.clipped(96, 100, 104, 102))
    == [Probe { offset: 2, color: 0x112233, weight: 1 }]

  var rng = random.new(1)
  corner = quilt.lay(square(100, 100, 32), speckled_menu(), edit rng)
  expect quilt.overlap(Frame.clipped(130, 100, 140, 102))
    == [Probe { offset: 0, color: speckles(Point.of(corner + 30)), weight: 4 }]
}

test "a piece carries on from the picture beside it, and the next carries on from that" {
  backdrop = List.filled_by(pixel_count, pixel => speckles(Point.of(max(pixel - 100, 0))))
  var quilt = Quilt(area_of(Frame.clipped(112, 0, 300, 32)), backdrop)
  var rng = random.new(1)
  expect quilt.lay(square(100, 0, 32), speckled_menu(), edit rng) == 0
  expect quilt.lay(square(120, 0, 32), speckled_menu(), edit rng) == 20
  expect quilt.source_at(151) == Source { slot: 0, pixel: 51 }
  expect quilt.source_at(111) is none and quilt.is_bare(152)
}

test "a piece that doesn't match is joined inside the overlap" {
  var quilt = Quilt(area_of(Frame.clipped(100, 0, 300, 32)), List.filled(pixel_count, paper))
  var rng = random.new(1)
  _ = quilt.lay(square(100, 0, 32), Menu { ..speckled_menu(), corners: [0] }, edit rng)
  _ = quilt.lay(square(120, 0, 32), Menu { ..speckled_menu(), corners: [0] }, edit rng)
  widths = List.filled_by(32, y => {
    row = Frame.clipped(100, y, 152, y + 1).pixels()
    row.count(pixel => quilt.source_at(pixel)?.pixel == pixel - 100)
  })

  expect widths.all(it => 21 <= it <= 32) and widths.min() != widths.max()
}
