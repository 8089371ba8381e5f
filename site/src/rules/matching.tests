import random
import ./color { Color }
import ./helpers { area_of, sample_of }
import ./sheet { Frame, pixel_count }

// Each piece is one pixel, and the overlap is black, so a piece's mismatch is just its blue.
fn choices(blues: [u8]) -> List<Pixel> {
  sample = sample_of(area_of(Frame.clipped(0, 0, blues.size, 1)), it => Color(blues[it.x]))
  corners = List.filled_by(blues.size, i => Pixel(i))
  overlap = [Probe { offset: 0, color: 0, weight: 1 }]
  var rng = random.new(1)
  var chosen = List<Pixel>()
  for _ in 0..300 {
    chosen.push_unique(choose(corners, sample, overlap, edit rng))
  }

  chosen.sorted()
}

test "any piece within a tenth of the best may be chosen, and no other" {
  expect choices([200, 111, 100, 110, 105]) == [2, 3, 4]
  expect choices([1, 0, 1]) == [1]
}

test "only the best six are chosen, however close the rest are" {
  expect choices([108, 107, 106, 105, 104, 103, 102, 101, 100]) == [3, 4, 5, 6, 7, 8]
}

test "pieces that tie all get a turn" { expect choices([7; 9]) == [0, 1, 2, 3, 4, 5, 6, 7, 8] }

test "a row of the overlap may have gaps and changes of weight" {
  sample = sample_of(area_of(Frame.clipped(0, 4, 40, 5)), it => Color(it.pixel() % 256))
  overlap = [(0, 4), (1, 4), (2, 1), (4, 1), (5, 1)].map(((offset, weight)) => Probe {
    offset,
    color: 0,
    weight,
  })

  // Row 4 starts at pixel 3840, whose blue is 0, and the blue goes up by one for each pixel.
  expect scoring.scores_of([3850, 3840], sample.swatch(), overlap) == [125, 15]
}
