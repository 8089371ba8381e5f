// The order in which a stroke is painted, from its start to its end.
import ./area { Area }
import ./course { Course }
import ./grain { Grain }
import ./sheet { Frame, Pixel, Point, height, width }

// A stroke is divided into tiles. Each one's piece goes in a window that overlaps its neighbors.
pub data Site { tile: Frame, window: Frame, is_second: Bool }

// A window is the size of a piece. A tile in the first 15% of a stroke is given the first sample,
// and one in the last 15% is given the second.
pub spec fn Site.suits(self, course: Course, grain: Grain) -> Bool {
  percent = course.percent_at(@tile.middle())
  @window.columns() == grain.side
    and @window.rows() == grain.side
    and @window.has(@tile.middle())
    and @is_second == is_second(@tile, grain, percent)
    and if @is_second { percent > 15 } else { percent < 85 }
}

// A tile is revealed once the pieces on and beside it have all been laid.
pub type Step = lay(Site) | reveal_tile(Frame)

pub spec fn Step.reveals(self, pixel: Pixel) -> Bool {
  self is :reveal_tile(tile) and tile.has(Point.of(pixel))
}

// The middle of the stroke runs ahead of its sides, so that each piece has plenty to overlap.
pub fn plan(area: Area, course: Course, grain: Grain) -> List<Step> {
  claim every step in result {
    if step is :lay(site) { site.suits(course, grain) }
  }

  claim every pixel: Pixel {
    if area.has(pixel) {
      any step in result { step.reveals(pixel) }
    }
  }

  tiles = tiles_over(area, grain.step).sorted_by(tile => course.distance_to(tile.middle()))
  turns =
    Map.of(List.filled_by(tiles.size, i => i), turn => ((tiles[turn].left, tiles[turn].top), turn))
  var timed = List<(Int, Step)>()
  for turn, tile in tiles {
    invariant every (_, step) in timed {
      if step is :lay(site) { site.suits(course, grain) }
    }

    invariant every done in tiles[..turn] {
      any (_, step) in timed { step == :reveal_tile(done) }
    }

    site = Site {
      tile,
      window: window_for(tile, grain),
      is_second: is_second(tile, grain, course.percent_at(tile.middle())),
    }

    timed.push((2 * turn, :lay(site)))
    timed.push((2 * last_turn_near(tile, turns, grain.step) + 1, :reveal_tile(tile)))
  }

  timed.sorted_by(((time, _)) => time).map(((_, step)) => step)
}

fn tiles_over(area: Area, step: Int) -> List<Frame> {
  require step > 0
  claim every tile in result { 0 < tile.columns() <= step and 0 < tile.rows() <= step }
  claim every pixel: Pixel {
    if area.has(pixel) {
      any tile in result { tile.has(Point.of(pixel)) }
    }
  }

  var tiles = List<Frame>()
  for top in 0..height by step {
    for left in 0..width by step {
      invariant every pixel: Pixel {
        if area.has(pixel)
            and (pixel / width < top or (pixel / width < top + step and pixel % width < left)) {
          any tile in tiles { tile.has(Point.of(pixel)) }
        }
      }

      tile = Frame.clipped(left, top, left + step, top + step)
      if area.touches(tile) { tiles.push(tile) }
    }
  }

  tiles
}

// A window is centered on its tile, unless that would put some of it off the sheet.
fn window_for(tile: Frame, grain: Grain) -> Frame {
  claim result.columns() == grain.side and result.rows() == grain.side
  claim if tile.columns() <= grain.step and tile.rows() <= grain.step {
    every point: Point {
      if tile.has(point) { result.has(point) }
    }
  }

  margin = (grain.side - grain.step) / 2
  left = (tile.left - margin).clamp(0, width - grain.side)
  top = (tile.top - margin).clamp(0, height - grain.side)
  Frame { left, top, right: left + grain.side, bottom: top + grain.side }
}

fn last_turn_near(tile: Frame, turns: Map<(Int, Int), Int>, step: Int) -> Int {
  var last = 0
  for down in -1..=1 {
    for across in -1..=1 {
      last = max(last, turns.get((tile.left + across * step, tile.top + down * step)) else 0)
    }
  }

  last
}

// Whether a stroke of two samples takes a tile's piece from the second, `percent` of the way along.
// Each tile changes over at its own point. The multipliers put neighbors' points far apart, so that
// the samples mingle evenly.
fn is_second(tile: Frame, grain: Grain, percent: Int) -> Bool {
  (column, row) = (tile.left / grain.step, tile.top / grain.step)
  percent > 15 + (column * 53 + row * 40) % 70
}

pub proof fn changes_one_way(tile: Frame, grain: Grain, earlier: Int, later: Int) {
  claim if earlier <= 15 { not is_second(tile, grain, earlier) }
  claim if later >= 85 { is_second(tile, grain, later) }
  claim if earlier <= later and is_second(tile, grain, earlier) { is_second(tile, grain, later) }
}
