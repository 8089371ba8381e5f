// Cuts a sample into the square pieces that the goat chooses among.
import ./band { Band }
import ./color { is_pale, paper }
import ./sample { Sample }
import ./sheet { Frame, Pixel, Point, height, width }

part proofs/pieces

// Pieces are `side` pixels square and are laid `step` apart, so they overlap by the difference.
pub table Grain | side: Int | step: Int {
  huge          | 96        | 56
  large         | 70        | 38
  medium        | 48        | 28
  small         | 32        | 20
  tiny          | 16        | 10
}

// Fewer pieces than this would repeat too plainly, and more than `most` would be slow to search.
const plenty = 100
const most = 4000

// Paper that's this close to some ink is part of the pattern, and doesn't count as blank.
const gap = 5

// The grain for a stroke: the one that's wanted, or a finer one if a sample is too small for it.
pub fn grain_for(samples: [Frozen<Sample>], wanted: Grain) -> Grain {
  claim result.side <= wanted.side
  claim if every sample in samples { fitting(sample.value, wanted.side).size >= 100 } {
    result == wanted
  }

  // It's no finer than it has to be.
  claim every grain: Grain {
    if result.side < grain.side <= wanted.side {
      any sample in samples { fitting(sample.value, grain.side).size < 100 }
    }
  }

  Grain.all.first_where(grain => {
    grain.side <= wanted.side and samples.all(it => fitting(it.value, grain.side).size >= plenty)
  }) else :tiny
}

// Whether the goat tasted all of the square that has this top left corner.
pub spec fn is_inside(sample: Sample, corner: Pixel, side: Int) -> Bool {
  (left, top) = (corner % width, corner / width)
  left + side <= width and top + side <= height and every y in top..top + side {
    every x in left..left + side { has_point(sample, x, y) }
  }
}

spec fn has_point(sample: Sample, x: Int, y: Int) -> Bool { sample.has(y * width + x) }

// A window of such a square's size takes only tasted pixels from it.
pub proof fn is_tasted_at(sample: Sample, corner: Pixel, window: Frame, pixel: Pixel) {
  require is_inside(sample, corner, window.columns()) and window.rows() == window.columns()
  require window.has(Point.of(pixel))
  claim sample.has(corner + pixel - window.corner())

  spec y = corner / width + pixel / width - window.top
  spec x = corner % width + pixel % width - window.left
  prove has_point(sample, x, y)
}

// The top left corner of each piece. Pieces with more blank paper than is usual for the sample are
// left out, since paper matches paper perfectly and a stroke would soon fade to nothing.
pub fn corners(sample: Sample, grain: Grain) -> List<Pixel> {
  claim every corner in result { is_inside(sample, corner, grain.side) }

  ink = ink_in(sample)
  lush = Tally.of(sample.frame, pixel => ink.within(Frame.around(Point.of(pixel)).grown(gap)) > 0)
  all = fitting_with(sample, ink, grain.side)
  amounts = all.map(corner => lush.within(square(corner, grain.side))).sorted()
  usual = amounts.get(amounts.size * 2 / 3) else return []
  thinned(all.filter(corner => lush.within(square(corner, grain.side)) * 100 >= usual * 97))
}

// What's pale counts as paper, unless no piece could have anything darker in it.
fn ink_in(sample: Sample) -> Tally {
  dark = Tally.of(sample.frame, pixel => not is_pale(sample.color_at(pixel)))
  side = Grain.tiny.side
  for y in sample.frame.top..=sample.frame.bottom - side by 2 {
    for x in sample.frame.left..=sample.frame.right - side by 2 {
      piece = square(y * width + x, side)
      if dark.within(piece) > 0 and piece.pixels().all(pixel => sample.has(pixel)) { return dark }
    }
  }

  Tally.of(sample.frame, pixel => sample.color_at(pixel) != paper)
}

fn square(corner: Pixel, side: Int) -> Frame {
  Point { x, y } = Point.of(corner)
  Frame { left: x, top: y, right: x + side, bottom: y + side }
}

fn fitting(sample: Sample, side: Int) -> List<Pixel> {
  claim every corner in result { is_inside(sample, corner, side) }

  fitting_with(sample, ink_in(sample), side)
}

// The squares that lie wholly inside a sample and its patch, and have some ink, at every second
// column and row.
fn fitting_with(sample: Sample, ink: Tally, side: Int) -> List<Pixel> {
  require side > 0
  claim every corner in result { is_inside(sample, corner, side) }

  frame = sample.frame
  tasted = Tally.of(frame, pixel => sample.has(pixel))
  patch = patch_in(ink)
  var found = List<Pixel>()
  for y in frame.top..=frame.bottom - side by 2 {
    for x in frame.left..=frame.right - side by 2 {
      corner = y * width + x
      if ink.within(square(corner, side)) == 0 { continue }
      if patch is some(band) and not band.holds(square(corner, side)) { continue }
      if tasted.within(square(corner, side)) != side * side { continue }
      proof full_square(tasted, sample, x, y, side)
      found.push(corner)
    }
  }

  found
}

// A patch ends where a rubber band round its ink would. A few stamps, a line or an outline would
// only be shredded that way, so they keep the paper round them.
fn patch_in(ink: Tally) -> Band? {
  band = Band.around(ink.frame, part => ink.within(part) > 0)
  (inked, held) = (ink.within(ink.frame), band.pixel_count())
  least_side = if 10 * inked >= 9 * held { 32 } else { 56 }
  if 3 * inked >= held and band.has_room_for(least_side) { band } else { none }
}

fn thinned(all: [Pixel]) -> List<Pixel> {
  claim every corner in result { all.has(corner) }

  count = min(all.size, most)
  List.filled_by(count, i => all[i * all.size / count])
}

// Counts the pixels of some kind in any part of a frame, without looking at each one. A total is
// the count above and to the left of its place.
type Tally { frame: Frame, totals: List<i32> }

fn Tally.of(frame: Frame, is_counted: fn(Pixel) -> Bool) -> Tally {
  claim result.frame == frame and result.totals.size == (frame.columns() + 1) * (frame.rows() + 1)
  claim every y in 0..frame.rows() {
    every x in 0..frame.columns() { is_tallied(result.totals, frame, x, y, is_counted) }
  }

  stride = frame.columns() + 1
  var totals = List.filled(stride * (frame.rows() + 1), i32(0))
  for y in 0..frame.rows() {
    invariant every row in 0..=frame.rows() { entry(totals, stride, 0, row) == 0 }
    invariant every row in 0..y {
      every column in 0..frame.columns() { is_tallied(totals, frame, column, row, is_counted) }
    }

    var in_row: i32 = 0
    for x in 0..frame.columns() {
      invariant every row in 0..=frame.rows() { entry(totals, stride, 0, row) == 0 }
      invariant in_row == entry(totals, stride, x, y + 1) - entry(totals, stride, x, y)
      invariant every row in 0..=y {
        every column in 0..frame.columns() {
          if row < y or column < x { is_tallied(totals, frame, column, row, is_counted) }
        }
      }

      spec before = totals
      if is_counted((frame.top + y) * width + frame.left + x) { in_row += 1 }
      totals[(y + 1) * stride + x + 1] = totals[y * stride + x + 1] + in_row
      proof one_entry_changes(before, totals, stride, x + 1, y + 1)
    }
  }

  Tally { frame, totals }
}

fn Tally.within(self, frame: Frame) -> Int {
  @total(frame.right, frame.bottom)
    - @total(frame.left, frame.bottom)
    - @total(frame.right, frame.top)
    + @total(frame.left, frame.top)
}

fn Tally.total(self, x: Int, y: Int) -> Int {
  claim if @frame.left <= x <= @frame.right and @frame.top <= y <= @frame.bottom {
    result == entry(@totals, @frame.columns() + 1, x - @frame.left, y - @frame.top)
  }

  column = (x - @frame.left).clamp(0, @frame.columns())
  row = (y - @frame.top).clamp(0, @frame.rows())
  @totals[row * (@frame.columns() + 1) + column]
}
