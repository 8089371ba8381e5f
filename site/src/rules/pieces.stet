// Cuts a sample into the square pieces that the goat chooses among.
import ./color { paper }
import ./sample { Sample }
import ./sheet { Frame, Pixel, width }

// Pieces are `side` pixels square and are laid `step` apart, so they overlap by the difference.
pub table Grain | side: Int | step: Int {
  huge          | 88        | 56
  large         | 64        | 40
  medium        | 48        | 32
  small         | 32        | 20
  tiny          | 16        | 10
}

// Fewer pieces than this would repeat too plainly, and more than `most` would be slow to search.
const plenty = 300
const most = 4000

// The grain for a stroke: the one that's wanted, or a finer one if a sample is too small for it.
pub fn grain_for(samples: [Frozen<Sample>], wanted: Grain) -> Grain {
  Grain.all.first_where(grain => {
    grain.side <= wanted.side and samples.all(it => fitting(it.value, grain.side).size >= plenty)
  }) else :tiny
}

// The top left corner of each piece. Pieces with little ink are left out, since blank paper matches
// blank paper perfectly and a stroke would soon fade to nothing.
pub fn corners(sample: Sample, grain: Grain) -> List<Pixel> {
  ink = Tally.of(sample.frame, pixel => sample.color_at(pixel) != paper)
  all = fitting(sample, grain.side)
  amounts = all.map(corner => ink.in_square(corner, grain.side)).sorted()
  generous = amounts.get(amounts.size * 2 / 3) else return []
  thinned(all.filter(corner => ink.in_square(corner, grain.side) * 10 >= generous * 9))
}

// The squares that lie wholly inside a sample, at every second column and row.
fn fitting(sample: Sample, side: Int) -> List<Pixel> {
  frame = sample.frame
  tasted = Tally.of(frame, pixel => sample.has(pixel))
  var found = List<Pixel>()
  for y in frame.top..=frame.bottom - side by 2 {
    for x in frame.left..=frame.right - side by 2 {
      if tasted.in_square(y * width + x, side) == side * side { found.push(y * width + x) }
    }
  }

  found
}

fn thinned(all: [Pixel]) -> List<Pixel> {
  count = min(all.size, most)
  List.filled_by(count, i => all[i * all.size / count])
}

// Counts the pixels of some kind in any square of a frame, without looking at each one. A total is
// the count above and to the left of its place.
type Tally { frame: Frame, totals: List<i32> }

fn Tally.of(frame: Frame, is_counted: fn(Pixel) -> Bool) -> Tally {
  stride = frame.columns() + 1
  var totals = List.filled(stride * (frame.rows() + 1), i32(0))
  for y in 0..frame.rows() {
    var in_row: i32 = 0
    for x in 0..frame.columns() {
      if is_counted((frame.top + y) * width + frame.left + x) { in_row += 1 }
      totals[(y + 1) * stride + x + 1] = totals[y * stride + x + 1] + in_row
    }
  }

  Tally { frame, totals }
}

fn Tally.in_square(self, corner: Pixel, side: Int) -> Int {
  stride = @frame.columns() + 1
  top = (corner / width - @frame.top) * stride + corner % width - @frame.left
  bottom = top + side * stride
  @totals[bottom + side] - @totals[bottom] - @totals[top + side] + @totals[top]
}
