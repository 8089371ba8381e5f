// Counts the pixels of some kind in any part of a frame, without looking at each one.
import ./sheet { Frame, Pixel, height, width }

part proofs/tally

// A total is the count above and to the left of its place.
pub type Tally { pub readonly frame: Frame, totals: List<i32> }

// Whether this is the tally of just the pixels that `is_counted` picks.
pub spec fn Tally.counts(self, is_counted: fn(Pixel) -> Bool) -> Bool {
  @totals.size == (@frame.columns() + 1) * (@frame.rows() + 1) and every y in 0..@frame.rows() {
    every x in 0..@frame.columns() { is_tallied(@totals, @frame, x, y, is_counted) }
  }
}

pub fn Tally.of(frame: Frame, is_counted: fn(Pixel) -> Bool) -> Tally {
  claim result.frame == frame and result.counts(is_counted)

  stride = frame.columns() + 1
  var totals = List.filled(stride * (frame.rows() + 1), i32(0))
  for y in 0..frame.rows() {
    // The first column stays empty, and every pixel in the rows above has been counted.
    invariant every row in 0..=frame.rows() { entry(totals, stride, 0, row) == 0 }
    invariant every row in 0..y {
      every column in 0..frame.columns() { is_tallied(totals, frame, column, row, is_counted) }
    }

    var in_row: i32 = 0
    for x in 0..frame.columns() {
      invariant every row in 0..=frame.rows() { entry(totals, stride, 0, row) == 0 }
      invariant in_row == entry(totals, stride, x, y + 1) - entry(totals, stride, x, y)
      invariant every row in 0..=y {
        every column in 0..frame.columns() {
          if row < y or column < x { is_tallied(totals, frame, column, row, is_counted) }
        }
      }

      spec before = totals
      if is_counted((frame.top + y) * width + frame.left + x) { in_row += 1 }
      totals[(y + 1) * stride + x + 1] = totals[y * stride + x + 1] + in_row
      proof one_entry_changes(before, totals, stride, x + 1, y + 1)
    }
  }

  Tally { frame, totals }
}

pub fn Tally.within(self, frame: Frame) -> Int {
  @total(frame.right, frame.bottom)
    - @total(frame.left, frame.bottom)
    - @total(frame.right, frame.top)
    + @total(frame.left, frame.top)
}

fn Tally.total(self, x: Int, y: Int) -> Int {
  claim if @frame.left <= x <= @frame.right and @frame.top <= y <= @frame.bottom {
    result == entry(@totals, @frame.columns() + 1, x - @frame.left, y - @frame.top)
  }

  column = (x - @frame.left).clamp(0, @frame.columns())
  row = (y - @frame.top).clamp(0, @frame.rows())
  @totals[row * (@frame.columns() + 1) + column]
}
