// Why a square whose tally is full has no gap in it. Places are counted from a tally's own corner.
part of tally

spec fn entry(totals: [i32], stride: Int, x: Int, y: Int) -> Int {
  opaque

  totals.get(y * stride + x) else 0
}

// The count that the totals give for a rectangle.
spec fn block(totals: [i32], stride: Int, x: Int, y: Int, across: Int, down: Int) -> Int {
  entry(totals, stride, x + across, y + down)
    - entry(totals, stride, x, y + down)
    - entry(totals, stride, x + across, y)
    + entry(totals, stride, x, y)
}

spec fn single(totals: [i32], stride: Int, x: Int, y: Int) -> Int {
  block(totals, stride, x, y, 1, 1)
}

// Whether the totals give the right count for one pixel.
spec fn is_tallied(
  totals: [i32],
  frame: Frame,
  x: Int,
  y: Int,
  is_counted: fn(Pixel) -> Bool,
) -> Bool {
  pixel = Pixel.of((frame.top + y) * width + frame.left + x) else return false
  single(totals, frame.columns() + 1, x, y) == if is_counted(pixel) { 1 } else { 0 }
}

pub spec fn picks(is_counted: fn(Pixel) -> Bool, x: Int, y: Int) -> Bool {
  Pixel.of(y * width + x) is some(pixel) and is_counted(pixel)
}

proof fn one_entry_changes(before: [i32], after: [i32], stride: Int, x: Int, y: Int) {
  require 0 <= x < stride and before.size == after.size
  require every i in 0..before.size { i == y * stride + x or before[i] == after[i] }
  claim every row in 0..=height {
    every column in 0..stride {
      (column == x and row == y)
        or entry(after, stride, column, row) == entry(before, stride, column, row)
    }
  }
}

proof fn full_row(totals: [i32], stride: Int, left: Int, y: Int, across: Int) {
  require across >= 0 and every x in left..left + across { single(totals, stride, x, y) <= 1 }
  claim block(totals, stride, left, y, across, 1) <= across
  claim if block(totals, stride, left, y, across, 1) == across {
    every x in left..left + across { single(totals, stride, x, y) == 1 }
  }

  if across > 0 { full_row(totals, stride, left, y, across - 1) }
}

proof fn full_block(totals: [i32], stride: Int, left: Int, top: Int, across: Int, down: Int) {
  require across >= 0 and down >= 0
  require every y in top..top + down {
    every x in left..left + across { single(totals, stride, x, y) <= 1 }
  }

  claim block(totals, stride, left, top, across, down) <= across * down
  claim if block(totals, stride, left, top, across, down) == across * down {
    every y in top..top + down {
      every x in left..left + across { single(totals, stride, x, y) == 1 }
    }
  }

  if down > 0 {
    full_block(totals, stride, left, top, across, down - 1)
    full_row(totals, stride, left, top + down - 1, across)
  }
}

// Here places are the sheet's.
pub proof fn full_square(tally: Tally, is_counted: fn(Pixel) -> Bool, square: Frame, side: Int) {
  spec frame = tally.frame
  spec stride = frame.columns() + 1

  require side > 0 and square.columns() == side and square.rows() == side
  require frame.left <= square.left and square.right <= frame.right
  require frame.top <= square.top and square.bottom <= frame.bottom
  require tally.counts(is_counted) and tally.within(square) == side * side

  claim every y in square.top..square.bottom {
    every x in square.left..square.right { picks(is_counted, x, y) }
  }

  full_block(tally.totals, stride, square.left - frame.left, square.top - frame.top, side, side)
  prove every y in square.top..square.bottom {
    every x in square.left..square.right {
      single(tally.totals, stride, x - frame.left, y - frame.top) == 1
        and is_tallied(tally.totals, frame, x - frame.left, y - frame.top, is_counted)
        and picks(is_counted, x, y)
    }
  }
}
