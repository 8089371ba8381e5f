// What a rubber band would hold, if it were stretched round some pixels.
import ./sheet { Frame }

// For each row from `top` down, the columns that are inside. They stop just short of its right.
pub type Band { top: Int, lefts: List<Int>, rights: List<Int> }

// `has_any` says whether a part of the frame has any of the pixels.
pub fn Band.around(frame: Frame, has_any: fn(Frame) -> Bool) -> Band {
  var lefts = List<Peg>(), rights = List<Peg>()
  columns = List.filled_by(frame.columns(), i => frame.left + i)
  for y in frame.top..frame.bottom {
    row = Frame { ..frame, top: y, bottom: y + 1 }
    if not has_any(row) { continue }
    left = frame.left + columns.partition_point(x => not has_any(Frame { ..row, right: x + 1 }))
    right = frame.left + columns.partition_point(x => has_any(Frame { ..row, left: x }))
    lefts.push(Peg { x: left, y })
    rights.push(Peg { x: -right, y })
  }

  Band { top: lefts.first()?.y else 0, lefts: taut(lefts), rights: taut(rights).map(x => -x) }
}

data Peg { x: Int, y: Int }

// The column that a string reaches in each row, when it's pulled tight down the left of some pegs.
fn taut(pegs: [Peg]) -> List<Int> {
  var touched = List<Peg>()
  for peg in pegs {
    while touched.last_items(2) is [from, last] and column_at(last.y, from, peg) <= last.x {
      _ = touched.pop()
    }

    touched.push(peg)
  }

  var columns = touched.first_items(1).map(peg => peg.x)
  for i in 1..touched.size {
    (from, to) = (touched[i - 1], touched[i])
    for y in from.y + 1..=to.y { columns.push(column_at(y, from, to)) }
  }

  columns
}

// The first column of a row that isn't to the left of the line between two pegs.
fn column_at(y: Int, from: Peg, to: Peg) -> Int {
  from.x + ((to.x - from.x) * (y - from.y)).ceil_div(to.y - from.y)
}

// A band has no dents, so it holds a frame if it holds its first row and its last.
pub fn Band.holds(self, frame: Frame) -> Bool {
  [frame.top - @top, frame.bottom - 1 - @top].all(row => {
    0 <= row < @lefts.size and @lefts[row] <= frame.left and frame.right <= @rights[row]
  })
}

pub fn Band.has_room_for(self, side: Int) -> Bool {
  for last in side - 1..@lefts.size {
    first = last - side + 1
    if min(@rights[first], @rights[last]) - max(@lefts[first], @lefts[last]) >= side { return true }
  }

  false
}

pub fn Band.pixel_count(self) -> Int { @rights.sum() - @lefts.sum() }
