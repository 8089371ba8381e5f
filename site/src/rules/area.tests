import ./helpers { at, trail_of }

test "one quick move brushes an unbroken band with round ends" {
  area = Area.under(trail_of([at(100, 100), at(400, 100)], 30))
  expect area.bounds() == Frame { left: 70, top: 70, right: 431, bottom: 131 }
  expect Frame.clipped(100, 71, 400, 130).pixels().all(pixel => area.has(pixel))
  expect not area.has(at(75, 75).pixel())
}

test "a disc at the side of the sheet doesn't wrap round to the other" {
  area = Area.under(trail_of([at(959, 0)], 10))
  expect area.bounds() == Frame { left: 949, top: 0, right: 960, bottom: 11 }
  expect Area.empty().bounds() is none
}

test "a closed loop is filled in, and an open one isn't" {
  corners = [at(100, 100), at(300, 100), at(300, 300), at(100, 300), at(100, 100)]
  closed = Area.under(trail_of(corners, 10)).filled_in()
  expect closed.has(at(200, 200).pixel()) and not closed.has(at(320, 200).pixel())
  expect not Area.under(trail_of(corners[..4], 10)).filled_in().has(at(200, 200).pixel())
}
