fn dot(pixel: Int) -> Picture {
  var picture = Picture.blank()
  picture.ink(pixel, 0)
  picture
}

test "Undo and Redo say which of their steps were flips" {
  var past = Past(), now = Picture.blank(), turns = List<Bool>()
  for (next, is_flip) in [(dot(0), false), (dot(959), true), (dot(0), true), (dot(5), false)] {
    past.record(replace(edit now, next), is_flip)
  }

  for is_undo in [true, true, true, true, false, false, false, false] {
    arrival = if is_undo { past.undo(now) } else { past.redo(now) }
    now = arrival.picture
    turns.push(arrival.is_turned)
  }

  expect turns == [false, true, true, false, false, true, true, false]
  expect now == dot(5) and not past.can_redo()
}
