// A gesture acts on what the sheet showed under the pointer.
import test_tabs { BrowserTab, becomes_true, css, wait }
import ./helpers {
  ask, begin, count_wrong, finish, flowers, is_same, kept_picture, long_stroke, marked_in,
  open_studio, pebbles, strip, use,
}
import ./rules/picture { Picture }

with test_tabs

fn flip_behind_a_stroke(tab: BrowserTab, flips: Int) {
  ask(tab, "Paint", long_stroke)
  for _ in 0..flips { tab.click("Flip") }
}

test "behind waiting flips, the eraser and the pencil mark what showed under them" {
  set_time_limit(240s)
  flips = each(1, 2)
  tab = open_studio()
  use(tab, "Taste", pebbles)
  patches = kept_picture(tab)
  flip_behind_a_stroke(tab, flips)
  tab.click("Draw")
  tab.click("Eraser")
  ask(tab, "Draw", [(40, 106), (210, 106)])
  tab.click("Pencil")
  ask(tab, "Draw", [(300, 280), (300, 320)])
  expect tab.count(css(".wash")) == 1
  after = kept_picture(tab)
  (erased, line) = if flips == 1 { (749, 658) } else { (40, 298) }
  expect not marked_in(after, 106).any(x => erased <= x <= erased + 170)
  expect marked_in(after, 300) == List.filled_by(4, i => line + i)

  // The village is whole.
  expect count_wrong((x, y) => {
    turned = if flips == 1 { 959 - x } else { x }
    x >= 720 and y < 220 and after.cells[y * 960 + turned] != patches.cells[y * 960 + x]
  }) == 0
}

test "behind a waiting flip, a taste of the flowers takes the flowers" {
  set_time_limit(240s)
  tab = open_studio()
  use(tab, "Taste", pebbles)
  flip_behind_a_stroke(tab, 1)
  ask(tab, "Taste", flowers)
  after = kept_picture(tab)
  frame = after.samples[after.held[1]].frame
  expect (frame.left, frame.right) == (729, 938)
}

test "a waiting flip doesn't turn the sheet until the drag is over" {
  set_time_limit(240s)
  tab = open_studio()
  left = strip(tab, 60, 100)
  use(tab, "Taste", pebbles)
  flip_behind_a_stroke(tab, 1)
  tab.click("Draw")
  begin(tab, [(100, 300), (200, 300)])
  expect becomes_true(20s, () => tab.count(css(".wash")) == 0)
  wait(1s)
  expect strip(tab, 60, 100) == left
  finish(tab)
  expect strip(tab, 844, 100) == left.reversed()
  expect marked_in(kept_picture(tab), 300) == List.filled_by(104, i => 758 + i)
}
