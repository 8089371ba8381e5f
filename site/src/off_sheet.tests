// Drags that leave the sheet.
import random
import test_tabs
import ./helpers {
  count_pixels, draw_box, flowers, is_same, kept_picture, marked_in, open_studio, use,
}
import ./rules/helpers as geometry { distance_from }

with test_tabs

const off_and_back = [(150, 280), (-200, 280), (-200, 600), (150, 600)]

test "a drag that leaves the sheet and comes back makes two marks, which are one step" {
  set_time_limit(240s)
  tab = open_studio()
  use(tab, "Taste", flowers)
  before = kept_picture(tab)
  for nib in [none, some("Pencil"), "Flowers"] {
    if nib is some(name) {
      tab.click("Draw")
      tab.click(name)
    }

    use(tab, if nib is none { "Paint" } else { "Draw" }, off_and_back)
    after = kept_picture(tab)
    expect count_pixels((x, y) => 350 <= y <= 530 and not is_same(before, after, x, y)) == 0
    expect not marked_in(after, 280).is_empty() and not marked_in(after, 600).is_empty()
    tab.click("Undo")
    expect kept_picture(tab) == before
  }
}

test "a brush that overhangs the edge paints the part that's on the sheet" {
  set_time_limit(240s)
  tab = open_studio()
  use(tab, "Taste", flowers)
  for (x, reach) in [(-10, 55), (-40, 25)] {
    use(tab, "Paint", [(20, 300), (x, 300), (x, 600)])
    picture = kept_picture(tab)
    expect picture.is_painted(450 * 960 + 2)
    expect every column in reach + 1..960 { not picture.is_painted(450 * 960 + column) }
    tab.click("Undo")
  }
}

test "a patch can be circled by going off the sheet" {
  set_time_limit(120s)
  tab = open_studio()
  use(tab, "Taste", [(240, 200), (240, -50), (-100, -50), (-100, 200), (240, 200)])
  picture = kept_picture(tab)
  expect count_pixels((x, y) => x < 240 and y < 200 and not picture.is_fenced(y * 960 + x)) == 0
}

// It goes out over one side, along it, round a corner and back in. It slows at each turn, as a hand
// does, so that the pencil's curve keeps to it.
fn detour(is_right: Bool, is_low: Bool, edit rng: random.Rng) -> List<(Int, Int)> {
  (out, up) = (-20 - rng.below(120), -25 - rng.below(25))
  (x, y) = (200 + rng.below(200), 200 + rng.below(100))
  [(90, y), (out, y), (out, up), (x, up), (x, 90)]
    .map(((a, b)) => (if is_right { 959 - a } else { a }, if is_low { 639 - b } else { b }))
    .flat_map(((a, b)) => [(a, b), (a + 1, b), (a, b)])
}

// Chromium is too slow for a test with parameters, so this draws a few cases of its own.
test "whichever way a drag leaves the sheet, it marks only within reach of the pointer's real path" {
  set_time_limit(600s)
  tab = open_studio()
  tab.resize(1700, 800)
  use(tab, "Taste", [(360, 100)])
  draw_box(tab, 2, 2, 958, 638)
  before = kept_picture(tab)
  var rng = random.new(1)
  for (nib, reach) in [("", 64), ("Pencil", 4), ("Eraser", 18), ("Houses", 44), ("Groceries", 44)] {
    tool = if nib == "" { "Paint" } else { "Draw" }
    tab.click(tool)
    if nib != "" { tab.click(nib) }
    for is_low in [false, true] {
      path = detour(rng.chance(0.5), is_low, edit rng)
      use(tab, tool, path)
      after = kept_picture(tab)
      expect after != before
        and count_pixels((x, y) => {
          not is_same(before, after, x, y) and distance_from(path, x, y) > F64(reach + 1)
        }) == 0

      tab.click("Undo")
    }
  }
}
