// A gesture acts on what the sheet showed under the pointer.
import random
import test_tabs { BrowserTab, becomes_true, css, wait }
import ./helpers {
  ask, begin, count_pixels, draw_box, finish, flowers, is_same, kept_picture, long_stroke,
  marked_in, open_studio, pebbles, settle, shows, start_over, strip, use,
}
import ./rules/picture { Picture }

with test_tabs

fn flip_behind_a_stroke(tab: BrowserTab, flips: Int) {
  ask(tab, "Paint", long_stroke)
  for _ in 0..flips { tab.click("Flip") }
}

test "behind waiting flips, the eraser and the pencil mark what showed under them" {
  set_time_limit(240s)
  flips = each(1, 2)
  tab = open_studio()
  use(tab, "Taste", pebbles)
  patches = kept_picture(tab)
  flip_behind_a_stroke(tab, flips)
  tab.click("Draw")
  tab.click("Eraser")
  ask(tab, "Draw", [(40, 106), (210, 106)])
  tab.click("Pencil")
  ask(tab, "Draw", [(300, 280), (300, 320)])
  expect tab.count(css(".wash")) == 1
  after = kept_picture(tab)
  (erased, line) = if flips == 1 { (749, 658) } else { (40, 298) }
  expect not marked_in(after, 106).any(x => erased <= x <= erased + 170)
  expect marked_in(after, 300) == List.filled_by(4, i => line + i)

  // The village is whole.
  expect count_pixels((x, y) => {
    turned = if flips == 1 { 959 - x } else { x }
    x >= 720 and y < 220 and after.cells[y * 960 + turned] != patches.cells[y * 960 + x]
  }) == 0
}

test "behind a waiting flip, a taste of the flowers takes the flowers" {
  set_time_limit(240s)
  tab = open_studio()
  use(tab, "Taste", pebbles)
  flip_behind_a_stroke(tab, 1)
  ask(tab, "Taste", flowers)
  after = kept_picture(tab)
  frame = after.samples[after.held[1]].frame
  expect (frame.left, frame.right) == (729, 938)
}

test "a waiting flip doesn't turn the sheet until the drag is over" {
  set_time_limit(240s)
  tab = open_studio()
  left = strip(tab, 60, 100)
  use(tab, "Taste", pebbles)
  flip_behind_a_stroke(tab, 1)
  tab.click("Draw")
  begin(tab, [(100, 300), (200, 300)])
  expect becomes_true(20s, () => tab.count(css(".wash")) == 0)
  wait(1s)
  expect strip(tab, 60, 100) == left
  finish(tab)
  expect strip(tab, 844, 100) == left.reversed()
  expect marked_in(kept_picture(tab), 300) == List.filled_by(104, i => 758 + i)
}

test "waiting work is shown where it was asked for, until the sheet turns" {
  set_time_limit(240s)
  tab = open_studio()
  use(tab, "Taste", pebbles)
  flip_behind_a_stroke(tab, 1)
  ask(tab, "Paint", [(100, 280), (400, 280)])
  ask(tab, "Draw", [(100, 620), (200, 620)])
  is_shown = [150, 809].map(x => shows(tab, :doodles, x, 620))
  expect is_shown == [true, false]
    and tab.attribute(css("path.wash:last-of-type"), "d") is some(d)
    and d.starts_with("M100 280")
  expect becomes_true(20s, () => tab.count(css(".wash")) == 1)
  expect [150, 809].map(x => shows(tab, :doodles, x, 620)) == [false, true]
}

test "a flip that waits ahead of a new sheet doesn't turn what's drawn on that" {
  set_time_limit(240s)
  tab = open_studio()
  use(tab, "Taste", pebbles)
  flip_behind_a_stroke(tab, 1)
  start_over(tab, "Sheet with four patches")
  ask(tab, "Draw", [(300, 280), (300, 320)])
  expect tab.count(css(".wash")) == 1
  expect marked_in(kept_picture(tab), 300) == [298, 299, 300, 301]
}

test "a drag is dropped if Redo turns the sheet under it, and goes on if Redo brings back a line" {
  set_time_limit(120s)
  tab = open_studio()
  use(tab, "Draw", [(300, 280), (300, 320)])
  tab.click("Flip")
  for _ in 0..2 { tab.click("Undo") }
  begin(tab, [(100, 400), (200, 400)])
  tab.press("ctrl+shift+z")
  expect shows(tab, :doodles, 150, 400)
  tab.press("ctrl+shift+z")
  finish(tab)
  picture = kept_picture(tab)
  expect marked_in(picture, 300) == [658, 659, 660, 661] and marked_in(picture, 400).is_empty()
}

// Each gesture has a place of its own, in the left half of the sheet.
table Move | tool: Str | path: List<(Int, Int)> {
  flip     | "Flip"    | []
  pencil   | "Draw"    | [(40, 215), (130, 242), (200, 221)]
  eraser   | "Draw"    | [(300, 60), (420, 130)]
  stamp    | "Draw"    | [(300, 260)]
  taste    | "Taste"   | [(80, 80), (150, 120)]
  paint    | "Paint"   | [(60, 330), (160, 330)]
  inside   | "Paint"   | [(250, 330), (360, 330)]
  fill     | "Fill"    | [(80, 440), (20, 440)]
}

fn make(tab: BrowserTab, move: Move) {
  tab.click(move.tool)
  match move {
    :flip => return
    :pencil => tab.click("Pencil")
    :eraser => tab.click("Eraser")
    :stamp => tab.click("Groceries")
    :paint | :inside => if tab.is_checked("Stay inside the lines") != (move == :inside) {
      tab.click("Stay inside the lines")
    }
    :taste | :fill => {}
  }

  ask(tab, move.tool, move.path)
}

// Stamps and paint come out differently each time, so this only goes by where they are.
fn expect_alike(picture: Picture, model: Picture) {
  expect picture.held.map(it => picture.samples[it].frame)
    == model.held.map(it => model.samples[it].frame)
  expect count_pixels((x, y) => {
    (y < 250 and x < 250 or y < 200 or x >= 400 and y < 500) and not is_same(picture, model, x, y)
  }) == 0

  expect marked_in(picture, 275) == marked_in(model, 275)
  for (x, y) in [(60, 330), (160, 330), (250, 330), (297, 330), (330, 330), (43, 403), (116, 476)] {
    expect picture.is_painted(y * 960 + x) == model.is_painted(y * 960 + x)
  }
}

// Some of the moves are undone while they wait, and some may be once they're finished.
fn make_behind_a_stroke(tab: BrowserTab, moves: [Move], edit rng: random.Rng) {
  tab.click("Paint")
  if tab.is_checked("Stay inside the lines") { tab.click("Stay inside the lines") }
  ask(tab, "Paint", [(30, 530), (930, 530), (930, 610), (30, 610)])
  for move in moves { make(tab, move) }
  expect tab.count(css("path.wash")) == 1 + moves.count(it => it == :paint)

  (early, late) = (rng.below(moves.size), rng.below(3))
  for _ in 0..early { tab.click("Undo") }
  if rng.chance(0.5) { settle(tab) }
  for _ in 0..late { tab.click("Undo") }
  for _ in 0..early + late { tab.click("Redo") }
}

// Chromium is too slow for a test with parameters, so this draws a few cases of its own.
test "whatever flips are waiting, undone or redone, each gesture acts as if they had come last" {
  set_time_limit(600s)
  tab = open_studio()
  draw_box(tab, 40, 400, 120, 480)
  draw_box(tab, 220, 300, 300, 360)
  use(tab, "Taste", [(360, 100)])
  tab.type("Brush size", "24")

  var rng = random.new(1), all = Move.all.filter(it => it != :flip)
  rng.shuffle(edit all)
  for gestures in all.chunks(3) {
    for move in gestures { make(tab, move) }
    model = kept_picture(tab)
    for _ in gestures { tab.click("Undo") }

    for flips in [1, 2 + rng.below(2)] {
      var moves = [Move.flip] + gestures
      for _ in 1..flips { moves.insert(rng.below(moves.size), :flip) }
      make_behind_a_stroke(tab, moves, edit rng)
      picture = kept_picture(tab)
      expect_alike(if flips % 2 == 1 { picture.flipped() } else { picture }, model)
      for _ in 0..=moves.size { tab.click("Undo") }
    }
  }
}

const off_and_back = [(150, 280), (-200, 280), (-200, 600), (150, 600)]

test "a drag that leaves the sheet and comes back makes two marks, which are one step" {
  set_time_limit(240s)
  tab = open_studio()
  use(tab, "Taste", flowers)
  before = kept_picture(tab)
  for nib in [none, some("Pencil"), "Flowers"] {
    if nib is some(name) {
      tab.click("Draw")
      tab.click(name)
    }

    use(tab, if nib is none { "Paint" } else { "Draw" }, off_and_back)
    after = kept_picture(tab)
    expect count_pixels((x, y) => 350 <= y <= 530 and not is_same(before, after, x, y)) == 0
    expect not marked_in(after, 280).is_empty() and not marked_in(after, 600).is_empty()
    tab.click("Undo")
    expect kept_picture(tab) == before
  }
}

test "a brush that overhangs the edge paints the part that's on the sheet" {
  set_time_limit(240s)
  tab = open_studio()
  use(tab, "Taste", flowers)
  for (x, reach) in [(-10, 55), (-40, 25)] {
    use(tab, "Paint", [(20, 300), (x, 300), (x, 600)])
    picture = kept_picture(tab)
    expect picture.is_painted(450 * 960 + 2)
    expect every column in reach + 1..960 { not picture.is_painted(450 * 960 + column) }
    tab.click("Undo")
  }
}

test "a patch can be circled by going off the sheet" {
  set_time_limit(120s)
  tab = open_studio()
  use(tab, "Taste", [(240, 200), (240, -50), (-100, -50), (-100, 200), (240, 200)])
  picture = kept_picture(tab)
  expect count_pixels((x, y) => x < 240 and y < 200 and not picture.is_fenced(y * 960 + x)) == 0
}

fn distance_from(path: [(Int, Int)], x: Int, y: Int) -> F64 {
  var nearest = 1e9
  for i in 1..path.size {
    (from, to) = (path[i - 1], path[i])
    (across, down) = (F64(to.0 - from.0), F64(to.1 - from.1))
    (right, below) = (F64(x - from.0), F64(y - from.1))
    share =
      ((right * across + below * down) / max(across * across + down * down, 1.0)).clamp(0.0, 1.0)
    nearest = min(nearest, (right - share * across).hypot(below - share * down))
  }

  nearest
}

// It goes out over one side, along it, round a corner and back in. It slows at each turn, as a hand
// does, so that the pencil's curve keeps to it.
fn detour(is_right: Bool, is_low: Bool, edit rng: random.Rng) -> List<(Int, Int)> {
  (out, up) = (-20 - rng.below(120), -25 - rng.below(25))
  (x, y) = (200 + rng.below(200), 200 + rng.below(100))
  [(90, y), (out, y), (out, up), (x, up), (x, 90)]
    .map(((a, b)) => (if is_right { 959 - a } else { a }, if is_low { 639 - b } else { b }))
    .flat_map(((a, b)) => [(a, b), (a + 1, b), (a, b)])
}

// Chromium is too slow for a test with parameters, so this draws a few cases of its own.
test "whichever way a drag leaves the sheet, it marks only within reach of the pointer's real path" {
  set_time_limit(600s)
  tab = open_studio()
  tab.resize(1700, 800)
  use(tab, "Taste", [(360, 100)])
  draw_box(tab, 2, 2, 958, 638)
  before = kept_picture(tab)
  var rng = random.new(1)
  for (nib, reach) in [("", 64), ("Pencil", 4), ("Eraser", 18), ("Houses", 44), ("Groceries", 44)] {
    tool = if nib == "" { "Paint" } else { "Draw" }
    tab.click(tool)
    if nib != "" { tab.click(nib) }
    for is_low in [false, true] {
      path = detour(rng.chance(0.5), is_low, edit rng)
      use(tab, tool, path)
      after = kept_picture(tab)
      expect after != before
        and count_pixels((x, y) => {
          not is_same(before, after, x, y) and distance_from(path, x, y) > F64(reach + 1)
        }) == 0

      tab.click("Undo")
    }
  }
}
