// Flip, and the work that waits behind it.
import random
import test_tabs { BrowserTab, becomes_true, css, wait }
import ./helpers {
  Patch, ask, begin, color, count_pixels, download, draw_box, draw_house, finish, flowers, is_blank,
  is_mirror_of, is_pressed, is_same, kept_picture, long_stroke, marked_in, open_studio, paper,
  patch_at, pebbles, reload, settle, shows, source_of, start_over, strip, use,
}
import ./rules/archive
import ./rules/picture { Picture }

with test_tabs

test "after a flip the download is mirrored, and Taste is still in hand" {
  set_time_limit(120s)
  tab = open_studio()
  patches = kept_picture(tab)
  (first, left) = (download(tab), strip(tab, 60, 100))
  tab.click("Flip")
  second = download(tab)
  expect second != first and strip(tab, 844, 100) == left.reversed() and is_pressed(tab, "Taste")

  // A test can't read a PNG. So this mirrors the picture by hand, and has the page write that.
  var mirrored = Picture.blank()
  for y in 0..640 {
    for x in 0..960 {
      mirrored.ink(y * 960 + x, patches.color_at(y * 960 + 959 - x))
    }
  }

  wait(1s)
  tab.store_file("picture", archive.encode(mirrored))
  reload(tab)
  expect download(tab) == second
}

test "a line is flipped and flipped back, undone, redone and kept" {
  set_time_limit(120s)
  (at_left, at_right) = ([298, 299, 300, 301], [658, 659, 660, 661])
  tab = open_studio()
  use(tab, "Draw", [(300, 400), (300, 600)])
  drawn = kept_picture(tab)
  expect marked_in(drawn, 500) == at_left
  tab.press("m")
  expect marked_in(kept_picture(tab), 500) == at_right
  expect is_pressed(tab, "Draw") and tab.value("Thickness") == "4"

  tab.click("Flip")
  expect kept_picture(tab) == drawn
  for (button, columns) in [("Undo", at_right), ("Undo", at_left), ("Redo", at_right)] {
    tab.click(button)
    expect marked_in(kept_picture(tab), 500) == columns
  }

  reload(tab)
  expect [300, 657, 658, 661, 662].filter(x => color(tab, x, 500) != paper) == [658, 661]
}

test "a flipped house is filled from the flipped pebbles" {
  set_time_limit(240s)
  tab = open_studio()
  draw_house(tab)
  tab.click("Flip")
  use(tab, "Taste", pebbles.map(((x, y)) => (959 - x, y)))
  use(tab, "Fill", [(459, 550)])
  for (x, y) in [(459, 550), (363, 403), (656, 596)] {
    expect source_of(tab, x, y) is some((across, _)) and 493 <= across <= 701
  }

  expect color(tab, 589, 470) == paper and source_of(tab, 589, 470) is none
}

test "a flip waits for the stroke that's under way, and is a step of its own" {
  set_time_limit(120s)
  tab = open_studio()
  use(tab, "Taste", flowers)
  ask(tab, "Paint", [(100, 400), (400, 400)])
  wait(200ms)
  tab.click("Flip")
  expect tab.count(css(".wash")) == 1 and not is_blank(tab, 70, 400)
  flipped = kept_picture(tab)
  expect every x in 559..=859 { flipped.is_painted(400 * 960 + x) }
  expect not is_blank(tab, 680, 400) and marked_in(flipped, 400).all(x => x >= 490)
  tab.click("Undo")
  unflipped = kept_picture(tab)
  expect is_mirror_of(unflipped, flipped) and marked_in(unflipped, 400).all(x => x <= 469)
}

test "on a new blank sheet a flip isn't a step" {
  set_time_limit(120s)
  tab = open_studio()
  left = strip(tab, 60, 100)
  start_over(tab, "Blank sheet")
  tab.click("Flip")
  expect kept_picture(tab) == Picture.blank()
  tab.click("Undo")
  expect strip(tab, 60, 100) == left and tab.is_disabled("Undo")
}

test "M does nothing in the middle of a drag" {
  set_time_limit(120s)
  tab = open_studio()
  left = strip(tab, 60, 100)
  tab.click("Draw")
  begin(tab, [(100, 400), (200, 400)])
  tab.press("m")
  finish(tab)
  expect [95, 100, 150, 200, 205, 809].filter(x => color(tab, x, 400) != paper) == [100, 150, 200]
  expect strip(tab, 60, 100) == left
}

test "holding M down flips once" {
  set_time_limit(120s)
  tab = open_studio()
  tab.key_down("m")
  for _ in 0..3 { tab.key_repeat("m") }
  tab.key_up("m")
  tab.click("Undo")
  expect tab.is_disabled("Undo")
}

test "after a flip and a reload, the fence and the paint's source are still with the patch" {
  set_time_limit(120s)
  tab = open_studio()
  use(tab, "Taste", flowers)
  use(tab, "Paint", [(300, 400)])
  (x, y) = source_of(tab, 300, 400) else panic("nothing was painted")
  tab.click("Flip")
  for _ in 0..2 {
    expect source_of(tab, 659, 400) == (959 - x, y) and source_of(tab, 300, 400) is none
    expect color(tab, 959 - x, y) == color(tab, 659, 400)
    (easel, fence) = (tab.bounding_box(css(".sheet")), tab.bounding_box(css(".fence")))
    expect (easel.x + easel.width - fence.x - fence.width - 22.0).abs() < 3.0
    wait(1s)
    reload(tab)
  }
}

test "a sample can be spat out behind any number of waiting flips" {
  set_time_limit(120s)
  flips = each(1, 2)
  tab = open_studio()
  use(tab, "Taste", flowers)
  ask(tab, "Paint", [(100, 400), (800, 400)])
  for _ in 0..flips { tab.click("Flip") }
  tab.click("Spit out the first sample")
  expect tab.count(css(".fence")) == 1
  settle(tab)
  expect tab.count(css(".fence")) == 0
}

test "a waiting flip is undone and redone, and a line behind it turns with the picture" {
  set_time_limit(120s)
  tab = open_studio()
  left = strip(tab, 60, 100)
  use(tab, "Taste", flowers)
  ask(tab, "Paint", [(100, 400), (800, 400)])
  tab.click("Flip")
  ask(tab, "Draw", [(100, 580), (300, 580)])
  for _ in 0..2 { tab.click("Undo") }
  settle(tab)
  expect strip(tab, 60, 100) == left
  tab.click("Undo")
  ask(tab, "Paint", [(100, 400), (800, 400)])
  tab.click("Flip")
  ask(tab, "Draw", [(100, 580), (300, 580)])
  for button in ["Undo", "Undo", "Redo", "Redo"] { tab.click(button) }
  expect strip(tab, 60, 100) == left
  settle(tab)
  expect strip(tab, 844, 100) == left.reversed()
  expect is_blank(tab, 120, 580) and not is_blank(tab, 780, 580)
}

fn flip_behind_a_stroke(tab: BrowserTab, flips: Int) {
  ask(tab, "Paint", long_stroke)
  for _ in 0..flips { tab.click("Flip") }
}

test "behind waiting flips, the eraser and the pencil mark what showed under them" {
  set_time_limit(240s)
  flips = each(1, 2)
  tab = open_studio()
  use(tab, "Taste", pebbles)
  patches = kept_picture(tab)
  flip_behind_a_stroke(tab, flips)
  tab.click("Draw")
  tab.click("Eraser")
  ask(tab, "Draw", [(40, 106), (210, 106)])
  tab.click("Pencil")
  ask(tab, "Draw", [(300, 280), (300, 320)])
  expect tab.count(css(".wash")) == 1
  after = kept_picture(tab)
  (erased, line) = if flips == 1 { (749, 658) } else { (40, 298) }
  expect not marked_in(after, 106).any(x => erased <= x <= erased + 170)
  expect marked_in(after, 300) == List.filled_by(4, i => line + i)

  // The village is whole.
  expect count_pixels((x, y) => {
    turned = if flips == 1 { 959 - x } else { x }
    x >= 720 and y < 220 and after.cells[y * 960 + turned] != patches.cells[y * 960 + x]
  }) == 0
}

test "behind a waiting flip, a taste of the flowers takes the flowers" {
  set_time_limit(240s)
  tab = open_studio()
  use(tab, "Taste", pebbles)
  flip_behind_a_stroke(tab, 1)
  ask(tab, "Taste", flowers)
  after = kept_picture(tab)
  frame = after.samples[after.held[1]].frame
  expect (frame.left, frame.right) == (729, 938)
}

test "behind a waiting flip, a fill's blend turns if it was dragged, and not if it was a click" {
  set_time_limit(300s)
  is_drag = each(false, true)
  tab = open_studio()
  use(tab, "Taste", flowers)
  use(tab, "Taste", pebbles)
  use(tab, "Draw", [(0, 500), (959, 500)])
  ask(tab, "Paint", [(100, 280), (860, 280), (860, 400), (100, 400)])
  tab.click("Flip")
  ask(tab, "Fill", if is_drag { [(100, 600), (860, 600)] } else { [(100, 600)] })
  expect tab.count(css(".wash")) == 2

  // The patches are named by where they lie before the flip.
  picture = kept_picture(tab).flipped()
  (left, right) = if is_drag { (Patch.pebbles, Patch.flowers) } else { (:flowers, :pebbles) }
  expect count_pixels((x, y) => {
    patch = patch_at(picture, 959 - x, y)
    y >= 503 and ((x <= 59 and patch != left) or (x >= 900 and patch != right))
  }) == 0
}

test "a waiting flip doesn't turn the sheet until the drag is over" {
  set_time_limit(240s)
  tab = open_studio()
  left = strip(tab, 60, 100)
  use(tab, "Taste", pebbles)
  flip_behind_a_stroke(tab, 1)
  tab.click("Draw")
  begin(tab, [(100, 300), (200, 300)])
  expect becomes_true(20s, () => tab.count(css(".wash")) == 0)
  wait(1s)
  expect strip(tab, 60, 100) == left
  finish(tab)
  expect strip(tab, 844, 100) == left.reversed()
  expect marked_in(kept_picture(tab), 300) == List.filled_by(104, i => 758 + i)
}

test "waiting work is shown where it was asked for, until the sheet turns" {
  set_time_limit(240s)
  tab = open_studio()
  use(tab, "Taste", pebbles)
  flip_behind_a_stroke(tab, 1)
  ask(tab, "Paint", [(100, 280), (400, 280)])
  ask(tab, "Draw", [(100, 620), (200, 620)])
  is_shown = [150, 809].map(x => shows(tab, :doodles, x, 620))
  expect is_shown == [true, false]
    and tab.attribute(css("path.wash:last-of-type"), "d") is some(d)
    and d.starts_with("M100 280")
  expect becomes_true(20s, () => tab.count(css(".wash")) == 1)
  expect [150, 809].map(x => shows(tab, :doodles, x, 620)) == [false, true]
}

test "a flip that waits ahead of a new sheet doesn't turn what's drawn on that" {
  set_time_limit(240s)
  tab = open_studio()
  use(tab, "Taste", pebbles)
  flip_behind_a_stroke(tab, 1)
  start_over(tab, "Sheet with four patches")
  ask(tab, "Draw", [(300, 280), (300, 320)])
  expect tab.count(css(".wash")) == 1
  expect marked_in(kept_picture(tab), 300) == [298, 299, 300, 301]
}

test "a drag is dropped if Redo turns the sheet under it, and goes on if Redo brings back a line" {
  set_time_limit(120s)
  tab = open_studio()
  use(tab, "Draw", [(300, 280), (300, 320)])
  tab.click("Flip")
  for _ in 0..2 { tab.click("Undo") }
  begin(tab, [(100, 400), (200, 400)])
  tab.press("ctrl+shift+z")
  expect shows(tab, :doodles, 150, 400)
  tab.press("ctrl+shift+z")
  finish(tab)
  picture = kept_picture(tab)
  expect marked_in(picture, 300) == [658, 659, 660, 661] and marked_in(picture, 400).is_empty()
}

// Each gesture has a place of its own, in the left half of the sheet.
table Move | tool: Str | path: List<(Int, Int)> {
  flip     | "Flip"    | []
  pencil   | "Draw"    | [(40, 215), (130, 242), (200, 221)]
  eraser   | "Draw"    | [(300, 60), (420, 130)]
  stamp    | "Draw"    | [(300, 260)]
  taste    | "Taste"   | [(80, 80), (150, 120)]
  paint    | "Paint"   | [(60, 330), (160, 330)]
  inside   | "Paint"   | [(250, 330), (360, 330)]
  fill     | "Fill"    | [(80, 440), (20, 440)]
}

fn make(tab: BrowserTab, move: Move) {
  tab.click(move.tool)
  match move {
    :flip => return
    :pencil => tab.click("Pencil")
    :eraser => tab.click("Eraser")
    :stamp => tab.click("Groceries")
    :paint | :inside => if tab.is_checked("Stay inside the lines") != (move == :inside) {
      tab.click("Stay inside the lines")
    }
    :taste | :fill => {}
  }

  ask(tab, move.tool, move.path)
}

// Stamps and paint come out differently each time, so this only goes by where they are.
fn expect_alike(picture: Picture, model: Picture) {
  expect picture.held.map(it => picture.samples[it].frame)
    == model.held.map(it => model.samples[it].frame)
  expect count_pixels((x, y) => {
    (y < 250 and x < 250 or y < 200 or x >= 400 and y < 500) and not is_same(picture, model, x, y)
  }) == 0

  expect marked_in(picture, 275) == marked_in(model, 275)
  for (x, y) in [(60, 330), (160, 330), (250, 330), (297, 330), (330, 330), (43, 403), (116, 476)] {
    expect picture.is_painted(y * 960 + x) == model.is_painted(y * 960 + x)
  }
}

// Some of the moves are undone while they wait, and some may be once they're finished.
fn make_behind_a_stroke(tab: BrowserTab, moves: [Move], edit rng: random.Rng) {
  tab.click("Paint")
  if tab.is_checked("Stay inside the lines") { tab.click("Stay inside the lines") }
  ask(tab, "Paint", [(30, 530), (930, 530), (930, 610), (30, 610)])
  for move in moves { make(tab, move) }
  expect tab.count(css("path.wash")) == 1 + moves.count(it => it == :paint)

  (early, late) = (rng.below(moves.size), rng.below(3))
  for _ in 0..early { tab.click("Undo") }
  if rng.chance(0.5) { settle(tab) }
  for _ in 0..late { tab.click("Undo") }
  for _ in 0..early + late { tab.click("Redo") }
}

// Chromium is too slow for a test with parameters, so this draws a few cases of its own.
test "whatever flips are waiting, undone or redone, each gesture acts as if they had come last" {
  set_time_limit(600s)
  tab = open_studio()
  draw_box(tab, 40, 400, 120, 480)
  draw_box(tab, 220, 300, 300, 360)
  use(tab, "Taste", [(360, 100)])
  tab.type("Brush size", "24")

  var rng = random.new(1), all = Move.all.filter(it => it != :flip)
  rng.shuffle(edit all)
  for gestures in all.chunks(3) {
    for move in gestures { make(tab, move) }
    model = kept_picture(tab)
    for _ in gestures { tab.click("Undo") }

    for flips in [1, 2 + rng.below(2)] {
      var moves = [Move.flip] + gestures
      for _ in 1..flips { moves.insert(rng.below(moves.size), :flip) }
      make_behind_a_stroke(tab, moves, edit rng)
      picture = kept_picture(tab)
      expect_alike(if flips % 2 == 1 { picture.flipped() } else { picture }, model)
      for _ in 0..=moves.size { tab.click("Undo") }
    }
  }
}
