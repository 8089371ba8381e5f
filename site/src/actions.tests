import test_tabs { BrowserTab, css, open_tab, role, wait }
import ./helpers {
  SlowShelf, ask, await_opening, begin, color, download, draw_house, drop_photos, finish, flowers,
  is_blank, is_mirror_of, is_pressed, kept_picture, marked_in, open_page, open_studio, paper,
  pebbles, reload, settle, source_of, start_over, strip, teal_square, use,
}
import ./keeper { Shelf }
import ./rules/archive
import ./rules/picture { Picture }

with test_tabs

// Returns whether the page asks first.
fn choose_new(tab: BrowserTab, sheet: Str) -> Bool {
  tab.click("New")
  tab.click(sheet)
  tab.count(role(:dialog)) == 1
}

test "New asks before it throws away a line, and Undo brings that back" {
  set_time_limit(120s)
  tab = open_studio()
  use(tab, "Draw", [(100, 580), (300, 580)])
  expect choose_new(tab, "Blank sheet")
  expect ["Only one picture is kept", "download"].all(words => tab.has_text(role(:dialog), words))
  tab.click("Keep this one")
  expect not is_blank(tab, 120, 580)
  wait(1s)
  reload(tab)
  expect not is_blank(tab, 120, 580)

  expect choose_new(tab, "Blank sheet")
  tab.click("Start a new sheet")
  expect is_blank(tab, 120, 580) and is_blank(tab, 100, 100)
  tab.click("Undo")
  expect not is_blank(tab, 120, 580)
}

test "New doesn't ask about the four patches, even if they've been tasted, or about a blank sheet" {
  set_time_limit(120s)
  tab = open_studio()
  use(tab, "Taste", flowers)
  expect not choose_new(tab, "Blank sheet") and is_blank(tab, 100, 100)
  expect not choose_new(tab, "Sheet with four patches") and not is_blank(tab, 100, 100)
}

table Past        | has_something_to_lose: Bool {
  nothing         | false
  undone_line     | false
  erased_dot      | false
  dot             | true
  erased_patch    | true
  paint           | true
  photo           | true
  taste_under_way | true
}

fn live_through(tab: BrowserTab, past: Past) {
  match past {
    :nothing => {}
    :undone_line => {
      use(tab, "Draw", [(100, 580), (300, 580)])
      tab.click("Undo")
    }
    :erased_dot => {
      use(tab, "Draw", [(500, 500)])
      tab.click("Eraser")
      use(tab, "Draw", [(500, 500)])
    }
    :dot => use(tab, "Draw", [(959, 639)])
    :erased_patch => {
      tab.click("Draw")
      tab.click("Eraser")
      use(tab, "Draw", [(100, 100)])
    }
    :paint => {
      use(tab, "Taste", flowers)
      use(tab, "Paint", [(300, 400)])
    }
    :photo => {
      drop_photos(tab, [teal_square(1)])
      wait(1s)
    }
    // This is the demonstration's first taste, which marks nothing.
    :taste_under_way => tab.click("Redo")
  }
}

test "both new sheets ask just when there's something to lose, and Escape changes nothing" {
  set_time_limit(300s)
  past = each(Past.all)
  tab = open_studio()
  live_through(tab, past)
  for sheet in ["Sheet with four patches", "Blank sheet"] {
    expect choose_new(tab, sheet) == past.has_something_to_lose
    if past.has_something_to_lose { tab.press("escape") }
    expect tab.count(role(:dialog)) == 0
  }

  settle(tab)
  expect is_blank(tab, 300, 100) != past.has_something_to_lose
  expect tab.is_enabled("Redo") == (past == :taste_under_way)
}

test "New waits to see what there is to lose, if the picture hasn't opened"
    with Shelf = SlowShelf {} {
  set_time_limit(120s)
  tab = open_tab("/")
  expect not choose_new(tab, "Blank sheet")
  Shelf.is_ready = true
  await_opening(tab)
  expect tab.is_visible("Keep this one")
}

test "New's question and the one about another tab's picture each get their own answer" {
  set_time_limit(120s)
  tab = open_studio()
  wait(1s)
  tab.store_file("picture", "hay".bytes)
  use(tab, "Draw", [(100, 580), (300, 580)])
  expect choose_new(tab, "Blank sheet")
  wait(1s)
  tab.click("Keep this one")
  tab.click("Replace it")
  wait(1s)
  reload(tab)
  expect not is_blank(tab, 120, 580)
}

// The numbered cases are those of the ticket that asked for Flip.

test "Flip, case 1: the download is mirrored, and Taste is still in hand" {
  set_time_limit(120s)
  tab = open_studio()
  patches = kept_picture(tab)
  (first, left) = (download(tab), strip(tab, 60, 100))
  tab.click("Flip")
  second = download(tab)
  expect second != first and strip(tab, 844, 100) == left.reversed() and is_pressed(tab, "Taste")

  // A test can't read a PNG. So this mirrors the picture by hand, and has the page write that.
  var mirrored = Picture.blank()
  for y in 0..640 {
    for x in 0..960 {
      mirrored.ink(y * 960 + x, patches.color_at(y * 960 + 959 - x))
    }
  }

  wait(1s)
  tab.store_file("picture", archive.encode(mirrored))
  reload(tab)
  expect download(tab) == second
}

test "Flip, cases 2 and 3: a line is flipped and flipped back, undone, redone and kept" {
  set_time_limit(120s)
  (at_left, at_right) = ([298, 299, 300, 301], [658, 659, 660, 661])
  tab = open_studio()
  use(tab, "Draw", [(300, 400), (300, 600)])
  drawn = kept_picture(tab)
  expect marked_in(drawn, 500) == at_left
  tab.press("m")
  expect marked_in(kept_picture(tab), 500) == at_right
  expect is_pressed(tab, "Draw") and tab.value("Thickness") == "4"

  tab.click("Flip")
  expect kept_picture(tab) == drawn
  for (button, columns) in [("Undo", at_right), ("Undo", at_left), ("Redo", at_right)] {
    tab.click(button)
    expect marked_in(kept_picture(tab), 500) == columns
  }

  reload(tab)
  expect [300, 657, 658, 661, 662].filter(x => color(tab, x, 500) != paper) == [658, 661]
}

test "Flip, case 4: a flipped house is filled from the flipped pebbles" {
  set_time_limit(240s)
  tab = open_studio()
  draw_house(tab)
  tab.click("Flip")
  use(tab, "Taste", pebbles.map(((x, y)) => (959 - x, y)))
  use(tab, "Fill", [(459, 550)])
  for (x, y) in [(459, 550), (363, 403), (656, 596)] {
    expect source_of(tab, x, y) is some((across, _)) and 493 <= across <= 701
  }

  expect color(tab, 589, 470) == paper and source_of(tab, 589, 470) is none
}

test "Flip, case 5: it waits for the stroke that's under way, and is a step of its own" {
  set_time_limit(120s)
  tab = open_studio()
  use(tab, "Taste", flowers)
  ask(tab, "Paint", [(100, 400), (400, 400)])
  wait(200ms)
  tab.click("Flip")
  expect tab.count(css(".wash")) == 1 and not is_blank(tab, 70, 400)
  flipped = kept_picture(tab)
  expect every x in 559..=859 { flipped.is_painted(400 * 960 + x) }
  expect not is_blank(tab, 680, 400) and marked_in(flipped, 400).all(x => x >= 490)
  tab.click("Undo")
  unflipped = kept_picture(tab)
  expect is_mirror_of(unflipped, flipped) and marked_in(unflipped, 400).all(x => x <= 469)
}

test "Flip, case 6: on a new blank sheet it isn't a step" {
  set_time_limit(120s)
  tab = open_studio()
  left = strip(tab, 60, 100)
  start_over(tab, "Blank sheet")
  tab.click("Flip")
  expect kept_picture(tab) == Picture.blank()
  tab.click("Undo")
  expect strip(tab, 60, 100) == left and tab.is_disabled("Undo")
}

test "Flip, case 7: M does nothing in the middle of a drag" {
  set_time_limit(120s)
  tab = open_studio()
  left = strip(tab, 60, 100)
  tab.click("Draw")
  begin(tab, [(100, 400), (200, 400)])
  tab.press("m")
  finish(tab)
  expect [95, 100, 150, 200, 205, 809].filter(x => color(tab, x, 400) != paper) == [100, 150, 200]
  expect strip(tab, 60, 100) == left
}

test "Flip, case 8: all the buttons along the top fit on a phone, and Help lists M" {
  set_time_limit(120s)

  // A touch screen has larger buttons.
  is_touch = each(true, false)
  tab = open_page(has_touch_screen: is_touch)
  settle(tab)
  left = strip(tab, 60, 100)
  tab.resize(320, 640)
  boxes = tab.bounding_boxes(css("header > :is(button, label)"))
  expect boxes.size == 7 and not tab.overflows_horizontally(css("html"))
  expect boxes.all(box => box.x >= 0.0 and box.x + box.width <= 320.0)
  expect boxes.all(box => box.width >= if is_touch { 43.0 } else { 32.0 })
  expect boxes.all(box => box.y == boxes[0].y and boxes.count(other => other.overlaps(box)) == 1)
  tab.tap("Flip")
  tab.tap("Help")
  keys = tab.texts(css("dialog dd"))
  expect tab.texts(css("dialog dt")).find("Flip left to right") is some(row) and keys[row] == "M"
  tab.click("Close")
  tab.resize(1280, 800)
  expect strip(tab, 844, 100) == left.reversed()
}

test "the title stays on one line beside the buttons, in a narrow window or a low one" {
  tab = open_studio()
  for (columns, rows) in [(801, 700), (865, 700), (1100, 460), (1100, 545)] {
    tab.resize(columns, rows)
    expect tab.bounding_box(css("h1")).height < 40.0
  }
}

test "holding M down flips once" {
  set_time_limit(120s)
  tab = open_studio()
  tab.key_down("m")
  for _ in 0..3 { tab.key_repeat("m") }
  tab.key_up("m")
  tab.click("Undo")
  expect tab.is_disabled("Undo")
}
