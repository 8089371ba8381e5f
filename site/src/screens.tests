// Phones, touch screens and small windows.
import random
import test_tabs { BoundingBox, BrowserTab, becomes_true, css }
import ./helpers { flowers, is_blank, on_screen, open_page, open_studio, settle, strip, use }

with test_tabs

test "on a phone the page fits, a finger paints where it touches, and a tap traces the paint" {
  set_time_limit(120s)
  tab = open_studio()
  use(tab, "Taste", flowers)
  tab.resize(390, 800)
  expect not tab.overflows_horizontally(css("html"))
  (x, y) = on_screen(tab, 700, 500)
  tab.finger_down(css(".sheet"), x, y)
  tab.finger_up()
  settle(tab)
  expect not is_blank(tab, 670, 500) and is_blank(tab, 250, 300)

  tab.tap("Trace")
  tab.finger_down(css(".sheet"), x, y)
  tab.finger_up()
  expect tab.count(css(".piece")) == 1
}

test "on a phone held sideways, the whole sheet fits, and a swipe on it paints where it touches" {
  set_time_limit(120s)
  tab = open_studio(has_touch_screen: true)
  use(tab, "Taste", flowers)
  tab.resize(740, 360)
  expect tab.bounding_box(css(".sheet")).height <= 360.0
  (x, y) = on_screen(tab, 700, 300)
  tab.finger_down(css(".sheet"), x, y)
  tab.finger_move(css(".sheet"), x, on_screen(tab, 700, 500).1)
  tab.finger_up()
  settle(tab)
  expect [300, 400, 500].all(row => not is_blank(tab, 670, row)) and is_blank(tab, 550, 400)
}

// The middle of the widest strip of the screen that the sheet leaves free, which must take a
// finger.
fn clear_of_sheet(tab: BrowserTab, columns: F64, rows: F64) -> (F64, F64) {
  BoundingBox { x, y, width, height } = tab.bounding_box(css(".sheet"))
  (above, below, beside) = (min(y, rows), min(rows - y - height, rows), x)
  widest = max(beside, max(above, below))
  expect widest >= 40.0
  if widest == beside { return (min(beside / 2.0, 8.0), rows / 2.0) }
  (4.0, if widest == above { above / 2.0 } else { rows - below / 2.0 })
}

// Swipes from a place on the screen, and returns how far the page scrolled.
fn swipe(tab: BrowserTab, x: F64, y: F64, down: F64) -> F64 {
  top = tab.bounding_box(css("body")).y
  tab.finger_down(css("body"), x, y - top)
  tab.finger_move(css("body"), x, y - top + down)
  tab.finger_up()
  (tab.bounding_box(css("body")).y - top).abs()
}

test "on any touch screen the sheet fits, and a finger gets to every button and back with no mark" {
  set_time_limit(400s)
  tab = open_studio(has_touch_screen: true)
  use(tab, "Taste", flowers)
  var rng = random.new(1)
  phones = [(740, 360), (667, 375), (568, 320), (800, 360), (844, 390), (320, 640)]
  extremes = [(320, 320), (480, 320), (801, 320), (800, 533), (1400, 320)]
  drawn = List.filled_by(6, _ => (320 + rng.below(700), 320 + rng.below(300)))
  for (columns, rows) in phones.list() + extremes.list() + drawn {
    tab.resize(columns, rows)
    (across, down) = (F64(columns), F64(rows))
    sheet = tab.bounding_box(css(".sheet"))
    expect sheet.x >= 0.0 and sheet.x + sheet.width <= across and sheet.height <= down
    expect not tab.overflows_horizontally(css("html"))

    var unreached = Set.of(List.filled_by(tab.bounding_boxes(css("button")).size, i => i))
    for way in [-1.0, 1.0] {
      loop {
        for i, box in tab.bounding_boxes(css("button")) {
          if box.y >= 0.0 and box.y + box.height <= down { _ = unreached.swap_remove(i) }
        }

        (x, y) = clear_of_sheet(tab, across, down)
        if swipe(tab, x, y, (y + 140.0 * way).clamp(1.0, down - 1.0) - y) < 1.0 { break }
      }
    }

    expect unreached.is_empty() and tab.bounding_box(css("body")).y == 0.0
    expect tab.count(css(".wash")) == 0
  }

  // The taste is still the only step.
  tab.click("Undo")
  expect tab.is_disabled("Undo")
}

test "while the page is zoomed in, the sheet lets two fingers zoom out again" {
  tab = open_studio(has_touch_screen: true)
  tab.resize(740, 360)
  expect tab.count(css(".sheet.zoomed")) == 0
  tab.finger_down(css("h1"), 340.0, 10.0)
  tab.finger_down(css("h1"), 380.0, 10.0, finger: 2)
  tab.finger_move(css("h1"), 500.0, 10.0, finger: 2)
  expect becomes_true(1s, () => tab.count(css(".sheet.zoomed")) == 1)
}

test "all the buttons along the top fit on a phone, and Help lists M" {
  set_time_limit(120s)

  // A touch screen has larger buttons.
  is_touch = each(true, false)
  tab = open_page(has_touch_screen: is_touch)
  settle(tab)
  left = strip(tab, 60, 100)
  tab.resize(320, 640)
  boxes = tab.bounding_boxes(css("header > :is(button, label)"))
  expect boxes.size == 7 and not tab.overflows_horizontally(css("html"))
  expect boxes.all(box => box.x >= 0.0 and box.x + box.width <= 320.0)
  expect boxes.all(box => box.width >= if is_touch { 43.0 } else { 32.0 })
  expect boxes.all(box => box.y == boxes[0].y and boxes.count(other => other.overlaps(box)) == 1)
  tab.tap("Flip")
  tab.tap("Help")
  keys = tab.texts(css("dialog dd"))
  expect tab.texts(css("dialog dt")).find("Flip left to right") is some(row) and keys[row] == "M"
  tab.click("Close")
  tab.resize(1280, 800)
  expect strip(tab, 844, 100) == left.reversed()
}

test "the title stays on one line beside the buttons, in a narrow window or a low one" {
  tab = open_studio()
  for (columns, rows) in [(801, 700), (865, 700), (1100, 460), (1100, 545)] {
    tab.resize(columns, rows)
    expect tab.bounding_box(css("h1")).height < 40.0
  }
}

test "the five tools fit in one row on a phone, and are big enough for a finger" {
  tab = open_studio()
  tab.resize(320, 640)
  boxes = tab.bounding_boxes(css(".tools button"))
  expect boxes.size == 5 and not tab.overflows_horizontally(css("html"))
  expect boxes.all(box => box.y == boxes[0].y and box.width >= 44.0 and box.x + box.width <= 320.0)
}
