import random
import test_tabs { BoundingBox, BrowserTab, TestColor, becomes_true, css }
import ./helpers {
  begin, bmp_file, color, count_pixels, finish, flowers, is_blank, kept_picture, on_screen,
  open_studio, settle, shelves, start_from_photo, strip, use,
}

with test_tabs

const board = TestColor { r: 178, g: 122, b: 75, a: 255 }

test "the sheet starts with patches along the top, and blank paper below" {
  tab = open_studio()
  expect color(tab, 600, 61) == board and is_blank(tab, 600, 400)
}

test "after a taste of the shelves, a stroke is filled with shelves 40 pixels apart" {
  set_time_limit(120s)
  tab = open_studio()
  use(tab, "Taste", shelves)
  begin(tab, [(300, 400), (400, 400)])
  expect is_blank(tab, 320, 400)
  finish(tab)
  row = List.filled_by(20, i => 370 + 2 * i).first_where(y => color(tab, 350, y) == board)
    else panic("there's no shelf")
  expect strip(tab, 320, row) == List.filled(12, board)
  expect color(tab, 350, row + 40) == board or color(tab, 350, row - 40) == board
  expect is_blank(tab, 320, 335) and is_blank(tab, 320, 465) and is_blank(tab, 465, 400)
}

test "a stroke across the sample leaves it alone" {
  set_time_limit(120s)
  tab = open_studio()
  before = strip(tab, 100, 106)
  use(tab, "Taste", flowers)
  use(tab, "Paint", [(130, 106), (130, 320)])
  expect strip(tab, 100, 106) == before and not is_blank(tab, 100, 300)
}

test "a second finger is ignored, and an interrupted touch paints nothing" {
  tab = open_studio()
  use(tab, "Taste", flowers)
  tab.finger_down(css(".sheet"), 200.0, 400.0)
  tab.finger_down(css(".sheet"), 600.0, 400.0, finger: 2)
  tab.finger_up(finger: 2)
  expect tab.count(css(".wash")) == 1
  tab.cancel_touch()
  expect tab.count(css(".wash")) == 0
  expect is_blank(tab, 170, 400) and is_blank(tab, 570, 400)
}

test "on a phone the page fits, a finger paints where it touches, and a tap traces the paint" {
  set_time_limit(120s)
  tab = open_studio()
  use(tab, "Taste", flowers)
  tab.resize(390, 800)
  expect not tab.overflows_horizontally(css("html"))
  (x, y) = on_screen(tab, 700, 500)
  tab.finger_down(css(".sheet"), x, y)
  tab.finger_up()
  settle(tab)
  expect not is_blank(tab, 670, 500) and is_blank(tab, 250, 300)

  tab.tap("Trace")
  tab.finger_down(css(".sheet"), x, y)
  tab.finger_up()
  expect tab.count(css(".piece")) == 1
}

// Dots are the only thing in this scan whose blue is under 128.
fn scan_of_dots(background: Int) -> List<u8> {
  var rng = random.new(1)
  dots = List.filled_by(45, _ => (95 + rng.below(110), 75 + rng.below(110), rng.below(256)))
  bmp_file(300, 260, (x, y) => {
    dot = dots.first_where(it => (it.0 - x).pow(2) + (it.1 - y).pow(2) <= 64) else return background
    dot.2 * 0x10000 + (255 - dot.2) * 0x100
  })
}

// How many pixels dots cover, in the middle of five strokes.
fn dots_painted(tab: BrowserTab, background: Int) -> Int {
  start_from_photo(tab, scan_of_dots(background))
  use(tab, "Taste", [(60, 60), (284, 60), (284, 244), (60, 244), (60, 60)])
  var covered = 0
  for _ in 0..5 {
    use(tab, "Paint", [(100, 450), (860, 450)])
    picture = kept_picture(tab)
    covered += count_pixels((x, y) => 420 <= y < 480 and picture.color_at(y * 960 + x) % 256 < 128)
    expect count_pixels((x, y) => y == 450 and picture.color_at(y * 960 + x) == background) > 0
    tab.click("Undo")
  }

  covered
}

test "dots that were scanned on white or gray paint as thickly as on the sheet's own color" {
  set_time_limit(600s)
  tab = open_studio()
  on_paper = dots_painted(tab, 0xfffaef)
  expect on_paper > 5 * 60 * 760 / 3
  for background in [0xffffff, 0xf4f0e6] {
    expect 4 * dots_painted(tab, background) >= 3 * on_paper
  }
}

test "a patch that's pale all over paints a stroke of its color" {
  set_time_limit(120s)
  tab = open_studio()
  start_from_photo(tab, bmp_file(200, 150, (_, _) => 0xebf0f5))
  use(tab, "Taste", [(70, 70), (170, 70), (170, 120), (70, 120)])
  use(tab, "Paint", [(100, 450), (400, 450)])
  expect strip(tab, 200, 450) == List.filled(12, TestColor { r: 235, g: 240, b: 245, a: 255 })
}

test "on a phone held sideways, the whole sheet fits, and a swipe on it paints where it touches" {
  set_time_limit(120s)
  tab = open_studio(has_touch_screen: true)
  use(tab, "Taste", flowers)
  tab.resize(740, 360)
  expect tab.bounding_box(css(".sheet")).height <= 360.0
  (x, y) = on_screen(tab, 700, 300)
  tab.finger_down(css(".sheet"), x, y)
  tab.finger_move(css(".sheet"), x, on_screen(tab, 700, 500).1)
  tab.finger_up()
  settle(tab)
  expect [300, 400, 500].all(row => not is_blank(tab, 670, row)) and is_blank(tab, 550, 400)
}

// The middle of the widest strip of the screen that the sheet leaves free, which must take a
// finger.
fn clear_of_sheet(tab: BrowserTab, columns: F64, rows: F64) -> (F64, F64) {
  BoundingBox { x, y, width, height } = tab.bounding_box(css(".sheet"))
  (above, below, beside) = (min(y, rows), min(rows - y - height, rows), x)
  widest = max(beside, max(above, below))
  expect widest >= 40.0
  if widest == beside { return (min(beside / 2.0, 8.0), rows / 2.0) }
  (4.0, if widest == above { above / 2.0 } else { rows - below / 2.0 })
}

// Swipes from a place on the screen, and returns how far the page scrolled.
fn swipe(tab: BrowserTab, x: F64, y: F64, down: F64) -> F64 {
  top = tab.bounding_box(css("body")).y
  tab.finger_down(css("body"), x, y - top)
  tab.finger_move(css("body"), x, y - top + down)
  tab.finger_up()
  (tab.bounding_box(css("body")).y - top).abs()
}

test "on any touch screen the sheet fits, and a finger gets to every button and back with no mark" {
  set_time_limit(400s)
  tab = open_studio(has_touch_screen: true)
  use(tab, "Taste", flowers)
  var rng = random.new(1)
  phones = [(740, 360), (667, 375), (568, 320), (800, 360), (844, 390), (320, 640)]
  extremes = [(320, 320), (480, 320), (801, 320), (800, 533), (1400, 320)]
  drawn = List.filled_by(6, _ => (320 + rng.below(700), 320 + rng.below(300)))
  for (columns, rows) in phones.list() + extremes.list() + drawn {
    tab.resize(columns, rows)
    (across, down) = (F64(columns), F64(rows))
    sheet = tab.bounding_box(css(".sheet"))
    expect sheet.x >= 0.0 and sheet.x + sheet.width <= across and sheet.height <= down
    expect not tab.overflows_horizontally(css("html"))

    var unreached = Set.of(List.filled_by(tab.bounding_boxes(css("button")).size, i => i))
    for way in [-1.0, 1.0] {
      loop {
        for i, box in tab.bounding_boxes(css("button")) {
          if box.y >= 0.0 and box.y + box.height <= down { _ = unreached.swap_remove(i) }
        }

        (x, y) = clear_of_sheet(tab, across, down)
        if swipe(tab, x, y, (y + 140.0 * way).clamp(1.0, down - 1.0) - y) < 1.0 { break }
      }
    }

    expect unreached.is_empty() and tab.bounding_box(css("body")).y == 0.0
    expect tab.count(css(".wash")) == 0
  }

  // The taste is still the only step.
  tab.click("Undo")
  expect tab.is_disabled("Undo")
}

test "while the page is zoomed in, the sheet lets two fingers zoom out again" {
  tab = open_studio(has_touch_screen: true)
  tab.resize(740, 360)
  expect tab.count(css(".sheet.zoomed")) == 0
  tab.finger_down(css("h1"), 340.0, 10.0)
  tab.finger_down(css("h1"), 380.0, 10.0, finger: 2)
  tab.finger_move(css("h1"), 500.0, 10.0, finger: 2)
  expect becomes_true(1s, () => tab.count(css(".sheet.zoomed")) == 1)
}

test "random use doesn't break the page" {
  set_time_limit(180s)
  open_studio().run_random_steps(60)
}
