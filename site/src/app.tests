import random
import test_tabs { BrowserTab, TestColor }
import ./helpers {
  begin, bmp_file, color, count_pixels, finish, flowers, is_blank, kept_picture, open_studio,
  shelves, start_from_photo, strip, use,
}

with test_tabs

const board = TestColor { r: 178, g: 122, b: 75, a: 255 }

test "the sheet starts with patches along the top, and blank paper below" {
  tab = open_studio()
  expect color(tab, 600, 61) == board and is_blank(tab, 600, 400)
}

test "after a taste of the shelves, a stroke is filled with shelves 40 pixels apart" {
  set_time_limit(120s)
  tab = open_studio()
  use(tab, "Taste", shelves)
  begin(tab, [(300, 400), (400, 400)])
  expect is_blank(tab, 320, 400)
  finish(tab)
  row = List.filled_by(20, i => 370 + 2 * i).first_where(y => color(tab, 350, y) == board)
    else panic("there's no shelf")
  expect strip(tab, 320, row) == List.filled(12, board)
  expect color(tab, 350, row + 40) == board or color(tab, 350, row - 40) == board
  expect is_blank(tab, 320, 335) and is_blank(tab, 320, 465) and is_blank(tab, 465, 400)
}

test "a stroke across the sample leaves it alone" {
  set_time_limit(120s)
  tab = open_studio()
  before = strip(tab, 100, 106)
  use(tab, "Taste", flowers)
  use(tab, "Paint", [(130, 106), (130, 320)])
  expect strip(tab, 100, 106) == before and not is_blank(tab, 100, 300)
}

// Dots are the only thing in this scan whose blue is under 128.
fn scan_of_dots(background: Int) -> List<u8> {
  var rng = random.new(1)
  dots = List.filled_by(45, _ => (95 + rng.below(110), 75 + rng.below(110), rng.below(256)))
  bmp_file(300, 260, (x, y) => {
    dot = dots.first_where(it => (it.0 - x).pow(2) + (it.1 - y).pow(2) <= 64) else return background
    dot.2 * 0x10000 + (255 - dot.2) * 0x100
  })
}

// How many pixels dots cover, in the middle of five strokes.
fn dots_painted(tab: BrowserTab, background: Int) -> Int {
  start_from_photo(tab, scan_of_dots(background))
  use(tab, "Taste", [(60, 60), (284, 60), (284, 244), (60, 244), (60, 60)])
  var covered = 0
  for _ in 0..5 {
    use(tab, "Paint", [(100, 450), (860, 450)])
    picture = kept_picture(tab)
    covered += count_pixels((x, y) => 420 <= y < 480 and picture.color_at(y * 960 + x) % 256 < 128)
    expect count_pixels((x, y) => y == 450 and picture.color_at(y * 960 + x) == background) > 0
    tab.click("Undo")
  }

  covered
}

test "dots that were scanned on white or gray paint as thickly as on the sheet's own color" {
  set_time_limit(600s)
  tab = open_studio()
  on_paper = dots_painted(tab, 0xfffaef)
  expect on_paper > 5 * 60 * 760 / 3
  for background in [0xffffff, 0xf4f0e6] {
    expect 4 * dots_painted(tab, background) >= 3 * on_paper
  }
}

test "a patch that's pale all over paints a stroke of its color" {
  set_time_limit(120s)
  tab = open_studio()
  start_from_photo(tab, bmp_file(200, 150, (_, _) => 0xebf0f5))
  use(tab, "Taste", [(70, 70), (170, 70), (170, 120), (70, 120)])
  use(tab, "Paint", [(100, 450), (400, 450)])
  expect strip(tab, 200, 450) == List.filled(12, TestColor { r: 235, g: 240, b: 245, a: 255 })
}

test "random use doesn't break the page" {
  set_time_limit(180s)
  open_studio().run_random_steps(60)
}
