// What the goat takes for a patch, and what for the paper round it.
import random
import test_tabs { BrowserTab, TestColor }
import ./helpers {
  bmp_file, count_pixels, draw_box, kept_picture, open_studio, start_from_photo, strip, use,
}
import ./rules/color as colors

with test_tabs

// Dots are the only thing in this scan whose blue is under 128.
fn scan_of_dots(background: Int) -> List<u8> {
  var rng = random.new(1)
  dots = List.filled_by(45, _ => (95 + rng.below(110), 75 + rng.below(110), rng.below(256)))
  bmp_file(300, 260, (x, y) => {
    dot = dots.first_where(it => (it.0 - x).pow(2) + (it.1 - y).pow(2) <= 64) else return background
    dot.2 * 0x10000 + (255 - dot.2) * 0x100
  })
}

// How many pixels dots cover, in the middle of five strokes.
fn dots_painted(tab: BrowserTab, background: Int) -> Int {
  start_from_photo(tab, scan_of_dots(background))
  use(tab, "Taste", [(60, 60), (284, 60), (284, 244), (60, 244), (60, 60)])
  var covered = 0
  for _ in 0..5 {
    use(tab, "Paint", [(100, 450), (860, 450)])
    picture = kept_picture(tab)
    covered += count_pixels((x, y) => 420 <= y < 480 and picture.color_at(y * 960 + x) % 256 < 128)
    expect count_pixels((x, y) => y == 450 and picture.color_at(y * 960 + x) == background) > 0
    tab.click("Undo")
  }

  covered
}

test "dots that were scanned on white or gray paint as thickly as on the sheet's own color" {
  set_time_limit(600s)
  tab = open_studio()
  on_paper = dots_painted(tab, 0xfffaef)
  expect on_paper > 5 * 60 * 760 / 3
  for background in [0xffffff, 0xf4f0e6] {
    expect 4 * dots_painted(tab, background) >= 3 * on_paper
  }
}

test "a patch that's pale all over paints a stroke of its color" {
  set_time_limit(120s)
  tab = open_studio()
  start_from_photo(tab, bmp_file(200, 150, (_, _) => 0xebf0f5))
  use(tab, "Taste", [(70, 70), (170, 70), (170, 120), (70, 120)])
  use(tab, "Paint", [(100, 450), (400, 450)])
  expect strip(tab, 200, 450) == List.filled(12, TestColor { r: 235, g: 240, b: 245, a: 255 })
}

fn circle(tab: BrowserTab, near: Int, far: Int) {
  use(tab, "Taste", [(near, near), (far, near), (far, far), (near, far), (near, near)])
}

fn green_square(side: Int, is_mottled: Bool) -> List<u8> {
  bmp_file(
    side,
    side,
    (x, y) => 0x1e5a28 + if is_mottled { (x * x + 7 * y * x) % 31 * 0x100 } else { 0 },
  )
}

fn bare_after_fill(tab: BrowserTab) -> Int {
  use(tab, "Fill", [(600, 450)])
  picture = kept_picture(tab)
  count_pixels(
    (x, y) => not picture.is_fenced(y * 960 + x) and picture.color_at(y * 960 + x) == colors.paper
  )
}

test "a fill from a small solid patch that was circled shows no paper" {
  set_time_limit(300s)
  tab = open_studio()
  start_from_photo(tab, green_square(64, each(false, true)))
  circle(tab, 12, 96)
  expect bare_after_fill(tab) == 0

  // The fence is still round all that was tasted.
  expect kept_picture(tab).samples[0].frame.right == 137
}

test "a fill from a larger one shows none with any Piece size" {
  set_time_limit(400s)
  tab = open_studio()
  start_from_photo(tab, green_square(100, true))
  circle(tab, 12, 132)
  for size in ["Small", "Medium", "Large"] {
    tab.click(size)
    expect bare_after_fill(tab) == 0
    tab.click("Undo")
  }
}

test "a solid patch of 34 pixels loses the paper round it, and one of 30 is slight and keeps it" {
  set_time_limit(240s)
  side = each(34, 30)
  tab = open_studio()
  start_from_photo(tab, green_square(side, false))
  circle(tab, 12, 96)
  draw_box(tab, 400, 300, 600, 500)
  use(tab, "Fill", [(500, 400)])
  picture = kept_picture(tab)
  expect picture.is_painted(400 * 960 + 500)
  bare = count_pixels((x, y) => {
    405 <= x <= 594 and 305 <= y <= 494 and picture.color_at(y * 960 + x) == colors.paper
  })

  expect (bare == 0) == (side == 34)
}

test "a fill from the village, circled, still has paper between its houses" {
  set_time_limit(300s)
  tab = open_studio()
  use(tab, "Taste", [(760, 20), (940, 20), (940, 190), (760, 190), (760, 20)])
  percent = bare_after_fill(tab) * 100 / (960 * 640 - 240 * 230)
  expect 25 <= percent <= 45
}
