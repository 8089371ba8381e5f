// Strokes of the goat's brush.
import test_tabs
import ./helpers {
  begin, board, color, finish, flowers, is_blank, open_studio, pebbles, shelves, source_of, strip,
  use,
}

with test_tabs

test "after a taste of the shelves, a stroke is filled with shelves 40 pixels apart" {
  set_time_limit(120s)
  tab = open_studio()
  use(tab, "Taste", shelves)
  begin(tab, [(300, 400), (400, 400)])
  expect is_blank(tab, 320, 400)
  finish(tab)
  row = List.filled_by(20, i => 370 + 2 * i).first_where(y => color(tab, 350, y) == board)
    else panic("there's no shelf")
  expect strip(tab, 320, row) == List.filled(12, board)
  expect color(tab, 350, row + 40) == board or color(tab, 350, row - 40) == board
  expect is_blank(tab, 320, 335) and is_blank(tab, 320, 465) and is_blank(tab, 465, 400)
}

test "a stroke across the sample leaves it alone" {
  set_time_limit(120s)
  tab = open_studio()
  before = strip(tab, 100, 106)
  use(tab, "Taste", flowers)
  use(tab, "Paint", [(130, 106), (130, 320)])
  expect strip(tab, 100, 106) == before and not is_blank(tab, 100, 300)
}

test "a blend starts with the first sample and ends with the second, unless one is chosen" {
  set_time_limit(120s)
  tab = open_studio()
  use(tab, "Taste", flowers)
  use(tab, "Taste", pebbles)
  tab.type("Brush size", "24")
  use(tab, "Paint", [(800, 300), (400, 300)])
  tab.click("First")
  use(tab, "Paint", [(100, 500)])
  tab.click("Second")
  use(tab, "Paint", [(200, 500)])
  places = [(800, 300), (400, 300), (100, 500), (200, 500)]
  expect places.map(((x, y)) => source_of(tab, x, y).map(it => it.0 < 240))
    == [true, false, true, false]
}
