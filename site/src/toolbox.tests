import test_tabs { BrowserTab, css }
import ./helpers {
  begin, color, flowers, is_pressed, open_studio, paper, pebbles, point, says, settle,
  start_from_photo, teal_square, use,
}

with test_tabs

// The goat is fed one flat color. So every piece is as good as another, and none of the paint can
// be taken for paper.
fn open_with_teal() -> BrowserTab {
  tab = open_studio()
  start_from_photo(tab, teal_square(240))
  expect color(tab, 100, 100) != paper
  use(tab, "Taste", [(70, 70), (210, 70), (210, 210), (70, 210), (70, 70)])
  tab
}

// How many of the four points that are `distance` from a place have been painted.
fn painted_around(tab: BrowserTab, x: Int, y: Int, distance: Int) -> Int {
  [(1, 0), (-1, 0), (0, 1), (0, -1)].count(((across, down)) => {
    color(tab, x + across * distance, y + down * distance) != paper
  })
}

test "paint stays inside the ring that shows the Brush size, and fills the middle of it" {
  set_time_limit(240s)
  tab = open_with_teal()

  // The edge may fall short by three fifths of the radius, and 36 pixels at most.
  for (x, radius, solid) in [(400, 24, 9), (700, 140, 103)] {
    tab.type("Brush size", "{radius}")
    use(tab, "Paint", [(x, 400)])
    expect tab.attribute(css(".reach"), "r") == "{radius}"
    expect painted_around(tab, x, 400, solid) == 4
    for beyond in [1, 4, 16] { expect painted_around(tab, x, 400, radius + beyond) == 0 }
  }
}

// The width of the outline that Trace draws round the piece at a place.
fn piece_width(tab: BrowserTab, x: Int, y: Int) -> Int {
  point(tab, x, y)
  outline = tab.attribute(css(".piece [transform]"), "d") else panic("no piece is outlined")
  columns = outline.split('M').list().filter_map(line => line.cut(' ').0.to_int()).sorted()
  columns[columns.size - 1] - columns[0]
}

test "the Piece size buttons give pieces of up to 48, 70 and 96 pixels" {
  set_time_limit(240s)
  tab = open_with_teal()
  tab.type("Brush size", "100")
  for (label, x, above, most) in [
    ("Small", 200, 32, 48), ("Medium", 480, 48, 70), ("Large", 760, 70, 96),
  ] {
    tab.click("Paint")
    tab.click(label)
    use(tab, "Paint", [(x, 450)])
    tab.click("Trace")
    widths = [-55, -20, 20, 55].map(across => piece_width(tab, x + across, 450))
    expect widths.all(it => it <= most) and widths.any(it => it > above)
  }
}

test "a stroke that's waiting its turn keeps the Brush size that it was made with" {
  set_time_limit(240s)
  tab = open_with_teal()
  for (x, radius) in [(700, 100), (400, 24)] {
    tab.type("Brush size", "{radius}")
    begin(tab, [(x, 400)])
    tab.pointer_up()
  }

  tab.type("Brush size", "140")
  expect tab.count(css(".wash")) == 2
  settle(tab)
  expect painted_around(tab, 400, 400, 9) == 4 and painted_around(tab, 400, 400, 25) == 0
}

test "F takes up Fill, which shares Paint's samples and Piece size, and the goat explains each" {
  set_time_limit(120s)
  tab = open_studio()
  use(tab, "Taste", flowers)
  use(tab, "Taste", pebbles)
  tab.click("Large")
  tab.click("Stay inside the lines")
  expect says(tab, "stay inside its lines") and tab.is_visible("Brush size")
  tab.press("f")
  expect ["Fill", "Blend", "Large"].all(name => is_pressed(tab, name))
  expect not tab.is_visible("Brush size") and not tab.is_visible("Stay inside the lines")
  expect says(tab, "Drag to aim")
  begin(tab, [(300, 400), (323, 400)])
  expect tab.count(css(".aim")) == 0
  point(tab, 324, 400)
  expect tab.attribute(css(".aim"), "x2") == "324"
  tab.press("escape")
  tab.pointer_up()

  tab.click("Second")
  tab.click("Small")
  expect says(tab, "fill it up to the lines")
  tab.click("Paint")
  expect ["Second", "Small"].all(name => is_pressed(tab, name))
}
