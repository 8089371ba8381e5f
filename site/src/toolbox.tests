import test_tabs { BrowserTab, becomes_true, css }
import ./helpers { color, open_studio, paper, point, source_of, teal_square, use }

with test_tabs

// The goat is fed one flat color. So every piece is as good as another, and none of the paint can
// be taken for paper.
fn open_with_teal() -> BrowserTab {
  tab = open_studio()
  tab.click("New")
  tab.click("Blank sheet")
  tab.add_file("teal.bmp", "image/bmp", teal_square(240))
  tab.drop_files(css(".sheet"), ["teal.bmp"])
  expect becomes_true(5s, () => color(tab, 100, 100) != paper)
  use(tab, "Taste", [(70, 70), (210, 70), (210, 210), (70, 210), (70, 70)])
  tab
}

// How many of the four points that are `distance` from a place have been painted.
fn painted_around(tab: BrowserTab, x: Int, y: Int, distance: Int) -> Int {
  [(1, 0), (-1, 0), (0, 1), (0, -1)].count(((across, down)) => {
    color(tab, x + across * distance, y + down * distance) != paper
  })
}

test "paint stays inside the ring that shows the Brush size, and fills the middle of it" {
  set_time_limit(240s)
  tab = open_with_teal()

  // The edge may fall short by three fifths of the radius, and 36 pixels at most.
  for (x, radius, solid) in [(400, 24, 9), (700, 140, 103)] {
    tab.type("Brush size", "{radius}")
    use(tab, "Paint", [(x, 400)])
    expect tab.attribute(css(".reach"), "r") == "{radius}"
    expect painted_around(tab, x, 400, solid) == 4
    for beyond in [1, 4, 16] { expect painted_around(tab, x, 400, radius + beyond) == 0 }
  }
}

// The width of the outline that Trace draws round the piece at a place.
fn piece_width(tab: BrowserTab, x: Int, y: Int) -> Int {
  point(tab, x, y)
  outline = tab.attribute(css(".piece [transform]"), "d") else panic("no piece is outlined")
  columns = outline.split('M').list().filter_map(line => line.cut(' ').0.to_int()).sorted()
  columns[columns.size - 1] - columns[0]
}

test "the Piece size buttons give pieces of up to 48, 70 and 96 pixels" {
  set_time_limit(240s)
  tab = open_with_teal()
  tab.type("Brush size", "100")
  for (label, x, above, most) in [
    ("Small", 200, 32, 48), ("Medium", 480, 48, 70), ("Large", 760, 70, 96),
  ] {
    tab.click("Paint")
    tab.click(label)
    use(tab, "Paint", [(x, 450)])
    tab.click("Trace")
    widths = [-55, -20, 20, 55].map(across => piece_width(tab, x + across, 450))
    expect widths.all(it => it <= most) and widths.any(it => it > above)
  }
}

test "a stroke that's waiting its turn keeps the Brush size that it was made with" {
  set_time_limit(240s)
  tab = open_with_teal()
  for (x, radius) in [(700, 100), (400, 24)] {
    tab.type("Brush size", "{radius}")
    helpers.begin(tab, [(x, 400)])
    tab.pointer_up()
  }

  tab.type("Brush size", "140")
  expect tab.count(css(".wash")) == 2
  helpers.settle(tab)
  expect painted_around(tab, 400, 400, 9) == 4 and painted_around(tab, 400, 400, 25) == 0
}
