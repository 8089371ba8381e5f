import test_tabs { TestColor }
import ./helpers {
  begin, board, color, finish, flowers, is_blank, open_studio, paper, says, shows, source_of, use,
}

with test_tabs

const blue = TestColor { r: 46, g: 134, b: 193, a: 255 }

test "the pencil draws in the chosen color and thickness, and a click makes a dot" {
  tab = open_studio()
  tab.click("Draw")
  tab.click("blue")
  tab.type("Thickness", "20")
  begin(tab, [(300, 400), (400, 400)])
  expect color(tab, 350, 400, layer: :doodles) == blue and color(tab, 350, 400) == paper
  finish(tab)
  expect not shows(tab, :doodles, 350, 400)
  expect [388, 391, 408, 411].map(row => color(tab, 350, row)) == [paper, blue, blue, paper]
  use(tab, "Draw", [(600, 400)])
  expect color(tab, 600, 400) == blue
}

test "the goat paints with stamps that the artist has put down" {
  set_time_limit(120s)
  tab = open_studio()
  tab.click("Draw")
  tab.click("Groceries")
  use(tab, "Draw", [(100, 300), (220, 300), (220, 340), (100, 340)])
  expect color(tab, 160, 315) == board
  use(tab, "Taste", [(125, 320), (195, 320)])
  use(tab, "Paint", [(600, 500)])
  (x, y) = source_of(tab, 600, 500) else panic("nothing was painted")
  expect 85 <= x <= 235 and 280 <= y <= 360
}

test "the eraser leaves clean paper, and paint remembers a patch that has been erased" {
  set_time_limit(120s)
  tab = open_studio()
  use(tab, "Taste", flowers)
  use(tab, "Paint", [(300, 400)])
  source = source_of(tab, 300, 400) else panic("nothing was painted")
  tab.click("Draw")
  tab.click("Eraser")
  use(tab, "Draw", [source, (source.0 + 60, source.1)])
  expect is_blank(tab, source.0, source.1)
  tab.click("Trace")
  expect source_of(tab, 300, 400) == source

  use(tab, "Draw", [(260, 400), (340, 400)])
  use(tab, "Draw", [(600, 400), (700, 400)])
  use(tab, "Taste", [(650, 400)])
  expect says(tab, "only paper") and source_of(tab, 300, 400) is none
}
