import test_tabs { css, role }
import ./helpers { begin, color, finish, flowers, is_blank, is_pressed, open_studio, paper, use }

with test_tabs

test "a line can be drawn, undone and redone with the keyboard alone" {
  tab = open_studio()
  tab.press("d")
  tab.press_in(css(".sheet"), "down")
  for key in ["space", "right", "right", "space"] { tab.press(key) }
  expect color(tab, 500, 336) != paper and color(tab, 520, 336) == paper
  tab.press("ctrl+z")
  expect color(tab, 500, 336) == paper
  tab.press("ctrl+shift+z")
  expect color(tab, 500, 336) != paper
}

test "Escape and Undo each drop the stroke that's being made, and nothing else" {
  tab = open_studio()
  use(tab, "Taste", flowers)
  for key in ["escape", "ctrl+z"] {
    begin(tab, [(300, 400), (400, 400)])
    tab.press(key)
    finish(tab)
    expect is_blank(tab, 320, 400) and tab.count(css(".fence")) == 1
  }
}

test "a stroke keeps the tool that it began with" {
  tab = open_studio()
  begin(tab, flowers)
  tab.press("d")
  finish(tab)
  expect tab.count(css(".fence")) == 1 and is_pressed(tab, "Draw")
}

test "the mouse takes over from a stroke that the keyboard left unfinished" {
  tab = open_studio()
  tab.press("d")
  tab.press_in(css(".sheet"), "space")
  begin(tab, [(300, 400), (400, 400)])
  finish(tab)
  expect color(tab, 350, 400) != paper and color(tab, 480, 320) == paper
}

test "the help opens and closes" {
  tab = open_studio()
  tab.resize(360, 640)
  tab.click("Help")
  expect tab.bounding_box(css("dialog h2")).y > 0.0
  for words in ["Drop the stroke", "Fill paints the shape", "With Stay inside the lines on"] {
    expect tab.has_text(role(:dialog), words)
  }

  tab.press("escape")
  expect tab.count(role(:dialog)) == 0
}
