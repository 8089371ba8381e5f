// How a gesture begins and ends.
import test_tabs { css }
import ./helpers { begin, color, finish, flowers, is_blank, is_pressed, open_studio, paper, use }

with test_tabs

test "a second finger is ignored, and an interrupted touch paints nothing" {
  tab = open_studio()
  use(tab, "Taste", flowers)
  tab.finger_down(css(".sheet"), 200.0, 400.0)
  tab.finger_down(css(".sheet"), 600.0, 400.0, finger: 2)
  tab.finger_up(finger: 2)
  expect tab.count(css(".wash")) == 1
  tab.cancel_touch()
  expect tab.count(css(".wash")) == 0
  expect is_blank(tab, 170, 400) and is_blank(tab, 570, 400)
}

test "Escape and Undo each drop the stroke that's being made, and nothing else" {
  tab = open_studio()
  use(tab, "Taste", flowers)
  for key in ["escape", "ctrl+z"] {
    begin(tab, [(300, 400), (400, 400)])
    tab.press(key)
    finish(tab)
    expect is_blank(tab, 320, 400) and tab.count(css(".fence")) == 1
  }
}

test "a stroke keeps the tool that it began with" {
  tab = open_studio()
  begin(tab, flowers)
  tab.press("d")
  finish(tab)
  expect tab.count(css(".fence")) == 1 and is_pressed(tab, "Draw")
}

test "the mouse takes over from a stroke that the keyboard left unfinished" {
  tab = open_studio()
  tab.press("d")
  tab.press_in(css(".sheet"), "space")
  begin(tab, [(300, 400), (400, 400)])
  finish(tab)
  expect color(tab, 350, 400) != paper and color(tab, 480, 320) == paper
}
