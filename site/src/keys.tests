import test_tabs { css, role }
import ./helpers { color, kept_picture, marked_in, open_studio, paper }

with test_tabs

test "a line can be drawn, undone and redone with the keyboard alone" {
  tab = open_studio()
  tab.press("d")
  tab.press_in(css(".sheet"), "down")
  for key in ["space", "right", "right", "space"] { tab.press(key) }
  expect color(tab, 500, 336) != paper and color(tab, 520, 336) == paper
  tab.press("ctrl+z")
  expect color(tab, 500, 336) == paper
  tab.press("ctrl+shift+z")
  expect color(tab, 500, 336) != paper
}

test "the pointer starts in the middle, and an arrow moves it 16 pixels, or 1 with Shift" {
  tab = open_studio()
  tab.press("d")
  tab.focus(css(".sheet"))
  for key in ["enter", "right", "right", "shift+right", "shift+right", "shift+right", "enter"] {
    tab.press(key)
  }

  expect marked_in(kept_picture(tab), 320) == List.filled_by(39, i => 478 + i)
}

test "the help opens and closes" {
  tab = open_studio()
  tab.resize(360, 640)
  tab.click("Help")
  expect tab.bounding_box(css("dialog h2")).y > 0.0
  for words in ["Drop the stroke", "Fill paints the shape", "With Stay inside the lines on"] {
    expect tab.has_text(role(:dialog), words)
  }

  tab.press("escape")
  expect tab.count(role(:dialog)) == 0
}
