// Photos that are added to the sheet.
import test_tabs { TestColor, becomes_true, css }
import ./helpers { color, drop_photos, open_studio, paper, teal_square }

with test_tabs

test "a dropped photo is shrunk to a patch, and lands on clear paper" {
  teal = TestColor { r: 0, g: 128, b: 128, a: 255 }
  tab = open_studio()
  drop_photos(tab, [teal_square(520)])
  expect becomes_true(5s, () => color(tab, 22, 358) == teal)
  expect [color(tab, 281, 617), color(tab, 282, 617), color(tab, 281, 618)] == [teal, paper, paper]
  tab.click("Undo")
  expect color(tab, 22, 358) == paper
}

test "a file that isn't a picture is refused" {
  tab = open_studio()
  tab.add_file("hay.png", "image/png", "hay".bytes)
  tab.type(css("input[type=file]"), "hay.png")
  expect becomes_true(5s, () => tab.has_text(css(".toasts"), "can't make out that file"))
  expect tab.is_disabled("Undo")
}
