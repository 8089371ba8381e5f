import test_tabs { TestColor, becomes_true, css }
import ./helpers {
  begin, color, flowers, is_blank, open_studio, paper, start_over, teal_square, use,
}

with test_tabs

test "a dropped photo is shrunk to a patch, and lands on clear paper" {
  teal = TestColor { r: 0, g: 128, b: 128, a: 255 }
  tab = open_studio()
  tab.add_file("teal.bmp", "image/bmp", teal_square(520))
  tab.drop_files(css(".sheet"), ["teal.bmp"])
  expect becomes_true(5s, () => color(tab, 22, 358) == teal)
  expect [color(tab, 281, 617), color(tab, 282, 617), color(tab, 281, 618)] == [teal, paper, paper]
  tab.click("Undo")
  expect color(tab, 22, 358) == paper
}

test "a file that isn't a picture is refused" {
  tab = open_studio()
  tab.add_file("hay.png", "image/png", "hay".bytes)
  tab.type(css("input[type=file]"), "hay.png")
  expect becomes_true(5s, () => tab.has_text(css(".toasts"), "can't make out that file"))
  expect tab.is_disabled("Undo")
}

test "Download waits for the stroke that's under way, and gives a PNG of the whole sheet" {
  set_time_limit(120s)
  tab = open_studio()
  use(tab, "Taste", flowers)
  begin(tab, [(100, 580), (200, 580)])
  tab.pointer_up()
  tab.click("Download")
  expect tab.downloads().is_empty()
  expect becomes_true(10s, () => tab.downloads().size == 1)
  png = tab.downloads()[0]
  expect png.name == "goat-painting.png" and png.body.be32(16) == 960 and png.body.be32(20) == 640

  // It's read back as a photo, at 5/16 of its size, in the top left corner of a blank sheet.
  start_over(tab, "Blank sheet")
  tab.add_file(png.name, "image/png", png.body)
  tab.drop_files(css(".sheet"), [png.name])
  expect becomes_true(5s, () => not is_blank(tab, 80, 203))
  expect is_blank(tab, 150, 203)
}
