// The example in README.md, step by step.
import test_tabs { css }
import ./helpers {
  begin, count_pixels, download, finish, flowers, is_blank, is_pressed, kept_picture, open_page,
  patch_at, says, settle, source_of,
}

with test_tabs

test "a newcomer paints a first texture" {
  set_time_limit(120s)
  tab = open_page()
  settle(tab)
  expect says(tab, "Make a long stroke") and not is_blank(tab, 60, 335)

  for button in ["New", "Sheet with four patches", "Start a new sheet"] { tab.click(button) }
  expect is_blank(tab, 60, 335) and is_pressed(tab, "Taste") and tab.count(css(".fence")) == 0

  begin(tab, flowers)
  finish(tab)
  expect tab.count(css(".fence")) == 1 and is_pressed(tab, "Paint")

  begin(tab, [(200, 420), (700, 420)])
  finish(tab)
  picture = kept_picture(tab)
  expect count_pixels((x, y) => y == 420 and 200 <= x < 700 and patch_at(picture, x, y) == :flowers)
    == 500

  (x, y) = source_of(tab, 450, 420) else panic("the paint has no source")
  expect ["x2", "y2"].map(end => tab.attribute(css(".thread line"), end) else "") == ["{x}", "{y}"]

  _ = download(tab)
  expect tab.downloads().map(file => file.name) == ["goat-painting.png"]
}
