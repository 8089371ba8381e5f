// Photos that are added to the sheet.
import test_tabs { TestColor, becomes_true, css }
import ./helpers {
  ask, bmp_file, color, count_pixels, drop_photos, kept_picture, open_studio, paper, pebbles,
  plain_square, settle, start_over, teal_square, use,
}
import ./rules/picture { Picture }

with test_tabs

test "a dropped photo is shrunk to a patch, and lands on clear paper" {
  teal = TestColor { r: 0, g: 128, b: 128, a: 255 }
  tab = open_studio()
  drop_photos(tab, [teal_square(520)])
  expect becomes_true(5s, () => color(tab, 22, 358) == teal)
  expect [color(tab, 281, 617), color(tab, 282, 617), color(tab, 281, 618)] == [teal, paper, paper]
  tab.click("Undo")
  expect color(tab, 22, 358) == paper
}

test "a file that isn't a picture is refused" {
  tab = open_studio()
  tab.add_file("hay.png", "image/png", "hay".bytes)
  tab.type(css("input[type=file]"), "hay.png")
  expect becomes_true(5s, () => tab.has_text(css(".toasts"), "can't make out that file"))
  expect tab.is_disabled("Undo")
}

const red = 0xff0000
const blue = 0x0000ff

// Whether a picture shows just what `expected` says, in the rows from `top` down.
fn looks_like(picture: Picture, top: Int, expected: fn(Int, Int) -> Int) -> Bool {
  count_pixels((x, y) => y >= top and picture.color_at(y * 960 + x) != expected(x, y)) == 0
}

test "files that are dropped together are each a step, and a bad one doesn't stop the rest" {
  set_time_limit(120s)
  tab = open_studio()
  start_over(tab, "Blank sheet")
  drop_photos(tab, [plain_square(100, red), concat(["hay"]), plain_square(100, blue)])
  expect becomes_true(5s, () => color(tab, 430, 22) != paper)
  expect tab.has_text(css(".toasts"), "can't make out that file")
  for photos in [2, 1, 0] {
    expect looks_like(kept_picture(tab), 0, (x, y) => {
      if 22 <= y < 122 and 22 <= x < 122 and photos > 0 { return red }
      if 22 <= y < 122 and 430 <= x < 530 and photos > 1 { blue } else { 0xfffaef }
    })

    tab.click("Undo")
  }
}

test "a photo that's behind a waiting flip isn't mirrored" {
  set_time_limit(240s)
  tab = open_studio()
  use(tab, "Taste", pebbles)
  ask(tab, "Paint", [(400, 280), (860, 280), (860, 400), (400, 400)])
  tab.click("Flip")
  drop_photos(tab, [bmp_file(100, 100, (x, _) => if x < 50 { red } else { blue })])
  expect tab.count(css(".wash")) == 1
  settle(tab)
  expect becomes_true(5s, () => color(tab, 22, 518) != paper)
  expect looks_like(kept_picture(tab), 480, (x, y) => {
    if not (518 <= y <= 617 and 22 <= x <= 121) { return 0xfffaef }
    if x <= 71 { red } else { blue }
  })
}
