// Download, and the work that it waits for.
import random
import test_tabs { BrowserTab, becomes_true, css, open_tab, wait }
import ./helpers {
  SlowShelf, ask, await_opening, begin, download, drop_photos, flowers, is_blank, is_mirror_of,
  kept_picture, long_stroke, marked_in, open_studio, settle, start_over, undo_demonstration, use,
}
import ./keeper { Shelf }

with test_tabs

test "Download waits for the stroke that's under way, and gives a PNG of the whole sheet" {
  set_time_limit(120s)
  tab = open_studio()
  use(tab, "Taste", flowers)
  begin(tab, [(100, 580), (200, 580)])
  tab.pointer_up()
  tab.click("Download")
  expect tab.downloads().is_empty()
  expect becomes_true(10s, () => tab.downloads().size == 1)
  png = tab.downloads()[0]
  expect png.name == "goat-painting.png" and png.body.be32(16) == 960 and png.body.be32(20) == 640

  // It's read back as a photo, at 5/16 of its size, in the top left corner of a blank sheet.
  start_over(tab, "Blank sheet")
  drop_photos(tab, [png.body], kind: "png")
  expect becomes_true(5s, () => not is_blank(tab, 80, 203))
  expect is_blank(tab, 150, 203)
}

// A test can't read a PNG, but the same picture always gives the same bytes.
fn files_once_settled(tab: BrowserTab, count: Int) -> List<List<u8>> {
  settle(tab)
  expect becomes_true(10s, () => tab.downloads().size >= count)
  wait(1s)
  expect tab.downloads().size == count
  tab.downloads().map(file => file.body)
}

test "a download during a fill has the filled picture, though a blank sheet is asked for next" {
  set_time_limit(240s)
  tab = open_studio()
  use(tab, "Taste", flowers)
  ask(tab, "Fill", [(500, 500)])
  tab.click("Download")
  start_over(tab, "Blank sheet")
  expect tab.downloads().is_empty()
  files = files_once_settled(tab, 1)
  expect is_blank(tab, 100, 100) and is_blank(tab, 500, 500)
  tab.click("Undo")
  expect not is_blank(tab, 500, 500) and download(tab) == files[0]
}

test "Download, Flip and Download during a stroke give mirrored files, without a later line" {
  set_time_limit(240s)
  tab = open_studio()
  use(tab, "Taste", flowers)
  ask(tab, "Paint", long_stroke)
  for button in ["Download", "Flip", "Download"] { tab.click(button) }
  ask(tab, "Draw", [(300, 300), (400, 300)])
  expect tab.downloads().is_empty()
  files = files_once_settled(tab, 2)
  tab.click("Undo")
  flipped = kept_picture(tab)
  expect download(tab) == files[1] and marked_in(flipped, 300).is_empty()
  tab.click("Undo")
  painted = kept_picture(tab)
  expect download(tab) == files[0] and is_mirror_of(painted, flipped)
  expect long_stroke.all(((x, y)) => painted.is_painted(y * 960 + x))
}

test "a stroke that's undone while a download waits is left out of it, and Redo brings it back" {
  set_time_limit(240s)
  tab = open_studio()
  use(tab, "Taste", flowers)
  unpainted = download(tab)
  ask(tab, "Paint", long_stroke)
  wait(400ms)
  expect not is_blank(tab, 70, 400)
  for button in ["Download", "Undo"] { tab.click(button) }
  expect files_once_settled(tab, 2)[1] == unpainted
  tab.click("Redo")
  settle(tab)
  expect long_stroke.all(((x, y)) => not is_blank(tab, x - 30, y))
}

test "a line that's undone and redone while a download waits is left out of it" {
  set_time_limit(240s)
  tab = open_studio()
  use(tab, "Taste", flowers)
  ask(tab, "Paint", long_stroke)
  ask(tab, "Draw", [(300, 300), (400, 300)])
  for button in ["Download", "Undo", "Redo"] { tab.click(button) }
  expect tab.downloads().is_empty()
  files = files_once_settled(tab, 1)
  expect marked_in(kept_picture(tab), 300).size == 104
  tab.click("Undo")
  painted = kept_picture(tab)
  expect download(tab) == files[0] and marked_in(painted, 300).is_empty()
  expect long_stroke.all(((x, y)) => painted.is_painted(y * 960 + x))
}

test "a download waits for the picture to open" with Shelf = SlowShelf {} {
  set_time_limit(120s)
  tab = open_tab("/")
  tab.click("Download")
  wait(1s)
  Shelf.is_ready = true
  await_opening(tab)
  undo_demonstration(tab)
  files = files_once_settled(tab, 1)
  expect not is_blank(tab, 100, 100) and download(tab) == files[0]
}

type Move = save | draw | flip | new_sheet | undo | redo

// The model counts steps. A file is due after all that had been asked for, less any that's undone.
fn check_behind_a_stroke(tab: BrowserTab, moves: [Move]) {
  use(tab, "Taste", flowers)
  tab.type("Brush size", "24")
  ask(tab, "Paint", long_stroke)

  var steps = 1, undone = 0, due = List<Int>()
  for i, move in moves {
    match move {
      :save => {
        tab.click("Download")
        due.push(steps)
      }
      :draw => ask(tab, "Draw", [(100, 220 + 10 * i), (200, 220 + 10 * i)])
      :flip => tab.click("Flip")
      :new_sheet => start_over(tab, "Sheet with four patches")
      :undo => if steps > 1 {
        tab.click("Undo")
        (steps, undone) = (steps - 1, undone + 1)
        due = due.map(it => min(it, steps))
      }
      :redo => if undone > 0 {
        tab.click("Redo")
        (steps, undone) = (steps + 1, undone - 1)
      }
    }

    if move is :draw | :flip | :new_sheet { (steps, undone) = (steps + 1, 0) }
    expect tab.is_disabled("Redo") == (undone == 0)
  }

  expect tab.downloads().is_empty()
  files = files_once_settled(tab, due.size)
  for step in reverse 1..=steps {
    shown = download(tab)
    for i, file in files { expect (file == shown) or due[i] != step }
    tab.click("Undo")
  }

  expect is_blank(tab, 100, 400) and tab.count(css(".fence")) == 1
}

// Chromium is too slow for a test with parameters, so this draws a few cases of its own.
test "whatever is waiting, each press gives one file, of just the work that came before it" {
  set_time_limit(400s)
  var rng = random.new(1)
  for round in 0..4 {
    var moves = [Move.save, :save, :save, :draw, :draw, :flip, :new_sheet, :undo, :undo, :redo]
    rng.shuffle(edit moves)
    tab = open_studio(browser: "{round}")
    check_behind_a_stroke(tab, moves)
    tab.close()
  }
}
