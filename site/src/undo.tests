// Work that waits its turn, Undo and Redo.
import random
import test_tabs { BrowserTab, TestColor, becomes_true, css, wait }
import ./helpers {
  ask, begin, color, drop_photos, flowers, is_blank, is_pressed, open_studio, paper, pebbles, says,
  settle, source_of, strip, teal_square, use,
}

with test_tabs

test "Undo takes back a stroke and then the taste, and Redo brings back the very same paint" {
  set_time_limit(120s)
  tab = open_studio()
  use(tab, "Taste", [(500, 500)])
  expect tab.is_disabled("Undo") and tab.is_disabled("Redo")
  use(tab, "Taste", flowers)
  use(tab, "Paint", [(300, 400)])
  (colors, source) = (strip(tab, 270, 400), source_of(tab, 300, 400))
  tab.click("Undo")
  expect is_blank(tab, 270, 400) and tab.count(css(".fence")) == 1
  tab.click("Undo")
  expect tab.count(css(".fence")) == 0 and tab.is_disabled("Undo")
  tab.click("Redo")
  tab.click("Redo")
  expect strip(tab, 270, 400) == colors
    and source is not none
    and source_of(tab, 300, 400) == source
}

test "what's asked for while the goat is painting waits its turn, and can be undone meanwhile" {
  set_time_limit(120s)
  tab = open_studio()
  use(tab, "Taste", flowers)
  for path in [[(100, 400), (400, 400)], [(600, 400)], [(800, 400)]] {
    begin(tab, path)
    tab.pointer_up()
  }

  expect tab.count(css(".wash")) == 3
  tab.click("Undo")
  tab.click("Spit out the first sample")
  settle(tab)
  expect not is_blank(tab, 370, 400) and not is_blank(tab, 570, 400) and is_blank(tab, 770, 400)
  expect tab.count(css(".fence")) == 0
}

test "Undo stops a stroke that's half painted, and clears it all away" {
  set_time_limit(120s)
  tab = open_studio()
  use(tab, "Taste", flowers)
  begin(tab, [(100, 400), (700, 400)])
  tab.pointer_up()
  wait(400ms)
  expect not is_blank(tab, 70, 400) and is_blank(tab, 670, 400)
  tab.click("Undo")
  wait(2s)
  expect is_blank(tab, 70, 400) and is_blank(tab, 670, 400)
  expect tab.count(css(".fence")) == 1 and tab.is_enabled("Redo")
  use(tab, "Paint", [(700, 400)])
  expect not is_blank(tab, 670, 400) and tab.is_disabled("Redo")
}

test "Undo goes back 40 steps, and no further" {
  set_time_limit(120s)
  tab = open_studio()
  tab.click("Draw")
  for i in 0..41 {
    begin(tab, [(100 + 10 * i, 400)])
    tab.pointer_up()
  }

  for _ in 0..40 { tab.click("Undo") }
  expect tab.is_disabled("Undo") and color(tab, 100, 400) != paper and is_blank(tab, 110, 400)
}

const stroke_path = [(100, 400), (800, 400)]
const line_path = [(100, 580), (300, 580)]

test "Redo brings back a line that was waiting, while the goat is busy or afterward" {
  set_time_limit(120s)
  is_at_once = each(true, false)
  tab = open_studio()
  use(tab, "Taste", flowers)
  ask(tab, "Paint", stroke_path)
  ask(tab, "Draw", line_path)
  tab.click("Undo")
  expect tab.count(css(".wash")) == 1
  if not is_at_once { settle(tab) }
  expect not tab.is_disabled("Redo")
  tab.click("Redo")
  expect is_blank(tab, 120, 580) == is_at_once
  settle(tab)
  expect [(100, 400), (750, 400), (120, 580)].all(((x, y)) => not is_blank(tab, x, y))
}

test "Redo paints a half-painted stroke again at its own size, and not an older line" {
  set_time_limit(120s)
  tab = open_studio()
  use(tab, "Taste", flowers)
  use(tab, "Draw", line_path)
  tab.click("Undo")
  ask(tab, "Paint", stroke_path)
  wait(600ms)
  expect not is_blank(tab, 100, 400) and is_blank(tab, 750, 400)
  tab.click("Undo")
  tab.type("Brush size", "24")
  tab.click("Redo")
  settle(tab)

  // A brush of 64 paints all that's within 28 pixels of its trail.
  expect [(100, 374), (450, 426), (790, 374)].all(((x, y)) => source_of(tab, x, y) is not none)
  expect is_blank(tab, 120, 580) and tab.is_disabled("Redo")
}

type Move = draw | paint | undo | redo | pause | finish

// Each round has a row, for a long stroke and two small marks.
fn path_of(mark: Int) -> List<(Int, Int)> {
  (from, to) = [(30, 760), (820, 840), (900, 920)][mark % 3]
  y = 250 + 56 * (mark / 3)
  [(from, y), (to, y)]
}

fn look_at(tab: BrowserTab, mark: Int) -> List<TestColor> {
  (x, y) = path_of(mark)[0]
  List.filled_by(4, i => color(tab, x + 3 * i, y))
}

// Some work behind a stroke, then some Undos and Redos, with the goat getting on between them.
fn draw_round(edit rng: random.Rng) -> List<Move> {
  var moves: List<Move> = [:paint]
  for _ in 0..2 {
    moves.push(if rng.chance(0.5) { :draw } else { :paint })
  }

  for button in [Move.undo, :redo] {
    for _ in 0..1 + rng.below(4) {
      moves.push(button)
      if rng.chance(0.3) {
        moves.push(if rng.chance(0.5) { :pause } else { :finish })
      }
    }
  }

  moves + [:finish]
}

// Chromium is too slow for a test with parameters, so this draws a long run of its own. The model
// doesn't know whether a mark is finished, half done or waiting.
test "however far the work has got, Undo takes back the last of it and Redo brings that back" {
  set_time_limit(400s)
  tab = open_studio()
  use(tab, "Taste", pebbles)
  tab.type("Brush size", "24")
  tab.click("Small")

  var rng = random.new(1), marks = 0, asked = List<Int>(), undone = List<Int>()
  var finished_looks = Map<Int, List<TestColor>>()
  for move in List.filled_by(7, i => i).flat_map(_ => draw_round(edit rng)) {
    match move {
      :draw | :paint => {
        ask(tab, if move == :draw { "Draw" } else { "Paint" }, path_of(marks))
        asked.push(marks)
        undone.clear()
        marks += 1
      }
      :undo => if asked.pop() is some(mark) {
        tab.click("Undo")
        undone.push(mark)
      }
      :redo => if undone.pop() is some(mark) {
        tab.click("Redo")
        asked.push(mark)
      }
      :pause => wait(Duration.from_ms(rng.below(300)))
      :finish => {
        settle(tab)
        for mark in 0..marks {
          look = look_at(tab, mark)
          expect look.any(it => it != paper) == asked.has(mark)
          if asked.has(mark) { expect look == finished_looks.get_or_insert(mark, look) }
        }
      }
    }

    expect tab.is_disabled("Redo") == undone.is_empty()
  }
}

test "asking for work empties Redo at once, even if it comes to nothing" {
  set_time_limit(120s)
  tab = open_studio()
  use(tab, "Draw", line_path)
  tab.click("Undo")
  use(tab, "Taste", [(500, 500)])
  expect says(tab, "only paper") and tab.is_disabled("Redo")
}

test "a photo that's undone while it waits comes back, and leaves a later choice of tool alone" {
  set_time_limit(120s)
  tab = open_studio()
  use(tab, "Taste", flowers)
  ask(tab, "Paint", [(500, 400), (800, 400)])
  drop_photos(tab, [teal_square(100)])
  tab.click("Trace")
  tab.click("Undo")
  settle(tab)
  expect is_blank(tab, 30, 600)
  tab.click("Redo")
  expect becomes_true(5s, () => not is_blank(tab, 30, 600))
  expect is_pressed(tab, "Trace")
}
