import random
import test_tabs { BrowserTab, role }
import ./helpers {
  ask, flowers, is_blank, kept_picture, open_studio, says, settle, start_over, use,
}

with test_tabs

// A sample's canvas is as tall as the path that the goat took, plus its mouth.
fn heights(tab: BrowserTab) -> List<Text> {
  ["first", "second"].filter_map(ordinal => {
    sample = role(:img, "The {ordinal} sample")
    if tab.count(sample) == 0 { none } else { tab.attribute(sample, "height") }
  })
}

test "the goat holds its last two tastes, and spits out the one that it's told to" {
  tab = open_studio()
  use(tab, "Taste", [(120, 100)])
  expect heights(tab) == ["81"]
  use(tab, "Taste", [(360, 80), (360, 116)])
  expect heights(tab) == ["81", "117"]
  use(tab, "Taste", [(600, 70), (600, 130)])
  expect heights(tab) == ["117", "141"]
  tab.click("Spit out the first sample")
  expect heights(tab) == ["141"]
}

test "the goat says why it won't taste paper, or paint while hungry, or paint on its sample" {
  set_time_limit(120s)
  tab = open_studio()
  use(tab, "Taste", [(400, 400), (500, 400)])
  expect says(tab, "only paper") and heights(tab).is_empty()
  tab.click("Paint")
  expect says(tab, "empty stomach")
  use(tab, "Paint", [(400, 400), (500, 400)])
  expect is_blank(tab, 420, 400)
  use(tab, "Taste", flowers)
  expect says(tab, "Drag anywhere")
  tab.type("Brush size", "24")
  use(tab, "Paint", [(126, 106)])
  expect says(tab, "never paint over")
}

test "the goat swallows a taste that only just caught a dot, but finds it too thin to paint with" {
  set_time_limit(120s)
  tab = open_studio()
  start_over(tab, "Blank sheet")
  use(tab, "Draw", [(342, 300)])
  before = kept_picture(tab)
  use(tab, "Taste", [(300, 300)])
  use(tab, "Paint", [(600, 450)])
  expect says(tab, "That sample is too thin to cut up. Let me taste a wider one.")
  expect kept_picture(tab).cells == before.cells and heights(tab).size == 1
  tab.click("Undo")
  expect heights(tab).is_empty()
}

test "to lead the goat round a patch is to taste all of it" {
  tab = open_studio()
  use(tab, "Taste", [(40, 40), (210, 40), (210, 180), (40, 180), (40, 40)])
  sample = role(:img, "The first sample")
  box = tab.bounding_box(sample)
  expect tab.color_at(sample, box.width / 2.0, box.height / 2.0).a == 255
}

test "Spit out spares a newer sample, if the one that was meant has gone by its turn" {
  set_time_limit(120s)
  tab = open_studio()
  use(tab, "Taste", [(120, 100)])
  use(tab, "Taste", [(120, 100), (120, 112)])
  tab.click("Second")
  tab.type("Brush size", "24")
  ask(tab, "Paint", [(50, 400), (900, 400)])
  ask(tab, "Taste", [(360, 80), (360, 116)])
  ask(tab, "Taste", [(600, 70), (600, 130)])
  expect heights(tab) == ["81", "93"]
  tab.click("Spit out the first sample")
  settle(tab)
  expect heights(tab) == ["117", "141"]
}

type Request = taste | spit_out_first | spit_out_second | new_sheet

// Each number gives a sample of its own height, which this returns.
fn ask_for_taste(tab: BrowserTab, number: Int) -> Text {
  ask(tab, "Taste", [(120, 60), (120, 60 + 6 * number)])
  "{81 + 6 * number}"
}

fn check_behind_a_stroke(tab: BrowserTab, requests: [Request]) {
  start_over(tab, "Sheet with four patches")
  shown = [ask_for_taste(tab, 0), ask_for_taste(tab, 1)]
  tab.click("Second")
  tab.type("Brush size", "24")
  ask(tab, "Paint", [(50, 400), (900, 400)])

  var expected = shown.list()
  for i, request in requests {
    match request {
      :taste => expected = expected.last_items(1).list() + [ask_for_taste(tab, 2 + i)]
      :spit_out_first => {
        tab.click("Spit out the first sample")
        expected.retain(it => it != shown[0])
      }
      :spit_out_second => {
        tab.click("Spit out the second sample")
        expected.retain(it => it != shown[1])
      }
      :new_sheet => {
        start_over(tab, "Sheet with four patches")
        expected.clear()
      }
    }
  }

  expect heights(tab) == shown
  settle(tab)
  expect heights(tab) == expected
}

// Chromium is too slow for a test with parameters, so this draws a few cases of its own.
test "whatever is waiting, Spit out takes only the sample that showed when it was pressed" {
  set_time_limit(300s)
  tab = open_studio()
  var rng = random.new(1)
  kinds = [Request.taste, :taste, :taste, :spit_out_first, :spit_out_second, :new_sheet]
  for _ in 0..3 {
    for last in [Request.spit_out_first, :spit_out_second] {
      ahead = List.filled_by(1 + rng.below(2), _ => kinds[rng.below(kinds.size)])
      check_behind_a_stroke(tab, ahead + [:taste, last])
    }
  }
}
