import random
import test_tabs { BrowserTab, css, open_tab }
import ./helpers {
  SlowShelf, ask, await_opening, drop_photos, flowers, on_screen, open_page, open_studio, pebbles,
  settle, shelves, start_over, teal_square, use,
}
import ./keeper { Shelf }

with test_tabs

fn in_hand(tab: BrowserTab) -> Text { tab.texts(css(".tools [aria-pressed=true]")).join("") }

fn flavor(tab: BrowserTab) -> Text {
  tab.texts(css(`[aria-label="Paint with"] [aria-pressed=true]`)).join("")
}

test "the demonstration leaves Paint in hand, unless a tool was chosen meanwhile" {
  set_time_limit(120s)
  for chooses in [false, true] {
    tab = open_page(browser: "{chooses}")
    if chooses { tab.click("Taste") }
    settle(tab)
    expect in_hand(tab) == if chooses { "Taste" } else { "Paint" }
  }
}

test "a taste that has waited doesn't turn Second back to Blend" {
  set_time_limit(120s)
  tab = open_studio()
  use(tab, "Taste", flowers)
  use(tab, "Taste", pebbles)
  ask(tab, "Paint", [(100, 400), (800, 400)])
  ask(tab, "Taste", shelves)
  tab.click("Paint")
  tab.click("Second")
  expect tab.count(css(".wash, .nibbled")) == 2
  settle(tab)

  // The patches are 236 pixels apart, and the pebbles and the shelves are numbers 1 and 2.
  lefts = tab.bounding_boxes(css(".fence")).map(it => it.x - tab.bounding_box(css(".sheet")).x)
  expect lefts.map(it => (it / on_screen(tab, 236, 0).0).floor()) == [1.0, 2.0]
  expect flavor(tab) == "Second"
}

test "a tool that's chosen before the picture has opened stays in hand" with Shelf = SlowShelf {} {
  set_time_limit(120s)
  for wanted in ["Draw", "Taste"] {
    Shelf.is_ready = false
    tab = open_tab("/")
    tab.click(wanted)
    expect tab.count(css(".studio[aria-busy=true]")) == 1
    Shelf.is_ready = true
    await_opening(tab)
    settle(tab)
    expect in_hand(tab) == wanted
    tab.close()
  }
}

type Move = choose(Text) | choose_flavor(Text) | taste | photo | new_sheet

// The model does all the work at once, so that whatever comes last has its way.
fn check_behind_a_stroke(tab: BrowserTab, moves: [Move]) {
  start_over(tab, "Sheet with four patches")
  for _ in 0..2 { use(tab, "Taste", [(120, 100)]) }
  tab.click("Second")
  tab.type("Brush size", "24")
  ask(tab, "Paint", [(50, 400), (900, 400)])

  var wanted = "Paint", chosen_flavor = "Second", meals = 2
  for move in moves {
    match move {
      :choose(name) => {
        tab.click(name)
        wanted = name
      }
      :choose_flavor(name) => {
        tab.click("Paint")
        tab.click(name)
        (wanted, chosen_flavor) = ("Paint", name)
      }
      :taste => {
        ask(tab, "Taste", [(120, 100)])
        (wanted, chosen_flavor, meals) = ("Paint", "Blend", meals + 1)
      }
      :photo => {
        drop_photos(tab, [teal_square(20)])
        wanted = "Taste"
      }
      :new_sheet => {
        start_over(tab, "Sheet with four patches")
        (wanted, meals) = ("Taste", 0)
      }
    }
  }

  expect tab.count(css(".wash")) == 1
  settle(tab)
  expect in_hand(tab) == wanted

  // The choice of sample only shows with Paint and two samples.
  tab.click("Paint")
  expect flavor(tab) == if meals >= 2 { chosen_flavor } else { "" }
}

// Chromium is too slow for a test with parameters, so this draws a few cases of its own.
test "whatever is waiting, the tool and the sample end up as if none of it had waited" {
  set_time_limit(400s)
  tab = open_studio()
  var rng = random.new(1), work = [Move.taste, :photo, :new_sheet]
  for choice in Tool.all {
    rng.shuffle(edit work)
    check_behind_a_stroke(tab, work.list() + [:choose(choice.label)])
  }

  for name in ["First", "Second"] { check_behind_a_stroke(tab, [:taste, :choose_flavor(name)]) }
  for last in work {
    check_behind_a_stroke(tab, [:choose_flavor("First"), work[rng.below(work.size)], last])
  }

  check_behind_a_stroke(tab, [:choose_flavor("First"), :taste, :choose("Draw")])
}
