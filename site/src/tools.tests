import test_tabs { BrowserTab, css, open_tab }
import ./helpers { ask, await_opening, flowers, open_studio, pebbles, settle, shelves, use }

with test_tabs

fn in_hand(tab: BrowserTab) -> Text { tab.texts(css(".tools [aria-pressed=true]")).join("") }

fn flavor(tab: BrowserTab) -> Text {
  tab.texts(css(`[aria-label="Paint with"] [aria-pressed=true]`)).join("")
}

test "the demonstration leaves Paint in hand, unless a tool was chosen meanwhile" {
  set_time_limit(120s)
  for chooses in [false, true] {
    tab = open_tab("/", browser: "{chooses}")
    await_opening(tab)
    if chooses { tab.click("Taste") }
    settle(tab)
    expect in_hand(tab) == if chooses { "Taste" } else { "Paint" }
  }
}

test "a taste that has waited doesn't turn Second back to Blend" {
  set_time_limit(120s)
  tab = open_studio()
  use(tab, "Taste", flowers)
  use(tab, "Taste", pebbles)
  ask(tab, "Paint", [(100, 400), (800, 400)])
  ask(tab, "Taste", shelves)
  tab.click("Paint")
  tab.click("Second")
  expect tab.count(css(".wash, .nibbled")) == 2
  settle(tab)

  // The patches are 236 pixels apart, and the pebbles and the shelves are numbers 1 and 2.
  lefts = tab.bounding_boxes(css(".fence")).map(it => it.x - tab.bounding_box(css(".sheet")).x)
  expect lefts.map(it => (it / helpers.on_screen(tab, 236, 0).0).floor()) == [1.0, 2.0]
  expect flavor(tab) == "Second"
}
