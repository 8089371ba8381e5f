// New, and the question that it asks first.
import test_tabs { BrowserTab, css, open_tab, role, wait }
import ./helpers {
  SlowShelf, await_opening, drop_photos, flowers, is_blank, is_pressed, open_studio, reload, settle,
  teal_square, use,
}
import ./keeper { Shelf }

with test_tabs

// Returns whether the page asks first.
fn choose_new(tab: BrowserTab, sheet: Str) -> Bool {
  tab.click("New")
  tab.click(sheet)
  tab.count(role(:dialog)) == 1
}

test "New asks before it throws away a line, and Undo brings that back" {
  set_time_limit(120s)
  tab = open_studio()
  use(tab, "Draw", [(100, 580), (300, 580)])
  expect choose_new(tab, "Blank sheet")
  expect ["Only one picture is kept", "download"].all(words => tab.has_text(role(:dialog), words))
  tab.click("Keep this one")
  expect not is_blank(tab, 120, 580)
  wait(1s)
  reload(tab)
  expect not is_blank(tab, 120, 580)

  expect choose_new(tab, "Blank sheet")
  tab.click("Start a new sheet")
  expect is_blank(tab, 120, 580) and is_blank(tab, 100, 100)
  tab.click("Undo")
  expect not is_blank(tab, 120, 580)
}

test "New doesn't ask about the four patches, even if they've been tasted, or about a blank sheet" {
  set_time_limit(120s)
  tab = open_studio()
  use(tab, "Taste", flowers)
  expect not choose_new(tab, "Blank sheet") and is_blank(tab, 100, 100)
  expect not choose_new(tab, "Sheet with four patches") and not is_blank(tab, 100, 100)
}

table Past        | has_something_to_lose: Bool {
  nothing         | false
  undone_line     | false
  erased_dot      | false
  dot             | true
  erased_patch    | true
  paint           | true
  photo           | true
  taste_under_way | true
}

fn live_through(tab: BrowserTab, past: Past) {
  match past {
    :nothing => {}
    :undone_line => {
      use(tab, "Draw", [(100, 580), (300, 580)])
      tab.click("Undo")
    }
    :erased_dot => {
      use(tab, "Draw", [(500, 500)])
      tab.click("Eraser")
      use(tab, "Draw", [(500, 500)])
    }
    :dot => use(tab, "Draw", [(959, 639)])
    :erased_patch => {
      tab.click("Draw")
      tab.click("Eraser")
      use(tab, "Draw", [(100, 100)])
    }
    :paint => {
      use(tab, "Taste", flowers)
      use(tab, "Paint", [(300, 400)])
    }
    :photo => {
      drop_photos(tab, [teal_square(1)])
      wait(1s)
    }
    // This is the demonstration's first taste, which marks nothing.
    :taste_under_way => tab.click("Redo")
  }
}

test "both new sheets ask just when there's something to lose, and Escape changes nothing" {
  set_time_limit(300s)
  past = each(Past.all)
  tab = open_studio()
  live_through(tab, past)
  for sheet in ["Sheet with four patches", "Blank sheet"] {
    expect choose_new(tab, sheet) == past.has_something_to_lose
    if past.has_something_to_lose { tab.press("escape") }
    expect tab.count(role(:dialog)) == 0
  }

  settle(tab)
  expect is_blank(tab, 300, 100) != past.has_something_to_lose
  expect tab.is_enabled("Redo") == (past == :taste_under_way)
}

test "New waits to see what there is to lose, if the picture hasn't opened"
    with Shelf = SlowShelf {} {
  set_time_limit(120s)
  tab = open_tab("/")
  expect not choose_new(tab, "Blank sheet")
  Shelf.is_ready = true
  await_opening(tab)
  expect tab.is_visible("Keep this one")
}

test "New's question and the one about another tab's picture each get their own answer" {
  set_time_limit(120s)
  tab = open_studio()
  wait(1s)
  tab.store_file("picture", "hay".bytes)
  use(tab, "Draw", [(100, 580), (300, 580)])
  expect choose_new(tab, "Blank sheet")
  wait(1s)
  tab.click("Keep this one")
  tab.click("Replace it")
  wait(1s)
  reload(tab)
  expect not is_blank(tab, 120, 580)
}

test "a new sheet empties the goat, and can be undone" {
  tab = open_studio()
  use(tab, "Taste", flowers)
  tab.click("New")
  tab.click("Blank sheet")
  expect is_blank(tab, 100, 100) and tab.count(css(".fence")) == 0
  expect is_pressed(tab, "Draw")
  tab.click("Undo")
  expect not is_blank(tab, 100, 100) and tab.count(css(".fence")) == 1
}
