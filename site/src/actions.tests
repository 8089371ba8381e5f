import test_tabs { BrowserTab, role, wait }
import ./helpers { await_opening, flowers, is_blank, open_studio, use }

with test_tabs

// Returns whether the page asks first.
fn choose_new(tab: BrowserTab, sheet: Str) -> Bool {
  tab.click("New")
  tab.click(sheet)
  tab.count(role(:dialog)) == 1
}

test "New asks before it throws away a line, and Undo brings that back" {
  set_time_limit(120s)
  tab = open_studio()
  use(tab, "Draw", [(100, 580), (300, 580)])
  expect choose_new(tab, "Blank sheet")
  expect ["Only one picture is kept", "download"].all(words => tab.has_text(role(:dialog), words))
  tab.click("Keep this one")
  expect not is_blank(tab, 120, 580)
  wait(1s)
  tab.reload()
  await_opening(tab)
  expect not is_blank(tab, 120, 580)

  expect choose_new(tab, "Blank sheet")
  tab.click("Start a new sheet")
  expect is_blank(tab, 120, 580) and is_blank(tab, 100, 100)
  tab.click("Undo")
  expect not is_blank(tab, 120, 580)
}

test "New doesn't ask about the four patches, even if they've been tasted, or about a blank sheet" {
  set_time_limit(120s)
  tab = open_studio()
  use(tab, "Taste", flowers)
  expect not choose_new(tab, "Blank sheet") and is_blank(tab, 100, 100)
  expect not choose_new(tab, "Sheet with four patches") and not is_blank(tab, 100, 100)
}
