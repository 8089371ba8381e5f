import test_tabs { css, wait }
import ./helpers { is_blank, open_page, reload, says, settle, source_of }

with test_tabs

test "on a first visit the goat tastes two patches and blends them, and doesn't do so again" {
  set_time_limit(120s)
  tab = open_page()
  expect says(tab, "Watch") and tab.is_disabled("Redo")
  settle(tab)
  expect source_of(tab, 80, 335).map(it => it.0 < 240) == true
  expect source_of(tab, 880, 335).map(it => it.0 < 240) == false
  expect says(tab, "Make a long stroke") and is_blank(tab, 400, 550)
  wait(1s)
  reload(tab)
  expect not says(tab, "Watch") and tab.count(css(".wash")) == 0
}
