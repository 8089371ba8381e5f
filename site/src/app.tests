import test_tabs
import ./helpers { board, color, is_blank, open_studio }

with test_tabs

test "the sheet starts with patches along the top, and blank paper below" {
  tab = open_studio()
  expect color(tab, 600, 61) == board and is_blank(tab, 600, 400)
}

test "random use doesn't break the page" {
  set_time_limit(180s)
  open_studio().run_random_steps(60)
}
