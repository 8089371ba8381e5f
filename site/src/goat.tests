import test_tabs { BrowserTab, css, wait }
import ./helpers { begin, finish, flowers, open_studio, point }

with test_tabs

fn is_near(tab: BrowserTab, x: F64, y: F64) -> Bool {
  transform = tab.attribute(css(".goat"), "transform") else panic("the goat has no transform")
  numbers = transform.replace("translate(", "").replace(")", "").words().list()
  (across, down) = (numbers[0].to_float() else 0.0, numbers[1].to_float() else 0.0)
  (across - x).hypot(down - y) < 3.0
}

test "the goat follows its lead, chews, dips its beard, and goes home" {
  set_time_limit(120s)
  tab = open_studio()
  expect is_near(tab, 112.0, 676.0) and tab.count(css(".lead, .dip")) == 0
  point(tab, 500, 300)
  wait(1s)
  expect is_near(tab, 448.0, 300.0) and tab.count(css(".lead")) == 1
  begin(tab, flowers)
  wait(1s)
  expect is_near(tab, 190.0, 150.0) and tab.count(css(".chewing")) == 1
  finish(tab)
  wait(1s)
  expect is_near(tab, 112.0, 676.0) and tab.count(css(".lead, .chewing")) == 0
  expect tab.count(css(".dip")) == 2
}
