import test_tabs { BrowserTab, css }
import ./helpers { color, flowers, open_studio, pebbles, shows, source_of, use }

with test_tabs

test "pointing at paint shows a pixel of the patch that has the same color" {
  set_time_limit(120s)
  tab = open_studio()
  use(tab, "Taste", pebbles)
  use(tab, "Paint", [(300, 400), (380, 400)])
  for x in 300..380 by 16 {
    (across, down) = source_of(tab, x, 400) else panic("the stroke has a hole")
    expect 258 <= across <= 466 and 22 <= down <= 190
    expect color(tab, across, down) == color(tab, x, 400)
    ends = ["x1", "y1", "x2", "y2"].map(name => tab.attribute(css(".thread line"), name) else "")
    expect ends == ["{x}", "400", "{across}", "{down}"]
  }

  expect source_of(tab, 700, 400) is none and source_of(tab, 360, 100) is none
  expect tab.count(css(".thread")) == 0
}

test "Trace outlines a piece in both places, and still can once its sample has been spat out" {
  set_time_limit(120s)
  tab = open_studio()
  use(tab, "Taste", flowers)
  use(tab, "Paint", [(300, 400)])
  expect tab.count(css(".fence")) == 1
  tab.click("Spit out the first sample")
  tab.click("Trace")
  expect tab.count(css(".fence")) == 0 and tab.count(css(".seams")) == 1
  (x, y) = source_of(tab, 300, 400) else panic("the paint has no source")
  expect tab.attribute(css(".piece [transform]"), "transform") == "translate({x - 300} {y - 400})"
  (sheet, memory) = (tab.bounding_box(css(".sheet")), tab.bounding_box(css(".memory")))
  expect (memory.x - sheet.x - 22.0).abs() < 1.0 and (memory.y - sheet.y - 22.0).abs() < 1.0
}

test "the panel marks the source in its sample, and the seams follow Undo" {
  set_time_limit(120s)
  tab = open_studio()
  use(tab, "Taste", flowers)
  use(tab, "Paint", [(300, 400)])
  tab.click("Trace")
  (x, y) = source_of(tab, 300, 400) else panic("nothing was painted")

  // The sample starts at 22, 22, and is 209 pixels by 169, less a dab at most.
  (map, spot) = (tab.bounding_box(css(".map")), tab.bounding_box(css(".spot")))
  across = (spot.x + spot.width / 2.0 - map.x) / map.width * 209.0 + 22.0
  down = (spot.y + spot.height / 2.0 - map.y) / map.height * 169.0 + 22.0
  expect (across - F64(x)).abs() < 4.0 and (down - F64(y)).abs() < 4.0

  expect has_seam(tab)
  tab.click("Undo")
  expect not has_seam(tab)
}

// Whether a seam crosses row 400 between the middle of the stroke and the paper to its right.
fn has_seam(tab: BrowserTab) -> Bool {
  List.filled_by(45, i => 322 + i).any(x => shows(tab, :seams, x, 400))
}
