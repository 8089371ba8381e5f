// Fill, and strokes that stay inside the lines.
import test_tabs { becomes_true, css, wait }
import ./helpers {
  Patch, ask, begin, color, count_pixels, draw_box, draw_house, draw_lines, finish, flowers,
  is_same, kept_picture, open_studio, paper, patch_at, pebbles, point, reload, says, shelves, shows,
  source_of, use,
}
import ./rules/color as colors { difference }
import ./rules/picture { Picture }

with test_tabs

fn is_paper(picture: Picture, x: Int, y: Int) -> Bool {
  not picture.is_painted(y * 960 + x)
    and difference(picture.color_at(y * 960 + x), colors.paper) <= 60
}

// `house` is the picture before anything was painted.
fn is_wall(house: Picture, x: Int, y: Int) -> Bool {
  300 < x < 600
    and 400 < y < 600
    and not (340 <= x <= 400 and 440 <= y <= 500)
    and is_paper(house, x, y)
}

test "the wall is filled, undone, redone, kept, and painted afresh, and then the roof" {
  set_time_limit(240s)
  tab = open_studio()
  draw_house(tab)
  use(tab, "Taste", pebbles)
  house = kept_picture(tab)
  use(tab, "Fill", [(500, 550)])
  filled = kept_picture(tab)
  expect count_pixels((x, y) => {
    if is_wall(house, x, y) {
      patch_at(filled, x, y) != :pebbles
    } else {
      not is_same(house, filled, x, y)
    }
  }) == 0

  for (x, y) in [(303, 403), (596, 596)] {
    expect source_of(tab, x, y) is some((across, _)) and 258 <= across <= 466
  }

  tab.click("Undo")
  expect kept_picture(tab).cells == house.cells
  tab.click("Redo")
  expect kept_picture(tab).cells == filled.cells
  source = source_of(tab, 303, 403)
  reload(tab)
  expect source_of(tab, 303, 403) == source

  use(tab, "Taste", shelves)
  tab.click("Second")
  use(tab, "Fill", [(500, 550)])
  again = kept_picture(tab)
  expect count_pixels((x, y) => {
    if is_wall(house, x, y) {
      patch_at(again, x, y) != :shelves
    } else {
      not is_same(filled, again, x, y)
    }
  }) == 0

  use(tab, "Fill", [(450, 360)])
  roofed = kept_picture(tab)
  expect [(312, 396), (587, 396), (450, 304)].all(((x, y)) => patch_at(roofed, x, y) == :shelves)
  expect count_pixels((x, y) => {
    is_roof = y < 400 and 2 * (x - 450).abs() < 3 * (y - 300) and is_paper(house, x, y)
    if is_roof { patch_at(roofed, x, y) != :shelves } else { not is_same(again, roofed, x, y) }
  }) == 0

  expect color(tab, 370, 470) == paper
}

test "a gap of 6 in the floor holds the fill in, and one of 20 lets it round the house" {
  set_time_limit(240s)
  for (left, right) in [(445, 455), (438, 462)] {
    tab = open_studio(browser: "{left}")
    draw_house(tab, floor: [(300, left), (right, 600)])
    use(tab, "Taste", pebbles)
    house = kept_picture(tab)
    use(tab, "Fill", [(500, 550)])
    filled = kept_picture(tab)
    expect count_pixels(
      (x, y) => y < 598 and is_wall(house, x, y) and patch_at(filled, x, y) is none
    ) == 0
    expect is_paper(filled, 450, 360) and is_paper(filled, 370, 470)
    if left == 445 {
      expect count_pixels((x, y) => y > 607 and not is_same(house, filled, x, y)) == 0
    }

    expect (patch_at(filled, 100, 500) == :pebbles) == (left == 438)
    tab.close()
  }
}

test "a fill waits its turn, and keeps to a line that was waiting before it" {
  set_time_limit(300s)
  tab = open_studio()
  draw_house(tab)
  use(tab, "Taste", pebbles)
  ask(tab, "Paint", [(750, 300), (750, 550), (880, 550), (880, 300)])
  ask(tab, "Draw", [(450, 400), (450, 600)])
  ask(tab, "Fill", [(500, 550)])
  expect tab.count(css(".wash")) == 2

  // Once the line is there, the wash goes by it too.
  expect becomes_true(20s, () => tab.count(css("path.wash")) == 0)
  expect not shows(tab, :wash, 446, 550) and shows(tab, :wash, 590, 590)
  picture = kept_picture(tab)
  expect patch_at(picture, 453, 550) == :pebbles and color(tab, 446, 550) == paper

  // The line is whole, and just as it was drawn before the fill.
  tab.click("Undo")
  drawn = kept_picture(tab)
  expect count_pixels((x, y) => {
    448 <= x < 452
      and 400 <= y < 600
      and (is_paper(drawn, x, y) or not is_same(drawn, picture, x, y))
  }) == 0
}

test "a fill's wash shrinks as it goes, Undo stops it, and Redo fills with the sample it had" {
  set_time_limit(300s)
  tab = open_studio()
  draw_box(tab, 100, 400, 800, 500)
  use(tab, "Taste", flowers)
  use(tab, "Taste", pebbles)
  before = kept_picture(tab)
  tab.click("First")
  ask(tab, "Fill", [(400, 450)])
  wait(500ms)
  expect not shows(tab, :wash, 110, 450) and shows(tab, :wash, 790, 450)
  tab.click("Undo")
  expect kept_picture(tab).cells == before.cells
  tab.click("Second")
  tab.click("Redo")
  expect shows(tab, :wash, 110, 450)
  after = kept_picture(tab)
  expect count_pixels((x, y) => {
    102 <= x < 798 and 402 <= y < 498 and patch_at(after, x, y) != :flowers
  }) == 0
}

test "the goat says why it won't fill, the wash shows the shape, and Escape drops it" {
  set_time_limit(240s)
  tab = open_studio()
  draw_house(tab)
  house = kept_picture(tab)
  use(tab, "Fill", [(500, 550)])
  expect says(tab, "empty stomach")
  use(tab, "Taste", pebbles)
  use(tab, "Fill", [(450, 600)])
  expect says(tab, "That's a line")
  use(tab, "Fill", [(362, 106)])
  expect says(tab, "never paint over a patch")

  begin(tab, [(500, 550)])
  expect [(500, 550), (303, 403), (596, 596)].all(((x, y)) => shows(tab, :wash, x, y))
  expect not [(370, 470), (450, 360), (600, 550), (100, 500)].any(
    ((x, y)) => shows(tab, :wash, x, y)
  )
  tab.press("escape")
  expect tab.count(css(".wash")) == 0
  finish(tab)
  expect kept_picture(tab).cells == house.cells and tab.count(css(".fence")) == 1
  tab.click("Undo")
  expect kept_picture(tab).cells == house.cells and tab.count(css(".fence")) == 0
}

test "a background goes round the house, the held patches and the paint that's there" {
  set_time_limit(300s)
  tab = open_studio()
  draw_house(tab)
  use(tab, "Taste", flowers)
  use(tab, "Paint", [(720, 450), (880, 450)])
  use(tab, "Taste", pebbles)
  tab.click("Second")
  before = kept_picture(tab)
  use(tab, "Fill", [(100, 500)])
  after = kept_picture(tab)
  expect [(0, 0), (959, 0), (0, 639), (959, 639)].all(((x, y)) => patch_at(after, x, y) == :pebbles)
  expect count_pixels((x, y) => {
    is_house = 300 <= x <= 600 and y <= 600 and 2 * (x - 450).abs() <= 3 * (y - 300)
    if is_house or before.is_fenced(y * 960 + x) or not is_paper(before, x, y) {
      not is_same(before, after, x, y)
    } else {
      // Some paper is shut in among the flowers, the shelves and the village.
      y > 200 and patch_at(after, x, y) != :pebbles
    }
  }) == 0
}

test "a drag aims a fill's blend, and with a click it runs from left to right" {
  set_time_limit(300s)
  tab = open_studio()
  draw_box(tab, 40, 260, 920, 620)
  use(tab, "Taste", flowers)
  use(tab, "Taste", pebbles)
  use(tab, "Fill", [(700, 440), (500, 300), (260, 440)])
  dragged = kept_picture(tab)
  expect patches_between(dragged, 721, 918) == [:flowers]
  expect patches_between(dragged, 42, 240) == [:pebbles]
  expect patches_between(dragged, 400, 560).size == 2

  tab.click("Undo")
  use(tab, "Fill", [(700, 440)])
  clicked = kept_picture(tab)
  expect patches_between(clicked, 42, 100) == [:flowers]
  expect patches_between(clicked, 861, 918) == [:pebbles]
}

fn patches_between(picture: Picture, left: Int, right: Int) -> List<Patch> {
  var found = List<Patch>()
  for y in 262..618 {
    for x in left..right {
      found.push_unique(patch_at(picture, x, y) else panic("it has a hole"))
    }
  }

  found
}

test "a stroke stops at the wall while it stays inside the lines, and crosses it otherwise" {
  set_time_limit(240s)
  tab = open_studio()
  draw_house(tab)
  use(tab, "Taste", pebbles)
  house = kept_picture(tab)
  expect not tab.is_checked("Stay inside the lines")
  tab.click("Stay inside the lines")
  begin(tab, [(500, 550)])
  expect shows(tab, :wash, 550, 550) and not shows(tab, :wash, 597, 550)
  point(tab, 800, 550)
  expect [(440, 550), (597, 550), (500, 597)].all(((x, y)) => shows(tab, :wash, x, y))
  expect not [(420, 550), (598, 550), (700, 550), (500, 605)].any(
    ((x, y)) => shows(tab, :wash, x, y)
  )
  finish(tab)
  inside = kept_picture(tab)
  expect [(597, 550), (597, 525), (500, 550)].all(((x, y)) => patch_at(inside, x, y) == :pebbles)
  expect count_pixels((x, y) => {
    (x < 436 or not is_wall(house, x, y)) and not is_same(house, inside, x, y)
  }) == 0

  tab.click("Undo")
  tab.click("Stay inside the lines")
  use(tab, "Paint", [(500, 550), (800, 550)])
  expect source_of(tab, 600, 550) is not none and source_of(tab, 700, 550) is not none
}

test "a waiting stroke stays inside if it was asked to, and one that starts on a line is refused" {
  set_time_limit(240s)
  tab = open_studio()
  draw_lines(tab, [(600, 0, 600, 639)])
  use(tab, "Taste", pebbles)
  ask(tab, "Paint", [(100, 500), (100, 300), (500, 300)])
  tab.click("Stay inside the lines")
  ask(tab, "Paint", [(560, 550), (700, 550)])
  ask(tab, "Paint", [(600, 450), (700, 450)])
  tab.click("Stay inside the lines")
  expect tab.count(css(".wash")) == 3
  picture = kept_picture(tab)
  expect says(tab, "That's a line")
  expect patch_at(picture, 500, 300) == :pebbles and patch_at(picture, 597, 550) == :pebbles
  expect count_pixels((x, y) => x > 597 and patch_at(picture, x, y) is not none) == 0
}
