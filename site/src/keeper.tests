import random
import test_tabs { BrowserTab, becomes_true, css, open_tab, wait }
import ./helpers {
  ask, await_opening, begin, color, flowers, is_blank, is_pressed, open_page, open_studio, paper,
  reload, source_of, strip, use,
}

with test_tabs

test "a reload keeps the paint, its sources and the goat's meal, but not half a stroke" {
  set_time_limit(120s)
  tab = open_studio()
  use(tab, "Taste", flowers)
  use(tab, "Paint", [(300, 400)])
  (colors, source) = (strip(tab, 270, 400), source_of(tab, 300, 400))
  begin(tab, [(100, 560), (900, 560)])
  tab.pointer_up()
  expect becomes_true(2s, () => tab.stored_file("picture") is not none)
  wait(500ms)
  expect not is_blank(tab, 70, 560)
  reload(tab)
  expect strip(tab, 270, 400) == colors
    and source is not none
    and source_of(tab, 300, 400) == source
  expect is_blank(tab, 70, 560) and tab.count(css(".fence")) == 1
  expect is_pressed(tab, "Paint")
}

test "a damaged picture gives way to a new one, with a word of warning" {
  tab = open_studio()
  tab.store_file("picture", "hay".bytes)
  reload(tab)
  expect tab.has_text(css(".toasts"), "damaged") and not is_blank(tab, 100, 100)
}

test "the page says so if it can't keep the picture" {
  tab = open_studio()
  tab.set_storage_full(true)
  use(tab, "Taste", flowers)
  expect becomes_true(5s, () => tab.has_text(css(".toasts"), "won't keep your picture"))
}

test "of two tabs, the picture that's kept is all of the one that was chosen" {
  set_time_limit(120s)
  first = open_studio()
  use(first, "Draw", [(100, 400), (200, 400)])
  wait(1s)
  second = open_page()
  expect not is_blank(second, 120, 400)

  // The second tab changes before the first tab's change has been saved.
  use(first, "Draw", [(100, 450), (200, 450)])
  wait(100ms)
  use(second, "Draw", [(100, 500), (200, 500)])
  wait(1s)
  second.click("Replace it")
  wait(1s)
  reload(first)
  expect [400, 450, 500].map(y => is_blank(first, 120, y)) == [false, true, false]
}

test "a long run of quick marks is saved as it goes, and a reload asks about the last of them" {
  set_time_limit(120s)
  tab = open_studio()
  for i in 0..10 {
    wait(200ms)
    ask(tab, "Draw", [(100 + 10 * i, 400)])
  }

  reload(tab)
  expect color(tab, 100, 400) != paper and color(tab, 160, 400) != paper
  expect tab.browser_messages() == ["Leave site?"]
}

test "a stroke, and a drawing that's waiting behind it, are finished and kept in a hidden tab" {
  set_time_limit(120s)
  tab = open_studio()
  use(tab, "Taste", flowers)
  ask(tab, "Paint", [(100, 400), (800, 400)])
  ask(tab, "Draw", [(100, 600), (300, 600)])
  tab.hide()
  wait(2s)
  reload(tab)
  expect not is_blank(tab, 750, 400) and not is_blank(tab, 120, 600)
}

// Chromium is too slow for a test with parameters, so this draws a few cases of its own.
test "whenever the page is left, either all the work has been kept or the browser asks first" {
  set_time_limit(300s)
  tab = open_studio()
  use(tab, "Taste", flowers)
  wait(1s)
  var rng = random.new(1)
  for visit in 0..12 {
    is_full = visit % 4 == 3
    tab.set_storage_full(is_full)
    tab.type("Brush size", "24")
    places = List.filled_by(1 + rng.below(4), i => (50 + 70 * visit, 300 + 70 * i))
    for place in places {
      ask(tab, if rng.chance(0.5) { "Draw" } else { "Paint" }, [place])
    }

    if rng.chance(0.5) { tab.hide() }
    is_hasty = visit % 3 != 1
    wait(if is_hasty { Duration.from_ms(rng.below(600)) } else { 3s })

    questions = tab.browser_messages().size
    reload(tab)
    is_kept = places.all(((x, y)) => source_of(tab, x, y) is not none or color(tab, x, y) != paper)
    was_asked = tab.browser_messages().size > questions
    expect is_kept or was_asked
    if not is_hasty and not is_full { expect is_kept and not was_asked }
  }
}

test "a mark in a tab that was left open doesn't wipe out what was done since in another" {
  set_time_limit(120s)
  forgotten = open_studio()
  wait(1s)
  busy = open_page()
  use(busy, "Draw", [(100, 400), (200, 400)])
  wait(1s)
  use(forgotten, "Draw", [(500, 500)])
  wait(1s)
  reload(busy)
  expect not is_blank(busy, 120, 400)
}

test "the demonstration doesn't wipe out a picture that can't be read" {
  set_time_limit(120s)
  tab = open_studio()
  wait(1s)
  tab.store_file("picture", "from a later version".bytes)
  reload(tab)
  wait(2s)
  expect tab.stored_file("picture")?.body.size == 20
}

// Which of the dots at 100, 110, 120 and so on along row 400 a tab shows.
fn dots(tab: BrowserTab) -> List<Int> {
  List.filled_by(12, i => i).filter(i => color(tab, 100 + 10 * i, 400) != paper)
}

test "however two tabs take turns, work that has been kept is lost only if the artist agrees" {
  set_time_limit(300s)
  first = open_studio()
  wait(1s)
  tabs = [first, open_tab("/")]
  witness = open_tab("/")
  var rng = random.new(1), kept = List<Int>()
  for turn in 0..12 {
    tab = tabs[rng.below(2)]
    await_opening(tab)
    use(tab, "Draw", [(100 + 10 * turn, 400)])
    wait(1s)
    shown = dots(tab)
    would_lose_work = kept.any(dot => not shown.has(dot))
    expect tab.is_visible("Replace it") == would_lose_work
    if would_lose_work and turn % 2 == 0 {
      tab.click("Leave it")
      use(tab, "Draw", [(500, 500)])
      wait(1s)
      expect not tab.is_visible("Replace it") and tab.has_text(css(".toasts"), "Download it")
      tab.reload()
    } else {
      if would_lose_work { tab.click("Replace it") }
      wait(1s)
      kept = shown
    }

    reload(witness)
    expect dots(witness) == kept
  }
}

test "the question about replacing a picture waits until the pointer has been lifted" {
  set_time_limit(120s)
  tab = open_studio()
  wait(1s)
  tab.store_file("picture", "hay".bytes)
  ask(tab, "Draw", [(100, 400)])
  begin(tab, [(110, 400)])
  wait(1s)
  expect not tab.is_visible("Replace it")
  tab.pointer_up()
  tab.click("Replace it")
  wait(1s)
  reload(tab)
  expect dots(tab) == [0, 1] and tab.browser_messages().is_empty()
}

// It finds nothing for some reads, and then every read fails.
type FailingShelf { good_reads: Int }

FailingShelf is Shelf {
  fn look(edit self) -> Shelf.look {
    @good_reads -= 1
    if @good_reads >= 0 { :missing } else { :failed("The disk is busy.") }
  }
}

// Keeps a picture as another tab would, and returns its bytes.
fn keep_a_dot(tab: BrowserTab) -> List<u8> {
  var picture = Picture.blank()
  picture.ink(1000, 0)
  bytes = archive.encode(picture)
  tab.store_file("picture", bytes)
  bytes
}

fn expect_a_line_is_not_kept(tab: BrowserTab, kept: [u8]) {
  use(tab, "Draw", [(100, 580), (300, 580)])
  wait(1s)
  expect not is_blank(tab, 120, 580)
  is_as_it_was = tab.stored_file("picture") is some(file) and file.body == kept
  expect is_as_it_was and tab.has_text(css(".toasts"), "won't keep your picture")
}

test "a tab that can't read storage leaves what's kept there, and says so"
    with Shelf = FailingShelf { good_reads: 0 } {
  set_time_limit(120s)
  tab = open_tab("/")
  kept = keep_a_dot(tab)
  reload(tab)
  expect_a_line_is_not_kept(tab, kept)
}

test "so does a tab that could read storage when it opened"
    with Shelf = FailingShelf { good_reads: 1 } {
  set_time_limit(120s)
  tab = open_page()
  expect_a_line_is_not_kept(tab, keep_a_dot(tab))
}
