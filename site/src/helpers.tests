// What a person does with the page, for its tests. Places are in the sheet's own pixels.
import test_tabs { BrowserTab, TestColor, becomes_true, css, open_blank_tab, wait }
import ./keeper { Shelf }
import ./rules/archive
import ./rules/picture { Picture }

pub const paper = TestColor { r: 255, g: 250, b: 239, a: 255 }

// The color of a grocery's shelf.
pub const board = TestColor { r: 178, g: 122, b: 75, a: 255 }

// Paths that wander over the sampler's patches.
pub const flowers = [(62, 62), (190, 62), (190, 106), (62, 106), (62, 150), (190, 150)]
pub const pebbles = [(298, 62), (426, 62), (426, 106), (298, 106), (298, 150), (426, 150)]
pub const shelves = [(534, 66), (662, 66), (662, 106), (534, 106), (534, 146), (662, 146)]

// This keeps the goat busy for a few seconds.
pub const long_stroke = [(100, 400), (860, 400), (860, 560), (100, 560)]

// On a first visit, the demonstration has just begun.
pub fn open_page(browser: Str = "tab", has_touch_screen: Bool = false) -> BrowserTab {
  tab = open_blank_tab(browser: browser)
  if has_touch_screen { tab.add_touch_screen() }
  tab.visit("/")
  await_opening(tab)
  tab
}

// The four patches, with the goat empty.
pub fn open_studio(browser: Str = "tab", has_touch_screen: Bool = false) -> BrowserTab {
  tab = open_page(browser: browser, has_touch_screen: has_touch_screen)
  undo_demonstration(tab)
  tab
}

// It has three chores.
pub fn undo_demonstration(tab: BrowserTab) {
  for _ in 0..3 { tab.click("Undo") }
  expect tab.is_disabled("Undo")
}

// A tab that was hidden is shown again.
pub fn reload(tab: BrowserTab) {
  tab.reload()
  tab.show()
  await_opening(tab)
}

pub fn await_opening(tab: BrowserTab) {
  expect becomes_true(10s, () => tab.count(css(".studio[aria-busy=true]")) == 0)
}

// The middle of one of the sheet's pixels, on the screen.
pub fn on_screen(tab: BrowserTab, x: Int, y: Int) -> (F64, F64) {
  scale = tab.bounding_box(css(".sheet")).width / 960.0
  ((F64(x) + 0.5) * scale, (F64(y) + 0.5) * scale)
}

pub fn point(tab: BrowserTab, x: Int, y: Int) {
  (across, down) = on_screen(tab, x, y)
  tab.point_at(css(".sheet"), across, down)
}

// The canvases that lie on the sheet.
pub table Layer | selector: Str {
  picture       | "#picture"
  doodles       | "#doodles"
  wash          | "canvas.wash"
  seams         | ".seams"
}

pub fn color(tab: BrowserTab, x: Int, y: Int, layer: Layer = :picture) -> TestColor {
  (across, down) = on_screen(tab, x, y)
  tab.color_at(css(layer.selector), across, down)
}

// Whether a layer has anything at a place.
pub fn shows(tab: BrowserTab, layer: Layer, x: Int, y: Int) -> Bool {
  color(tab, x, y, layer: layer).a > 0
}

// Twelve colors along a row, which is enough to tell one texture from another.
pub fn strip(tab: BrowserTab, x: Int, y: Int) -> List<TestColor> {
  List.filled_by(12, i => color(tab, x + 5 * i, y))
}

pub fn is_blank(tab: BrowserTab, x: Int, y: Int) -> Bool { strip(tab, x, y).all(it => it == paper) }

// Presses and moves, but doesn't let go.
pub fn begin(tab: BrowserTab, path: [(Int, Int)]) {
  point(tab, path[0].0, path[0].1)
  tab.pointer_down()
  for (x, y) in path[1..] { point(tab, x, y) }
}

pub fn finish(tab: BrowserTab) {
  tab.pointer_up()
  settle(tab)
}

pub fn settle(tab: BrowserTab) {
  expect becomes_true(20s, () => tab.count(css(".wash, .nibbled")) == 0)
}

// Makes a gesture, and doesn't wait for the goat.
pub fn ask(tab: BrowserTab, tool: Str, path: [(Int, Int)]) {
  tab.click(tool)
  begin(tab, path)
  tab.pointer_up()
}

pub fn use(tab: BrowserTab, tool: Str, path: [(Int, Int)]) {
  ask(tab, tool, path)
  settle(tab)
}

pub fn is_pressed(tab: BrowserTab, name: Str) -> Bool {
  tab.attribute(name, "aria-pressed") == "true"
}

pub fn says(tab: BrowserTab, words: Str) -> Bool { tab.has_text(css(".speech"), words) }

// Points at a pixel, and reads back where the page says that it came from.
pub fn source_of(tab: BrowserTab, x: Int, y: Int) -> (Int, Int)? {
  point(tab, x, y)
  words = tab.texts(css(".source p"))
    .join("")
    .replace(",", "")
    .replace(".", "")
    .words()
    .list()
    .map(it => "{it}")
  ["Pixel", across, down, "is", shade, "from", source_x, source_y] = words else return none
  shown = color(tab, x, y)
  expect across == "{x}"
    and down == "{y}"
    and shade == "#{shown.r.hex(2)}{shown.g.hex(2)}{shown.b.hex(2)}"
  (try source_x.to_int(), try source_y.to_int())
}

pub fn bmp_file(columns: Int, rows: Int, color_at: fn(Int, Int) -> Int) -> List<u8> {
  var bytes = concat(["BM"])
  for field in [54 + 4 * columns * rows, 0, 54, 40, columns, rows, 0x200001, 0, 0, 0, 0, 0, 0] {
    bytes.put_le32(u32(field))
  }

  for y in reverse 0..rows {
    for x in 0..columns { bytes.put_le32(u32(0xff000000 + color_at(x, y))) }
  }

  bytes
}

pub fn plain_square(side: Int, shade: Int) -> List<u8> { bmp_file(side, side, (_, _) => shade) }

pub fn teal_square(side: Int) -> List<u8> { plain_square(side, 0x008080) }

// Drops some files on the sheet at once, and doesn't wait for them to be read.
pub fn drop_photos(tab: BrowserTab, files: [List<u8>], kind: Str = "bmp") {
  names = List.filled_by(files.size, i => "photo-{i}.{kind}")
  for i, file in files { tab.add_file(names[i], "image/{kind}", file) }
  tab.drop_files(css(".sheet"), names)
}

// The photo's top left corner is at 22, 22.
pub fn start_from_photo(tab: BrowserTab, file: List<u8>) {
  start_over(tab, "Blank sheet")
  drop_photos(tab, [file])
  expect becomes_true(5s, () => is_pressed(tab, "Taste"))
}

// Storage that has nothing in it, and keeps the page waiting until it's ready.
pub data SlowShelf { is_ready: Bool = false }

pub SlowShelf is Shelf {
  fn look(self) -> Shelf.look {
    if @is_ready { :missing } else { :timed_out }
  }
}

// Chooses a new sheet, and agrees if the page asks.
pub fn start_over(tab: BrowserTab, sheet: Str) {
  tab.click("New")
  tab.click(sheet)
  if tab.is_visible("Start a new sheet") { tab.click("Start a new sheet") }
}

// Draws each line by itself.
pub fn draw_lines(tab: BrowserTab, lines: [(Int, Int, Int, Int)]) {
  for (from_x, from_y, to_x, to_y) in lines { use(tab, "Draw", [(from_x, from_y), (to_x, to_y)]) }
}

pub fn draw_box(tab: BrowserTab, left: Int, top: Int, right: Int, bottom: Int) {
  draw_lines(tab, [
    (left, top, right, top),
    (right, top, right, bottom),
    (right, bottom, left, bottom),
    (left, bottom, left, top),
  ])
}

// A wall with a window and a roof. Its floor is drawn between each pair of columns.
pub fn draw_house(tab: BrowserTab, floor: [(Int, Int)] = [(300, 600)]) {
  draw_lines(tab, [(300, 600, 300, 400), (300, 400, 600, 400), (600, 400, 600, 600)])
  draw_lines(tab, floor.map(((from, to)) => (from, 600, to, 600)))
  draw_box(tab, 340, 440, 400, 500)
  draw_lines(tab, [(300, 400, 450, 300), (600, 400, 450, 300)])
}

// The picture as the page has saved it, which has the source of every pixel.
pub fn kept_picture(tab: BrowserTab) -> Picture {
  settle(tab)
  wait(1s)
  file = tab.stored_file("picture") else panic("nothing has been saved")
  archive.decode(file.body) else panic("what was saved is damaged")
}

// Which of the sampler's patches a pixel's paint comes from.
pub type Patch = flowers | pebbles | shelves | village

pub fn patch_at(picture: Picture, x: Int, y: Int) -> Patch? {
  source = try picture.source_at(y * 960 + x)
  Patch.all[source.pixel % 960 / 240]
}

pub fn count_pixels(is_counted: fn(Int, Int) -> Bool) -> Int {
  var count = 0
  for y in 0..640 {
    for x in 0..960 {
      if is_counted(x, y) { count += 1 }
    }
  }

  count
}

pub fn is_same(before: Picture, after: Picture, x: Int, y: Int) -> Bool {
  before.cells[y * 960 + x] == after.cells[y * 960 + x]
}

pub fn download(tab: BrowserTab) -> List<u8> {
  count = tab.downloads().size
  tab.click("Download")
  expect becomes_true(10s, () => tab.downloads().size > count)
  tab.downloads()[count].body
}

pub fn is_mirror_of(before: Picture, after: Picture) -> Bool {
  count_pixels((x, y) => after.color_at(y * 960 + x) != before.color_at(y * 960 + 959 - x)) == 0
}

// The columns of a row that aren't blank paper.
pub fn marked_in(picture: Picture, y: Int) -> List<Int> {
  List.filled_by(960, x => x).filter(x => picture.color_at(y * 960 + x) != 0xfffaef)
}
