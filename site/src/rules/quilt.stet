// A stroke's texture while it's being pieced together, before it goes on the picture.
import random { Rng }
import ./area { Area }
import ./color { Color, difference, is_pale, paper }
import ./matching
import ./menu { Menu }
import ./picture { Cell, Source, cell_of, source_in }
import ./scoring { Probe }
import ./seam { Role, Spot }
import ./sheet { Frame, Pixel, Point, height, pixel_count, width }
import ./squares

pub type Quilt {
  // Where it's to go.
  pub readonly area: Area,
  // What the picture showed when the stroke began.
  pub readonly backdrop: List<Color>,
  pub readonly colors: List<Color>,
  // A pixel that no piece has covered yet has no source.
  cells: List<Cell>,
}
  claim @backdrop.size == pixel_count and @colors.size == pixel_count and @cells.size == pixel_count

pub fn Quilt.new(take area: Area, take backdrop: List<Color>) -> Quilt {
  require backdrop.size == pixel_count
  claim identical(result.area, old area)
    and result.backdrop == old backdrop
    and result.colors == old backdrop
  claim every pixel: Pixel { result.source_at(pixel) is none }

  Quilt { area, colors: backdrop, backdrop, cells: List.filled(pixel_count, paper) }
}

pub fn Quilt.source_at(self, pixel: Pixel) -> Source? { source_in(@cells[pixel]) }

fn Quilt.is_covered(self, pixel: Pixel) -> Bool { @cells[pixel] < 0 }

pub fn Quilt.is_bare(self, pixel: Pixel) -> Bool { @area.has(pixel) and not @is_covered(pixel) }

// Lays one of the best pieces over a window, and returns the corner that it was cut from.
pub fn Quilt.lay(edit self, window: Frame, menu: Menu, edit rng: Rng) -> Pixel {
  proved require window.columns() == menu.grain.side and window.rows() == menu.grain.side
  claim @gained_piece(old self, window, menu, result)
  claim identical(@area, old @area) and @backdrop == old @backdrop

  corner = matching.choose(menu.corners, menu.sample.value, @overlap(window), edit rng)
  shift = corner - window.corner()
  pixels = window.pixels()
  spots = pixels.map(pixel => Spot {
    role: @role(pixel, window),
    under: @colors[pixel],
    over: menu.sample.color_at(pixel + shift),
  })

  shows_piece = seam.least_visible(window.columns(), spots)
  for i, pixel in pixels {
    if not shows_piece[i] { continue }
    proof squares.is_tasted_at(menu.sample.value, corner, window, pixel)
    @cells[pixel] = cell_of(Source { slot: menu.slot, pixel: pixel + shift })
    @colors[pixel] = spots[i].over
  }

  corner
}

// Whether the piece at `corner` was among the best for a window, and all that has changed since
// `before` is that parts of it have been laid there.
pub spec fn Quilt.gained_piece(
  self,
  before: Quilt,
  window: Frame,
  menu: Menu,
  corner: Pixel,
) -> Bool {
  matching.is_among_best(corner, menu.corners, menu.sample.value, before.overlap(window))
    and every pixel: Pixel { @is_same_or_from(before, pixel, window, menu, corner) }
}

spec fn Quilt.is_same_or_from(
  self,
  before: Quilt,
  pixel: Pixel,
  window: Frame,
  menu: Menu,
  corner: Pixel,
) -> Bool {
  if @cells[pixel] == before.cells[pixel] and @colors[pixel] == before.colors[pixel] { return true }
  source = @source_at(pixel) else return false
  window.has(Point.of(pixel))
    and source.slot == menu.slot
    and source.pixel - corner == pixel - window.corner()
    and menu.sample.has(source.pixel)
    and @colors[pixel] == menu.sample.color_at(source.pixel)
}

// What a piece has to agree with: the pieces that it overlaps, and any drawing round the stroke.
pub fn Quilt.overlap(self, window: Frame) -> List<Probe> {
  // A probe is what the quilt now shows at some place in the window. The stroke's own pixels count
  // four times.
  claim every probe in result {
    Pixel.of(window.corner() + probe.offset) is some(pixel)
      and window.has(Point.of(pixel))
      and probe.color == @colors[pixel]
      and @has_something_at(pixel)
      and probe.weight == if @area.has(pixel) { 4 } else { 1 }
  }

  // Every pixel of the window that has a piece or some drawing is a probe, and none is so twice.
  claim every pixel: Pixel { @is_probed(pixel, window, result) }
  claim every i in 1..result.size { result[i - 1].offset < result[i].offset }

  var probes = List<Probe>()
  for y in window.top..window.bottom {
    for x in window.left..window.right {
      pixel = y * width + x
      if @is_bare(pixel) or (not @area.has(pixel) and is_pale(@colors[pixel])) { continue }

      // It matters most that the stroke agrees with itself.
      weight = if @area.has(pixel) { 4 } else { 1 }
      probes.push(Probe { offset: pixel - window.corner(), color: @colors[pixel], weight })
    }
  }

  probes
}

spec fn Quilt.has_something_at(self, pixel: Pixel) -> Bool {
  if @area.has(pixel) {
    @source_at(pixel) is not none
  } else {
    difference(@colors[pixel], paper) > 60
  }
}

spec fn Quilt.is_probed(self, pixel: Pixel, window: Frame, probes: [Probe]) -> Bool {
  is_due = window.has(Point.of(pixel)) and @has_something_at(pixel)
  not is_due or any probe in probes { window.corner() + probe.offset == pixel }
}

fn Quilt.role(self, pixel: Pixel, window: Frame) -> Role {
  if not @area.has(pixel) { return :absent }
  if not @is_covered(pixel) { return :bare }
  if @runs_on(pixel, window) { :keep } else { :either }
}

// Whether the quilt carries on from this pixel to one outside the window. A seam can't go there,
// since it would be the window's straight edge.
fn Quilt.runs_on(self, pixel: Pixel, window: Frame) -> Bool {
  Point { x, y } = Point.of(pixel)
  (x == window.left and x > 0 and @is_covered(pixel - 1))
    or (x == window.right - 1 and x < width - 1 and @is_covered(pixel + 1))
    or (y == window.top and y > 0 and @is_covered(pixel - width))
    or (y == window.bottom - 1 and y < height - 1 and @is_covered(pixel + width))
}
