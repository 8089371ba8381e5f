// Fills one stroke of the goat's brush, a step at a time.
import random { Rng }
import ./area { Area }
import ./depth { Depths }
import ./menu { Menu }
import ./picture { Picture, Slot }
import ./pieces { Grain }
import ./quilt { Quilt }
import ./route { Site, Step }
import ./seam { Role, Spot }
import ./sheet { Frame, Pixel, Point }
import ./trail { Radius, Trail }

// A stroke starts with one sample and ends with another, or with the same one.
pub data Recipe { first: Slot, last: Slot, grain: Grain }

pub type Stroke {
  pub readonly trail: Trail,
  first: Menu,
  last: Menu,
  quilt: Quilt,
  depths: Depths,
  // The pixels whose fate has been decided, and those of them that were painted.
  settled: Area,
  painted: Area,
  steps: List<Step>,
  steps_taken: Size,
  rng: Rng,
}
  claim every pixel: Pixel {
    if @quilt.area.has(pixel) { @trail.covers(pixel) }
  }
  claim @first.grain == @last.grain
  claim every step in @steps {
    if step is :lay(site) { site.suits(@trail, @first.grain) }
  }

pub type Hindrance = sample_too_thin | no_room

pub fn Stroke.new(picture: Picture, take trail: Trail, recipe: Recipe, seed: Int) -> Stroke {
  claim if succeeds { identical(result.trail, old trail) }

  samples = [picture.samples[recipe.first], picture.samples[recipe.last]]
  grain = pieces.grain_for(samples, recipe.grain)
  area = picture.unfenced(Area.under(trail))
  frame = area.bounds() else fail Hindrance.no_room
  depths = Depths.of(area, frame)
  if not frame.pixels().any(pixel => depths.at(pixel) > rim(trail.radius)) {
    fail Hindrance.no_room
  }

  first = menu_for(picture, recipe.first, grain)
  Stroke {
    last: if recipe.last == recipe.first { first } else { menu_for(picture, recipe.last, grain) },
    first,
    depths,
    steps: route.plan(area, trail, grain),
    quilt: Quilt(area, picture.colors()),
    trail,
    settled: Area.empty(),
    painted: Area.empty(),
    steps_taken: 0,
    rng: random.new(seed),
  }
}

fn menu_for(picture: Picture, slot: Slot, grain: Grain) -> Menu {
  Menu.of(picture, slot, grain) else fail Hindrance.sample_too_thin
}

pub fn Stroke.steps_left(self) -> Int { @steps.size - @steps_taken }

// Takes the next step, if there is one, and returns the part of the picture that it painted in.
pub fn Stroke.advance(edit self, edit picture: Picture) -> Frame? {
  // Nothing outside the brushed area changes, and nor does a patch that the goat is holding.
  claim every pixel: Pixel {
    picture.cells[pixel] == old picture.cells[pixel]
      or (@trail.covers(pixel) and not (old picture).is_fenced(pixel))
  }

  // Whatever changes is given the source that it has in the quilt.
  claim every pixel: Pixel {
    picture.cells[pixel] == old picture.cells[pixel]
      or (picture.source_at(pixel) is some(source) and @quilt.source_at(pixel) == source)
  }

  claim identical(picture.samples, old picture.samples) and picture.held == old picture.held
  claim identical(@trail, old @trail)

  step = try @steps.get(@steps_taken)
  @steps_taken += 1
  match step {
    :lay(site) => {
      @lay(site)
      none
    }
    :reveal_tile(tile) => {
      @reveal_tile(tile, edit picture)
      tile
    }
  }
}

fn Stroke.lay(edit self, site: Site) {
  proved require site.suits(@trail, @first.grain)

  if not site.tile.pixels().any(pixel => @quilt.is_bare(pixel)) { return }
  menu = if site.is_second { @last } else { @first }
  _ = @quilt.lay(site.window, menu, edit @rng)
}

// Copies a tile of the quilt to the picture, as far as the least visible seam between the two.
fn Stroke.reveal_tile(edit self, tile: Frame, edit picture: Picture) {
  window = tile.grown(min(tile.columns(), tile.rows()) * 3 / 4)
  pixels = window.pixels()
  spots = pixels.map(pixel => {
    Spot {
      role: @role(pixel),
      under: @quilt.backdrop[pixel],
      over: @quilt.colors[pixel],
      toll: 6 + @depths.at(pixel) / 3,
    }
  })

  shows_quilt = seam.least_visible(window.columns(), spots)
  for i, pixel in pixels {
    if not tile.has(Point.of(pixel)) or not @quilt.area.has(pixel) { continue }
    @settled.add(pixel)
    if not shows_quilt[i] { continue }
    @painted.add(pixel)
    picture.paint(pixel, @quilt.source_at(pixel) else panic("a tile is laid before it's revealed"))
  }
}

fn Stroke.role(self, pixel: Pixel) -> Role {
  if not @quilt.area.has(pixel) { return :beyond }
  if @settled.has(pixel) {
    return if @painted.has(pixel) { :cover } else { :keep }
  }

  if @depths.at(pixel) > rim(@trail.radius) { :cover } else { :either }
}

// The stroke's edge may fall anywhere within this distance of the brush's, so that it can go round
// a flower instead of through it.
pub fn rim(radius: Radius) -> Int { min(radius * 3 / 5, 36) }
