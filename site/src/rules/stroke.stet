// Paints one stroke of the goat's brush, or one fill, a step at a time.
import random { Rng }
import ./aim { Aim }
import ./area { Area }
import ./course { Course }
import ./edge { Edge }
import ./grain { Grain, grain_for }
import ./menu { Menu }
import ./picture { Picture, Slot, Source }
import ./quilt { Quilt }
import ./route { Site, Step }
import ./shape
import ./sheet { Frame, Pixel, Point, width }

// A stroke starts with one sample and ends with another, or with the same one.
pub data Recipe { first: Slot, last: Slot, grain: Grain }

pub type Stroke {
  pub readonly aim: Aim,
  pub readonly course: Course,
  first: Menu,
  last: Menu,
  quilt: Quilt,
  edge: Edge?,
  // The pixels whose fate has been decided, and those of them that were painted.
  settled: Area,
  painted: Area,
  steps: List<Step>,
  steps_taken: Size,
  rng: Rng,
}
  claim every pixel: Pixel {
    if @quilt.area.has(pixel) and @aim.trail() is some(trail) { trail.covers(pixel) }
  }
  claim @first.grain == @last.grain
  claim (@edge is none) == (@aim is :fill(_, _))
  claim every step in @steps {
    if step is :lay(site) { site.suits(@course, @first.grain) }
  }
  // Every pixel that has been laid was tasted, and is from the right sample for its place.
  claim every pixel: Pixel {
    if @quilt.source_at(pixel) is some(source) {
      (is_from(source, @first) and is_near_part(pixel, @course, @first.grain, 0, 84))
        or (is_from(source, @last) and is_near_part(pixel, @course, @first.grain, 16, 100))
    }
  }

spec fn is_from(source: Source, menu: Menu) -> Bool {
  source.slot == menu.slot and menu.sample.has(source.pixel)
}

// Whether a pixel is less than a piece's side, across and down, from some point that's between
// `least` and `most` percent of the way along a course.
spec fn is_near_part(pixel: Pixel, course: Course, grain: Grain, least: Int, most: Int) -> Bool {
  any point: Point {
    (point.x - pixel % width).abs() < grain.side
      and (point.y - pixel / width).abs() < grain.side
      and least <= course.percent_at(point) <= most
  }
}

// Whether a picture still has the samples that the stroke was begun with.
pub fn Stroke.belongs_to(self, picture: Picture) -> Bool {
  picture.samples.get(@first.slot) == @first.sample
    and picture.samples.get(@last.slot) == @last.sample
}

// Whether each pixel of a fill has either been painted from its samples, or is still to come.
pub spec fn Stroke.is_on_track(self, picture: Picture) -> Bool {
  @aim is not :fill(_, _) or every pixel: Pixel {
    if @quilt.area.has(pixel) {
      not picture.is_fenced(pixel)
        and (@shows_at(pixel, picture)
          or any i in @steps_taken..@steps.size { @steps[i].reveals(pixel) })
    }
  }
}

spec fn Stroke.shows_at(self, pixel: Pixel, picture: Picture) -> Bool {
  @painted.has(pixel)
    and picture.source_at(pixel) is some(source)
    and (is_from(source, @first) or is_from(source, @last))
}

// A fill begins on track, and each step keeps it so. This says what that comes to at the end.
pub proof fn leaves_nothing_bare(stroke: Stroke, picture: Picture) {
  require stroke.aim is :fill(_, _) and stroke.is_on_track(picture) and stroke.steps_left() == 0
  claim every pixel: Pixel {
    if stroke.quilt.area.has(pixel) { stroke.shows_at(pixel, picture) }
  }
}

pub type Hindrance = sample_too_thin | no_room | on_a_line

pub fn Stroke.new(picture: Picture, take aim: Aim, recipe: Recipe, seed: Int) -> Stroke {
  claim if succeeds {
    identical(result.aim, old aim)
      and result.first.slot == recipe.first
      and result.last.slot == recipe.last
      and result.first.grain == grain_for([result.first.sample, result.last.sample], recipe.grain)
      and result.belongs_to(picture)
  }

  claim if (old aim).keeps_to_shape() and shape.is_line(picture, (old aim).start().pixel()) {
    fails
  }

  // Its area is just what was asked for, and has no line in it if it keeps to a shape.
  claim if succeeds {
    every pixel: Pixel {
      result.quilt.area.has(pixel) == result.aim.asks_for(pixel, picture)
        and not (result.aim.keeps_to_shape()
          and result.quilt.area.has(pixel)
          and shape.is_line(picture, pixel))
    }
  }

  claim if succeeds {
    result.is_on_track(picture)
      and result.quilt.area.bounds() is some(frame)
      and result.course == result.aim.course_in(frame)
  }

  // It starts with nothing laid, and matches its pieces against what the picture shows.
  claim if succeeds {
    every pixel: Pixel {
      result.quilt.source_at(pixel) is none
        and result.quilt.colors[pixel] == picture.color_at(pixel)
    }
  }

  samples = [picture.samples[recipe.first], picture.samples[recipe.last]]
  grain = grain_for(samples, recipe.grain)
  area = aim.area_in(picture) else {
    fail if picture.is_fenced(aim.start().pixel()) { Hindrance.no_room } else { :on_a_line }
  }

  frame = area.bounds() else fail Hindrance.no_room
  edge = Edge.of(aim, area, frame)
  if edge is some(it) and not frame.pixels().any(pixel => it.is_past_rim(pixel)) {
    fail Hindrance.no_room
  }

  course = aim.course_in(frame)
  first = menu_for(picture, recipe.first, grain)
  Stroke {
    last: if recipe.last == recipe.first { first } else { menu_for(picture, recipe.last, grain) },
    first,
    edge,
    steps: route.plan(area, course, grain),
    quilt: Quilt(area, picture.colors()),
    aim,
    course,
    settled: Area.empty(),
    painted: Area.empty(),
    steps_taken: 0,
    rng: random.new(seed),
  }
}

fn menu_for(picture: Picture, slot: Slot, grain: Grain) -> Menu {
  Menu.of(picture, slot, grain) else fail Hindrance.sample_too_thin
}

pub fn Stroke.steps_left(self) -> Int { @steps.size - @steps_taken }

// Takes the next step, if there is one, and returns the part of the picture that it painted in.
pub fn Stroke.advance(edit self, edit picture: Picture) -> Frame? {
  require @belongs_to(picture)

  // These are the promises to the artist.
  //
  // Nothing outside the brushed area changes, and nor does a patch that the goat is holding.
  claim every pixel: Pixel {
    picture.cells[pixel] == old picture.cells[pixel]
      or (not (old picture).is_fenced(pixel)
        and if @aim.trail() is some(trail) { trail.covers(pixel) })
  }

  // Only the area that was asked for changes, so a shape's lines don't.
  claim every pixel: Pixel {
    picture.cells[pixel] == old picture.cells[pixel] or @quilt.area.has(pixel)
  }

  // No sample changes, and the goat holds what it did.
  claim identical(picture.samples, old picture.samples) and picture.held == old picture.held

  // All new paint is a tasted pixel of one of the stroke's two samples.
  claim every pixel: Pixel {
    picture.cells[pixel] == old picture.cells[pixel]
      or (picture.source_at(pixel) is some(source)
        and (is_from(source, @first) or is_from(source, @last)))
  }

  // The quilt only changes by gaining one of the best pieces of the sample that the plan names.
  claim identical(@quilt, old @quilt)
    or (@steps.get(old @steps_taken) is some(:lay(site)) and any corner: Pixel {
      @quilt.gained_piece(
        old @quilt,
        site.window,
        if site.is_second { @last } else { @first },
        corner,
      )
    })

  // The page is told of every change, so that it can show it.
  claim every pixel: Pixel {
    picture.cells[pixel] == old picture.cells[pixel]
      or (result is some(tile) and tile.has(Point.of(pixel)))
  }

  // The rest only carry proofs that are stated elsewhere.
  //
  // Paint has the source that it has in the quilt, so what's proved of that holds of the picture.
  claim every pixel: Pixel {
    picture.cells[pixel] == old picture.cells[pixel]
      or (picture.source_at(pixel) is some(source) and @quilt.source_at(pixel) == source)
  }

  // A fill stays on track, from `Stroke.new` to `leaves_nothing_bare`.
  claim if (old self).is_on_track(old picture) { @is_on_track(picture) }

  // What `Stroke.new` says of these holds at every step.
  claim identical(@quilt.area, old @quilt.area)
  claim identical(
    (@aim, @course, @first, @last, @steps),
    old (@aim, @course, @first, @last, @steps),
  )

  step = try @steps.get(@steps_taken)
  @steps_taken += 1
  match step {
    :lay(site) => {
      @lay(site)
      none
    }
    :reveal_tile(tile) => {
      @reveal_tile(tile, edit picture)
      tile
    }
  }
}

fn Stroke.lay(edit self, site: Site) {
  proved require site.suits(@course, @first.grain)

  if not site.tile.pixels().any(pixel => @quilt.is_bare(pixel)) { return }
  menu = if site.is_second { @last } else { @first }
  _ = @quilt.lay(site.window, menu, edit @rng)
}

// Copies a tile of the quilt to the picture, as far as the stroke's edge.
fn Stroke.reveal_tile(edit self, tile: Frame, edit picture: Picture) {
  proved require @belongs_to(picture)
  claim every pixel: Pixel {
    if (old self).shows_at(pixel, old picture) { @shows_at(pixel, picture) }
  }

  claim every pixel: Pixel {
    if @edge is none
        and @quilt.area.has(pixel)
        and tile.has(Point.of(pixel))
        and not (old picture).is_fenced(pixel) {
      @shows_at(pixel, picture)
    }
  }

  pixels = tile.pixels()
  shows_quilt = if @edge is some(edge) {
    edge.cut(tile, @quilt, @settled, @painted)
  } else {
    List.filled(pixels.size, true)
  }

  for i, pixel in pixels {
    invariant every done: Pixel {
      if (old self).shows_at(done, old picture)
          or (@edge is none
            and pixels[..i].has(done)
            and @quilt.area.has(done)
            and not (old picture).is_fenced(done)) {
        @shows_at(done, picture)
      }
    }

    if not @quilt.area.has(pixel) { continue }
    @settled.add(pixel)
    if not shows_quilt[i] { continue }
    @painted.add(pixel)
    picture.paint(pixel, @quilt.source_at(pixel) else panic("a tile is laid before it's revealed"))
  }
}
