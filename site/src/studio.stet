// The picture, and the work that's waiting to be done on it. A stroke takes a moment to paint, so
// every change joins one queue, and they're made in the order that they were asked for.
import ./art/canvas
import ./art/doodle { Doodle }
import ./art/sampler
import ./rules/area { Area }
import ./rules/color { paper }
import ./rules/picture { Slot }
import ./rules/sheet { Frame, Point }
import ./rules/stroke { Recipe, Stroke }
import ./rules/trail { Trail }
import ./tools { Brush }

pub type Chore = draw(Doodle) | erase(Trail) | taste(Trail) | paint(Trail, Brush) | spit_out(Slot)

// Why the last chore came to nothing.
pub type Trouble = hungry | only_paper | too_many_samples | sample_too_thin | no_room

pub var picture = sampler.picture()

// The samples that the goat is holding, oldest first.
pub live meals = @picture.held.map(slot => @picture.samples[slot])

// The first of these is under way.
pub var chores = List<Chore>()
pub var trouble: Trouble? = none

// The part of its trail that the goat has still to walk, while it's at work.
pub var ahead: Trail? = none
pub live workplace: Point? = @ahead?.dabs.first()

// The part of the picture that has changed since it was last shown.
pub var stale: Frame? = sheet.whole

pub fn take_stale() -> Frame? { @stale.take() }

fn mark_stale(frame: Frame) { @stale = frame.joined(@stale else frame) }

// A complaint is out of date once another tool has been picked up.
task forget_trouble {
  restart on tools.tool

  @trouble = none
}

pub fn request(take chore: Chore) {
  @chores.push(chore)
  work()
}

action work() {
  skip if running

  while @chores.first() is some(chore) {
    @trouble = none
    @trouble = match copy chore {
      :draw(doodle) => draw(doodle)
      :erase(trail) => erase(trail)
      :taste(trail) => taste(trail)
      :paint(trail, brush) => await paint(trail, brush)
      :spit_out(slot) => spit_out(slot)
    }

    @ahead = none
    @chores.remove(0)
  }
}

fn draw(doodle: Doodle) -> Trouble? {
  canvas.ink(edit @picture, doodle.frame(), pen => doodle.draw(pen))
  mark_stale(doodle.frame())
  none
}

fn erase(trail: Trail) -> Trouble? {
  area = Area.under(trail)
  frame = try area.bounds()
  for pixel in frame.pixels() {
    if area.has(pixel) { @picture.ink(pixel, paper) }
  }

  mark_stale(frame)
  none
}

fn taste(trail: Trail) -> Trouble? {
  @picture.taste(Area.under(trail).filled_in()) catch refusal {
    return if refusal == :only_paper { :only_paper } else { :too_many_samples }
  }

  tools.take_up_brush()
  none
}

fn spit_out(slot: Slot) -> Trouble? {
  @picture.spit_out(slot)
  if @picture.held.is_empty() { tools.put_down_brush() }
  none
}

fn paint(trail: Trail, brush: Brush) -> Trouble? {
  recipe = recipe_for(brush) else return :hungry
  var stroke = Stroke(@picture, trail, recipe, Random.below(1_000_000_000)) catch hindrance {
    return if hindrance == :no_room { :no_room } else { :sample_too_thin }
  }

  // A long stroke goes faster, so that it doesn't keep the artist waiting.
  steps = stroke.steps_left()
  steps_a_frame = (steps / 100).clamp(2, 10)
  while stroke.steps_left() > 0 {
    _ = await Window.next_frame()
    for _ in 0..steps_a_frame {
      if stroke.advance(edit @picture) is some(tile) { mark_stale(tile) }
    }

    @ahead = trail.last_part(stroke.steps_left(), steps)
  }

  none
}

// This is none if the goat has nothing to paint with.
pub fn recipe_for(brush: Brush) -> Recipe? {
  (older, newer) = (try @picture.held.first(), try @picture.held.last())
  Recipe {
    first: if brush.flavor == :second { newer } else { older },
    last: if brush.flavor == :first { older } else { newer },
    grain: brush.grain,
  }
}
