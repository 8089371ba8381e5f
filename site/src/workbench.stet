// The picture, and how each chore is done to it. The studio says when.
import ./art/canvas
import ./art/doodle { Doodle }
import ./art/sampler
import ./chore { Chore }
import ./files
import ./pace
import ./rules/aim { Aim }
import ./rules/area { Area }
import ./rules/brush { Brush }
import ./rules/color { paper }
import ./rules/picture { Picture, Refusal, Slot }
import ./rules/sample { Sample }
import ./rules/sheet { Frame }
import ./rules/stroke { Hindrance, Stroke }
import ./rules/trail { Trail }
import ./tools { Choices, Tool }

pub var picture = Picture.blank()

// The samples that the goat is holding, oldest first.
pub live meals = @picture.held.map(slot => @picture.samples[slot])

pub fn blends(brush: Brush) -> Bool { @meals.size > 1 and brush.flavor == :both }

// The part of the picture that has changed since it was last shown.
pub var stale: Frame? = sheet.whole

pub fn take_stale() -> Frame? { @stale.take() }

fn mark_stale(frame: Frame) { @stale = frame.joined(@stale else frame) }

pub fn set_picture(take next: Picture) {
  @picture = next
  mark_stale(sheet.whole)
}

pub fn start_over(take fresh: Picture, tool: Tool, choices: Choices) {
  set_picture(fresh)
  tools.suggest(tool, choices)
}

// Why a chore came to nothing.
pub type Trouble = hungry | wont_taste(Refusal) | cant_paint(Hindrance)

// `choices` is what the artist had chosen by the time that the chore was asked for.
pub fn perform(chore: Chore, choices: Choices) -> Trouble? {
  // Only the artist chooses.
  claim tools.choose never called

  match chore {
    :taste(trail) => return taste(trail, choices)
    :graze(trail) => {
      await pace.graze_along(trail)
      return taste(trail, choices)
    }
    :paint(aim, brush) => return await paint(aim, brush)
    :draw(doodle) => draw(doodle)
    :erase(trail) => erase(trail)
    :spit_out(slot, sample) => spit_out(slot, sample.value)
    :add_photo(file) => if await files.read_photo(file) is some(photo) {
      mark_stale(photo.put_on(edit @picture))
      tools.suggest(:taste, choices)
    }
    :flip => set_picture(@picture.flipped())
    :blank_sheet => start_over(Picture.blank(), :draw, choices)
    :sampler_sheet => start_over(sampler.picture(), :taste, choices)
  }

  none
}

fn draw(doodle: Doodle) {
  canvas.ink(edit @picture, doodle.frame(), pen => doodle.draw(pen))
  mark_stale(doodle.frame())
}

fn erase(trail: Trail) {
  area = Area.under(trail)
  frame = area.bounds() else return
  for pixel in frame.pixels() {
    if area.has(pixel) { @picture.ink(pixel, paper) }
  }

  mark_stale(frame)
}

fn taste(trail: Trail, choices: Choices) -> Trouble? {
  @picture.taste(Area.under(trail).filled_in()) catch refusal { return :wont_taste(refusal) }
  tools.take_up_brush(choices)
  none
}

fn spit_out(slot: Slot, sample: Sample) {
  held = @picture.samples.get(slot)?.value
  if held == sample or held == sample.flipped() { @picture.spit_out(slot) }
}

fn paint(aim: Aim, brush: Brush) -> Trouble? {
  // The stroke is the one that was asked for.
  claim before Stroke.new(picture, painted, recipe, _) {
    identical(painted, aim) and brush.recipe(picture.held) == recipe
  }

  // The goat has no colors of its own.
  claim Picture.ink never called

  recipe = brush.recipe(@picture.held) else return :hungry
  var stroke = Stroke(@picture, aim, recipe, Random.below(1_000_000_000)) catch hindrance {
    return :cant_paint(hindrance)
  }

  (walk, steps) = (stroke.course.walk(), stroke.steps_left())
  await pace.paint_along(walk, steps, () => {
    tile = try stroke.advance(edit @picture)
    mark_stale(tile)
    tile
  })

  none
}
