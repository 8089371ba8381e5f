// The picture, and the work that's waiting to be done on it. A stroke takes a moment to paint, so
// every change joins one queue, and they're made in the order that they were asked for.
import browser
import extra/undo { History }
import ./art/canvas
import ./art/doodle { Doodle }
import ./art/sampler
import ./files
import ./gesture
import ./rules/aim { Aim }
import ./rules/area { Area }
import ./rules/brush { Brush }
import ./rules/color { paper }
import ./rules/picture { Picture, Slot }
import ./rules/sample { Sample }
import ./rules/sheet { Frame, Point }
import ./rules/stroke { Stroke }
import ./rules/trail { Trail }
import ./tools { Choices, Tool }

pub type Chore =
  | draw(Doodle)
  | erase(Trail)
  | taste(Trail)
  // This is a taste for which the goat walks the trail by itself.
  | graze(Trail)
  | paint(Aim, Brush)
  // By its turn, the slot may have been given to another sample, or the sample flipped.
  | spit_out(Slot, Frozen<Sample>)
  | add_photo(File)
  | flip
  | blank_sheet
  | sampler_sheet

fn Chore.flipped(self) -> Chore {
  match self {
    :draw(doodle) => :draw(doodle.flipped())
    :erase(trail) => :erase(trail.flipped())
    :taste(trail) => :taste(trail.flipped())
    :graze(trail) => :graze(trail.flipped())
    :paint(aim, brush) => :paint(aim.flipped(), brush)
    :spit_out(_, _) | :add_photo(_) | :flip | :blank_sheet | :sampler_sheet => self
  }
}

// Turns a chore from the way that the sheet faces now to the way that it will after some requests,
// or back again.
fn Chore.turned_by(self, earlier: [Request]) -> Chore {
  var is_turned = false
  for it in earlier {
    if it.chore is :flip { is_turned = not is_turned }
    if it.chore is :blank_sheet | :sampler_sheet { is_turned = false }
  }

  if is_turned { @flipped() } else { self }
}

// A chore, facing the way that the sheet will at its turn, and what the artist had chosen by the
// time that it was asked for.
data Request { chore: Chore, choices: Choices }

// Why the last chore came to nothing.
pub type Trouble = hungry | only_paper | too_many_samples | sample_too_thin | no_room | on_a_line

pub var picture = Picture.blank()

// No work is done until the picture from the last visit has been looked for.
pub var is_open = false

// This goes up whenever a change to the picture is finished or undone.
pub var revision = 0

// Each step costs 2.5 MB.
var history = History<Picture>.new(max_steps: 40)

// What Redo would bring back, last first. Finished work is in the history. It's only undone when
// nothing is waiting, so it's always the first to come back, and to the picture that it was made
// on.
type Undone = finished | unfinished(Request)

var taken_back = List<Undone>()

// The picture as it was when the chore that's under way began.
var before: Picture? = none

pub live can_undo = @is_open and (@history.can_undo() or not @chores.is_empty())
pub live can_redo = not @taken_back.is_empty()

// The samples that the goat is holding, oldest first.
pub live meals = @picture.held.map(slot => @picture.samples[slot])

// The first of these is under way.
var requests = List<Request>()

// They're shown the way that the sheet faces now.
pub live chores = List.filled_by(@requests.size, i => @requests[i].chore.turned_by(@requests[..i]))
pub var chores_done = 0
pub var trouble: Trouble? = none

// A download waits its turn too, but isn't a chore, since Undo and Redo pass it by. Each of these
// is what `chores_done` will be when one is due.
var downloads = List<Int>()

// The part of its trail that the goat has still to walk, while it's at work.
pub var ahead: Trail? = none
pub live is_grazing = @chores.first() is some(:graze(_))
pub live workplace: Point? = @ahead?.dabs.first()?.nearest()

// The tiles that it has painted so far.
pub var done_tiles = List<Frame>()

// The part of the picture that has changed since it was last shown.
pub var stale: Frame? = sheet.whole

pub fn open(take opened: Picture) {
  start_over(opened, if opened.held.is_empty() { :taste } else { :paint }, Choices {})
  @is_open = true
  give_due_downloads()
}

// The picture without any stroke that's half painted.
pub fn finished_picture() -> Picture { @before else @picture }

pub fn has_nothing_to_lose() -> Bool {
  if not @requests.is_empty() { return false }
  colors = @picture.colors()
  colors.all(color => color == paper) or colors == sampler.picture().colors()
}

pub fn blends(brush: Brush) -> Bool { @meals.size > 1 and brush.flavor == :both }

pub fn take_stale() -> Frame? { @stale.take() }

fn mark_stale(frame: Frame) { @stale = frame.joined(@stale else frame) }

// A complaint is out of date once another tool has been picked up.
task forget_trouble {
  restart on tools.tool

  @trouble = none
}

pub fn request(take chore: Chore) { request_as_of(tools.choices, chore) }

pub fn request_as_of(choices: Choices, take chore: Chore) {
  @taken_back.clear()
  enqueue(Request { chore: chore.turned_by(@requests), choices })
}

fn enqueue(take next: Request) {
  @requests.push(next)
  work()
}

pub fn request_download() {
  @downloads.push(@chores_done + @requests.size)
  give_due_downloads()
}

fn give_due_downloads() {
  while @is_open and @downloads.first() == @chores_done {
    @downloads.remove(0)
    files.download(@picture)
  }
}

action work() {
  skip if running

  await until @is_open
  while @requests.first() is some(next) {
    @before = @picture
    @trouble = none
    @trouble = await perform(copy next.chore, next.choices)
    if @before.take() is some(earlier) and earlier != @picture {
      @history.record(earlier)
      @revision += 1
    }

    @ahead = none
    @done_tiles.clear()
    @requests.remove(0)
    @chores_done += 1
    give_due_downloads()
  }
}

fn perform(chore: Chore, choices: Choices) -> Trouble? {
  // Only the artist chooses.
  claim tools.choose never called

  match chore {
    :taste(trail) => return taste(trail, choices)
    :graze(trail) => return await graze(trail, choices)
    :paint(aim, brush) => return await paint(aim, brush)
    :draw(doodle) => draw(doodle)
    :erase(trail) => erase(trail)
    :spit_out(slot, sample) => spit_out(slot, sample.value)
    :add_photo(file) => if await files.read_photo(file) is some(photo) {
      mark_stale(photo.put_on(edit @picture))
      tools.suggest(:taste, choices)
    }
    :flip => {
      await until not gesture.is_under_way
      @picture = @picture.flipped()
      mark_stale(sheet.whole)
    }
    :blank_sheet => start_over(Picture.blank(), :draw, choices)
    :sampler_sheet => start_over(sampler.picture(), :taste, choices)
  }

  none
}

// Takes back the last thing that was asked for, even if it's still waiting or half done.
pub fn undo() {
  if not @can_undo { return }
  if @requests.pop() is some(latest) {
    @taken_back.push(:unfinished(latest))
    @downloads = @downloads.map(due => min(due, @chores_done + @requests.size))
    if not @requests.is_empty() { return }
    work.stop()
    if @before.take() is some(earlier) { @picture = earlier }
    give_due_downloads()
  } else {
    @taken_back.push(:finished)
    shown = @picture
    @history.undo(edit @picture)
    drop_drag_if_turned(shown)
  }

  show_afresh()
}

pub fn redo() {
  latest = @taken_back.pop() else return
  match latest {
    :unfinished(again) => enqueue(again)
    :finished => {
      shown = @picture
      @history.redo(edit @picture)
      drop_drag_if_turned(shown)
      show_afresh()
    }
  }
}

// Undo and Redo don't wait, and a drag can't go on over a sheet that has turned under it.
fn drop_drag_if_turned(shown: Picture) {
  if gesture.is_under_way and @picture == shown.flipped() { gesture.cancel() }
}

fn show_afresh() {
  @ahead = none
  @done_tiles.clear()
  @trouble = none
  @revision += 1
  mark_stale(sheet.whole)
}

fn start_over(take fresh: Picture, tool: Tool, choices: Choices) {
  @picture = fresh
  mark_stale(sheet.whole)
  tools.suggest(tool, choices)
}

fn draw(doodle: Doodle) {
  canvas.ink(edit @picture, doodle.frame(), pen => doodle.draw(pen))
  mark_stale(doodle.frame())
}

fn erase(trail: Trail) {
  area = Area.under(trail)
  frame = area.bounds() else return
  for pixel in frame.pixels() {
    if area.has(pixel) { @picture.ink(pixel, paper) }
  }

  mark_stale(frame)
}

fn taste(trail: Trail, choices: Choices) -> Trouble? {
  @picture.taste(Area.under(trail).filled_in()) catch refusal {
    return if refusal == :only_paper { :only_paper } else { :too_many_samples }
  }

  tools.take_up_brush(choices)
  none
}

fn spit_out(slot: Slot, sample: Sample) {
  held = @picture.samples.get(slot)?.value
  if held == sample or held == sample.flipped() { @picture.spit_out(slot) }
}

fn graze(trail: Trail, choices: Choices) -> Trouble? {
  steps = 60
  for left in reverse 0..steps {
    @ahead = trail.last_part(left, steps)
    await sleep(20ms)
  }

  taste(trail, choices)
}

fn paint(aim: Aim, brush: Brush) -> Trouble? {
  // The stroke is the one that was asked for.
  claim before Stroke.new(picture, painted, recipe, _) {
    identical(painted, aim) and brush.recipe(picture.held) == recipe
  }

  // The goat has no colors of its own.
  claim Picture.ink never called

  recipe = brush.recipe(@picture.held) else return :hungry
  var stroke = Stroke(@picture, aim, recipe, Random.below(1_000_000_000)) catch hindrance {
    return match hindrance {
      :sample_too_thin => :sample_too_thin
      :no_room => :no_room
      :on_a_line => :on_a_line
    }
  }

  // A long stroke goes faster, so that it doesn't keep the artist waiting.
  steps = stroke.steps_left()
  steps_a_frame = (steps / 100).clamp(2, 10)
  walk = stroke.course.walk()
  while stroke.steps_left() > 0 {
    await pause_for_show()
    for _ in 0..steps_a_frame {
      tile = stroke.advance(edit @picture) else continue
      mark_stale(tile)
      @done_tiles.push(tile)
    }

    @ahead = walk.last_part(stroke.steps_left(), steps)
  }

  none
}

// A hidden tab has no frames, and may be discarded, so there the goat gets on with its work.
fn pause_for_show() {
  if not Window.is_visible() { return }
  await race(
    () => { _ = await Window.next_frame() },
    () => await Window.wait_for(["visibilitychange"]),
  )
}
