// Gives each job its turn, and takes work back for Undo. A stroke takes a moment to paint, so every
// change joins one queue, and they're made in the order that they were asked for.
import ./art/sampler
import ./chore { Chore }
import ./files
import ./gesture
import ./pace
import ./past { Arrival, Past }
import ./queue { Queue }
import ./rules/color { paper }
import ./rules/picture { Picture }
import ./tools { Choices }
import ./workbench { Trouble }

// No work is done until the picture from the last visit has been looked for.
pub var is_open = false

var unfinished = Queue()
var finished = Past()

// The first of these is under way.
pub live chores = @unfinished.chores()
pub live is_grazing = @chores.first() is some(:graze(_))
pub var chores_done = 0

// The picture as it was when the chore that's under way began.
var before: Picture? = none

// Why the last chore came to nothing.
pub var trouble: Trouble? = none

// This goes up whenever a change to the picture is finished or undone.
pub var revision = 0

pub live can_undo = @is_open and (@finished.can_undo() or not @chores.is_empty())
pub live can_redo = @finished.can_redo() or @unfinished.can_redo()

pub fn open(take opened: Picture) {
  workbench.start_over(opened, if opened.held.is_empty() { :taste } else { :paint }, Choices {})
  @is_open = true
}

// The picture without any stroke that's half painted.
pub fn finished_picture() -> Picture { @before else workbench.picture }

pub fn has_nothing_to_lose() -> Bool {
  if not @chores.is_empty() { return false }
  colors = workbench.picture.colors()
  colors.all(color => color == paper) or colors == sampler.picture().colors()
}

// A complaint is out of date once another tool has been picked up.
task forget_trouble {
  restart on tools.tool

  @trouble = none
}

pub fn request(take chore: Chore) { request_as_of(tools.choices, chore) }

pub fn request_as_of(choices: Choices, take chore: Chore) {
  @finished.empty_redo()
  @unfinished.add_chore(chore, choices)
  work()
}

pub fn request_download() {
  @unfinished.add_download()
  work()
}

action work() {
  skip if running

  await until @is_open
  while @unfinished.first() is some(job) {
    match job {
      :change(chore, choices) => await carry_out(chore, choices)
      :download => files.download(workbench.picture)
    }

    @unfinished.finish_first()
  }
}

fn carry_out(chore: Chore, choices: Choices) {
  @before = workbench.picture
  @trouble = none
  if chore is :flip { await until not gesture.is_under_way }
  @trouble = await workbench.perform(chore, choices)
  if @before.take() is some(earlier) and earlier != workbench.picture {
    @finished.record(earlier, chore is :flip)
    @revision += 1
  }

  pace.rest()
  @chores_done += 1
}

// Takes back the last thing that was asked for, even if it's still waiting or half done.
pub fn undo() {
  if not @can_undo { return }
  if not @unfinished.undo() { return step_to(@finished.undo(workbench.picture)) }
  if @chores.is_empty() { abandon_chore() }
}

// Finished work is only undone when nothing is waiting, so it's always the first to come back.
pub fn redo() {
  if @finished.can_redo() {
    step_to(@finished.redo(workbench.picture))
  } else if @unfinished.can_redo() {
    @unfinished.redo()
    work()
  }
}

// Clears away the chore that was under way, and goes on to any download that was behind it.
fn abandon_chore() {
  work.stop()
  pace.rest()
  go_back_to(@before.take() else workbench.picture)
  work()
}

// Undo and Redo don't wait, and a drag can't go on over a sheet that has turned under it.
fn step_to(take arrival: Arrival) {
  if arrival.is_turned { gesture.cancel() }
  go_back_to(take arrival.picture)
}

fn go_back_to(take picture: Picture) {
  workbench.set_picture(picture)
  @trouble = none
  @revision += 1
}
