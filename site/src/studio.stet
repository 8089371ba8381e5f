// The picture, and the work that's waiting to be done on it. A stroke takes a moment to paint, so
// every change joins one queue, and they're made in the order that they were asked for.
import extra/undo { History }
import ./art/sampler
import ./chore { Chore }
import ./files
import ./gesture
import ./pace
import ./rules/color { paper }
import ./rules/picture { Picture }
import ./tools { Choices }
import ./workbench { Trouble }

// Turns a chore from the way that the sheet faces now to the way that it will after some requests,
// or back again.
fn turned_by(chore: Chore, earlier: [Request]) -> Chore {
  var is_turned = false
  for it in earlier {
    if it.chore is :flip { is_turned = not is_turned }
    if it.chore is :blank_sheet | :sampler_sheet { is_turned = false }
  }

  if is_turned { chore.flipped() } else { chore }
}

// A chore, facing the way that the sheet will at its turn, and what the artist had chosen by the
// time that it was asked for.
data Request { chore: Chore, choices: Choices }

// No work is done until the picture from the last visit has been looked for.
pub var is_open = false

// This goes up whenever a change to the picture is finished or undone.
pub var revision = 0

// Each step costs 2.5 MB.
var history = History<Picture>.new(max_steps: 40)

// What Redo would bring back, last first. Finished work is in the history. It's only undone when
// nothing is waiting, so it's always the first to come back, and to the picture that it was made
// on.
type Undone = finished | unfinished(Request)

var taken_back = List<Undone>()

// The picture as it was when the chore that's under way began.
var before: Picture? = none

pub live can_undo = @is_open and (@history.can_undo() or not @chores.is_empty())
pub live can_redo = not @taken_back.is_empty()

// The first of these is under way.
var requests = List<Request>()

// They're shown the way that the sheet faces now.
pub live chores = List.filled_by(@requests.size, i => turned_by(@requests[i].chore, @requests[..i]))
pub var chores_done = 0
pub var trouble: Trouble? = none

// A download waits its turn too, but isn't a chore, since Undo and Redo pass it by. Each of these
// is what `chores_done` will be when one is due.
var downloads = List<Int>()

pub live is_grazing = @chores.first() is some(:graze(_))

pub fn open(take opened: Picture) {
  workbench.start_over(opened, if opened.held.is_empty() { :taste } else { :paint }, Choices {})
  @is_open = true
  give_due_downloads()
}

// The picture without any stroke that's half painted.
pub fn finished_picture() -> Picture { @before else workbench.picture }

pub fn has_nothing_to_lose() -> Bool {
  if not @requests.is_empty() { return false }
  colors = workbench.picture.colors()
  colors.all(color => color == paper) or colors == sampler.picture().colors()
}

// A complaint is out of date once another tool has been picked up.
task forget_trouble {
  restart on tools.tool

  @trouble = none
}

pub fn request(take chore: Chore) { request_as_of(tools.choices, chore) }

pub fn request_as_of(choices: Choices, take chore: Chore) {
  @taken_back.clear()
  enqueue(Request { chore: turned_by(chore, @requests), choices })
}

fn enqueue(take next: Request) {
  @requests.push(next)
  work()
}

pub fn request_download() {
  @downloads.push(@chores_done + @requests.size)
  give_due_downloads()
}

fn give_due_downloads() {
  while @is_open and @downloads.first() == @chores_done {
    @downloads.remove(0)
    files.download(workbench.picture)
  }
}

action work() {
  skip if running

  await until @is_open
  while @requests.first() is some(next) {
    @before = workbench.picture
    @trouble = none
    if next.chore is :flip { await until not gesture.is_under_way }
    @trouble = await workbench.perform(copy next.chore, next.choices)
    if @before.take() is some(earlier) and earlier != workbench.picture {
      @history.record(earlier)
      @revision += 1
    }

    pace.rest()
    @requests.remove(0)
    @chores_done += 1
    give_due_downloads()
  }
}

// Takes back the last thing that was asked for, even if it's still waiting or half done.
pub fn undo() {
  if not @can_undo { return }
  if @requests.pop() is some(latest) {
    @taken_back.push(:unfinished(latest))
    @downloads = @downloads.map(due => min(due, @chores_done + @requests.size))
    if not @requests.is_empty() { return }
    work.stop()
    if @before.take() is some(earlier) { workbench.set_picture(earlier) }
    give_due_downloads()
  } else {
    @taken_back.push(:finished)
    var next = workbench.picture
    @history.undo(edit next)
    step_to(next)
  }

  show_afresh()
}

pub fn redo() {
  latest = @taken_back.pop() else return
  match latest {
    :unfinished(again) => enqueue(again)
    :finished => {
      var next = workbench.picture
      @history.redo(edit next)
      step_to(next)
      show_afresh()
    }
  }
}

// Undo and Redo don't wait, and a drag can't go on over a sheet that has turned under it.
fn step_to(take next: Picture) {
  if gesture.is_under_way and next == workbench.picture.flipped() { gesture.cancel() }
  workbench.set_picture(next)
}

fn show_afresh() {
  pace.rest()
  @trouble = none
  @revision += 1
}
