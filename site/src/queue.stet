// The work that has been asked for and isn't finished, in its order.
import ./chore { Chore }
import ./tools { Choices }

// A change comes with what the artist had chosen by the time that it was asked for. A download
// waits its turn too, but Undo and Redo pass it by.
pub type Job = change(Chore, Choices) | download

// The first `waiting` jobs are still to be done, and the rest are those that Redo would bring back.
// Every chore here faces the way that the sheet does now, so a flip turns them when it's finished.
pub type Queue { jobs: List<Job> = [], waiting: Size = 0 }
  claim @waiting <= @jobs.size

pub fn Queue.new() -> Queue { Queue {} }

// The job that's under way.
pub fn Queue.first(self) -> Job? { @jobs[..@waiting].first() }

// The chores that are waiting, from the one that's under way.
pub fn Queue.chores(self) -> List<Chore> {
  @jobs[..@waiting].filter_map(job => if job is :change(asked, _) { some(asked) } else { none })
}

pub fn Queue.add_chore(edit self, take asked: Chore, choices: Choices) {
  @jobs.truncate(@waiting)
  @jobs.push(:change(asked, choices))
  @waiting += 1
}

pub fn Queue.add_download(edit self) {
  @jobs.insert(@waiting, :download)
  @waiting += 1
}

pub fn Queue.finish_first(edit self) {
  require @waiting > 0

  finished = @jobs.remove(0)
  @waiting -= 1
  if finished is not :change(:flip, _) { return }
  for edit job in @jobs {
    // What's asked for after a new sheet is meant for that, which the flip doesn't reach.
    if job is :change(:blank_sheet | :sampler_sheet, _) { break }
    if edit job is :change(later, _) { later = later.flipped() }
  }
}

// Takes back the last chore that's waiting, unless there's none.
pub fn Queue.undo(edit self) -> Bool {
  last = @jobs[..@waiting].find_last_where(job => job is not :download) else return false
  job = @jobs.remove(last)
  @waiting -= 1
  @jobs.insert(@waiting, job)
  true
}

pub fn Queue.can_redo(self) -> Bool { @waiting < @jobs.size }

pub fn Queue.redo(edit self) {
  require @can_redo()

  @waiting += 1
}
