import ./rules/helpers { at, trail_of }

type Move = erase | flip | new_sheet | download | undo | redo | finish

// A mark's row tells it from the others.
fn mark(x: Int, row: Int) -> Chore { :erase(trail_of([at(x, row)], 1)) }

// The model works out, as each job is asked for, which way it will face at its turn.
fn is_turned_after(jobs: [Job]) -> Bool {
  since = jobs.find_last_where(job => job is :change(:blank_sheet, _)) else 0
  jobs[since..].count(job => job is :change(:flip, _)) % 2 == 1
}

test "each job comes up in its turn, facing as the sheet then does, whatever is undone or redone" (
  moves: List<Move>,
) {
  var queue = Queue(), waiting = List<Job>(), undone = List<Job>()
  for i, move in moves + List.filled(moves.size, Move.finish) {
    if move is :erase | :flip | :new_sheet {
      (asked, due) = match move {
        :flip => (Chore.flip, Chore.flip)
        :new_sheet => (:blank_sheet, :blank_sheet)
        else => (mark(9, i % 640), mark(if is_turned_after(waiting) { 950 } else { 9 }, i % 640))
      }

      queue.add_chore(asked, Choices { tools: i })
      waiting.push(:change(due, Choices { tools: i }))
      undone.clear()
    } else if move == :download {
      queue.add_download()
      waiting.push(:download)
    } else if move == :undo {
      last = waiting.find_last_where(job => job != :download)
      expect queue.undo() == (last is not none)
      if last is some(place) { undone.push(waiting.remove(place)) }
    } else if move == :redo and undone.pop() is some(job) {
      queue.redo()
      waiting.push(job)
    } else if move == :finish and not waiting.is_empty() {
      queue.finish_first()
      waiting.remove(0)
    }

    expect queue.first() == waiting.first() and queue.can_redo() == not undone.is_empty()
  }
}
