// The goat works slowly enough to be watched. This has how far it has got with the chore in hand.
import ./rules/sheet { Frame, Point }
import ./rules/trail { Trail }

// The part of its trail that the goat has still to walk, while it's at work.
pub var ahead: Trail? = none
pub live workplace: Point? = @ahead?.dabs.first()?.nearest_on_sheet()

// The tiles that it has painted so far.
pub var done_tiles = List<Frame>()

pub fn rest() {
  @ahead = none
  @done_tiles.clear()
}

pub fn graze_along(trail: Trail) {
  steps = 60
  for left in reverse 0..steps {
    @ahead = trail.last_part(left, steps)
    await sleep(20ms)
  }
}

// Takes a stroke's steps a few at a time. `take_step` returns the tile that it painted, if any.
pub fn paint_along(trail: Trail, steps: Int, take_step: fn() -> Frame?) {
  // A long stroke goes faster, so that it doesn't keep the artist waiting.
  steps_a_frame = (steps / 100).clamp(2, 10)
  var left = steps
  while left > 0 {
    await pause_for_show()
    for _ in 0..min(steps_a_frame, left) {
      if take_step() is some(tile) { @done_tiles.push(tile) }
      left -= 1
    }

    @ahead = trail.last_part(left, steps)
  }
}

// A hidden tab has no frames, and may be discarded, so there the goat gets on with its work.
fn pause_for_show() {
  if not Window.is_visible() { return }
  await race(
    () => { _ = await Window.next_frame() },
    () => await Window.wait_for(["visibilitychange"]),
  )
}
