// The finished steps that Undo and Redo go through.
import extra/undo { History }
import ./rules/picture { Picture }

// Each step costs 2.5 MB.
const most_steps = 40

data Version { picture: Picture, is_mirrored: Bool }

pub type Past {
  history: History<Version>,
  // Whether an odd number of the steps up to now are flips.
  is_mirrored: Bool = false,
  // The history only forgets these when a step is added, and Redo is emptied sooner than that.
  steps_to_redo: Size = 0,
}

// Where Undo or Redo leads, and whether the step on the way was a flip.
pub data Arrival { picture: Picture, is_turned: Bool }

pub fn Past.new() -> Past {
  Past { history: History<Version>.new(max_steps: most_steps) }
}

pub fn Past.record(edit self, take before: Picture, is_flip: Bool) {
  @history.record(Version { picture: before, is_mirrored: @is_mirrored })
  if is_flip { @is_mirrored = not @is_mirrored }
}

pub fn Past.can_undo(self) -> Bool { @history.can_undo() }

pub fn Past.can_redo(self) -> Bool { @steps_to_redo > 0 }

pub fn Past.empty_redo(edit self) { @steps_to_redo = 0 }

pub fn Past.undo(edit self, take now: Picture) -> Arrival {
  var version = Version { picture: now, is_mirrored: @is_mirrored }
  @history.undo(edit version)
  @steps_to_redo += 1
  @arrive_at(version)
}

pub fn Past.redo(edit self, take now: Picture) -> Arrival {
  var version = Version { picture: now, is_mirrored: @is_mirrored }
  @history.redo(edit version)
  @steps_to_redo -= 1
  @arrive_at(version)
}

fn Past.arrive_at(edit self, take version: Version) -> Arrival {
  is_turned = version.is_mirrored != @is_mirrored
  @is_mirrored = version.is_mirrored
  Arrival { picture: take version.picture, is_turned }
}
