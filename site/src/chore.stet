// What the artist can ask to have done to the picture.
import browser
import ./art/doodle { Doodle }
import ./rules/aim { Aim }
import ./rules/brush { Brush }
import ./rules/picture { Slot }
import ./rules/sample { Sample }
import ./rules/trail { Trail }

pub type Chore =
  | draw(Doodle)
  | erase(Trail)
  | taste(Trail)
  // This is a taste for which the goat walks the trail by itself.
  | graze(Trail)
  | paint(Aim, Brush)
  // By its turn, the slot may have been given to another sample, or the sample flipped.
  | spit_out(Slot, Frozen<Sample>)
  | add_photo(File)
  | flip
  | blank_sheet
  | sampler_sheet

// The same chore, for a sheet that has been flipped.
pub fn Chore.flipped(self) -> Chore {
  match self {
    :draw(doodle) => :draw(doodle.flipped())
    :erase(trail) => :erase(trail.flipped())
    :taste(trail) => :taste(trail.flipped())
    :graze(trail) => :graze(trail.flipped())
    :paint(aim, brush) => :paint(aim.flipped(), brush)
    :spit_out(_, _) | :add_photo(_) | :flip | :blank_sheet | :sampler_sheet => self
  }
}
