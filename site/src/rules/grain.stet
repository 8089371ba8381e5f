// The sizes of piece, and which of them a stroke gets.
import ./patch { Patch }
import ./sample { Sample }

// Pieces are `side` pixels square and are laid `step` apart, so they overlap by the difference. The
// first three are the Piece size buttons, and the last two are only for small samples.
pub table Grain | side: Int | step: Int {
  large         | 96        | 56
  medium        | 70        | 38
  small         | 48        | 28
  fine          | 32        | 20
  finest        | 16        | 10
}

// Fewer pieces than this would repeat too plainly.
const plenty = 100

// The grain for a stroke: the one that's wanted, or a finer one if a sample is too small for it.
pub fn grain_for(samples: [Frozen<Sample>], wanted: Grain) -> Grain {
  claim result.side <= wanted.side
  claim if every sample in samples { Patch.of(sample.value).squares(wanted.side).size >= 100 } {
    result == wanted
  }

  // It's no finer than it has to be.
  claim every grain: Grain {
    if result.side < grain.side <= wanted.side {
      any sample in samples { Patch.of(sample.value).squares(grain.side).size < 100 }
    }
  }

  Grain.all.first_where(grain => {
    grain.side <= wanted.side
      and samples.all(it => Patch.of(it.value).squares(grain.side).size >= plenty)
  }) else :finest
}
