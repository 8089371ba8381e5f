// Tells a sample's drawing from its paper.
import ./color { is_pale, paper }
import ./grain { Grain }
import ./squares { Squares }
import ./tally { Tally }

// What's pale counts as paper, as in a scan. But if no piece could have anything darker in it, the
// drawing must be pale itself, like a sky, and then only the sheet's own color is paper.
pub fn tally_of(squares: Squares) -> Tally {
  sample = squares.sample
  dark = Tally.of(sample.frame, pixel => not is_pale(sample.color_at(pixel)))
  dark_pieces = squares.find(Grain.finest.side, square => dark.within(square) > 0, most: 1)
  if not dark_pieces.is_empty() { return dark }
  Tally.of(sample.frame, pixel => sample.color_at(pixel) != paper)
}
