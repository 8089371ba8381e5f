// The part of a sample that's its pattern, without the paper that was tasted round it.
import ./band { Band }
import ./ink
import ./sample { Sample }
import ./sheet { Pixel }
import ./squares { Squares, is_inside }
import ./tally { Tally }

// A patch with no band is all of its sample.
pub type Patch { pub readonly ink: Tally, tasted: Squares, band: Band? }

pub fn Patch.of(sample: Sample) -> Patch {
  claim identical(result.tasted.sample, sample)

  tasted = Squares.of(sample)
  drawing = ink.tally_of(tasted)
  Patch { band: band_round(drawing), ink: drawing, tasted }
}

// The tasted squares that lie in the patch, and have some ink.
pub fn Patch.squares(self, side: Int) -> List<Pixel> {
  claim every corner in result { is_inside(@tasted.sample, corner, side) }

  @tasted.find(side, square => @ink.within(square) > 0 and (@band?.holds(square) else true))
}

// A drawing that covers less than one part in this many of its band is a line or an outline.
const sparsest = 3

// A band needs room for a square of this side, which is about two stamps across.
const least_side = 56

// A solid drawing has no shapes to be cut through, so its band can be smaller.
const solid_percent = 90
const least_solid_side = 32

// A patch ends where a rubber band round its ink would. A few stamps, a line or an outline would
// only be shredded that way, so they keep the paper round them.
fn band_round(drawing: Tally) -> Band? {
  band = Band.around(drawing.frame, part => drawing.within(part) > 0)
  (inked, held) = (drawing.within(drawing.frame), band.pixel_count())
  side = if 100 * inked >= solid_percent * held { least_solid_side } else { least_side }
  if sparsest * inked >= held and band.has_room_for(side) { band } else { none }
}
