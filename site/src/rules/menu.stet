// A sample, cut into the pieces that a stroke chooses among.
import ./grain { Grain }
import ./picture { Picture, Slot }
import ./pieces
import ./sample { Sample }
import ./sheet { Pixel }
import ./squares

pub type Menu {
  pub readonly slot: Slot,
  pub readonly sample: Frozen<Sample>,
  pub readonly grain: Grain,
  pub readonly corners: List<Pixel>,
}
  // It offers all of the sample's pieces, and the goat tasted every pixel of each.
  claim @corners == pieces.corners(@sample.value, @grain) and not @corners.is_empty()
  claim every corner in @corners { squares.is_inside(@sample.value, corner, @grain.side) }

// This is none if the sample is too thin for a piece.
pub fn Menu.of(picture: Picture, slot: Slot, grain: Grain) -> Menu? {
  claim if result is some(menu) {
    menu.slot == slot and menu.grain == grain and menu.is_from(picture)
  }

  sample = picture.samples[slot]
  corners = pieces.corners(sample.value, grain)
  if corners.is_empty() { return none }
  Menu { slot, sample, grain, corners }
}

pub spec fn Menu.is_from(self, picture: Picture) -> Bool {
  @slot < picture.samples.size and identical(picture.samples[@slot], @sample)
}
