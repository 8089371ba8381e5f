// Finds where to pass from what's there to what's laid over it, so that the join shows least.
import ./color { Color, difference, lightness }
import ./cut { Side }

pub table Role | side: Side {
  keep         | :kept      // What's there has to stay.
  beyond       | :kept      // Nothing is laid over it.
  cover        | :replaced  // What's there has to go.
  bare         | :replaced  // There's nothing there yet.
  either       | :undecided
  absent       | :kept  // It won't be seen, so a seam beside it is free.
}

// A higher toll makes a seam less welcome at a spot.
pub data Spot { role: Role, under: Color, over: Color, toll: Int = 1 }

// Whether each spot of a grid, in reading order, should show what's laid over it.
pub fn least_visible(columns: Int, spots: [Spot]) -> List<Bool> {
  sides = cut.cheapest(
    columns,
    spots.map(spot => spot.role.side),
    (a, b) => visibility(spots[a], spots[b]),
  )
  sides.map(side => side == :replaced)
}

// Past this, one clash looks as wrong as another.
const worst_clash = 150

// An outline this strong makes a seam along it half as visible.
const halving_outline = 80

// A seam shows where the two layers disagree, but much less if it runs along an outline in either.
fn visibility(kept: Spot, replaced: Spot) -> i32 {
  if kept.role == :absent or replaced.role == :absent { return 0 }
  under = if replaced.role == :bare { 0 } else { outline(kept.under, replaced.under) }
  over = if kept.role == :beyond { 0 } else { outline(replaced.over, kept.over) }
  clash = min(max(kept.clash(), replaced.clash()), worst_clash)
  i32((4 + clash * halving_outline / (halving_outline + max(under, over))) * replaced.toll)
}

// A shape should keep its dark outline, so an edge counts for more if its darker side shows.
fn outline(shown: Color, hidden: Color) -> Int {
  strength = difference(shown, hidden)
  if lightness(shown) < lightness(hidden) { strength } else { strength / 6 }
}

fn Spot.clash(self) -> Int {
  if @role is :bare | :beyond { 0 } else { difference(@under, @over) }
}
