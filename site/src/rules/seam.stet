// Finds where to pass from what's there to what's laid over it, so that the join shows least.
import ./color { Color, difference }
import ./cut { Side }

pub table Role | side: Side {
  keep         | :kept      // What's there has to stay.
  beyond       | :kept      // Nothing is laid over it.
  cover        | :replaced  // What's there has to go.
  bare         | :replaced  // There's nothing there yet.
  either       | :undecided
  absent       | :kept  // It won't be seen, so a seam beside it is free.
}

pub data Spot { role: Role, under: Color, over: Color }

// Whether each spot of a grid, in reading order, should show what's laid over it.
pub fn least_visible(columns: Int, spots: [Spot]) -> List<Bool> {
  sides = cut.cheapest(
    columns,
    spots.map(spot => spot.role.side),
    (a, b) => visibility(spots[a], spots[b]),
  )
  sides.map(side => side == :replaced)
}

// An outline this strong makes a seam along it half as visible.
const halving_outline = 48

// A seam shows where the two layers disagree, but much less if it runs along an outline in either.
fn visibility(a: Spot, b: Spot) -> i32 {
  if a.role == :absent or b.role == :absent { return 0 }
  outline_under = if a.role == :bare or b.role == :bare { 0 } else { difference(a.under, b.under) }
  outline_over = if a.role == :beyond or b.role == :beyond { 0 } else { difference(a.over, b.over) }
  outline = max(outline_under, outline_over)
  i32(1 + max(clash(a), clash(b)) * halving_outline / (halving_outline + outline))
}

fn clash(spot: Spot) -> Int {
  if spot.role is :bare | :beyond { 0 } else { difference(spot.under, spot.over) }
}
