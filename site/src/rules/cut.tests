import random

const columns = 4
const nodes = 16

fn total(sides: [Side], cost: fn(Int, Int) -> i32) -> Int {
  var sum = 0
  for node in 0..nodes {
    for other in 0..nodes {
      steps = (node % columns - other % columns).abs() + (node / columns - other / columns).abs()
      if steps == 1 and sides[node] == :kept and sides[other] == :replaced {
        sum += cost(node, other)
      }
    }
  }

  sum
}

// Every way to decide the undecided nodes.
fn every_cut(sides: [Side]) -> List<List<Side>> {
  open = sides.find(:undecided) else return [sides.list()]
  [Side.kept, Side.replaced].flat_map(side => {
    var decided = sides.list()
    decided[open] = side
    every_cut(decided)
  })
}

test "no cut is cheaper, and none as cheap replaces more" (seed: Int) {
  var rng = random.new(seed)
  kinds = [Side.kept, :replaced, :undecided, :undecided, :undecided]
  sides = List.filled_by(nodes, _ => kinds[rng.below(kinds.size)])
  costs = List.filled_by(nodes * nodes, _ => i32(rng.below(6)))
  best = every_cut(sides).min_by(cut => {
    (total(cut, (a, b) => costs[a * nodes + b]), cut.count(side => side == :kept))
  })

  expect cheapest(columns, sides, (a, b) => costs[a * nodes + b]) == best
}
