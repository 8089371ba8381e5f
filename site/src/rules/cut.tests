import random

const columns = 4
const nodes = 16

fn are_neighbors(a: Int, b: Int, across: Int) -> Bool {
  (a % across - b % across).abs() + (a / across - b / across).abs() == 1
}

fn total(sides: [Side], cost: fn(Int, Int) -> i32) -> Int {
  var sum = 0
  for node in 0..nodes {
    for other in 0..nodes {
      if are_neighbors(node, other, columns)
          and sides[node] == :kept
          and sides[other] == :replaced {
        sum += cost(node, other)
      }
    }
  }

  sum
}

// Every way to decide the undecided nodes.
fn every_cut(sides: [Side]) -> List<List<Side>> {
  open = sides.find(:undecided) else return [sides.list()]
  [Side.kept, Side.replaced].flat_map(side => {
    var decided = sides.list()
    decided[open] = side
    every_cut(decided)
  })
}

test "no cut is cheaper, and none as cheap replaces more" (seed: Int) {
  var rng = random.new(seed)
  kinds = [Side.kept, :replaced, :undecided, :undecided, :undecided]
  sides = List.filled_by(nodes, _ => kinds[rng.below(kinds.size)])
  costs = List.filled_by(nodes * nodes, _ => i32(rng.below(6)))
  best = every_cut(sides).min_by(cut => {
    (total(cut, (a, b) => costs[a * nodes + b]), cut.count(side => side == :kept))
  })

  expect cheapest(columns, sides, (a, b) => costs[a * nodes + b]) == best
}

// The textbook way, for grids that have too many cuts to try. It sends one unit at a time along any
// path that has room, and in the end keeps whatever can still be reached.
fn plain_cut(across: Int, sides: [Side], take room: List<List<i32>>) -> List<Side> {
  all = List.filled_by(sides.size, node => node)
  neighbors = all.map(node => all.filter(other => are_neighbors(node, other, across)))
  loop {
    var reached = all.filter(node => sides[node] == :kept), next = 0
    var came_from = all.map(node => if sides[node] == :kept { some(node) } else { none })
    while reached.get(next) is some(node) and sides[node] != :replaced {
      for other in neighbors[node] {
        if came_from[other] is not none or room[node][other] == 0 { continue }
        came_from[other] = node
        reached.push(other)
      }

      next += 1
    }

    if next == reached.size {
      return came_from.map(it => if it is none { Side.replaced } else { Side.kept })
    }

    var node = reached[next]
    while came_from[node] is some(from) and from != node {
      room[from][node] -= 1
      room[node][from] += 1
      node = from
    }
  }
}

type Length = Int where 1 <= it <= 16

test "a wide overlap of any shape is cut as the textbook method cuts it" (
  across: Length,
  rows: Length,
  seed: Int,
) {
  var rng = random.new(seed)
  sides = List.filled_by(across * rows, node => {
    if node % across == 0 or rng.below(40) == 0 { return Side.kept }
    if node % across == across - 1 or rng.below(40) == 0 { Side.replaced } else { Side.undecided }
  })

  costs = sides.map(_ => sides.map(_ => i32(rng.below(12))))
  expect cheapest(across, sides, (a, b) => costs[a][b]) == plain_cut(across, sides, costs)
}
