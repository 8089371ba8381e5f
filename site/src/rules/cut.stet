// Finds the cheapest way to cut a grid in two. That's the bottleneck of the greatest flow from one
// side to the other, which is found by Dinic's method.

pub type Side = kept | replaced | undecided

// Decides the undecided nodes of a grid, which is in reading order. `cost` is what it costs to part
// two neighbors. Of several equally cheap cuts, this takes the one that replaces the most.
pub fn cheapest(columns: Int, sides: [Side], cost: fn(Int, Int) -> i32) -> List<Side> {
  require columns > 0

  var network = Network.new(columns, sides)
  for node in 0..sides.size {
    if (node + 1) % columns != 0 { network.connect(node, right, cost) }
    if node + columns < sides.size { network.connect(node, down, cost) }
  }

  while network.find_levels() { network.flood() }
  network.levels.map(level => if level == unreached { Side.replaced } else { Side.kept })
}

// The directions are numbered so that `direction ^ 1` is the opposite one.
const right = 0
const down = 2
const directions = 4

const unreached = -1

type Network {
  sides: List<Side>,
  strides: List<i32>,
  // How much more can flow out of each node, in each direction.
  room: List<i32>,
  // How many steps with room in them it takes to get to each node from a kept one.
  levels: List<i32>,
  // The directions before this one have led nowhere since the levels were found.
  next_direction: List<u8>,
}

fn Network.new(columns: Int, sides: [Side]) -> Network {
  Network {
    sides: sides.list(),
    strides: [1, -1, i32(columns), i32(-columns)],
    room: List.filled(sides.size * directions, 0),
    levels: List.filled(sides.size, unreached),
    next_direction: List.filled(sides.size, 0),
  }
}

fn Network.connect(edit self, node: Int, direction: Int, cost: fn(Int, Int) -> i32) {
  neighbor = node + @strides[direction]
  if @sides[node] != :undecided and @sides[neighbor] != :undecided { return }
  capacity = cost(node, neighbor)
  @room[node * directions + direction] = capacity
  @room[neighbor * directions + (direction ^ 1)] = capacity
}

// Returns whether any more can flow to a replaced node.
fn Network.find_levels(edit self) -> Bool {
  var queue = List<i32>(), head = 0, is_open = false
  for node, side in @sides {
    @levels[node] = if side == :kept { 0 } else { unreached }
    if side == :kept { queue.push(i32(node)) }
  }

  while queue.get(head) is some(node) {
    head += 1
    for direction in 0..directions {
      if @room[node * directions + direction] == 0 { continue }
      neighbor = node + @strides[direction]
      if @levels[neighbor] != unreached { continue }
      @levels[neighbor] = @levels[node] + 1
      if @sides[neighbor] == :replaced { is_open = true } else { queue.push(neighbor) }
    }
  }

  is_open
}

fn Network.flood(edit self) {
  @next_direction.fill(0)
  for node in 0..@sides.size {
    if @sides[node] == :kept { _ = @send(i32(node), i32.max_value()) }
  }
}

// Sends up to `limit` onward, always to the next level, and returns how much arrived.
fn Network.send(edit self, node: i32, limit: i32) -> i32 {
  if @sides[node] == :replaced { return limit }
  var sent: i32 = 0
  while @next_direction[node] < directions {
    direction = @next_direction[node]
    room = @room[node * directions + direction]
    neighbor = node + @strides[direction]
    if room > 0 and @levels[neighbor] == @levels[node] + 1 {
      arrived = @send(neighbor, min(room, limit - sent))
      @room[node * directions + direction] -= arrived
      @room[neighbor * directions + (direction ^ 1)] += arrived
      sent += arrived
      if sent == limit { break }
    }

    @next_direction[node] += 1
  }

  sent
}
