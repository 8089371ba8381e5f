// Finds the cheapest way to cut a grid in two, which is the bottleneck of the greatest flow from
// one side to the other. The method is Boykov and Kolmogorov's. Trees grow out from both sides, and
// whenever two touch, as much as possible is sent along the path that joins their roots.

pub type Side = kept | replaced | undecided

// Decides the undecided nodes of a grid, which is in reading order. `cost(a, b)` is what it costs
// to keep a and replace its neighbor b. Of equally cheap cuts, this takes the one that replaces
// most.
pub fn cheapest(columns: Int, sides: [Side], cost: fn(Int, Int) -> i32) -> List<Side> {
  require columns > 0

  var network = Network.new(columns, sides)
  for node in 0..sides.size {
    if (node + 1) % columns != 0 { network.connect(node, right, cost) }
    if node + columns < sides.size { network.connect(node, down, cost) }
  }

  network.saturate()
  network.sides.map(side => if side == :kept { Side.kept } else { Side.replaced })
}

// The directions are numbered so that `direction ^ 1` is the opposite one.
const right = 0
const down = 2
const directions = 4

// These stand in for the direction of a node's parent.
const root = 4
const orphan = 5

type Network {
  strides: List<i32>,
  // For each node and direction, how much more can flow out, and that plus how much can flow in.
  room: List<i32>,
  total_room: List<i32>,
  // The side whose trees have reached each node.
  sides: List<Side>,
  parents: List<u8>,
  // The nodes from which a tree may be able to grow.
  frontier: Deque<Int> = Deque(),
  orphans: List<Int> = [],
}

fn Network.new(columns: Int, sides: [Side]) -> Network {
  Network {
    strides: [1, -1, i32(columns), i32(-columns)],
    room: List.filled(sides.size * directions, 0),
    total_room: List.filled(sides.size * directions, 0),
    sides: sides.list(),
    parents: List.filled(sides.size, root),
  }
}

fn Network.connect(edit self, node: Int, direction: Int, cost: fn(Int, Int) -> i32) {
  neighbor = node + @strides[direction]
  if @sides[node] != :undecided and @sides[neighbor] != :undecided { return }
  if @sides[node] != :undecided { @frontier.push_back(node) }
  if @sides[neighbor] != :undecided { @frontier.push_back(neighbor) }
  (out, back) = (node * directions + direction, neighbor * directions + (direction ^ 1))
  @room[out] = cost(node, neighbor)
  @room[back] = cost(neighbor, node)
  @total_room[out] = @room[out] + @room[back]
  @total_room[back] = @total_room[out]
}

// Flow runs away from the kept side's roots and toward the replaced side's. This is the room that
// there'd be if the neighbor in that direction were the node's child.
fn Network.room_to_child(self, node: Int, direction: Int) -> i32 {
  link = node * directions + direction
  if @sides[node] == :kept { @room[link] } else { @total_room[link] - @room[link] }
}

fn Network.room_to_parent(self, node: Int, direction: Int) -> i32 {
  @total_room[node * directions + direction] - @room_to_child(node, direction)
}

fn Network.saturate(edit self) {
  while @frontier.pop_front() is some(node) {
    while @sides[node] != :undecided and @grow(node) is some(direction) {
      @augment(node, direction)
      while @orphans.pop() is some(lost) { @adopt(lost) }
    }
  }
}

// Claims a node's free neighbors, and stops at a direction in which it touches the other side.
fn Network.grow(edit self, node: Int) -> Int? {
  for direction in 0..directions {
    if @room_to_child(node, direction) == 0 { continue }
    neighbor = node + @strides[direction]
    if @sides[neighbor] == @sides[node] { continue }
    if @sides[neighbor] != :undecided { return direction }
    @sides[neighbor] = @sides[node]
    @parents[neighbor] = u8(direction ^ 1)
    @frontier.push_back(neighbor)
  }

  none
}

fn Network.augment(edit self, node: Int, direction: Int) {
  neighbor = node + @strides[direction]
  amount = min(@room_to_child(node, direction), min(@narrowest(node), @narrowest(neighbor)))
  @send_to_child(node, direction, amount)
  @send_from_root(node, amount)
  @send_from_root(neighbor, amount)
}

// The least room on the way from a node to its root.
fn Network.narrowest(self, start: Int) -> i32 {
  var node = start, least = i32.max_value()
  while @parents[node] != root {
    least = min(least, @room_to_parent(node, @parents[node]))
    node += @strides[@parents[node]]
  }

  least
}

fn Network.send_from_root(edit self, start: Int, amount: i32) {
  var node = start
  while @parents[node] != root {
    direction = @parents[node]
    parent = node + @strides[direction]
    @send_to_child(parent, direction ^ 1, amount)
    if @room_to_parent(node, direction) == 0 { @abandon(node) }
    node = parent
  }
}

fn Network.send_to_child(edit self, node: Int, direction: Int, amount: i32) {
  outward = if @sides[node] == :kept { amount } else { -amount }
  @room[node * directions + direction] -= outward
  @room[(node + @strides[direction]) * directions + (direction ^ 1)] += outward
}

fn Network.abandon(edit self, node: Int) {
  @parents[node] = orphan
  @orphans.push(node)
}

// Gives an orphan the new parent that's nearest to a root, or else sets it free.
fn Network.adopt(edit self, node: Int) {
  var best = orphan, least_depth = @sides.size
  for direction in 0..directions {
    if @room_to_parent(node, direction) == 0 { continue }
    neighbor = node + @strides[direction]
    if @sides[neighbor] == @sides[node] and @depth(neighbor, least_depth) is some(depth) {
      (best, least_depth) = (direction, depth)
    }
  }

  if best == orphan { @set_free(node) } else { @parents[node] = u8(best) }
}

// How far a node is from its root, unless it has been cut off or is too deep to be of interest.
fn Network.depth(self, start: Int, limit: Int) -> Int? {
  var node = start
  for depth in 0..limit {
    if @parents[node] == root { return depth }
    if @parents[node] == orphan { break }
    node += @strides[@parents[node]]
  }

  none
}

fn Network.set_free(edit self, node: Int) {
  for direction in 0..directions {
    if @total_room[node * directions + direction] == 0 { continue }
    neighbor = node + @strides[direction]
    if @sides[neighbor] != @sides[node] { continue }
    if @room_to_parent(node, direction) > 0 { @frontier.push_back(neighbor) }
    if @parents[neighbor] == direction ^ 1 { @abandon(neighbor) }
  }

  @sides[node] = :undecided
}
