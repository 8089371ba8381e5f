// Divides the space between lines into rooms, which meet at the gaps in those lines. Rooms spread
// from the widest places to the narrowest. Where two touch they become one, unless that's at a gap.
import ./area { Area }
import ./sheet { Pixel, height, pixel_count, width }

const widest_gap = 6

// A gap has this much more space on each side. The grid alone makes an even channel seem to vary by
// up to 2 pixels, so with less, a curve or a sharp corner would be cut into bits.
const least_widening = 3

// It makes no difference how much wider than this a place is.
const widest = widest_gap + least_widening

// A line that's this far off leaves a place at its widest.
const horizon = (widest + 1) / 2

// The width of a round spot, by the square of the distance from its middle to the nearest line.
const spot_widths: List<u8> = List.filled_by(horizon * horizon + 1, squared => {
  u8((2.0 * F64(squared).sqrt() - 1.0).round().to_int_clamped(0, widest))
})

// The width of the largest round spot that fits at each pixel, which is 0 on a line.
fn widths_in(open: Area) -> List<u8> {
  // This is how far it is to a line, or off the sheet, straight up or down.
  var upright = List.filled(pixel_count, u8(0))
  for pixel in 0..pixel_count {
    above = if pixel < width { 0 } else { upright[pixel - width] }
    if open.has(pixel) { upright[pixel] = min(above + 1, horizon) }
  }

  for pixel in reverse 0..pixel_count {
    below = if pixel + width >= pixel_count { 0 } else { upright[pixel + width] }
    upright[pixel] = min(below + 1, upright[pixel])
  }

  var widths = List.filled(pixel_count, u8(0))
  for y in 0..height {
    for x in 0..width {
      reach = min(min(x + 1, width - x), horizon)
      var nearest = reach * reach
      for across in 1 - reach..reach {
        down = Int(upright[y * width + x + across])
        nearest = min(nearest, across * across + down * down)
      }

      widths[y * width + x] = spot_widths[nearest]
    }
  }

  widths
}

const no_room = -1

type Plan {
  widths: List<u8>,
  // The room that first reached each pixel.
  rooms: List<i32>,
  // For each room, the one that it has become part of, or else itself, and its greatest width.
  owners: List<i32> = [],
  greatest_widths: List<Int> = [],
  // For each width, the pixels that have been reached but not yet spread from.
  waiting: List<Deque<Pixel>>,
}

// A number for each pixel's room. It's negative on a line.
pub fn numbered(open: Area) -> List<i32> {
  var plan = Plan {
    widths: widths_in(open),
    rooms: List.filled(pixel_count, no_room),
    waiting: List.filled(widest + 1, Deque<Pixel>()),
  }

  for level in reverse 1..=widest {
    plan.spread(level)
    for pixel in 0..pixel_count {
      if plan.widths[pixel] != level or plan.rooms[pixel] != no_room { continue }
      plan.begin_room(pixel)
      plan.spread(level)
    }
  }

  for pixel in 0..pixel_count {
    if plan.rooms[pixel] != no_room { plan.rooms[pixel] = plan.owner_of(plan.rooms[pixel]) }
  }

  plan.rooms
}

fn Plan.begin_room(edit self, pixel: Pixel) {
  room = i32(@owners.size)
  @owners.push(room)
  @greatest_widths.push(@widths[pixel])
  @enter(pixel, room)
}

fn Plan.enter(edit self, pixel: Pixel, room: i32) {
  @rooms[pixel] = room
  @waiting[@widths[pixel]].push_back(pixel)
}

// Pixels take turns, so two rooms meet halfway along an even passage.
fn Plan.spread(edit self, level: Int) {
  while @waiting[level].pop_front() is some(pixel) {
    room = @rooms[pixel]
    if pixel % width > 0 { @reach(pixel - 1, room, level) }
    if pixel % width < width - 1 { @reach(pixel + 1, room, level) }
    if pixel >= width { @reach(pixel - width, room, level) }
    if pixel < pixel_count - width { @reach(pixel + width, room, level) }

    // The middle of a slanting channel runs from corner to corner. Beside a line, such a step might
    // cross it, and in the open it adds nothing.
    if not (1 < level < widest) { continue }
    for corner in [-width - 1, -width + 1, width - 1, width + 1] {
      if @rooms[pixel + corner] != no_room { @reach(pixel + corner, room, level) }
    }
  }
}

fn Plan.reach(edit self, pixel: Pixel, room: i32, level: Int) {
  other = @rooms[pixel]
  if other == room or @widths[pixel] == 0 { return }
  if other == no_room { return @enter(pixel, room) }

  // If this pixel is the narrower, the two meet in its turn.
  if @widths[pixel] >= level { @meet(@owner_of(room), @owner_of(other), level) }
}

fn Plan.meet(edit self, first: i32, second: i32, level: Int) {
  (lesser, greater) = if @greatest_widths[first] < @greatest_widths[second] {
    (first, second)
  } else {
    (second, first)
  }

  is_gap = level <= widest_gap and @greatest_widths[lesser] >= level + least_widening
  if not is_gap { @owners[lesser] = greater }
}

// This shortens the way for next time.
fn Plan.owner_of(edit self, start: i32) -> i32 {
  var room = start
  while @owners[room] != room {
    @owners[room] = @owners[@owners[room]]
    room = @owners[room]
  }

  room
}

expect [0, 1, 8, 9, 13, 16, 25].map(squared => spot_widths[squared]) == [0, 1, 5, 5, 6, 7, 9]
