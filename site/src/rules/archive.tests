import ./helpers { at, fed, feed, ink, nudged, speckles, square, trail_of }
import ./picture { Source }
import ./sheet { Point }

fn example() -> Picture {
  var picture = fed(speckles, patch: square(940, 620, 20))
  picture.paint(0, Source { slot: 0, pixel: pixel_count - 1 })
  picture.taste(Area.under(trail_of([at(950, 620)], 12)))
  picture.spit_out(0)
  picture
}

test "a picture reads back just as it was" { expect decode(encode(example())) == example() }

test "a flipped picture reads back with its colors, sources and fences, and can be flipped back" {
  flipped = example().flipped()
  opened = decode(encode(flipped)) else panic("it was refused")
  expect opened.colors() == flipped.colors() and opened.cells == flipped.cells
  expect [at(9, 620), at(950, 620)].map(point => opened.is_fenced(point.pixel())) == [true, false]
  expect encode(opened.flipped()) == encode(example())
}

test "bytes that are cut short are refused" {
  bytes = encode(example())
  for size in [0, 3, 4, 4 * pixel_count, bytes.size - 40, bytes.size - 1] {
    expect decode(bytes[..size]) is none
  }
}

test "paint from a pixel that was never tasted is refused, and so is a sample that isn't there" {
  var bytes = encode(example())

  // The first cell's source moves 20 pixels to the left, which is just outside its sample.
  bytes[4] += 20
  expect decode(bytes) is none

  bytes = encode(example())
  bytes[bytes.size - 4] = 2
  expect decode(bytes) is none
}

type Nudge = Int where 0 <= it <= 40
type Change = taste(Nudge, Nudge) | paint(Nudge) | ink(Nudge, Color) | spit_out
type Changes = List<Change> where it.size <= 6

test "any picture reads back just as it was" (corner: Point, changes: Changes) {
  set_time_limit(120s)
  var picture = Picture.blank()
  feed(edit picture, Frame.around(corner).grown(30), speckles)
  for change in changes {
    match change {
      :taste(across, down) => {
        path = [corner, nudged(corner, across - 20, down - 20)]
        picture.taste(Area.under(trail_of(path, 9)))
      }
      :paint(pixel) => if picture.held.last() is some(slot) {
        picture.paint(pixel, Source { slot, pixel: corner.pixel() })
      }
      :ink(pixel, color) => picture.ink(pixel, color)
      :spit_out => if picture.held.first() is some(slot) { picture.spit_out(slot) }
    }
  }

  expect decode(encode(picture)) == picture
}
