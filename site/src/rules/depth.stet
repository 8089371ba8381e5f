// How far inside an area each pixel is.
import ./area { Area }
import ./sheet { Frame, Pixel, height, pixel_count, width }

// Distances are kept in halves of a pixel. A diagonal step counts as a little more than it is, so
// that no pixel seems nearer to the edge than it is.
const straight = 2
const diagonal = 3
const deepest = 250

pub type Depths { halves: List<u8> }
  claim @halves.size == pixel_count

// `frame` has to hold the area. The edge of the sheet doesn't count as an edge of the area.
pub fn Depths.of(area: Area, frame: Frame) -> Depths {
  var depths = Depths { halves: List.filled(pixel_count, 0) }
  pixels = frame.pixels().filter(pixel => area.has(pixel))
  for pixel in pixels { depths.halves[pixel] = deepest }
  for pixel in pixels { depths.relax(pixel, -1) }
  for _, pixel in reverse pixels { depths.relax(pixel, 1) }
  depths
}

// In whole pixels, rounded up. It's 0 outside the area, and 1 just inside.
pub fn Depths.at(self, pixel: Pixel) -> Int { Int(@halves[pixel]).ceil_div(straight) }

pub fn Depths.deepen(edit self, pixel: Pixel) { @halves[pixel] = deepest }

// Looks for a shorter way out through the neighbors before a pixel (-1), or after it (1).
fn Depths.relax(edit self, pixel: Pixel, way: Int) {
  (x, y) = (pixel % width, pixel / width)
  nearest = min(
    min(@halves_at(x + way, y), @halves_at(x, y + way)) + straight,
    min(@halves_at(x - 1, y + way), @halves_at(x + 1, y + way)) + diagonal,
  )

  @halves[pixel] = u8(min(nearest, Int(@halves[pixel])))
}

fn Depths.halves_at(self, x: Int, y: Int) -> Int {
  if 0 <= x < width and 0 <= y < height { @halves[y * width + x] } else { deepest }
}
