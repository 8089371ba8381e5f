// How far inside an area each pixel is.
import ./area { Area }
import ./sheet { Frame, Pixel, height, pixel_count, width }

// Distances are kept in thirds of a pixel, so that a diagonal step is close to a whole number.
const straight = 3
const diagonal = 4
const deepest = 250

pub type Depths { thirds: List<u8> }
  claim @thirds.size == pixel_count

// `frame` has to hold the area. The edge of the sheet doesn't count as an edge of the area.
pub fn Depths.of(area: Area, frame: Frame) -> Depths {
  var depths = Depths { thirds: List.filled(pixel_count, 0) }
  pixels = frame.pixels().filter(pixel => area.has(pixel))
  for pixel in pixels { depths.thirds[pixel] = deepest }
  for pixel in pixels { depths.relax(pixel, -1) }
  for _, pixel in reverse pixels { depths.relax(pixel, 1) }
  depths
}

// In whole pixels. It's 0 outside the area, and 1 just inside.
pub fn Depths.at(self, pixel: Pixel) -> Int { @thirds[pixel] / straight }

// Looks for a shorter way out through the neighbors before a pixel (-1), or after it (1).
fn Depths.relax(edit self, pixel: Pixel, way: Int) {
  (x, y) = (pixel % width, pixel / width)
  nearest = min(
    min(@thirds_at(x + way, y), @thirds_at(x, y + way)) + straight,
    min(@thirds_at(x - 1, y + way), @thirds_at(x + 1, y + way)) + diagonal,
  )

  @thirds[pixel] = u8(min(nearest, Int(@thirds[pixel])))
}

fn Depths.thirds_at(self, x: Int, y: Int) -> Int {
  if 0 <= x < width and 0 <= y < height { @thirds[y * width + x] } else { deepest }
}
