// The edge of a stroke is a seam too, between its quilt and what the picture showed before.
import ./aim { Aim }
import ./area { Area }
import ./depth { Depths }
import ./quilt { Quilt }
import ./seam { Role, Spot }
import ./sheet { Frame, Pixel, Point }
import ./trail { Radius, Trail }

// How far inside the brush each pixel is, and how deep the seam may go.
pub type Edge { depths: Depths, rim: Int }

// The stroke's edge may fall anywhere within this distance of the brush's, so that it can go round
// a flower instead of through it.
pub fn rim(radius: Radius) -> Int { min(radius * 3 / 5, 36) }

// `frame` holds the area that may be painted. A fill has no edge, since it goes right up to the
// lines.
pub fn Edge.of(aim: Aim, area: Area, frame: Frame) -> Edge? {
  match aim {
    :anywhere(trail) => Edge.round(trail, area, frame)
    // Neither a line nor a fence makes it any shallower, so it's painted right up to them.
    :inside_lines(trail) => Edge.round(trail, Area.under(trail), sheet.whole)
    :fill(_, _) => none
  }
}

fn Edge.round(trail: Trail, area: Area, frame: Frame) -> Edge {
  var depths = Depths.of(area, frame)

  // With the brush's middle off the sheet, the least visible seam would be to paint nothing.
  for pixel in trail.overhang() {
    if area.has(pixel) { depths.deepen(pixel) }
  }

  Edge { depths, rim: rim(trail.radius) }
}

// Whether a pixel is too deep for the seam to leave it out.
pub fn Edge.is_past_rim(self, pixel: Pixel) -> Bool { @depths.at(pixel) > @rim }

// Whether each pixel of a tile, in reading order, should show the quilt. The seam has to carry on
// from the pixels that earlier tiles have `settled`, of which some were `painted`.
pub fn Edge.cut(self, tile: Frame, quilt: Quilt, settled: Area, painted: Area) -> List<Bool> {
  window = window_round(tile)
  spots = window.pixels().map(pixel => Spot {
    role: @role(pixel, quilt.area, settled, painted),
    under: quilt.backdrop[pixel],
    over: quilt.colors[pixel],
    toll: toll_at(@depths.at(pixel)),
  })

  shows_quilt = seam.least_visible(window.columns(), spots)
  tile.pixels().map(pixel => {
    Point { x, y } = Point.of(pixel)
    shows_quilt[(y - window.top) * window.columns() + x - window.left]
  })
}

// The seam is planned beyond the tile, so that it can go round a shape that lies across two. But
// only the tiles next to this one are sure to have been laid, so it looks less than a tile away.
fn window_round(tile: Frame) -> Frame { tile.grown(min(tile.columns(), tile.rows()) * 3 / 4) }

// A deeper seam is shorter, so with an even toll a stroke would shrink by its whole rim. This one
// doubles at a depth of 18 pixels, and so the seam only goes in where that spares a shape.
fn toll_at(depth: Int) -> Int { 6 + depth / 3 }

fn Edge.role(self, pixel: Pixel, area: Area, settled: Area, painted: Area) -> Role {
  if not area.has(pixel) {
    // Where the brush passed over a line, there's no seam to hide.
    return if @depths.at(pixel) > 0 { :absent } else { :beyond }
  }

  if settled.has(pixel) {
    return if painted.has(pixel) { :cover } else { :keep }
  }

  if @is_past_rim(pixel) { :cover } else { :either }
}
