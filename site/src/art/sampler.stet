// The sheet that a visitor starts with, which has four patches for the goat to try.
import browser
import random { Rng }
import ./canvas { Pen }
import ./motifs { Motif, between }
import ../rules/picture { Picture }
import ../rules/sheet { Frame }

const patch_width = 208.0
const patch_height = 168.0
const margin = 22.0
const pitch = 236.0

pub fn picture() -> Picture {
  var sheet = Picture.blank()
  canvas.ink(edit sheet, Frame.clipped(0, 0, 960, 220), pen => {
    var rng = random.new(7)
    pen.translate(margin, margin)
    flowers(pen, edit rng)
    pen.translate(pitch, 0)
    pebbles(pen, edit rng)
    pen.translate(pitch, 0)
    shelves(pen, edit rng)
    pen.translate(pitch, 0)
    village(pen, edit rng)
  })

  sheet
}

data Disc { x: F64, y: F64, radius: F64 }

// Throws discs at the patch, and keeps those that land clear of the others.
fn scatter(edit discs: List<Disc>, radius: F64, edit rng: Rng) {
  for _ in 0..1500 {
    x = between(radius, patch_width - radius, edit rng)
    y = between(radius, patch_height - radius, edit rng)
    if discs.all(other => (other.x - x).hypot(other.y - y) >= other.radius + radius) {
      discs.push(Disc { x, y, radius })
    }
  }
}

fn flowers(pen: Pen, edit rng: Rng) {
  for (motif, radius) in [(Motif.leaf, 6.5), (Motif.flower, 12.0)] {
    var discs = List<Disc>()
    scatter(edit discs, radius, edit rng)
    for disc in discs { motifs.draw(pen, motif, disc.x, disc.y, edit rng) }
  }
}

fn pebbles(pen: Pen, edit rng: Rng) {
  var discs = List<Disc>()
  for radius in [12.5, 9.5, 7.0, 5.0, 3.5, 3.0] { scatter(edit discs, radius, edit rng) }
  for _, disc in reverse discs {
    pen.translate(disc.x, disc.y)
    motifs.pebble(pen, disc.radius + 0.6, edit rng)
    pen.translate(-disc.x, -disc.y)
  }
}

fn shelves(pen: Pen, edit rng: Rng) {
  for row in 0..4 {
    // Goods stand in twos and threes, as they do in a shop.
    var kind = 0
    for place in 0..12 {
      if place == 0 or rng.chance(0.7) { kind = rng.below(1000) }
      var same = random.new(kind)
      (x, y) = (F64(place * motifs.shelf_width) + 10.5, F64(row * motifs.shelf_height) + 24.0)
      motifs.draw(pen, :grocery, x, y, edit same)
    }
  }
}

fn village(pen: Pen, edit rng: Rng) {
  var discs = List<Disc>()
  scatter(edit discs, 12.5, edit rng)
  for disc in discs.sorted_by(it => it.y.to_int_clamped(0, 999)) {
    motif: Motif = if rng.chance(0.7) { :house } else { :tree }
    motifs.draw(pen, motif, disc.x, disc.y + 2.0, edit rng)
  }
}
