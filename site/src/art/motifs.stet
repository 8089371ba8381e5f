// Small drawings that come out a little different each time. Each is drawn round the origin.
import browser
import math { tau }
import random { Rng }
import ./canvas { Pen }

pub type Motif = flower | leaf | pebble | grocery | house | tree

// No motif reaches further than this from its origin.
pub const reach = 36

// A grocery comes with this much shelving.
pub const shelf_width = 17
pub const shelf_height = 40

const outline = "#3d3230"
const petals = ["#f2617a", "#ff9f68", "#ffd35c", "#b08cf0", "#ffb3c7", "#6fb7f2", "#ffffff"]
const greens = ["#4f9d5d", "#78b85f", "#37805a", "#a3c96b"]
const stones = ["#9aa5ad", "#c9c0b1", "#74838f", "#ddd3c1", "#b59a85", "#8fa8a6", "#5f6b78"]
const labels = ["#e4572e", "#f3b61f", "#3a9d6b", "#2e86c1", "#f08a9c", "#8e6bc9", "#f28c28"]
const walls = ["#ffd98a", "#ffc38f", "#f7ab9b", "#a9d6e0", "#d9c2ea"]
const roofs = ["#d1553b", "#b8432f", "#e57f4d", "#52708f"]

pub fn draw(pen: Pen, motif: Motif, x: F64, y: F64, edit rng: Rng) {
  pen.save()
  pen.translate(x, y)
  pen.stroke_style = outline
  pen.line_width = 1.3
  pen.line_join = :round
  pen.line_cap = :round
  match motif {
    :flower => flower(pen, edit rng)
    :leaf => leaf(pen, edit rng)
    :pebble => pebble(pen, between(8.0, 14.0, edit rng), edit rng)
    :grocery => {
      shelving(pen)
      grocery(pen, edit rng)
    }
    :house => house(pen, edit rng)
    :tree => tree(pen, edit rng)
  }

  pen.restore()
}

pub fn between(low: F64, high: F64, edit rng: Rng) -> F64 { low + (high - low) * rng.float() }

fn one_of(colors: [Str], edit rng: Rng) -> Text { colors[rng.below(colors.size)] }

// Fills and outlines a path that's written as in SVG.
fn shape(pen: Pen, color: Str, outline_path: Str) {
  path = Path2D(outline_path)
  pen.fill_style = color
  pen.fill(path, :nonzero)
  pen.stroke(path)
}

fn oval(pen: Pen, color: Str, x: F64, y: F64, across: F64, down: F64) {
  arc = "a{across} {down} 0 1 0"
  shape(pen, color, "M{x - across} {y} {arc} {2.0 * across} 0 {arc} {-2.0 * across} 0z")
}

fn flower(pen: Pen, edit rng: Rng) {
  (color, size, count) = (one_of(petals, edit rng), between(8.5, 12.5, edit rng), 5 + rng.below(3))
  pen.rotate(tau * rng.float())
  for _ in 0..count {
    oval(pen, color, size * 0.58, 0.0, size * 0.45, size * 1.9 / F64(count))
    pen.rotate(tau / F64(count))
  }

  oval(
    pen,
    if color == "#ffd35c" { "#9a5b2e" } else { "#ffd35c" },
    0.0,
    0.0,
    size * 0.3,
    size * 0.3,
  )
}

fn leaf(pen: Pen, edit rng: Rng) {
  size = between(8.0, 12.0, edit rng)
  pen.rotate(tau * rng.float())
  shape(pen, one_of(greens, edit rng), "M{-size} 0 Q0 {-size} {size} 0 Q0 {size} {-size} 0z")
  pen.line_width = 0.7
  pen.stroke(Path2D("M{-size} 0 H{size * 0.5}"))
}

pub fn pebble(pen: Pen, size: F64, edit rng: Rng) {
  (long, short) = (size * between(1.0, 1.15, edit rng), size * between(0.78, 0.95, edit rng))
  lean = size * between(-0.25, 0.25, edit rng)
  pen.save()
  pen.rotate(tau * rng.float())
  pen.stroke_style = outline
  pen.line_width = 1.3
  top = "C{-long} {-short * 1.3 + lean} {long} {-short * 1.3 - lean} {long} 0"
  bottom = "C{long} {short * 1.3} {lean - long} {short * 1.3} {-long} 0"
  shape(pen, one_of(stones, edit rng), "M{-long} 0 {top} {bottom}z")
  pen.restore()

  // The light falls from the top left, whichever way the pebble lies.
  pen.stroke_style = "rgb(255 255 255 / 0.6)"
  pen.line_width = size / 6.0
  pen.line_cap = :round
  pen.begin_path()
  pen.arc(0, 0, short * 0.6, tau * 0.54, tau * 0.7)
  pen.stroke()
}

fn shelving(pen: Pen) {
  for (color, top) in [("#f1dfc0", -20), ("#b27a4b", 14), ("#6b4429", 18)] {
    pen.fill_style = color
    pen.fill_rect(F64(-shelf_width) / 2.0, top, shelf_width, shelf_height / 2 - top)
  }
}

// A can, a bottle, a box or a jar, which stands on a line 14 pixels below the origin.
fn grocery(pen: Pen, edit rng: Rng) {
  color = one_of(labels, edit rng)
  pen.line_width = 1.1
  match rng.below(4) {
    0 => {
      shape(pen, "#d7dbdf", "M-7 14 v-18 h14 v18z")
      shape(pen, color, "M-7 11 v-12 h14 v12z")
      oval(pen, "#fff8e7", 0.0, 5.0, 3.0, 3.0)
    }
    1 => {
      shape(pen, color, "M-6 14 v-16 q0 -4 4 -6 v-7 h4 v7 q4 2 4 6 v16z")
      shape(pen, "#fff8e7", "M-6 9 v-8 h12 v8z M-2.5 -13 v-3 h5 v3z")
    }
    2 => {
      shape(pen, color, "M-7.5 14 v-27 h15 v27z")
      shape(pen, "#fff8e7", "M-4.5 -6 v-4 h9 v4z")
      oval(pen, one_of(labels, edit rng), 0.0, 4.0, 4.5, 4.5)
    }
    else => {
      shape(pen, color, "M-5 14 q-2 0 -2 -2 v-12 q0 -3 2 -4 h10 q2 1 2 4 v12 q0 2 -2 2z")
      shape(pen, "#fff8e7", "M-6 -4 v-4 h12 v4z M-4 9 v-7 h8 v7z")
    }
  }
}

fn house(pen: Pen, edit rng: Rng) {
  (half, tall) = (between(9.0, 12.0, edit rng), between(15.0, 22.0, edit rng))
  eaves = 14.0 - tall
  ridge = if rng.chance(0.5) { 0.0 } else { half - 3.0 }
  shape(pen, one_of(walls, edit rng), "M{-half} 14 V{eaves} H{half} V14z")
  roof = "M{-half - 2.5} {eaves} L{-ridge} {eaves - 11.0} H{ridge} L{half + 2.5} {eaves}z"
  shape(pen, one_of(roofs, edit rng), roof)
  pen.line_width = 0.9
  shape(pen, "#5d86a8", "M-6 {eaves + 3.0} h4 v4 h-4z M2 {eaves + 3.0} h4 v4 h-4z")
  shape(pen, "#8a5a3c", "M-2 14 v-6 h4 v6z")
}

fn tree(pen: Pen, edit rng: Rng) {
  color = one_of(greens, edit rng)
  shape(pen, "#8a5a3c", "M-1.5 14 v-9 h3 v9z")
  if rng.chance(0.5) {
    shape(pen, color, "M0 -18 l6 12 h-3 l7 14 h-20 l7 -14 h-3z")
  } else {
    oval(pen, color, 0.0, -2.0, between(8.5, 11.0, edit rng), between(9.5, 11.5, edit rng))
  }
}
