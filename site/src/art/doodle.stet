// What the artist draws by hand.
import browser
import random
import ./canvas { Pen }
import ./motifs { Motif, between }
import ../rules/sheet { DeskPoint, Frame }
import ../rules/trail { spaced_along }

pub type Mark = line(color: Text, thickness: Int) | stamps(Motif)

// The seed makes the stamps come out the same in the preview as on the picture.
pub data Doodle { mark: Mark, path: List<DeskPoint>, seed: Int, is_flipped: Bool = false }
  where not path.is_empty()

// Its stamps are mirrored too, and not just its path.
pub fn Doodle.flipped(self) -> Doodle { Doodle { ..copy self, is_flipped: not @is_flipped } }

// All that it could touch.
pub fn Doodle.frame(self) -> Frame {
  var frame = Frame.around(@path[0].nearest_on_sheet())
  for point in @path { frame = frame.joined(Frame.around(point.nearest_on_sheet())) }
  if @is_flipped { frame = frame.flipped() }
  frame.grown(match @mark {
    :line(_, thickness) => thickness
    :stamps(_) => motifs.reach + motifs.shelf_height / 2
  })
}

pub fn Doodle.draw(self, pen: Pen) {
  if @is_flipped { return canvas.draw_flipped(pen, it => @draw_unflipped(it)) }
  @draw_unflipped(pen)
}

fn Doodle.draw_unflipped(self, pen: Pen) {
  match @mark {
    :line(color, thickness) => draw_line(pen, @path, color, thickness)
    :stamps(:grocery) => stock_shelves(pen, @path, @seed)
    :stamps(motif) => scatter(pen, @path, motif, @seed)
  }
}

// Curving through the middle of each segment hides the corners of a quick stroke.
fn draw_line(pen: Pen, path: [DeskPoint], color: Str, thickness: Int) {
  pen.stroke_style = color
  pen.line_width = thickness
  pen.line_cap = :round
  pen.line_join = :round
  pen.begin_path()

  // The browser draws nothing for a line of no length, and a click should make a dot.
  pen.move_to(F64(path[0].x) + 0.01, path[0].y)
  for i, point in path {
    next = path[min(i + 1, path.size - 1)]
    pen.quadratic_curve_to(
      point.x,
      point.y,
      F64(point.x + next.x) / 2.0,
      F64(point.y + next.y) / 2.0,
    )
  }

  pen.stroke()
}

fn scatter(pen: Pen, path: [DeskPoint], motif: Motif, seed: Int) {
  var rng = random.new(seed)
  for i, point in spaced_along(path, if motif == :leaf { 13.0 } else { 26.0 }) {
    // The first one goes just where it was put.
    wobble = if i == 0 { 0.0 } else { 6.0 }
    x = F64(point.x) + between(-wobble, wobble, edit rng)
    y = F64(point.y) + between(-wobble, wobble, edit rng)
    motifs.draw(pen, motif, x, y, edit rng)
  }
}

// Groceries snap to a grid, so that their shelves join up.
fn stock_shelves(pen: Pen, path: [DeskPoint], seed: Int) {
  var rng = random.new(seed)
  (across, down) = (motifs.shelf_width, motifs.shelf_height)
  places = spaced_along(path, 4.0).map(it => (it.x.floor_div(across), it.y.floor_div(down)))
  for (column, row) in Set.of(places) {
    (x, y) = ((F64(column) + 0.5) * F64(across), (F64(row) + 0.5) * F64(down))
    motifs.draw(pen, :grocery, x, y, edit rng)
  }
}
