// Moves pixels between the picture and the browser's canvases.
import browser
import ../rules/area { Area }
import ../rules/bitmap
import ../rules/picture { Picture }
import ../rules/sample { Sample }
import ../rules/sheet { Frame, height, whole, width }
import ../rules/trail { Trail }

pub type Pen = CanvasRenderingContext2D

pub fn pen_of(canvas: HTMLCanvasElement) -> Pen {
  canvas.get_context("2d") else panic("a canvas has a 2D context")
}

// A transparent canvas that's the size of the sheet, and isn't on the page.
pub fn scratch() -> Pen {
  canvas = document.create_element("canvas")
  canvas.width = width
  canvas.height = height
  canvas.get_context("2d", will_read_frequently: true) else panic("a canvas has a 2D context")
}

// Has the browser draw something, and inks that onto the picture.
pub fn ink(edit picture: Picture, frame: Frame, draw: fn(Pen)) {
  pen = scratch()
  draw(pen)
  drawn = pen.get_image_data(frame.left, frame.top, frame.columns(), frame.rows())
  bitmap.draw_over(edit picture, frame, drawn.data.list())
}

// The browser smooths a mirrored shape's edges differently, so this mirrors the finished pixels.
pub fn draw_flipped(pen: Pen, draw: fn(Pen)) {
  unflipped = scratch()
  draw(unflipped)
  pen.save()
  pen.scale(-1, 1)
  pen.draw_image(unflipped.canvas, -width, 0)
  pen.restore()
}

pub fn show(pen: Pen, picture: Picture, frame: Frame) {
  pen.put_image_data(image(bitmap.of_picture(picture, frame), frame), frame.left, frame.top)
}

pub fn show_seams(pen: Pen, picture: Picture) {
  pen.put_image_data(image(bitmap.of_seams(picture), whole), 0, 0)
}

// An area in green, which is quick to show again.
pub type Wash { pixels: ImageData, frame: Frame }

pub fn Wash.of(area: Area) -> Wash? {
  frame = try area.bounds()
  Wash { pixels: image(bitmap.of_wash(area, frame), frame), frame }
}

pub fn Wash.show(self, pen: Pen) { pen.put_image_data(@pixels, @frame.left, @frame.top) }

// Clears all of a canvas but what's under a trail.
pub fn keep_under(pen: Pen, trail: Trail) {
  pen.global_composite_operation = :destination_in
  pen.line_width = 2 * trail.radius
  pen.line_cap = :round
  pen.line_join = :round
  pen.begin_path()

  for i, dab in trail.dabs {
    // The browser draws nothing for a line of no length.
    if trail.starts_at(i) { pen.move_to(F64(dab.x) + 0.01, dab.y) }
    pen.line_to(dab.x, dab.y)
  }

  pen.stroke()
}

// Makes a canvas just the size of a sample, and shows that.
pub fn show_sample(canvas: HTMLCanvasElement, sample: Sample) {
  canvas.width = sample.frame.columns()
  canvas.height = sample.frame.rows()
  pen_of(canvas).put_image_data(image(bitmap.of_sample(sample), sample.frame), 0, 0)
}

fn image(bytes: [u8], frame: Frame) -> ImageData {
  ImageData(Uint8ClampedArray(bytes), frame.columns(), sh: frame.rows())
}
