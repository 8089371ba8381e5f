// Converts between the picture and a canvas's pixels, which are bytes of red, green, blue and
// opacity.
import ./area { Area }
import ./color { Color, blue, green, red, rgb }
import ./picture { Picture }
import ./sample { Sample }
import ./sheet { Frame, Pixel, Point, whole, width }
import ./tracing { is_on_seam }

pub fn of_picture(picture: Picture, frame: Frame) -> List<u8> {
  render(frame, pixel => picture.color_at(pixel))
}

// All that wasn't tasted is transparent.
pub fn of_sample(sample: Sample) -> List<u8> {
  render(sample.frame, pixel => if sample.has(pixel) { sample.color_at(pixel) } else { none })
}

const seam_color: Color = 0xe6007e

// The picture's seams, and nothing else.
pub fn of_seams(picture: Picture) -> List<u8> {
  render(whole, pixel => if is_on_seam(picture, Point.of(pixel)) { seam_color } else { none })
}

// This is the color of a stroke's wash in easel.css.
const wash_color: Color = 0x6f9f5a

pub fn of_wash(area: Area, frame: Frame) -> List<u8> {
  render(frame, pixel => if area.has(pixel) { wash_color } else { none })
}

fn render(frame: Frame, color_at: fn(Int) -> Color?) -> List<u8> {
  var bytes = List.filled(4 * frame.columns() * frame.rows(), u8(0)), at = 0
  for y in frame.top..frame.bottom {
    for x in frame.left..frame.right {
      if color_at(y * width + x) is some(color) {
        bytes[at] = red(color)
        bytes[at + 1] = green(color)
        bytes[at + 2] = blue(color)
        bytes[at + 3] = 255
      }

      at += 4
    }
  }

  bytes
}

// Draws a bitmap over a frame of the picture. Where it's transparent, paint keeps its source.
pub fn draw_over(edit picture: Picture, frame: Frame, bytes: [u8]) {
  require bytes.size == 4 * frame.columns() * frame.rows()
  claim identical(picture.samples, old picture.samples) and picture.held == old picture.held
  claim every pixel: Pixel {
    frame.has(Point.of(pixel)) or picture.cells[pixel] == old picture.cells[pixel]
  }

  for i, pixel in frame.pixels() {
    opacity = bytes[4 * i + 3]
    if opacity == 0 { continue }
    under = picture.color_at(pixel)
    r = mix(red(under), bytes[4 * i], opacity)
    g = mix(green(under), bytes[4 * i + 1], opacity)
    b = mix(blue(under), bytes[4 * i + 2], opacity)
    picture.ink(pixel, rgb(r, g, b))
  }
}

fn mix(under: u8, over: u8, opacity: u8) -> u8 {
  u8((Int(over) * opacity + Int(under) * (255 - opacity)) / 255)
}

test "a bitmap is blended by its opacity, and reads back" {
  var picture = Picture.blank()
  frame = Frame.clipped(5, 5, 8, 6)
  draw_over(edit picture, frame, [1, 2, 3, 255, 9, 9, 9, 0, 0, 0, 0, 51])
  expect of_picture(picture, frame) == [1, 2, 3, 255, 255, 250, 239, 255, 204, 200, 191, 255]
}
