// A picture from outside, which is put on the sheet as one more patch to taste.
import ./bitmap
import ./color { paper }
import ./picture { Picture }
import ./sheet { Frame, height, width }

const widest = 300
const tallest = 260
const margin = 22

pub data Photo { columns: Int, rows: Int, bytes: List<u8> }
  where 1 <= columns <= widest and 1 <= rows <= tallest and bytes.size == 4 * columns * rows

// The size to which a photo is shrunk, if it's larger than a patch.
pub fn fitted(columns: Int, rows: Int) -> (Int, Int) {
  scale = min(1.0, min(F64(widest) / F64(columns), F64(tallest) / F64(rows)))
  (
    (F64(columns) * scale).round().to_int_clamped(1, widest),
    (F64(rows) * scale).round().to_int_clamped(1, tallest),
  )
}

// Puts the photo along the top or the bottom, where it covers the least, and returns that place.
pub fn Photo.put_on(self, edit picture: Picture) -> Frame {
  var places = List<Frame>()
  for top in [margin, height - margin - @rows] {
    for left in [margin, (width - @columns) / 2, width - margin - @columns] {
      places.push(Frame { left, top, right: left + @columns, bottom: top + @rows })
    }
  }

  place = places.min_by(frame => frame.pixels().count(pixel => picture.color_at(pixel) != paper))
    else panic("there are six places")
  bitmap.draw_over(edit picture, place, @bytes)
  place
}

expect fitted(4000, 3000) == (300, 225)
expect fitted(1, 9000) == (1, 260)
expect fitted(40, 30) == (40, 30)
