// Writes a picture as bytes, with the source of all its paint, and reads it back. The bytes are
// little-endian 32-bit numbers: a version, the cells, the samples and the slots that are held. Each
// list but the cells has its length before it.
import ./area { Area }
import ./color { Color, paper }
import ./picture { Cell, Picture, Slot }
import ./sample { Sample }
import ./sheet { Frame, pixel_count }

const version = 1
const untasted = -1

pub fn encode(picture: Picture) -> List<u8> {
  var words: List<i32> = [version]
  for cell in picture.cells { words.push(cell) }
  words.push(i32(picture.samples.size))
  for sample in picture.samples {
    frame = sample.frame
    words.extend([i32(frame.left), i32(frame.top), i32(frame.right), i32(frame.bottom)])
    for pixel in frame.pixels() {
      words.push(if sample.has(pixel) { sample.color_at(pixel) } else { untasted })
    }
  }

  words.push(i32(picture.held.size))
  for slot in picture.held { words.push(i32(slot)) }

  var bytes = List<u8>()
  bytes.put_le32s(words, word => u32.wrap(word))
  bytes
}

// This is none if the bytes are damaged, or would make a picture that breaks its rules.
pub fn decode(bytes: [u8]) -> Picture? {
  var reader = Reader { bytes }
  if reader.next() != version { return none }
  var cells = List<Cell>(), samples = List<Frozen<Sample>>(), held = List<Slot>()
  for _ in 0..pixel_count { cells.push(try Cell.of(try reader.next())) }
  for _ in 0..try reader.next() { samples.push(Frozen.of(try reader.sample())) }
  for _ in 0..try reader.next() { held.push(try Slot.of(try reader.next())) }
  Picture.checked(cells, samples, held)
}

type Reader { bytes: [u8], at: Size = 0 }

fn Reader.next(edit self) -> i32? {
  word = try @bytes.le32(@at)
  @at += 4
  i32.wrap(word)
}

fn Reader.sample(edit self) -> Sample? {
  frame = Frame.clipped(try @next(), try @next(), try @next(), try @next())
  var area = Area.empty(), colors = List.filled(pixel_count, paper)
  for pixel in frame.pixels() {
    word = try @next()
    if word == untasted { continue }
    area.add(pixel)
    colors[pixel] = try Color.of(word)
  }

  Sample.of(area, colors)
}
