// What the goat remembers of a patch. Once a sample has been taken, it can only be flipped.
import ./area { Area }
import ./color { Color, paper }
import ./sheet { Frame, Pixel, Point, opposite, pixel_count, width }

const untasted = -1

type Morsel = i32 where untasted <= it <= 0xffffff

// A sample's pixels keep the numbers that they had on the sheet, so it holds whole rows. `start` is
// the first pixel of the first of them.
pub type Sample {
  pub readonly frame: Frame,
  // One color to stand for it.
  pub readonly tint: Color,
  start: Pixel,
  // A flipped sample shares these, and reads each row backward. Otherwise Undo would have to keep a
  // copy of every sample for each flip.
  morsels: Frozen<List<Morsel>>,
  is_flipped: Bool = false,
}
  claim @start % width == 0 and @morsels.size % width == 0 and @start + @morsels.size <= pixel_count
  claim every pixel: Pixel {
    if @has(pixel) { @frame.has(Point.of(pixel)) }
  }

// Takes the colors of an area, unless that's empty.
pub fn Sample.of(area: Area, colors: [Color]) -> Sample? {
  require colors.size == pixel_count
  claim if result is some(sample) {
    every pixel: Pixel {
      sample.has(pixel) == area.has(pixel)
        and (not area.has(pixel) or sample.color_at(pixel) == colors[pixel])
    }
  }

  frame = try area.bounds()
  start = frame.top * width
  var morsels = List<Morsel>()
  for pixel in start..frame.bottom * width {
    morsels.push(if area.has(pixel) { colors[pixel] } else { untasted })
  }

  Sample { frame, tint: commonest_ink(morsels), start, morsels: Frozen.of(morsels) }
}

// Every seventh pixel is enough to tell. This goes by the exact paper color, so that a patch that's
// pale all over has a tint too.
fn commonest_ink(morsels: [Morsel]) -> Color {
  var counts = Map<Color, Int>()
  for at in 0..morsels.size by 7 {
    if Color.of(morsels[at]) is some(color) and color != paper {
      counts.get_or_insert(color, 0) += 1
    }
  }

  counts.keys().max_by(color => counts.get(color) else 0) else paper
}

fn Sample.morsel_at(self, pixel: Int) -> Morsel {
  if not (@start <= pixel < @start + @morsels.size) { return untasted }
  @morsels[(if @is_flipped { opposite(pixel) } else { pixel }) - @start]
}

pub fn Sample.has(self, pixel: Int) -> Bool { @morsel_at(pixel) != untasted }

// A sample is thought of as lying on blank paper.
pub fn Sample.color_at(self, pixel: Int) -> Color {
  morsel = @morsel_at(pixel)
  if morsel == untasted { paper } else { morsel }
}

// This goes by the exact paper color, since the goat can paint from a patch that's pale all over.
// Whether what's pale is paper or drawing depends on what else was tasted, as ink.stet says.
pub fn Sample.is_blank(self) -> Bool {
  @morsels.all(morsel => morsel == untasted or morsel == paper)
}

pub fn Sample.flipped(self) -> Sample {
  claim every pixel: Pixel {
    result.has(pixel) == @has(opposite(pixel))
      and result.color_at(pixel) == @color_at(opposite(pixel))
  }

  Sample { ..self, frame: @frame.flipped(), is_flipped: not @is_flipped }
}

pub fn Sample.is_symmetric(self) -> Bool {
  @frame.pixels().all(pixel => @morsel_at(pixel) == @morsel_at(opposite(pixel)))
}

// A sample's rows as plain data, which can be passed to Wasm.
pub data Swatch { start: Pixel, colors: List<Color> }

pub spec fn Swatch.color_at(self, pixel: Int) -> Color { @colors.get(pixel - @start) else paper }

pub fn Sample.swatch(self) -> Swatch {
  claim every pixel: Int { result.color_at(pixel) == @color_at(pixel) }

  Swatch { start: @start, colors: List.filled_by(@morsels.size, i => @color_at(@start + i)) }
}
