// The picture, and the samples that the goat has taken from it.
import ./area { Area }
import ./color { Color, paper }
import ./sample { Sample }
import ./sheet { Pixel, opposite, pixel_count }

// This is how many samples the goat's brush can draw on at once.
pub const stomachs = 2

// A sample is kept for as long as any paint comes from it. This many leave a cell within 32 bits.
pub const slot_count = 3000

pub type Slot = Int where 0 <= it < slot_count

// Where a painted pixel came from: a sample, and one of its pixels.
pub data Source { slot: Slot, pixel: Pixel }

// A cell is a color if it's 0 or more, and otherwise a source. So a painted pixel has no color of
// its own, and can only ever show its source's.
pub type Cell = i32 where -slot_count * pixel_count <= it <= 0xffffff

pub fn cell_of(source: Source) -> Cell {
  claim source_in(result) == source

  Cell(-1 - (source.slot * pixel_count + source.pixel))
}

pub fn source_in(cell: Cell) -> Source? {
  if cell >= 0 { return none }
  Source { slot: (-1 - Int(cell)) / pixel_count, pixel: (-1 - Int(cell)) % pixel_count }
}

pub type Picture {
  pub readonly cells: List<Cell>,
  pub readonly samples: List<Frozen<Sample>>,
  // The samples in the goat's stomachs, oldest first.
  pub readonly held: List<Slot>,
}
  claim @cells.size == pixel_count and @samples.size <= slot_count
  claim @held.size <= stomachs and every slot in @held { slot < @samples.size }
  // Every painted pixel comes from a sampled patch.
  claim every cell in @cells { is_sound(cell, @samples) }

fn is_sound(cell: Cell, samples: [Frozen<Sample>]) -> Bool {
  source = source_in(cell) else return true
  source.slot < samples.size and samples[source.slot].has(source.pixel)
}

pub fn Picture.blank() -> Picture {
  Picture { cells: List.filled(pixel_count, paper), samples: [], held: [] }
}

// Puts a picture together from parts that came from outside, unless they break its rules.
pub fn Picture.checked(
  take cells: List<Cell>,
  take samples: List<Frozen<Sample>>,
  take held: List<Slot>,
) -> Picture? {
  if cells.size != pixel_count or samples.size > slot_count or held.size > stomachs { return none }
  if held.any(slot => slot >= samples.size) or not cells.all(cell => is_sound(cell, samples)) {
    return none
  }

  Picture { cells, samples, held }
}

// This is none for paper, and for whatever was drawn by hand.
pub fn Picture.source_at(self, pixel: Pixel) -> Source? {
  claim if result is some(source) {
    source.slot < @samples.size
      and @samples[source.slot].has(source.pixel)
      and @samples[source.slot].color_at(source.pixel) == @color_at(pixel)
  }

  source_in(@cells[pixel])
}

pub fn Picture.is_painted(self, pixel: Pixel) -> Bool { @cells[pixel] < 0 }

pub fn Picture.color_at(self, pixel: Pixel) -> Color {
  cell = @cells[pixel]
  source = source_in(cell) else return cell
  @samples[source.slot].color_at(source.pixel)
}

pub fn Picture.colors(self) -> List<Color> {
  claim result.size == pixel_count and every pixel: Pixel { result[pixel] == @color_at(pixel) }

  List.filled_by(pixel_count, pixel => @color_at(pixel))
}

// The patches that the goat is holding are fenced off from its brush.
pub fn Picture.is_fenced(self, pixel: Pixel) -> Bool {
  claim result == any slot in @held { @samples[slot].has(pixel) }

  @held.any(slot => @samples[slot].has(pixel))
}

pub fn Picture.unfenced(self, take area: Area) -> Area {
  claim every pixel: Pixel {
    result.has(pixel) == ((old area).has(pixel) and not @is_fenced(pixel))
  }

  for at, slot in @held {
    invariant every pixel: Pixel {
      area.has(pixel)
        == ((old area).has(pixel) and not @held[..at].any(done => @samples[done].has(pixel)))
    }

    spec before = area
    pixels = @samples[slot].frame.pixels()
    for i, pixel in pixels {
      invariant every other: Pixel {
        area.has(other)
          == (before.has(other) and not (pixels[..i].has(other) and @samples[slot].has(other)))
      }

      if @samples[slot].has(pixel) { area.remove(pixel) }
    }
  }

  area
}

// Draws by hand.
pub fn Picture.ink(edit self, pixel: Pixel, color: Color) {
  claim identical(@samples, old @samples) and @held == old @held
  claim @source_at(pixel) is none and @color_at(pixel) == color
  claim every other: Pixel { other == pixel or @cells[other] == old @cells[other] }

  @cells[pixel] = color
}

// Paints with the goat's brush, which passes over a fenced pixel without marking it.
pub fn Picture.paint(edit self, pixel: Pixel, source: Source) {
  proved require source.slot < @samples.size and @samples[source.slot].has(source.pixel)
  claim identical(@samples, old @samples) and @held == old @held
  claim @cells[pixel] == if @is_fenced(pixel) { old @cells[pixel] } else { cell_of(source) }
  claim every other: Pixel { other == pixel or @cells[other] == old @cells[other] }

  if not @is_fenced(pixel) { @cells[pixel] = cell_of(source) }
}

pub type Refusal = only_paper | too_many_samples

// Feeds the goat an area. If it's full, it lets go of its oldest sample.
pub fn Picture.taste(edit self, area: Area) {
  claim if fails { identical(self, old self) }

  // A taste leaves no mark, and all the paint keeps its source.
  claim @cells == old @cells
  claim every pixel: Pixel {
    if source_in(@cells[pixel]) is some(source) {
      identical(@samples[source.slot], (old @samples)[source.slot])
    }
  }

  // The goat keeps its last taste beside the new one, and no sample that it held is replaced.
  claim if succeeds {
    @held.size == min((old @held).size + 1, 2)
      and (@held.size == 1 or @held[0] == (old @held).last())
  }

  claim every slot in old @held { identical(@samples[slot], (old @samples)[slot]) }

  // It only refuses blank paper, until it has thousands of samples.
  claim if fails and @samples.size < 3000 {
    every pixel: Pixel { not area.has(pixel) or @color_at(pixel) == paper }
  }

  // The new sample is just what the area showed.
  claim if succeeds {
    @held.last() is some(slot) and every pixel: Pixel {
      @samples[slot].has(pixel) == area.has(pixel)
        and (not area.has(pixel) or @samples[slot].color_at(pixel) == (old self).color_at(pixel))
    }
  }

  sample = Sample.of(area, @colors()) else fail Refusal.only_paper
  if sample.is_blank() { fail Refusal.only_paper }
  slot = @free_slot() else fail Refusal.too_many_samples
  if slot == @samples.size {
    @samples.push(Frozen.of(sample))
  } else {
    @samples[slot] = Frozen.of(sample)
  }

  if @held.size == stomachs { @held.remove(0) }
  @held.push(slot)
}

// A slot that neither the goat nor any paint is using.
fn Picture.free_slot(self) -> Slot? {
  claim if result is some(slot) {
    slot <= @samples.size
      and not @held.has(slot)
      and every cell in @cells { source_in(cell)?.slot != slot }
  }

  claim if @samples.size < slot_count { result is not none }

  var is_used = List.filled(@samples.size + 1, false)
  for at, cell in @cells {
    invariant not is_used[@samples.size]
    invariant every done in @cells[..at] {
      if source_in(done) is some(source) { is_used[source.slot] }
    }

    if source_in(cell) is some(source) { is_used[source.slot] = true }
  }

  for slot in 0..min(is_used.size, slot_count) {
    if not is_used[slot] and not @held.has(slot) { return slot }
  }

  none
}

// Empties one stomach. What was painted from it keeps its source.
pub fn Picture.spit_out(edit self, slot: Slot) {
  claim @cells == old @cells and identical(@samples, old @samples) and not @held.has(slot)
  claim @held == (old @held).filter(other => other != slot)

  @held.retain(other => other != slot)
}

// Mirrors the picture from left to right. The samples turn with it, so that their fences and the
// paint's sources stay with the patches.
pub fn Picture.flipped(self) -> Picture {
  claim every pixel: Pixel { result.color_at(pixel) == @color_at(opposite(pixel)) }

  // Paint is still paint, and comes from the same part of the same sample.
  claim every pixel: Pixel {
    result.source_at(pixel)
      == @source_at(opposite(pixel)).map(it => Source { slot: it.slot, pixel: opposite(it.pixel) })
  }

  // The goat holds the same samples, mirrored, so no patch loses its fence.
  claim result.held == @held and every slot in @held {
    every pixel: Pixel {
      result.samples[slot].has(pixel) == @samples[slot].has(opposite(pixel))
        and result.samples[slot].color_at(pixel) == @samples[slot].color_at(opposite(pixel))
    }
  }

  if @is_symmetric() { return self }
  Picture {
    cells: List.filled_by(pixel_count, pixel => flipped_cell(@cells[opposite(pixel)])),
    samples: @samples.map(sample => Frozen.of(sample.flipped())),
    held: @held,
  }
}

// Flipping twice gives back exactly the picture that there was.
pub proof fn flips_back(picture: Picture) { claim identical(picture.flipped().flipped(), picture) }

fn flipped_cell(cell: Cell) -> Cell {
  source = source_in(cell) else return cell
  cell_of(Source { ..source, pixel: opposite(source.pixel) })
}

// Whether a flip would move no color, source or fence. A sample that's no longer used doesn't
// count.
fn Picture.is_symmetric(self) -> Bool {
  for pixel, cell in @cells {
    if @cells[opposite(pixel)] != flipped_cell(cell)
        or @color_at(opposite(pixel)) != @color_at(pixel) {
      return false
    }
  }

  @held.all(slot => @samples[slot].is_symmetric())
}
