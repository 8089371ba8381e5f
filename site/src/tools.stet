// The tool that's in hand, and its settings.
import ./art/motifs { Motif }
import ./rules/brush { Brush, Flavor }
import ./rules/trail { Radius }

pub table Tool | label: Str {
  draw         | "Draw"
  taste        | "Taste"
  paint        | "Paint"
  fill         | "Fill"
  trace        | "Trace"
}

// What the Draw tool draws with.
pub type Nib = pencil | eraser | stamp(Motif)

pub data Kit { nib: Nib = :pencil, color: Text = "#3d3230", thickness: Radius = 4 }

pub const mouth_radius = 40
pub const eraser_radius = 18

pub var tool = Tool.taste
pub var brush = Brush {}
pub var kit = Kit {}

// How often the artist has chosen each thing. Work remembers this from when it was asked for, and
// leaves alone whatever has been chosen since.
pub data Choices { tools: Int = 0, flavors: Int = 0 }

pub var choices = Choices {}

pub fn choose(next: Tool) {
  @tool = next
  @choices.tools += 1
}

pub fn choose_flavor(next: Flavor) {
  @brush.flavor = next
  @choices.flavors += 1
}

pub fn set_brush(next: Brush) { @brush = next }

pub fn set_kit(next: Kit) { @kit = next }

pub fn suggest(next: Tool, earlier: Choices) {
  if @choices.tools == earlier.tools { @tool = next }
}

// After a taste, the next stroke should show it off.
pub fn take_up_brush(earlier: Choices) {
  if @tool == :taste { suggest(:paint, earlier) }
  if @choices.flavors == earlier.flavors { @brush.flavor = :both }
}
