// The tool that's in hand, and its settings.
import ./art/motifs { Motif }
import ./rules/brush { Brush }
import ./rules/trail { Radius }

pub table Tool | label: Str {
  draw         | "Draw"
  taste        | "Taste"
  paint        | "Paint"
  trace        | "Trace"
}

// What the Draw tool draws with.
pub type Nib = pencil | eraser | stamp(Motif)

pub data Kit { nib: Nib = :pencil, color: Text = "#3d3230", thickness: Radius = 4 }

pub const mouth_radius = 40
pub const eraser_radius = 18

pub var tool = Tool.taste
pub var brush = Brush {}
pub var kit = Kit {}

pub fn choose(next: Tool) { @tool = next }

pub fn set_brush(next: Brush) { @brush = next }

pub fn set_kit(next: Kit) { @kit = next }

// After a taste, the next stroke should show it off.
pub fn take_up_brush() {
  if @tool == :taste { @tool = :paint }
  @brush.flavor = :both
}
