// The tool that's in hand, and its settings.
import ./rules/pieces { Grain }
import ./rules/trail { Radius }

pub table Tool | label: Str {
  taste        | "Taste"
  paint        | "Paint"
  trace        | "Trace"
}

// Which of the goat's two samples a stroke uses.
pub table Flavor | label: Str {
  first          | "First"
  both           | "Blend"
  second         | "Second"
}

pub data Brush { radius: Radius = 64, flavor: Flavor = :both, grain: Grain = :large }

pub const mouth_radius = 40

pub var tool = Tool.taste
pub var brush = Brush {}

pub fn choose(next: Tool) { @tool = next }

pub fn set_brush(next: Brush) { @brush = next }

// After a taste, the next stroke should show it off.
pub fn take_up_brush() {
  if @tool == :taste { @tool = :paint }
  @brush.flavor = :both
}

pub fn put_down_brush() {
  if @tool == :paint { @tool = :taste }
}
