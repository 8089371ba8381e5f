// What the goat has to say, which is the page's help.
import ./studio
import ./tools
import ./workbench { Trouble }

pub live line = if studio.trouble is some(trouble) { complaint(trouble) } else { advice() }

fn complaint(trouble: Trouble) -> Str {
  match trouble {
    :hungry => "I can't paint on an empty stomach. Choose Taste, and lead me over a patch."
    :wont_taste(:only_paper) => "Bleh, that's only paper. Lead me over something that's been drawn."
    :wont_taste(:too_many_samples) => "I can't remember any more samples. Start a new sheet."
    :cant_paint(:sample_too_thin) => "That sample is too thin to cut up. Let me taste a wider one."
    :cant_paint(:no_room) => "I never paint over a patch that I'm digesting. Try beside it."
    :cant_paint(:on_a_line) => "That's a line, and I leave lines alone. Press inside a shape."
  }
}

fn advice() -> Str {
  if studio.is_grazing {
    return "Watch me. First a nibble of this, and then a nibble of that…"
  }

  match tools.tool {
    :draw => "Draw me a patch about twice my size, and keep it busy. Then choose Taste."
    :taste => tasting_advice(workbench.meals.size)
    :paint | :fill if workbench.meals.is_empty() => complaint(:hungry)
    :paint if tools.brush.stays_inside =>
      "Start a stroke inside a shape, and I'll stay inside its lines wherever you drag."
    :paint if workbench.blends(tools.brush) =>
      "Make a long stroke, and I'll blend my two samples. Or choose Taste to feed me more."
    :paint => "Mmm. Drag anywhere, and I'll paint more of that with my beard."
    :fill if workbench.blends(tools.brush) =>
      "Press inside a shape, and I'll fill it. Drag to aim the change from one sample to the other."
    :fill =>
      "Press inside a shape, and I'll fill it up to the lines. Press on paint to redo it all."
    :trace => "The pink lines are my seams. Point at any paint, and I'll show you where I got it."
  }
}

table tasting_advice(meals: Int) -> Str {
  0    => "Lead me over a patch, or all the way round it, and I'll have a nibble."
  1    => "There's room for one more. Lead me over another patch, and I can blend the two."
  else => "I'm full, so my next taste will push out the first."
}
