// Follows the pointer over the sheet. Nothing is changed until it's lifted, so a gesture that's
// interrupted leaves no trace.
import ./art/doodle { Doodle, Mark }
import ./chore { Chore }
import ./rules/brush { Brush }
import ./rules/sheet { DeskPoint, Point }
import ./rules/trail { Trail }
import ./tools { Kit, Tool }

// A gesture keeps the tool that it began with.
data Gesture {
  pointer_id: Int,
  tool: Tool,
  brush: Brush,
  kit: Kit,
  seed: Int,
  path: List<DeskPoint>,
}

// The keyboard acts as one more pointer, with this id.
pub const keyboard = -2

var current: Gesture? = none
pub live is_under_way = @current is not none

// Where the pointer is, if it's over the sheet or in a drag, and the nearest point of the sheet.
pub var position: DeskPoint? = none
pub live pointer = @position?.nearest_on_sheet()

// What the gesture would ask for if it ended now.
pub live chore = if @current is some(gesture) { chore_of(gesture) } else { none }

fn chore_of(gesture: Gesture) -> Chore? {
  // A stroke has the brush's settings, and is as wide as the brush.
  claim if gesture.tool == :paint {
    result is some(:paint(aim, brush))
      and brush == gesture.brush
      and aim.trail()?.radius == brush.radius
      and (aim is :inside_lines(_)) == brush.stays_inside
  }

  // A fill has them too, and runs from where the pointer was pressed to where it is.
  claim if gesture.tool == :fill {
    result is some(:paint(:fill(from, to), brush))
      and brush == gesture.brush
      and gesture.path.first()?.nearest_on_sheet() == from
      and gesture.path.last()?.nearest_on_sheet() == to
  }

  match gesture.tool {
    :draw => drawing(gesture)
    // The goat keeps to the sheet's edge, so that a loop that goes off it is still closed.
    :taste => :taste(Trail.along(gesture.path.map(it => it.moved_onto_sheet()), tools.mouth_radius))
    :paint => {
      trail = Trail.along(gesture.path, gesture.brush.radius)
      :paint(
        if gesture.brush.stays_inside { :inside_lines(trail) } else { :anywhere(trail) },
        gesture.brush,
      )
    }
    :fill => {
      (from, to) = (gesture.path[0], gesture.path[gesture.path.size - 1])
      :paint(:fill(from.nearest_on_sheet(), to.nearest_on_sheet()), gesture.brush)
    }
    :trace => none
  }
}

fn drawing(gesture: Gesture) -> Chore {
  mark: Mark = match gesture.kit.nib {
    :pencil => :line(gesture.kit.color, gesture.kit.thickness)
    :stamp(motif) => :stamps(motif)
    :eraser => return :erase(Trail.along(gesture.path, tools.eraser_radius))
  }

  :draw(Doodle { mark, path: gesture.path, seed: gesture.seed })
}

// While one pointer is down, any other is ignored.
fn is_ignored(pointer_id: Int) -> Bool { @current is some(it) and it.pointer_id != pointer_id }

pub fn press(pointer_id: Int, point: Point) {
  // A stroke that the keyboard left unfinished mustn't lock the mouse out.
  if is_ignored(pointer_id) and @current?.pointer_id != keyboard { return }
  @position = point.on_desk()
  @current = Gesture {
    pointer_id,
    tool: tools.tool,
    brush: tools.brush,
    kit: tools.kit,
    seed: Random.below(1_000_000),
    path: [point.on_desk()],
  }
}

pub fn move(pointer_id: Int, to: DeskPoint) {
  if is_ignored(pointer_id) { return }
  @position = to
  if edit @current is some(gesture) and gesture.path.last() != to { gesture.path.push(to) }
}

// Ends the gesture, and returns what it asks for.
pub fn release(pointer_id: Int) -> Chore? {
  if is_ignored(pointer_id) { return none }
  chore_of(try @current.take())
}

pub fn interrupt(pointer_id: Int) {
  if not is_ignored(pointer_id) { cancel() }
}

pub fn cancel() { @current = none }

// A button that's let go in another window may never be reported.
task cancel_on_blur {
  loop {
    await Window.wait_for(["blur"])
    cancel()
  }
}

pub fn leave() {
  if @current is none { @position = none }
}
