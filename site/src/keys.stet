// The keyboard: shortcuts, a pointer that the arrow keys move, and the help that lists them.
import widgets/dialog
import widgets/shortcuts { Command }
import ./gesture
import ./rules/sheet { DeskPoint, Point }
import ./studio
import ./tools { Tool }

type Shortcut = choose(Tool) | flip | undo | redo | cancel | help

const commands: List<Command<Shortcut>> = [
  Command { id: :choose(:draw), label: "Draw", keys: "d" },
  Command { id: :choose(:taste), label: "Taste", keys: "t" },
  Command { id: :choose(:paint), label: "Paint", keys: "p" },
  Command { id: :choose(:fill), label: "Fill", keys: "f" },
  Command { id: :choose(:trace), label: "Trace", keys: "r" },
  Command { id: :flip, label: "Flip left to right", keys: "m" },
  Command { id: :undo, label: "Undo", keys: "mod+z" },
  Command { id: :redo, label: "Redo", keys: "mod+shift+z" },
  Command { id: :cancel, label: "Drop the stroke that you're making", keys: "escape" },
  Command { id: :help, label: "Help", keys: "?" },
]

var listener = shortcuts.Listener()
var shows_help = false

pub fn show_help() { @shows_help = true }

pub fn press(event: KeyEvent) {
  shortcut = @listener.press(event, commands) else return
  match shortcut {
    :choose(tool) => tools.choose(tool)
    :flip => if not gesture.is_under_way and not event.repeat { studio.request(:flip) }
    :undo => if gesture.is_under_way { gesture.cancel() } else { studio.undo() }
    :redo => studio.redo()
    :cancel => gesture.cancel()
    :help => show_help()
  }
}

// For a key that's pressed while the sheet has the focus.
pub fn steer(event: KeyEvent) {
  if event.ctrl or event.meta or event.alt { return }
  here = gesture.pointer else sheet.whole.middle()
  stride = if event.shift { 1 } else { 16 }
  match event.key {
    "ArrowLeft" => move(here, -stride, 0)
    "ArrowRight" => move(here, stride, 0)
    "ArrowUp" => move(here, 0, -stride)
    "ArrowDown" => move(here, 0, stride)
    " " | "Enter" => if not event.repeat { press_or_release(here) }
    else => return
  }

  event.prevent_default()
}

fn move(from: Point, across: Int, down: Int) {
  to = DeskPoint { x: from.x + across, y: from.y + down }
  gesture.move(gesture.keyboard, to.moved_onto_sheet())
}

fn press_or_release(here: Point) {
  if gesture.is_under_way {
    if gesture.release(gesture.keyboard) is some(asked) { studio.request(asked) }
  } else {
    gesture.press(gesture.keyboard, here)
  }
}

pub view Help() {
  if @shows_help {
    <dialog.Dialog aria-label="Help" on.close={@shows_help = false}>
      <div class="stack">
        // The focus would otherwise go to Close, and scroll past the start on a small screen.
        <h2 tabindex="-1" autofocus>"How the goat paints"</h2>
        <p>
          "It cuts a sample into small squares. Along your stroke it lays one that agrees with "
          "what's there already, and joins the two where the seam will show least. It makes up "
          "nothing, so every pixel can be traced to the patch that it came from."
        </p>
        <p>
          "A gold line fences off each patch that it's holding, and it won't paint there. If it "
          "slices up your shapes, taste a bigger patch or choose larger pieces."
        </p>
        <p>
          "Fill paints the shape that you press in, right up to your lines, and a small gap in them "
          "won't let it out. Press on paper to keep the paint that's there, or on paint to redo it "
          "all. With Blend, drag from where you want the first sample to where you want the second."
        </p>
        <p>"With Stay inside the lines on, Paint keeps each stroke to the shape where it began."</p>
        <shortcuts.Sheet commands={commands}/>
        <p class="muted">
          "While the sheet has the focus, the arrow keys move the pointer, finely with Shift. "
          "Space starts a stroke, and Space again ends it."
        </p>
        <button class="primary" on.click={@shows_help = false}>"Close"</button>
      </div>
    </dialog.Dialog>
  }
}
