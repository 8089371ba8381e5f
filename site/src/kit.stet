// The settings of the Draw tool.
import browser
import icons { Icon }
import random
import ./art/canvas
import ./art/motifs { Motif }
import ./tools { Kit, Nib }

table Ink  | color: Literal {
  charcoal | "#3d3230"
  red      | "#e4572e"
  yellow   | "#f3b61f"
  green    | "#4f9d5d"
  blue     | "#2e86c1"
  purple   | "#8e6bc9"
  pink     | "#f08a9c"
}

table label_of(motif: Motif) -> Str {
  :flower  => "Flowers"
  :leaf    => "Leaves"
  :pebble  => "Pebbles"
  :grocery => "Groceries"
  :house   => "Houses"
  :tree    => "Trees"
}

pub view KitSettings(kit: Kit) {
  <section class="settings">
    <h2 id="nibs">"Draw with"</h2>
    <div class="nibs" role="group" aria-labelledby="nibs">
      <NibButton nib={:pencil} label="Pencil"><Icon name={icons.pencil_line}/></NibButton>
      <NibButton nib={:eraser} label="Eraser"><Icon name={icons.eraser}/></NibButton>
      for motif in Motif.all {
        <NibButton nib={:stamp(motif)} label={label_of(motif)}>
          <canvas width="88" height="88" on.mount={draw_swatch(element, motif)}></canvas>
        </NibButton>
      }
    </div>
    if kit.nib == :pencil { <PencilSettings kit={kit}/> }
  </section>
}

view NibButton(nib: Nib, label: Str, children: view()) {
  <button
    aria-label={label}
    data-tip={label}
    aria-pressed={tools.kit.nib == nib}
    on.click={tools.set_kit(Kit { ..tools.kit, nib })}
  >
    children()
  </button>
}

fn draw_swatch(element: HTMLCanvasElement, motif: Motif) {
  pen = canvas.pen_of(element)
  var rng = random.new(3)
  pen.scale(2, 2)
  motifs.draw(pen, motif, 22.0, 22.0, edit rng)
}

view PencilSettings(kit: Kit) {
  <div class="inks" role="group" aria-label="Color">
    for ink in Ink.all {
      <button
        class="plain"
        aria-label={ink.name}
        aria-pressed={kit.color == ink.color}
        style.background-color={ink.color}
        on.click={tools.set_kit(Kit { ..kit, color: ink.color })}
      ></button>
    }
    <input
      type="color"
      aria-label="Any color"
      data-tip="Any color"
      value={kit.color}
      on.input={tools.set_kit(Kit { ..kit, color: value })}
    />
  </div>
  <label>
    "Thickness"
    <input
      type="range"
      min="1"
      max="48"
      value={kit.thickness}
      on.input={tools.set_kit(Kit { ..kit, thickness: value })}
    />
  </label>
}
