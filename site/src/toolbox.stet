// The tools, and the settings of the one that's in hand.
import icons { Icon }
import ./kit { KitSettings }
import ./rules/brush { Brush, Flavor }
import ./rules/grain { Grain }
import ./studio
import ./tools { Tool }
import ./workbench

pub view Toolbox() {
  <div class="tools" role="group" aria-label="Tools">
    for tool in Tool.all {
      <button aria-pressed={tools.tool == tool} on.click={tools.choose(tool)}>
        <Icon name={icon_of(tool)}/>
        {tool.label}
      </button>
    }
  </div>
}

fn icon_of(tool: Tool) -> icons.Drawing {
  match tool {
    :draw => icons.pencil
    :taste => icons.carrot
    :paint => icons.paintbrush
    :fill => icons.paint_bucket
    :trace => icons.search
  }
}

pub view Settings() {
  if tools.tool == :draw { <KitSettings kit={tools.kit}/> }
  if tools.tool is :paint | :fill { <BrushSettings brush={tools.brush}/> }
}

const grains = [(Grain.small, "Small"), (Grain.medium, "Medium"), (Grain.large, "Large")]

view BrushSettings(brush: Brush) {
  <section class="settings">
    if workbench.meals.size > 1 {
      <div class="segmented" role="group" aria-label="Paint with">
        for flavor in Flavor.all {
          <button aria-pressed={brush.flavor == flavor} on.click={tools.choose_flavor(flavor)}>
            {flavor.label}
          </button>
        }
      </div>
    }
    if tools.tool == :paint { <StrokeSettings brush={brush}/> }
    <span id="grain">"Piece size"</span>
    <div class="segmented" role="group" aria-labelledby="grain">
      for (grain, label) in grains key grain {
        <button
          aria-pressed={brush.grain == grain}
          on.click={tools.set_brush(Brush { ..brush, grain })}
        >
          {label}
        </button>
      }
    </div>
  </section>
}

// These don't apply to a fill.
view StrokeSettings(brush: Brush) {
  <label>
    "Brush size"
    <input
      type="range"
      min="24"
      max="140"
      value={brush.radius}
      on.input={tools.set_brush(Brush { ..brush, radius: value })}
    />
  </label>
  <label>
    <input
      type="checkbox"
      role="switch"
      checked={brush.stays_inside}
      on.change={tools.set_brush(Brush { ..brush, stays_inside: checked })}
    />
    "Stay inside the lines"
  </label>
}
