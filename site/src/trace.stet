// Shows where the paint under the pointer came from.
import browser
import ./art/canvas
import ./gesture
import ./rules/color
import ./rules/sample { Sample }
import ./rules/sheet { Point, height, width }
import ./rules/tracing
import ./stomachs { SampleCanvas }
import ./studio
import ./tools
import ./workbench

data Finding { here: Point, source: Point, sample: Frozen<Sample> }

live finding = if gesture.pointer is some(point) and gesture.chore is none {
  look_up(point)
} else {
  none
}

fn look_up(here: Point) -> Finding? {
  source = try workbench.picture.source_at(here.pixel())
  Finding { here, source: Point.of(source.pixel), sample: workbench.picture.samples[source.slot] }
}

// This lies over the sheet.
pub view Overlay() {
  live is_tracing = tools.tool == :trace

  if @is_tracing and studio.chores.is_empty() {
    <canvas
      key={studio.revision}
      class="layer seams"
      width={width}
      height={height}
      on.mount={canvas.show_seams(canvas.pen_of(element), workbench.picture)}
    ></canvas>
  }

  if @finding is some(found) and studio.chores.is_empty() {
    <Memory found={found} shows_all={@is_tracing}/>
    <svg class="layer" viewBox="0 0 {width} {height}" aria-hidden="true">
      if @is_tracing { <Piece found={found}/> }
      <Thread found={found}/>
    </svg>
  }
}

const lens_radius = 22.0

// The patch may have been drawn over since it was tasted, so the sample is shown in its place.
view Memory(found: Finding, shows_all: Bool) {
  frame = found.sample.frame
  radius = if shows_all { 200.0 } else { 100.0 * lens_radius / F64(width) }
  (x, y) = place_in_sample(found)

  <SampleCanvas
    class="memory"
    sample={found.sample}
    aria-hidden="true"
    style.left="{percent(frame.left, width)}%"
    style.top="{percent(frame.top, height)}%"
    style.width="{percent(frame.columns(), width)}%"
    style.clip-path="circle({radius}cqw at {x}% {y}%)"
  />
}

fn percent(part: Int, whole: Int) -> F64 { 100.0 * F64(part) / F64(whole) }

// How far across and down its sample the source is, as percentages.
fn place_in_sample(found: Finding) -> (F64, F64) {
  frame = found.sample.frame
  (
    percent(found.source.x - frame.left, frame.columns()),
    percent(found.source.y - frame.top, frame.rows()),
  )
}

// The piece that's pointed at, and the same shape where it was cut from.
view Piece(found: Finding) {
  piece = tracing.piece_at(workbench.picture, found.here)
  path = tracing.outline(piece.frame, pixel => piece.area.has(pixel))
  (across, down) = (found.source.x - found.here.x, found.source.y - found.here.y)

  <g class="marked piece">
    <path d={path}/>
    <path d={path} transform="translate({across} {down})"/>
  </g>
}

view Thread(found: Finding) {
  Finding { here, source, .. } = found

  <g class="marked thread">
    <line x1={here.x} y1={here.y} x2={source.x} y2={source.y}/>
    <circle class="pin" cx={source.x} cy={source.y} r="2.5"/>
    if tools.tool != :trace { <circle cx={source.x} cy={source.y} r={lens_radius}/> }
  </g>
}

// This goes beside the sheet.
pub view Panel() {
  <section class="source">
    <h2>"Where it came from"</h2>
    if @finding is some(found) {
      (x, y) = place_in_sample(found)
      frame = found.sample.frame
      <div class="map" style.width="{min(percent(frame.columns(), frame.rows()) * 0.07, 14.0)}rem">
        <SampleCanvas sample={found.sample} aria-label="The sample that it came from"/>
        <span class="spot" style.left="{x}%" style.top="{y}%"></span>
      </div>
      shade = color.css(found.sample.color_at(found.source.pixel()))
      <p>
        "Pixel {found.here.x}, {found.here.y} is {shade}, from {found.source.x}, {found.source.y}."
      </p>
    } else {
      <p class="muted waiting">"Point at anything that the goat has painted."</p>
    }
  </section>
}
