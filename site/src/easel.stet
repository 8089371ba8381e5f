// The sheet, and all that's shown over it.
import browser
import ./art/canvas
import ./art/doodle { Doodle }
import ./chore { Chore }
import ./gesture
import ./goat { Goat }
import ./keys
import ./pace
import ./rules/aim
import ./rules/sheet { DeskPoint, height, width }
import ./rules/tracing
import ./rules/trail { Trail }
import ./studio
import ./tools
import ./trace
import ./wash { ShapeWashes }
import ./workbench

pub view Easel() {
  var is_zoomed = false

  task follow_zoom {
    viewport = window.visual_viewport else return
    loop {
      @is_zoomed = viewport.scale > 1.0
      _ = await viewport.next_resize()
    }
  }

  <div
    class="sheet"
    class.zoomed={@is_zoomed}
    role="application"
    aria-label="The sheet"
    tabindex="0"
    on.keydown={keys.steer(event)}
    on.blur={
      gesture.interrupt(gesture.keyboard)
      gesture.leave()
    }
    on.pointerdown={
      if event.button == 0 {
        gesture.press(event.id, position_of(event).nearest_on_sheet())
      }
    }
    on.pointermove={gesture.move(event.id, position_of(event))}
    on.pointerup={if gesture.release(event.id) is some(asked) { studio.request(asked) }}
    on.pointercancel={gesture.interrupt(event.id)}
    // A finger can't hover, so Trace goes on showing the place that it last touched.
    on.pointerleave={if not (event.touch and tools.tool == :trace) { gesture.leave() }}
  >
    <canvas
      id="picture"
      width={width}
      height={height}
      on.mount={await keep_shown(element)}
    ></canvas>
    <Doodles/>
    <trace.Overlay/>
    <ShapeWashes/>
    <svg class="on-sheet" viewBox="0 0 {width} {height}" aria-hidden="true">
      <Fences/>
      for i, chore in studio.chores key i {
        <Preview chore={chore} ahead={if i == 0 { pace.ahead } else { none }}/>
      }
      if gesture.chore is some(chore) { <Preview chore={chore}/> }
      if gesture.position is some(position) {
        middle = if tools.tool is :draw | :paint { position } else { position.moved_onto_sheet() }
        <circle class="reach" cx={middle.x} cy={middle.y} r={reach()}/>
      }
    </svg>
    <svg viewBox="0 0 {width} {height}" aria-hidden="true"><Goat/></svg>
  </div>
}

// The sheet may be shown at any size.
fn position_of(event: PointerEvent) -> DeskPoint {
  scale = F64(width) / event.width
  DeskPoint.of(event.x * scale, event.y * scale)
}

fn keep_shown(element: HTMLCanvasElement) {
  pen = canvas.pen_of(element)
  loop {
    await until workbench.stale is not none
    if workbench.take_stale() is some(frame) { canvas.show(pen, workbench.picture, frame) }
  }
}

const least_reach = 6

// The radius of the ring round the pointer.
fn reach() -> Int {
  match tools.tool {
    :draw => match tools.kit.nib {
      :pencil => max(tools.kit.thickness / 2, least_reach)
      :eraser => tools.eraser_radius
      :stamp(_) => 2 * least_reach
    }
    :taste => tools.mouth_radius
    :paint => tools.brush.radius
    :fill | :trace => least_reach
  }
}

// What's being drawn by hand, or is waiting its turn to go on the picture.
view Doodles() {
  var pen: canvas.Pen? = none
  live doodles =
    studio.chores.filter_map(doodle_in) + [gesture.chore].filter_map(it => doodle_in(try it))

  task keep_drawn {
    restart on @doodles

    if @pen is some(it) {
      it.clear_rect(0, 0, width, height)
      for doodle in @doodles { doodle.draw(it) }
    }
  }

  <canvas
    id="doodles"
    width={width}
    height={height}
    on.mount={@pen = canvas.pen_of(element)}
  ></canvas>
}

fn doodle_in(chore: Chore) -> Doodle? {
  if chore is :draw(doodle) { doodle } else { none }
}

// The patches that the brush will leave alone.
view Fences() {
  for i, sample in workbench.meals key i {
    <path class="fence" d={tracing.outline(sample.frame, pixel => sample.has(pixel))}/>
  }
}

// A stroke's wash shrinks to what's `ahead` of the goat.
view Preview(chore: Chore, ahead: Trail? = none) {
  match chore {
    :erase(trail) => <path class="erased" d={outline(trail)} stroke-width={2 * trail.radius}/>
    :taste(trail) => <path class="nibbled" d={outline(trail)} stroke-width={2 * trail.radius}/>
    :graze(trail) => if ahead is some(rest) {
      eaten = Trail { ..trail, dabs: trail.dabs[..=trail.dabs.size - rest.dabs.size].list() }
      <path class="nibbled" d={outline(eaten)} stroke-width={2 * trail.radius}/>
    }
    :paint(:anywhere(trail), _) => <path
      class="wash"
      d={outline(ahead else trail)}
      stroke-width={2 * trail.radius}
    />
    :paint(:fill(from, to), brush) if aim.is_drag(from, to) and workbench.blends(brush) => <line
      class="aim"
      x1={from.x}
      y1={from.y}
      x2={to.x}
      y2={to.y}
    />
    else => {}
  }
}

// The line of no length at the start of each stretch makes a single dab show.
fn outline(trail: Trail) -> Text {
  var path = ""
  for i, dab in trail.dabs {
    path.add(if trail.starts_at(i) { "M{dab.x} {dab.y}h0" } else { "L{dab.x} {dab.y}" })
  }

  path
}
