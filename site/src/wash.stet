// The green wash of work that keeps to a shape. It goes by the last finished picture.
import browser
import ./art/canvas { Wash }
import ./chore { Chore }
import ./gesture
import ./pace
import ./rules/aim { Aim }
import ./rules/shape
import ./rules/sheet { height, width }
import ./rules/trail { Trail }
import ./studio

pub view ShapeWashes() {
  // Finding a shape takes a moment, so work that's waiting keeps its wash until its turn.
  for i, chore in studio.chores key studio.chores_done + i {
    aim = shaped_aim(chore) else continue
    <ShapeWash
      aim={aim}
      revision={if i == 0 { studio.revision } else { none }}
      is_under_way={i == 0}
    />
  }
  if gesture.chore is some(chore) and shaped_aim(chore) is some(aim) {
    <ShapeWash aim={aim} revision={studio.revision}/>
  }
}

fn shaped_aim(chore: Chore) -> Aim? {
  if chore is :paint(aim, _) and aim.keeps_to_shape() { aim } else { none }
}

view ShapeWash(aim: Aim, revision: Int?, is_under_way: Bool = false) {
  var pen: canvas.Pen? = none
  var wash: Wash? = none
  var washes_found = 0
  live start = aim.start().pixel()
  live is_fill = aim is :fill(_, _)

  // It shrinks to what the goat has still to do.
  live trail: Trail? = if is_under_way and not @is_fill and pace.ahead is some(rest) {
    rest
  } else {
    aim.trail()
  }

  live done_tiles = if is_under_way and @is_fill { pace.done_tiles } else { [] }

  task find_shape {
    restart on @start, @is_fill, revision

    picture = studio.finished_picture()
    found = if @is_fill { shape.to_fill(picture, @start) } else { shape.around(picture, @start) }
    @wash = if found is some(area) { Wash.of(area) } else { none }
    @washes_found += 1
  }

  task keep_drawn {
    restart on @washes_found, @trail, @done_tiles, @pen is none

    it = @pen else return
    it.clear_rect(0, 0, width, height)
    if @wash is some(whole) { whole.show(it) }
    if @trail is some(brushed) { canvas.keep_under(it, brushed) }
    for tile in @done_tiles {
      it.clear_rect(tile.left, tile.top, tile.columns(), tile.rows())
    }
  }

  <canvas
    class="wash"
    width={width}
    height={height}
    on.mount={@pen = canvas.pen_of(element)}
  ></canvas>
}
