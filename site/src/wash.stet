// The green wash of work that keeps to a shape. It goes by the last finished picture.
import browser
import ./art/canvas
import ./gesture
import ./rules/aim { Aim }
import ./rules/shape
import ./rules/sheet { Frame, height, width }
import ./studio { Chore }

pub view ShapeWashes() {
  // Finding a shape takes a moment, so work that's waiting keeps its wash until its turn.
  for i, chore in studio.chores key studio.chores_done + i {
    aim = shaped_aim(chore) else continue
    <ShapeWash
      aim={aim}
      revision={if i == 0 { studio.revision } else { none }}
      done_tiles={if i == 0 { studio.done_tiles } else { [] }}
    />
  }
  if gesture.chore is some(chore) and shaped_aim(chore) is some(aim) {
    <ShapeWash aim={aim} revision={studio.revision} done_tiles={[]}/>
  }
}

fn shaped_aim(chore: Chore) -> Aim? {
  if chore is :paint(aim, _) and aim is not :anywhere(_) { aim } else { none }
}

view ShapeWash(aim: Aim, revision: Int?, done_tiles: List<Frame>) {
  var pen: canvas.Pen? = none
  live start = aim.start()

  task keep_drawn {
    restart on @start, revision, @pen is none

    it = @pen else return
    it.clear_rect(0, 0, width, height)
    area = shape.to_fill(studio.finished_picture(), @start.pixel()) else return
    canvas.show_wash(it, area)
  }

  task clear_done_tiles {
    restart on done_tiles

    it = @pen else return
    for tile in done_tiles {
      it.clear_rect(tile.left, tile.top, tile.columns(), tile.rows())
    }
  }

  <canvas
    class="wash"
    width={width}
    height={height}
    on.mount={@pen = canvas.pen_of(element)}
  ></canvas>
}
