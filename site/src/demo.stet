// On a first visit, the goat shows what it can do. It asks for the same chores that a person would,
// so Undo takes them back.
import math { tau }
import ./rules/brush { Brush }
import ./rules/sheet { DeskPoint }
import ./rules/trail { Trail }
import ./studio
import ./tools

pub fn play() {
  // It counts as asked for when the page loaded, before anything could be chosen.
  none_yet = tools.Choices {}
  studio.request_as_of(none_yet, :graze(zigzag(62)))
  studio.request_as_of(none_yet, :graze(zigzag(298)))
  brush = Brush {}
  studio.request_as_of(none_yet, :paint(:anywhere(Trail.along(wave(), brush.radius)), brush))
}

// Back and forth over one of the sampler's patches.
fn zigzag(left: Int) -> Trail {
  turns = [(0, 62), (128, 62), (128, 106), (0, 106), (0, 150), (128, 150)]
  Trail.along(turns.map(((x, y)) => DeskPoint { x: left + x, y }), tools.mouth_radius)
}

fn wave() -> List<DeskPoint> {
  List.filled_by(41, i => {
    share = F64(i) / 40.0
    DeskPoint.of(80.0 + 810.0 * share, 335.0 + 45.0 * (tau * share).sin())
  })
}
