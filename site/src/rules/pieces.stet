// Picks the pieces that the goat chooses among, from the squares of a sample's patch.
import ./grain { Grain }
import ./patch { Patch }
import ./sample { Sample }
import ./sheet { Frame, Pixel, Point }
import ./squares { is_inside, square_at }
import ./tally { Tally }

// A pixel is lush if it's this close to some ink, since such paper is part of the pattern.
const gap = 5

// The usual square is the one that's lusher than this many thirds of them.
const usual_thirds = 2

// A piece has to be nearly as lush as that. The slack keeps one that's barer by only a few pixels.
const least_percent_of_usual = 97

// More pieces than this would be slow to search.
const most = 4000

// The top left corner of each piece. Pieces with more blank paper than is usual for the sample are
// left out, since paper matches paper perfectly and a stroke would soon fade to nothing.
pub fn corners(sample: Sample, grain: Grain) -> List<Pixel> {
  claim every corner in result { is_inside(sample, corner, grain.side) }

  patch = Patch.of(sample)
  lush =
    Tally.of(sample.frame, pixel => patch.ink.within(Frame.around(Point.of(pixel)).grown(gap)) > 0)
  all = patch.squares(grain.side)
  amounts = all.map(corner => lush.within(square_at(corner, grain.side))).sorted()
  usual = amounts.get(amounts.size * usual_thirds / 3) else return []
  thinned(all.filter(corner => {
    100 * lush.within(square_at(corner, grain.side)) >= least_percent_of_usual * usual
  }))
}

fn thinned(all: [Pixel]) -> List<Pixel> {
  claim every corner in result { all.has(corner) }

  count = min(all.size, most)
  List.filled_by(count, i => all[i * all.size / count])
}
