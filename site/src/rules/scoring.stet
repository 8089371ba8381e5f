// Scores a sample's pieces against an overlap, which is most of a stroke's work. The page runs this
// module as Wasm, where neighboring pixels are compared several at a time.
import ./color { Color, difference }
import ./sample { Swatch }
import ./sheet { Pixel, pixel_count }

pub type Weight = Int where 1 <= it <= 8

// One pixel of an overlap: how far it is from a piece's corner, and the color that's there now.
pub data Probe { offset: Pixel, color: Color, weight: Weight }

pub spec fn true_score(swatch: Swatch, corner: Pixel, overlap: [Probe]) -> Int {
  overlap.sum(
    probe => probe.weight * difference(swatch.color_at(corner + probe.offset), probe.color)
  )
}

// A piece's score is its true one, or else something less that's still too high to be chosen.
pub spec fn is_fair(score: Int, exact: Int, scores: [Int]) -> Bool {
  0 <= score <= exact and (score == exact or any best in scores { score > best + best / 10 })
}

pub fn allowance(best: Int) -> Int { best + best / 10 }

export fn scores_of(corners: [Pixel], swatch: Swatch, overlap: [Probe]) -> List<Int> {
  claim result.size == corners.size
  claim every i in 0..corners.size {
    is_fair(result[i], true_score(swatch, corners[i], overlap), result)
  }

  runs = Runs.of(overlap)
  var scores = List<Int>(), limit = Int.max_value()
  for corner in corners {
    // Counting only ever stops at a tenth over some earlier score, which rules a piece out.
    invariant limit == Int.max_value() or any best in scores { limit == best + best / 10 }

    score = runs.score_up_to(limit, swatch, corner)
    limit = min(limit, allowance(score))
    scores.push(score)
  }

  scores
}

// A run is some probes of one weight that lie side by side. `sizes` has the length of the run that
// starts at each probe.
type Runs { probes: List<Probe>, colors: List<Color>, sizes: List<Size> }
  claim @colors == @probes.map(probe => probe.color) and @sizes.size == @probes.size
  claim every at, size in @sizes { is_run(@probes, at, size) }

spec fn is_run(probes: [Probe], at: Int, size: Int) -> Bool {
  0 <= at < at + size <= probes.size and every i in at..at + size {
    probes[i].offset == probes[at].offset + i - at and probes[i].weight == probes[at].weight
  }
}

fn Runs.of(probes: [Probe]) -> Runs {
  claim result.probes == probes

  var sizes = List.filled(probes.size, Size(1))
  for at in reverse 1..probes.size {
    (before, probe) = (probes[at - 1], probes[at])
    if probe.offset == before.offset + 1 and probe.weight == before.weight {
      sizes[at - 1] = sizes[at] + 1
    }
  }

  Runs { probes: probes.list(), colors: probes.map(probe => probe.color), sizes }
}

// The true score, except that it stops counting once that's over `limit`.
fn Runs.score_up_to(self, limit: Int, swatch: Swatch, corner: Pixel) -> Int {
  claim 0 <= result <= true_score(swatch, corner, @probes)
  claim result > limit or result == true_score(swatch, corner, @probes)

  var score = 0, at = 0
  while at < @probes.size and score <= limit {
    invariant 0 <= at <= @probes.size and score == true_score(swatch, corner, @probes[..at])

    (first, size) = (@probes[at], @sizes[at])
    from = corner + first.offset - swatch.start
    (over, under) = (swatch.colors[from..from + size], @colors[at..at + size])
    score += first.weight * total_difference(over, under)
    prove every done in 0..=size {
      true_score(swatch, corner, @probes[..at + done])
        == true_score(swatch, corner, @probes[..at]) + first.weight * differences(over, under, done)
    }

    at += size
  }

  score
}

spec fn differences(over: [Color], under: [Color], count: Int) -> Int {
  require 0 <= count <= min(over.size, under.size)

  if count == 0 { return 0 }
  differences(over, under, count - 1) + difference(over[count - 1], under[count - 1])
}

simd fn total_difference(over: [Color], under: [Color]) -> Int {
  require over.size == under.size <= pixel_count
  claim result == differences(over, under, over.size)

  var total: i32 = 0
  for i in 0..over.size { total += i32(difference(over[i], under[i])) }

  total
}
