// Chooses a piece that agrees with what's already on the sheet.
import random { Rng }
import ./color { Color, difference }
import ./sample { Sample }
import ./sheet { Pixel }

pub type Weight = Int where 1 <= it <= 8

// One pixel of an overlap: how far it is from a piece's corner, and the color that's there now.
pub data Probe { offset: Pixel, color: Color, weight: Weight }

// The choice is left to chance among this many, so that no two strokes come out the same.
pub const shortlist_size = 6

// How badly the piece at `corner` would clash with an overlap.
pub spec fn mismatch(sample: Sample, corner: Pixel, overlap: [Probe]) -> Int {
  overlap.sum(
    probe => probe.weight * difference(sample.color_at(corner + probe.offset), probe.color)
  )
}

// A piece is among the best matches if fewer than six are better, and none by more than a tenth.
pub spec fn is_among_best(
  corner: Pixel,
  corners: [Pixel],
  sample: Sample,
  overlap: [Probe],
) -> Bool {
  score = mismatch(sample, corner, overlap)
  corners.has(corner)
    and corners.count(other => mismatch(sample, other, overlap) < score) < 6
    and every other in corners { score * 10 <= mismatch(sample, other, overlap) * 11 }
}

pub fn choose(corners: [Pixel], sample: Sample, overlap: [Probe], edit rng: Rng) -> Pixel {
  require not corners.is_empty()
  claim is_among_best(result, corners, sample, overlap)

  var rivals = near_best(corners, sample, overlap)

  // Moving to a random better piece, until few are better, gives tied pieces an equal chance.
  loop {
    chosen = rivals[rng.below(rivals.size)]
    better = rivals.filter(rival => rival.score < chosen.score)
    if better.size < shortlist_size { return chosen.corner }
    rivals = better
  }
}

data Rival { corner: Pixel, score: Int }

fn allowance(best: Int) -> Int { best + best / 10 }

// The pieces that are within a tenth of the best.
fn near_best(corners: [Pixel], sample: Sample, overlap: [Probe]) -> List<Rival> {
  require not corners.is_empty()

  var best = score_up_to(Int.max_value(), sample, corners[0], overlap)
  var rivals = List<Rival>()
  for corner in corners {
    score = score_up_to(allowance(best), sample, corner, overlap)
    best = min(best, score)
    rivals.push(Rival { corner, score })
  }

  rivals.filter(rival => rival.score <= allowance(best))
}

// The mismatch, except that it stops counting once that's over `limit`.
fn score_up_to(limit: Int, sample: Sample, corner: Pixel, overlap: [Probe]) -> Int {
  claim 0 <= result <= mismatch(sample, corner, overlap)
  claim result > limit or result == mismatch(sample, corner, overlap)

  var score = 0
  for probe in overlap {
    score += probe.weight * difference(sample.color_at(corner + probe.offset), probe.color)
    if score > limit { break }
  }

  score
}
