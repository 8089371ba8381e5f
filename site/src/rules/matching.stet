// Chooses a piece that agrees with what's already on the sheet.
import random { Rng }
import ./color { difference }
import ./sample { Sample }
import ./scoring { Probe, allowance }
import ./sheet { Pixel }

// The choice is left to chance among this many, so that no two strokes come out the same.
pub const shortlist_size = 6

// How badly the piece at `corner` would clash with an overlap.
pub spec fn mismatch(sample: Sample, corner: Pixel, overlap: [Probe]) -> Int {
  overlap.sum(
    probe => probe.weight * difference(sample.color_at(corner + probe.offset), probe.color)
  )
}

// A piece is among the best matches if fewer than six are better, and none by more than a tenth.
pub spec fn is_among_best(
  corner: Pixel,
  corners: [Pixel],
  sample: Sample,
  overlap: [Probe],
) -> Bool {
  score = mismatch(sample, corner, overlap)
  corners.has(corner)
    and corners.count(other => mismatch(sample, other, overlap) < score) < 6
    and every other in corners { score * 10 <= mismatch(sample, other, overlap) * 11 }
}

pub fn choose(corners: [Pixel], sample: Sample, overlap: [Probe], edit rng: Rng) -> Pixel {
  require not corners.is_empty()
  claim is_among_best(result, corners, sample, overlap)

  swatch = sample.swatch()
  scores = scoring.scores_of(corners, swatch, overlap)
  prove every corner in corners {
    scoring.true_score(swatch, corner, overlap) == mismatch(sample, corner, overlap)
  }

  chosen = shortlisted(scores, edit rng)
  corners[chosen]
}

// The position of one of the lowest scores.
fn shortlisted(scores: [Int], edit rng: Rng) -> Int {
  require not scores.is_empty()
  claim 0 <= result < scores.size
  claim scores.count(score => score < scores[result]) < shortlist_size
  claim every score in scores { scores[result] <= score + score / 10 }

  best = scores.min() else panic("there are scores")
  var chosen = any_up_to(allowance(best), scores, edit rng)

  // Moving to a random better piece, until few are better, gives tied pieces an equal chance.
  while scores.count(score => score < scores[chosen]) >= shortlist_size {
    chosen = any_up_to(scores[chosen] - 1, scores, edit rng)
  }

  chosen
}

fn any_up_to(limit: Int, scores: [Int], edit rng: Rng) -> Int {
  claim 0 <= result < scores.size and scores[result] <= limit

  var positions = List<Int>()
  for at, score in scores {
    if score <= limit { positions.push(at) }
  }

  positions[rng.below(positions.size)]
}
