// Chooses a piece that agrees with what's already on the sheet.
import random { Rng }
import ./color { Color, difference }
import ./sample { Sample }
import ./sheet { Pixel }

pub type Weight = Int where 1 <= it <= 8

// One pixel of an overlap: how far it is from a piece's corner, and the color that's there now.
pub data Probe { offset: Pixel, color: Color, weight: Weight }

// The choice is left to chance among this many, so that no two strokes come out the same.
pub const shortlist_size = 6

// How badly the piece at `corner` would clash with an overlap.
pub spec fn mismatch(sample: Sample, corner: Pixel, overlap: [Probe]) -> Int {
  overlap.sum(
    probe => probe.weight * difference(sample.color_at(corner + probe.offset), probe.color)
  )
}

// A piece is among the best matches if fewer than six are better, and none by more than a tenth.
pub spec fn is_among_best(
  corner: Pixel,
  corners: [Pixel],
  sample: Sample,
  overlap: [Probe],
) -> Bool {
  score = mismatch(sample, corner, overlap)
  corners.has(corner)
    and corners.count(other => mismatch(sample, other, overlap) < score) < 6
    and every other in corners { score * 10 <= mismatch(sample, other, overlap) * 11 }
}

pub fn choose(corners: [Pixel], sample: Sample, overlap: [Probe], edit rng: Rng) -> Pixel {
  require not corners.is_empty()
  claim is_among_best(result, corners, sample, overlap)

  scores = scores_of(corners, sample, overlap)
  chosen = shortlisted(scores, edit rng)
  corners[chosen]
}

fn allowance(best: Int) -> Int { best + best / 10 }

// The position of one of the lowest scores.
fn shortlisted(scores: [Int], edit rng: Rng) -> Int {
  require not scores.is_empty()
  claim 0 <= result < scores.size
  claim scores.count(score => score < scores[result]) < shortlist_size
  claim every score in scores { scores[result] <= score + score / 10 }

  best = scores.min() else panic("there are scores")
  var chosen = any_up_to(allowance(best), scores, edit rng)

  // Moving to a random better piece, until few are better, gives tied pieces an equal chance.
  while scores.count(score => score < scores[chosen]) >= shortlist_size {
    chosen = any_up_to(scores[chosen] - 1, scores, edit rng)
  }

  chosen
}

fn any_up_to(limit: Int, scores: [Int], edit rng: Rng) -> Int {
  claim 0 <= result < scores.size and scores[result] <= limit

  var positions = List<Int>()
  for at, score in scores {
    if score <= limit { positions.push(at) }
  }

  positions[rng.below(positions.size)]
}

// A piece's score is its mismatch, or else something less that's still too high to be chosen.
spec fn is_fair(score: Int, true_score: Int, scores: [Int]) -> Bool {
  0 <= score <= true_score
    and (score == true_score or any best in scores { score > best + best / 10 })
}

fn scores_of(corners: [Pixel], sample: Sample, overlap: [Probe]) -> List<Int> {
  claim result.size == corners.size
  claim every i in 0..corners.size {
    is_fair(result[i], mismatch(sample, corners[i], overlap), result)
  }

  var scores = List<Int>(), limit = Int.max_value()
  for corner in corners {
    // Counting only ever stops at a tenth over some earlier score, which rules a piece out.
    invariant limit == Int.max_value() or any best in scores { limit == best + best / 10 }

    score = score_up_to(limit, sample, corner, overlap)
    limit = min(limit, allowance(score))
    scores.push(score)
  }

  scores
}

// The mismatch, except that it stops counting once that's over `limit`.
fn score_up_to(limit: Int, sample: Sample, corner: Pixel, overlap: [Probe]) -> Int {
  claim 0 <= result <= mismatch(sample, corner, overlap)
  claim result > limit or result == mismatch(sample, corner, overlap)

  var score = 0
  for probe in overlap {
    score += probe.weight * difference(sample.color_at(corner + probe.offset), probe.color)
    if score > limit { break }
  }

  score
}
