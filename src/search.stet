// Looks for a template that scores well on a sample of days, by threshold accepting: it makes
// random moves, and keeps each one unless it's worse by more than a margin. The margin shrinks to
// nothing, so the search can leave a dead end early on, and settles by the end.

import random
import ./moves
import ./sample { Sample, score }
import ./template { Template }

// The margin starts at the best score divided by this. On the example clinic, 25 to 150 do about
// equally well, and both 10 and no margin do worse.
const margin_divisor = 60

// Returns the best template that it has played, which is `start` unless another scored lower.
pub fn improve(sample: Sample, start: Template, tries: Size) -> Template {
  claim if succeeds { identical(result.clinic, start.clinic) }

  weights = sample.clinic.weights
  var rng = random.new(sample.numbers.seed)
  var current = start, current_score = score(sample.play(start), weights)
  var best = start, best_score = current_score
  for tries_left in reverse 0..tries {
    candidate = moves.apply(current, moves.random_move(current, edit rng)) else continue
    if candidate.slots == current.slots { continue }

    candidate_score = score(sample.play(candidate), weights)
    if candidate_score < best_score {
      best = candidate
      best_score = candidate_score
    }

    margin = best_score * tries_left / tries / margin_divisor
    if candidate_score <= current_score + margin {
      current = candidate
      current_score = candidate_score
    }
  }

  best
}
