// Looks for a template that scores well on a sample of days, by threshold accepting: it makes
// random moves, and keeps each one unless it's worse by more than a margin. The margin shrinks to
// nothing, so the search can leave a dead end early on, and settles by the end.

must only panic explicitly

import random
import ./moves
import ./sample { Sample, score }
import ./template { Template }

// The margin starts at the best score divided by this. On the example clinic, 25 to 150 do about
// equally well, and both 10 and no margin do worse.
const margin_divisor = 60

spec fn was_scored(template: Template, sample: Sample, points: Int) -> Bool {
  any Sample.play(_, played) returned totals {
    played.slots == template.slots and score(totals, sample.clinic.weights) == points
  }
}

spec fn nothing_scored_below(sample: Sample, points: Int) -> Bool {
  every Sample.play(_, _) returned totals { points <= score(totals, sample.clinic.weights) }
}

// Returns the best template that it has played, which is `start` unless another scored lower.
pub fn improve(sample: Sample, start: Template, tries: Size) -> Template {
  claim if succeeds { identical(result.clinic, start.clinic) }
  claim if succeeds { moves.random_move.calls.size == tries }
  claim before Sample.play(days, _) { days.numbers == sample.numbers }
  claim before Sample.play(_, played) { identical(played.clinic, start.clinic) }

  // The start and the result were both played, and nothing that was played beat the result.
  claim if succeeds {
    any Sample.play(_, played) returned _ { played.slots == start.slots }
  }

  claim if succeeds {
    any Sample.play(_, played) returned totals {
      played.slots == result.slots
        and nothing_scored_below(sample, score(totals, sample.clinic.weights))
    }
  }

  weights = sample.clinic.weights
  var rng = random.new(sample.numbers.seed)
  var current = start, current_score = score(sample.play(start), weights)
  var best = start, best_score = current_score
  for tries_left in reverse 0..tries {
    invariant moves.random_move.calls.size == tries - tries_left
    invariant was_scored(best, sample, best_score) and nothing_scored_below(sample, best_score)

    candidate = moves.apply(current, moves.random_move(current, edit rng)) else continue
    if candidate.slots == current.slots { continue }

    candidate_score = score(sample.play(candidate), weights)
    if candidate_score < best_score {
      best = candidate
      best_score = candidate_score
    }

    margin = (best_score.mul_div(tries_left, tries, :floor) else never) / margin_divisor
    if candidate_score <= current_score + margin {
      current = candidate
      current_score = candidate_score
    }
  }

  best
}
