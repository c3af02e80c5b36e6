import ./clinic { Clinic, VisitType, Weights }
import ./fixtures { play_at, sample_of, slots_at, small_clinic, visits }
import ./old_module { Spacing }

test "the old module's gap follows the clinic's weights" {
  (weights, gap) = each(
    (Weights { waiting: 1, idle: 0, overtime: 0 }, 10),
    (Weights { waiting: 0, idle: 1, overtime: 0 }, 0),
    (Weights { waiting: 0, idle: 0, overtime: 1 }, 5),
  )

  long = small_clinic([VisitType { ..visits(3, 20), mean_minutes: 30.0 }])
  sample = sample_of(Frozen.of(Clinic { ..long.value, weights }))
  expect best_uniform(sample).gap == gap
}

test "the old module tries every gap that's a multiple of the clinic's step" {
  // The best gap is the one that's nearest to the first visit's overrun, and the smaller in a tie.
  (step, overrun, gap) = each((1, 1, 1), (1, 7, 7), (1, 38, 38), (2, 3, 2), (5, 7, 5), (10, 7, 10))
  clinic = small_clinic([VisitType { ..visits(2, 10), mean_minutes: F64(10 + overrun) }])
  sample = sample_of(Frozen.of(Clinic { ..clinic.value, step, breaks: [] }))
  expect best_uniform(sample).gap == gap
}

test "the old module's gap is the best over all of the days" {
  // These visits vary so much that leaving some days out would move the best gap.
  small = small_clinic([VisitType { ..visits(2, 10), mean_minutes: 100.0, spread_minutes: 100.0 }])
  clinic =
    Frozen.of(Clinic { ..small.value, step: 1, breaks: [], weights: Weights { overtime: 0 } })
  sample = sample_of(clinic, count: 1500, seed: each(1..=5), first: -1500)
  scores = List.filled_by(161, gap => score(play_at(sample, [60, 70 + gap]), clinic.weights))
  expect scores.find_min_by(points => points) == best_uniform(sample).gap
}

test "a template from Python that breaks a rule is refused" {
  Days.best_uniform_gap.answer_next(Spacing { gap: 0, slots: slots_at([(0, 60), (0, 100)]) })
  expect best_uniform(sample_of(small_clinic([visits(2, 30)]))) fails BrokenTemplate {}
}

test "with booking rules, the best gap that keeps them wins, and the smaller one in a tie" {
  // Gaps of 10 to 30 minutes keep the rule.
  (overrun, gap) = each((0, 10), (20, 20), (40, 30))
  visit = VisitType { ..visits(4, 15), mean_minutes: F64(15 + overrun), most_in_a_row: 2 }
  clinic = Clinic { ..small_clinic([visit]).value, weights: Weights { idle: 0, overtime: 0 } }
  sample = sample_of(Frozen.of(clinic))
  expect best_uniform(sample).gap == gap
}

test "a rule that rules nothing out leaves the old module's template as it was" (seed: u8) {
  plain = VisitType { ..visits(4, 15), mean_minutes: F64(10 + seed % 30), spread_minutes: 10.0 }
  limited = VisitType { ..plain, most_in_a_row: 4 }
  ruled = best_uniform(sample_of(small_clinic([limited]), 20, seed))
  unruled = best_uniform(sample_of(small_clinic([plain]), 20, seed))
  expect ruled.gap == unruled.gap and ruled.template.slots == unruled.template.slots
}
