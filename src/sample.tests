import ./clinic { Minute, VisitType }
import ./fixtures { slots_at, small_clinic, template_at, visits }
import ./old_module { Spacing }

fn sample_of(visit: VisitType, first: Int, count: DayCount, seed: Int = 1) -> Sample {
  Sample.invent(small_clinic([visit]), DayNumbers { seed, first, count })
}

fn play_at(sample: Sample, starts: [Minute]) -> Totals {
  sample.play(template_at(sample.clinic, starts.map(start => (0, start))))
}

test "Python plays a template through every day" {
  // Visits of 40 minutes start at 01:00, 01:40 (10 late, and 20 into the break) and 02:35.
  sample = sample_of(VisitType { ..visits(3, 30), mean_minutes: 40.0 }, 0, 2)
  expect play_at(sample, [60, 90, 155]) == Totals { waiting: 1200, idle: 600, overtime: 2400 }
}

test "callers who never turn up leave the clinician idle" {
  sample = sample_of(VisitType { ..visits(2, 30), no_show_percent: 100.0 }, 0, 1)
  expect play_at(sample, [60, 90]) == Totals { waiting: 0, idle: 1800, overtime: 0 }
}

test "a day is chosen by its seed and number, and stays the same however often it's played" {
  visit = VisitType { ..visits(3, 30), spread_minutes: 20.0 }
  starts: List<Minute> = [60, 90, 150]
  both = sample_of(visit, -20, 40)
  earlier = play_at(sample_of(visit, -20, 20), starts)
  later = play_at(sample_of(visit, 0, 20), starts)
  expect earlier != later and play_at(sample_of(visit, 0, 20, seed: 2), starts) != later
  for _ in 0..2 {
    expect play_at(both, starts).waiting == earlier.waiting + later.waiting
  }
}

test "the old module's gap follows the clinic's weights" {
  (weights, gap) = each(
    (Weights { waiting: 1, idle: 0, overtime: 0 }, 10),
    (Weights { waiting: 0, idle: 1, overtime: 0 }, 0),
    (Weights { waiting: 0, idle: 0, overtime: 1 }, 5),
  )

  long = small_clinic([VisitType { ..visits(3, 20), mean_minutes: 30.0 }])
  sample = Sample.invent(Frozen.of(Clinic { ..long.value, weights }), DayNumbers {
    seed: 1,
    first: 0,
    count: 1,
  })

  expect sample.best_uniform().gap == gap
}

test "the old module tries every gap that's a multiple of the clinic's step" {
  // The best gap is the one that's nearest to the first visit's overrun, and the smaller in a tie.
  (step, overrun, gap) = each((1, 1, 1), (1, 7, 7), (1, 38, 38), (2, 3, 2), (5, 7, 5), (10, 7, 10))
  clinic = small_clinic([VisitType { ..visits(2, 10), mean_minutes: F64(10 + overrun) }])
  numbers = DayNumbers { seed: 1, first: 0, count: 1 }
  sample = Sample.invent(Frozen.of(Clinic { ..clinic.value, step, breaks: [] }), numbers)
  expect sample.best_uniform().gap == gap
}

test "the old module's gap is the best over all of the days" {
  // These visits vary so much that leaving some days out would move the best gap.
  small = small_clinic([VisitType { ..visits(2, 10), mean_minutes: 100.0, spread_minutes: 100.0 }])
  clinic =
    Frozen.of(Clinic { ..small.value, step: 1, breaks: [], weights: Weights { overtime: 0 } })
  sample = Sample.invent(clinic, DayNumbers { seed: each(1..=5), first: -1500, count: 1500 })
  scores = List.filled_by(161, gap => score(play_at(sample, [60, 70 + gap]), clinic.weights))
  expect scores.find_min_by(points => points) == sample.best_uniform().gap
}

test "a template from Python that breaks a rule is refused" {
  Days.best_uniform_gap.answer_next(Spacing { gap: 0, slots: slots_at([(0, 60), (0, 100)]) })
  expect sample_of(visits(2, 30), 0, 1).best_uniform() fails BrokenTemplate {}
}

test "with booking rules, the best gap that keeps them wins, and the smaller one in a tie" {
  // Gaps of 10 to 30 minutes keep the rule.
  (overrun, gap) = each((0, 10), (20, 20), (40, 30))
  visit = VisitType { ..visits(4, 15), mean_minutes: F64(15 + overrun), most_in_a_row: 2 }
  clinic = Clinic { ..small_clinic([visit]).value, weights: Weights { idle: 0, overtime: 0 } }
  sample = Sample.invent(Frozen.of(clinic), DayNumbers { seed: 1, first: 0, count: 1 })
  expect sample.best_uniform().gap == gap
}

test "a rule that rules nothing out leaves the old module's template as it was" (seed: u8) {
  plain = VisitType { ..visits(4, 15), mean_minutes: F64(10 + seed % 30), spread_minutes: 10.0 }
  ruled = sample_of(VisitType { ..plain, most_in_a_row: 4 }, 0, 20, seed).best_uniform()
  unruled = sample_of(plain, 0, 20, seed).best_uniform()
  expect ruled.gap == unruled.gap and ruled.template.slots == unruled.template.slots
}
