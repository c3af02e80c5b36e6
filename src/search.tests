import glue
import ./clinic { Clinic, VisitType, Weights }
import ./fixtures {
  all_templates, draw_tiny_clinic, sample_of, slots_at, small_clinic, spans, template_at, visits,
}
import ./old_module { Days, Totals }
import ./old_template { best_uniform }
import ./time_of_day { Minute, Span }

fn score_on(sample: Sample, template: Template) -> i128 {
  score(sample.play(template), sample.clinic.weights)
}

fn unsteady_clinic() -> Frozen<Clinic> {
  small_clinic([
    VisitType { ..visits(1, 30), mean_minutes: 35.0, spread_minutes: 25.0 },
    VisitType { ..visits(2, 25), spread_minutes: 8.0, no_show_percent: 10.0 },
  ])
}

test "uneven gaps and a new order make a day with no waste" {
  // The only such days start with a visit of 40 minutes and one of 20, in either order.
  clinic = small_clinic([VisitType { ..visits(2, 20), mean_minutes: 40.0 }, visits(2, 20)])
  sample = sample_of(clinic)
  start = best_uniform(sample).template
  expect score_on(sample, start) > 0
  expect score_on(sample, improve(sample, start, 2000)) == 0
}

test "on a small day, the search finds the best of all templates" {
  sample = sample_of(unsteady_clinic(), count: 20, seed: each(1..4))
  var scores = List<i128>()
  for first in 60..240 by 5 {
    for second in first..240 by 5 {
      for third in second..240 by 5 {
        for long in 0..3 {
          var slots = slots_at([(1, first), (1, second), (1, third)])
          slots[long].kind = 0
          if Template.of(sample.clinic, slots) is some(each) { scores.push(score_on(sample, each)) }
        }
      }
    }
  }

  found = improve(sample, best_uniform(sample).template, 2000)
  expect score_on(sample, found) == scores.min()
}

test "the result is the best template that was played" (seed: u8, tries: u8) {
  sample = sample_of(unsteady_clinic(), 5, seed)
  found = improve(sample, best_uniform(sample).template, tries)
  played = Days.play.calls.filter_map(call => call.result)
  expect score_on(sample, found) == played.map(totals => score(totals, sample.clinic.weights)).min()
}

test "a template that can't be beaten is kept" {
  sample = sample_of(small_clinic([visits(2, 30)]))
  start = template_at(sample.clinic, [(0, 60), (0, 90)])
  expect improve(sample, start, each(0, 1, 200)).slots == start.slots
}

test "the search shifts a whole block in one try" {
  // No shift is long enough for one of these slots to push the other.
  clinic = small_clinic([visits(2, 5)])
  start = template_at(clinic, [(0, 90), (0, 200)])
  found = List.filled_by(100, seed => improve(sample_of(clinic, seed: seed), start, 1).slots)
  expect found.has(slots_at([(0, 85), (0, 195)]))
}

test "the largest scores and number of tries don't stop the search" {
  weights = Weights { waiting: u32.max_value(), idle: u32.max_value(), overtime: u32.max_value() }
  clinic = Frozen.of(Clinic { ..small_clinic([visits(2, 30)]).value, weights })
  sample = sample_of(clinic)
  most: Size = 1 << 56
  for _ in 0..3 {
    Days.play.answer_next(Totals { waiting: most, idle: most, overtime: most })
  }

  // Nothing else would end so many tries.
  Days.play.answer_next(glue.LibraryError { message: "enough" })
  expect improve(sample, template_at(clinic, [(0, 60), (0, 90)]), most) fails glue.LibraryError {
    message: "enough",
  }
}

// The search doesn't promise the best, so this draws the same clinics in each run. It gets the
// default number of tries, and one of these needs over 2,000 to leave a dead end.
test "on tiny days with booking rules, the search finds the best of all templates" {
  set_time_limit(120s)
  var rng = random.new(each(0..100))
  var clinic = copy draw_tiny_clinic(edit rng).value
  for edit visit in clinic.visit_types { visit.spread_minutes = F64(rng.below(10)) }
  sample = sample_of(Frozen.of(clinic), count: 5)
  best = all_templates(sample.clinic).map(template => score_on(sample, template)).min() else return
  expect score_on(sample, improve(sample, best_uniform(sample).template, 10_000)) == best
}

test "the search takes a slot past a fixed one, to a window that's 600 steps away" {
  // Booked first, the long visit keeps the fixed one's caller on hold.
  long = VisitType {
    ..visits(1, 10),
    mean_minutes: 400.0,
    windows: spans([(0, 10), (100, 110), (600, 610)]),
  }

  clinic = Frozen.of(Clinic {
    hours: Span { start: 0, end: 1440 },
    breaks: [],
    step: 1,
    visit_types: [long, VisitType { ..visits(1, 10), fixed_starts: [200] }],
    weights: Weights { idle: 0 },
  })

  sample = sample_of(clinic, seed: each(1..=5))
  start = template_at(clinic, [(0, 0), (1, 200)])
  expect improve(sample, start, 100).slots == slots_at([(1, 200), (0, 600)])
}
