import random
import ./clinic { VisitType, Weights }
import ./fixtures { all_templates, draw_tiny_clinic, slots_at, small_clinic, spans, visits }

test "slots are reordered to suit their windows and runs" {
  clinic = small_clinic([
    VisitType { ..visits(2, 10), most_in_a_row: 1 },
    VisitType { ..visits(2, 10), windows: spans([(60, 70), (90, 100)]) },
  ])

  expect arrange(clinic).slots == slots_at([(1, 60), (0, 70), (1, 90), (0, 100)])
}

test "a slot waits for a break to end its run" {
  clinic = small_clinic([VisitType { ..visits(3, 10), most_in_a_row: 2 }])
  expect arrange(clinic).slots == slots_at([(0, 60), (0, 70), (0, 150)])
}

test "free time is left before a fixed slot whose run would be too long" {
  clinic = small_clinic([VisitType { ..visits(2, 10), most_in_a_row: 1, fixed_starts: [100] }])
  expect arrange(clinic).slots == slots_at([(0, 100), (0, 150)])
}

test "rules that can't be kept are impossible" {
  visit = each(
    VisitType { ..visits(5, 10), most_in_a_row: 2 },
    VisitType { ..visits(2, 10), most_in_a_row: 1, fixed_starts: [60, 110] },
    VisitType { ..visits(1, 20), windows: spans([(105, 165)]) },
  )

  expect arrange(small_clinic([visit])) fails ArrangingError.impossible
}

test "a template is found just when trying every start finds one" (seed: Int) {
  var rng = random.new(seed)
  for _ in 0..5 {
    clinic = draw_tiny_clinic(edit rng)
    if all_templates(clinic).is_empty() {
      expect arrange(clinic) fails ArrangingError.impossible
    } else {
      _ = arrange(clinic)
    }
  }
}

// The first type has one slot too many for the others and the break to keep apart.
fn crowded_clinic(others: [VisitType]) -> Frozen<Clinic> {
  crowded = VisitType { ..visits(others.sum(visit => Int(visit.count)) + 3, 1), most_in_a_row: 1 }
  Frozen.of(Clinic { ..small_clinic([crowded] + others).value, step: 1 })
}

test "it only gives up with over 30 visits or over four types, and doesn't call that impossible" {
  few = [visits(4, 2), visits(4, 3), visits(5, 4), visits(0, 5)]
  var clinic = copy crowded_clinic(few).value
  clinic.visit_types[0].count = 17
  expect arrange(Frozen.of(clinic), effort: 0) fails ArrangingError.impossible

  clinic.visit_types[0].count = 18
  expect arrange(Frozen.of(clinic), effort: 0) fails ArrangingError.gave_up
  expect arrange(
    crowded_clinic(List.filled(4, visits(1, 2))),
    effort: 0,
  ) fails ArrangingError.gave_up
}
