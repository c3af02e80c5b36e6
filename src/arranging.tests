import random
import ./clinic { VisitType, Weights }
import ./fixtures { all_templates, draw_tiny_clinic, slots_at, small_clinic, spans, visits }

test "slots are reordered to suit their windows and runs" {
  clinic = small_clinic([
    VisitType { ..visits(2, 10), most_in_a_row: 1 },
    VisitType { ..visits(2, 10), windows: spans([(60, 70), (90, 100)]) },
  ])

  expect arrange(clinic).slots == slots_at([(1, 60), (0, 70), (1, 90), (0, 100)])
}

test "a slot waits for a break to end its run" {
  clinic = small_clinic([VisitType { ..visits(3, 10), most_in_a_row: 2 }])
  expect arrange(clinic).slots == slots_at([(0, 60), (0, 70), (0, 150)])
}

test "free time is left before a fixed slot whose run would be too long" {
  clinic = small_clinic([VisitType { ..visits(2, 10), most_in_a_row: 1, fixed_starts: [100] }])
  expect arrange(clinic).slots == slots_at([(0, 100), (0, 150)])
}

test "rules that can't be kept are impossible" {
  visit = each(
    VisitType { ..visits(5, 10), most_in_a_row: 2 },
    VisitType { ..visits(2, 10), most_in_a_row: 1, fixed_starts: [60, 110] },
    VisitType { ..visits(1, 20), windows: spans([(105, 165)]) },
  )

  expect arrange(small_clinic([visit])) fails FitError.impossible(:booking_rules)
}

test "a template is found just when trying every start finds one" (seed: Int) {
  var rng = random.new(seed)
  for _ in 0..5 {
    clinic = draw_tiny_clinic(edit rng)
    if all_templates(clinic).is_empty() {
      expect arrange(clinic) fails FitError.impossible(:booking_rules)
    } else {
      _ = arrange(clinic)
    }
  }
}

// The first type has one slot too many for the others and the break to keep apart.
fn crowded_clinic(others: [VisitType]) -> Frozen<Clinic> {
  crowded = VisitType { ..visits(others.sum(visit => Int(visit.count)) + 3, 1), most_in_a_row: 1 }
  Frozen.of(Clinic { ..small_clinic([crowded] + others).value, step: 1 })
}

test "it only gives up with over 30 visits or over four types, and doesn't call that impossible" {
  few = [visits(4, 2), visits(4, 3), visits(5, 4), visits(0, 5)]
  var clinic = copy crowded_clinic(few).value
  clinic.visit_types[0].count = 17
  expect arrange(Frozen.of(clinic), effort: 0) fails FitError.impossible(:booking_rules)

  clinic.visit_types[0].count = 18
  expect arrange(Frozen.of(clinic), effort: 0) fails FitError.gave_up(:booking_rules)
  expect arrange(crowded_clinic(List.filled(4, visits(1, 2))), effort: 0) fails FitError.gave_up(
    :booking_rules
  )
}

// Draws a day's slots, with a few spare minutes at most, and then rules that those slots keep.
fn draw_bookable_clinic(count: Int, types: Int, edit rng: random.Rng) -> Clinic {
  var visit_types = List.filled_by(types, _ => visits(0, 5 * rng.between(1, 6)))
  var slots = List<Slot>(), breaks = List<Span>(), longest_runs = List.filled(types, 1)
  var time = 0, run = 0
  for _ in 0..count {
    kind = min(rng.below(types), rng.below(types))
    run = if slots.last()?.kind == kind { run + 1 } else { 1 }
    longest_runs[kind] = max(longest_runs[kind], run)
    slots.push(Slot { kind, start: time })
    visit_types[kind].count += 1
    if rng.chance(0.06) { visit_types[kind].fixed_starts.push(time) }
    time += visit_types[kind].slot_minutes + if rng.chance(0.2) { 5 } else { 0 }
    if rng.chance(0.06) {
      breaks.push(Span { start: time, end: time + 10 })
      time += 10
      run = 0
    }
  }

  // A type's windows are the two-hour periods that its slots are in.
  for kind, edit visit in visit_types {
    if rng.chance(0.6) { visit.most_in_a_row = longest_runs[kind] }
    if visit.count == 0 or rng.chance(0.5) { continue }
    visit.windows = slots.filter(slot => slot.kind == kind).map(slot => Span {
      start: slot.start / 120 * 120,
      end: min((slot.start + visit.slot_minutes).round_up(120), time),
    })
  }

  Clinic {
    hours: Span { start: 0, end: time },
    breaks,
    step: 5,
    visit_types: visit_types.reversed(),
    weights: Weights {},
  }
}

// It may give up, so this can't hold for every day, and it draws the same ones in each run.
test "large days with tight rules are booked" {
  var rng = random.new(each(0..100))
  expect arrange(Frozen.of(draw_bookable_clinic(45, 9, edit rng))) succeeds
}

test "a large day is known to be impossible if a window is overfull or a run can't be split" {
  late = spans([(180, 240)])
  ruled: List<VisitType> = each(
    [VisitType { ..visits(3, 20), windows: spans([(60, 90), (150, 180)]) }],
    [VisitType { ..visits(2, 20), windows: late }, VisitType { ..visits(1, 25), windows: late }],
    [VisitType { ..visits(16, 5), most_in_a_row: 1 }],
  )

  clinic = small_clinic(List.filled(13, visits(1, 5)) + ruled)
  expect arrange(clinic, effort: 100) fails FitError.impossible(:booking_rules)
}
