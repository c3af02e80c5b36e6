import random
import ./clinic { VisitType }
import ./fixtures { all_templates, draw_tiny_clinic, slots_at, small_clinic, spans, visits }
import ./template { fixed_slots }

fn slots_with_gap(take visit_types: List<VisitType>, gap: Minute) -> List<Slot>? {
  choices(small_clinic(visit_types)).first_where(choice => choice.gap == gap)?.template.slots
}

test "the gap runs between unfixed slots, and a fixed slot is passed as a break is" {
  visit = VisitType { ..visits(4, 15), fixed_starts: [75] }
  expect slots_with_gap([visit], 5) == slots_at([(0, 60), (0, 75), (0, 90), (0, 150)])
  expect slots_with_gap([visit], 20) == slots_at([(0, 60), (0, 75), (0, 95), (0, 150)])
}

test "a slot waits for its window, and the next type doesn't fill the time before it" {
  late = VisitType { ..visits(1, 20), windows: spans([(170, 200), (110, 170)]) }
  expect slots_with_gap([late, visits(1, 10)], 5) == slots_at([(0, 150), (1, 175)])
}

test "a gap that makes a run too long is passed over" {
  found = choices(small_clinic([VisitType { ..visits(4, 15), most_in_a_row: 2 }]))
  expect found.map(choice => choice.gap) == [10, 15, 20, 25, 30]
}

test "a rearranged day counts as no gaps, and keeps its delays with larger ones" {
  early = VisitType { ..visits(1, 10), windows: spans([(60, 70)]) }
  apart = VisitType { ..visits(3, 10), most_in_a_row: 2 }
  expect slots_with_gap([apart, early], 0) == slots_at([(1, 60), (0, 70), (0, 80), (0, 150)])
  expect slots_with_gap([apart, early], 5) == slots_at([(1, 60), (0, 75), (0, 90), (0, 150)])
}

// Books the file's order around the fixed slots, minute by minute, without looking at runs.
fn listed_with_gap(clinic: Clinic, gap: Int) -> List<Slot>? {
  var slots = fixed_slots(clinic), start = 0
  for kind, visit in clinic.visit_types {
    for _ in visit.fixed_starts.size..visit.count {
      var end = start
      while end < start + visit.slot_minutes {
        if end >= clinic.hours.end { return none }
        is_free = (visit.windows else [clinic.hours]).any(span => span.start <= end < span.end)
          and not clinic.breaks.any(span => span.start <= end < span.end)
          and not slots.any(slot => slot.start <= end < slot.end(clinic))
        end += 1
        if not is_free { start = end }
      }

      slots.push(Slot { kind, start })
      start = end + gap
    }
  }

  slots.sorted_by(slot => slot.start)
}

test "the choices are those of a minute-by-minute model, unless it passes over every gap" (
  seed: Int,
) {
  var rng = random.new(seed)
  for _ in 0..5 {
    clinic = draw_tiny_clinic(edit rng)
    var expected = List<(Minute, List<Slot>)>()
    for gap in 0..=120 by 5 {
      slots = listed_with_gap(clinic, gap) else continue
      if Template.of(clinic, slots) is none or expected.any(other => other.1 == slots) { continue }
      expected.push((gap, slots))
    }

    if not expected.is_empty() {
      expect choices(clinic).map(choice => (choice.gap, copy choice.template.slots)) == expected
    } else if all_templates(clinic).is_empty() {
      expect choices(clinic) fails FitError.impossible(:booking_rules)
    } else {
      expect choices(clinic)[0].gap == 0
    }
  }
}
