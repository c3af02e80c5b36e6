import ./clinic { VisitType }
import ./fixtures { slots_at, small_clinic, spans, visits }

fn is_accepted(pairs: [(Size, Minute)]) -> Bool {
  Template.of(small_clinic([visits(2, 30), visits(1, 10)]), slots_at(pairs)) is not none
}

test "slots may touch each other, a break and the ends of the day" {
  expect is_accepted([(0, 60), (0, 90), (1, 150)])
  expect is_accepted([(1, 110), (0, 150), (0, 210)])
}

test "a missing, extra, changed or unknown visit is refused" {
  expect not is_accepted([])
  expect not is_accepted([(0, 60), (0, 90)])
  expect not is_accepted([(0, 60), (0, 90), (1, 150), (1, 160)])
  expect not is_accepted([(0, 60), (1, 90), (1, 150)])
  expect not is_accepted([(0, 60), (0, 90), (1, 150), (2, 160)])
}

test "a slot that runs into, over or out of a break is refused" {
  expect not is_accepted([(1, 60), (0, each(95, 120, 145)), (0, 200)])
  expect not is_accepted([(0, 60), (1, 130), (0, 200)])
  expect Template.of(small_clinic([visits(1, 60)]), slots_at([(0, 105)])) is none
}

test "a slot outside the hours or off the step is refused" {
  expect not is_accepted([(0, 55), (0, 90), (1, 150)])
  expect not is_accepted([(0, 60), (0, 90), (1, 235)])
  expect not is_accepted([(0, 60), (0, 90), (1, 151)])
}

test "slots that overlap or are out of order are refused" {
  expect not is_accepted([(0, 60), (0, each(60, 85)), (1, 150)])
  expect not is_accepted([(0, 90), (0, 60), (1, 150)])
}

// The clinic also has one visit of kind 1, which takes 10 minutes and has no rules.
fn is_kept(visit: VisitType, pairs: [(Size, Minute)]) -> Bool {
  Template.of(small_clinic([visit, visits(1, 10)]), slots_at(pairs)) is not none
}

test "a slot may straddle windows that touch or overlap, but not a gap between them" {
  windows = spans([(205, 240), (80, 170), (65, 80), (160, 200)])
  visit = VisitType { ..visits(1, 20), windows }
  starts = List.filled_by(31, at => Minute(60 + at * 5))
  expect starts.filter(start => is_kept(visit, [(0, start), (1, 230)]))
    == [65, 70, 75, 80, 85, 90, 95, 100, 150, 155, 160, 165, 170, 175, 180, 205, 210]
}

test "each fixed start needs a slot of its own type" {
  visit = VisitType { ..visits(3, 10), fixed_starts: [200, 70] }
  expect is_kept(visit, [(0, 60), (0, 70), (1, 80), (0, 200)])
  expect not is_kept(visit, [(0, 60), (1, 70), (0, 80), (0, 200)])
  expect not is_kept(visit, [(0, 60), (0, 70), (1, 80), (0, each(195, 205))])
}

test "the fixed slots are listed in order of time" {
  clinic = small_clinic([
    VisitType { ..visits(3, 10), fixed_starts: [200, 70] },
    VisitType { ..visits(1, 10), fixed_starts: [90] },
  ])

  expect fixed_slots(clinic) == slots_at([(0, 70), (1, 90), (0, 200)])
  expect slots_at([(0, 70), (1, 70), (0, 80)]).map(slot => slot.is_fixed(clinic))
    == [true, false, false]
}

test "a break or another type ends a run, and free time doesn't" {
  visit = VisitType { ..visits(3, 10), most_in_a_row: 2 }
  expect is_kept(visit, [(0, 60), (0, 70), (1, 80), (0, 90)])
  expect is_kept(visit, [(0, 100), (0, 110), (0, 150), (1, 160)])
  expect not is_kept(visit, [(0, 60), (0, 70), (0, 80), (1, 90)])
  expect not is_kept(visit, [(1, 60), (0, 150), (0, 190), (0, 230)])
}
