import random
import ./clinic { Weights }
import ./fixtures { small_clinic, visits }

test "the file's order is kept if it fits" {
  expect fitting_order(small_clinic([visits(2, 10), visits(0, 5), visits(2, 40)])) == [0, 0, 2, 2]
}

test "a full day is reordered to leave nothing over before the break" {
  expect fitting_order(small_clinic([visits(3, 20), visits(2, 45)])) == [0, 0, 0, 1, 1]
  expect fitting_order(small_clinic([visits(2, 45), visits(3, 20)])) == [1, 1, 1, 0, 0]
}

test "a day can have enough minutes and still no room" {
  expect fitting_order(small_clinic([visits(3, 50)])) fails FitError.impossible(:breaks)
  expect fitting_order(small_clinic([visits(1, 95)])) fails FitError.impossible(:breaks)
}

test "giving up isn't reported as impossible" {
  expect fitting_order(
    small_clinic([visits(2, 45), visits(3, 20)]),
    max_dead_ends: 0,
  ) fails FitError.gave_up(:breaks)
}

type Steps = Int where 1 <= it <= 12

test "an order is found just when the slots can be split between the sessions" (steps: [Steps; 5]) {
  minutes = steps.map(each => each * 5)
  clinic = small_clinic(minutes.map(length => visits(1, length)))
  var can_split = false
  for mask in 0..32 {
    var before_break = 0
    for at, length in minutes { before_break += ((mask >> at) & 1) * length }
    if before_break <= 60 and minutes.sum() - before_break <= 90 { can_split = true }
  }

  if can_split {
    order = fitting_order(clinic)
    expect order.sorted() == [0, 1, 2, 3, 4] and fits(clinic, order)
  } else {
    expect fitting_order(clinic) fails FitError.impossible(:breaks)
  }
}

// Returns a clinic whose sessions are filled exactly by these slots, with a break after each. It
// lists its visit types from the shortest to the longest, which gives no hint of how they fit.
fn clinic_filled_by(sessions: [List<Int>]) -> Clinic {
  var breaks = List<Span>(), counts = Map<Int, Int>(), time = 0
  for slots in sessions {
    for length in slots { counts.increment(length) }
    time += slots.sum() + 5
    breaks.push(Span { start: time - 5, end: time })
  }

  visit_types = counts.keys().sorted().map(length => visits(counts[length], length))
  Clinic { hours: Span { start: 0, end: time }, breaks, step: 1, visit_types, weights: Weights {} }
}

fn expect_booked(clinic: Clinic, order: [Size]) {
  expect fits(clinic, order)
  for kind, visit in clinic.visit_types {
    expect order.count(other => other == kind) == visit.count
  }
}

test "a full day is booked even if its longest slots only fit at the end" {
  clinic = clinic_filled_by([
    [36, 36, 28, 20, 18, 12, 12, 6],
    [36, 28, 20, 18, 12, 12, 12, 8, 8, 6, 6, 6],
    [45, 36, 28, 18, 12, 12, 10, 8, 8, 6, 6, 6],
    [45, 20, 18, 12, 12, 12, 8, 8, 8, 8, 8, 6, 6],
  ])

  expect_booked(clinic, fitting_order(clinic))
}

// Draws a day of about twelve hours that can be booked. Most slots have even lengths, so the few
// odd ones have to go in the right sessions, and a wrong choice for one isn't noticed until late.
fn draw_sessions(edit rng: random.Rng) -> List<List<Int>> {
  lengths = List.filled_by(rng.between(8, 24), _ => 2 * rng.between(3, 19))
  count = rng.between(4, 8)
  var sessions = List.filled(count, List<Int>())
  for _ in 0..rng.between(2, 4) { sessions[rng.below(count)].push(2 * rng.between(15, 29) + 1) }
  for edit slots in sessions {
    while slots.sum() < 700 / count { slots.push(lengths[rng.below(lengths.size)]) }
  }

  sessions
}

// Packing may give up, so this can't hold for every day, and it draws the same ones in each run. A
// tenth of the usual limit keeps it quick.
test "large days with no minute to spare are booked" {
  var rng = random.new(each(0..100))
  clinic = clinic_filled_by(draw_sessions(edit rng))
  expect_booked(clinic, fitting_order(clinic, max_dead_ends: 50_000))
}
