import ./fixtures { every_char, small_clinic, spans, visits }

type Tick = Int where 0 <= it < 12

test "the sessions are the open minutes that no break covers" (pauses: List<(Tick, Tick)>) {
  clinic = Clinic {
    hours: Span { start: 0, end: 12 },
    breaks: pauses.map(((a, b)) => Span { start: min(a, b), end: max(a, b) + 1 }),
    step: 1,
    visit_types: [],
    weights: Weights {},
  }

  sessions = clinic.sessions()
  for minute in 0..12 {
    expect sessions.any(span => span.start <= minute < span.end)
      != clinic.breaks.any(span => span.start <= minute < span.end)
  }

  for at in 1..sessions.size { expect sessions[at - 1].end < sessions[at].start }
}

test "a type's openings are its joined windows, without the breaks and the fixed slots" {
  clinic = small_clinic([
    VisitType { ..visits(1, 10), windows: spans([(205, 240), (80, 170), (65, 80), (160, 200)]) },
    VisitType { ..visits(3, 20), fixed_starts: [220, 90] },
  ])

  expect clinic.openings() == [
    spans([(65, 90), (110, 120), (150, 200), (205, 220)]),
    spans([(60, 90), (110, 120), (150, 220)]),
  ]
}

test "any one of the three fields is a booking rule" {
  plain = visits(1, 10)
  ruled = each(
    VisitType { ..plain, windows: spans([(60, 240)]) },
    VisitType { ..plain, fixed_starts: [60] },
    VisitType { ..plain, most_in_a_row: 9 },
  )

  expect small_clinic([plain, ruled]).has_booking_rules()
  expect not small_clinic([plain, plain]).has_booking_rules()
}
