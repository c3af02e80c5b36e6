type Tick = Int where 0 <= it < 12

test "the sessions are the open minutes that no break covers" (pauses: List<(Tick, Tick)>) {
  clinic = Clinic {
    hours: Span { start: 0, end: 12 },
    breaks: pauses.map(((a, b)) => Span { start: min(a, b), end: max(a, b) + 1 }),
    step: 1,
    visit_types: [],
    weights: Weights {},
  }

  sessions = clinic.sessions()
  for minute in 0..12 {
    expect sessions.any(span => span.start <= minute < span.end)
      != clinic.breaks.any(span => span.start <= minute < span.end)
  }

  for at in 1..sessions.size { expect sessions[at - 1].end < sessions[at].start }
}
