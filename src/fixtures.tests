// Small clinics and templates for the tests of other modules.
import ./clinic { Clinic, Count, Length, Minute, Span, VisitType, Weights }
import ./template { Slot, Template }

// Visits that always last just as long as their slots.
pub fn visits(count: Count, minutes: Length) -> VisitType {
  VisitType {
    name: "{minutes} minutes",
    count,
    slot_minutes: minutes,
    mean_minutes: F64(minutes),
    spread_minutes: 0.0,
  }
}

// A clinic that's open from 01:00 to 04:00, with a break from 02:00 to 02:30.
pub fn small_clinic(take visit_types: List<VisitType>) -> Frozen<Clinic> {
  Frozen.of(Clinic {
    hours: Span { start: 60, end: 240 },
    breaks: [Span { start: 120, end: 150 }],
    step: 5,
    visit_types,
    weights: Weights {},
  })
}

// Each pair is a start and an end.
pub fn spans(pairs: [(Minute, Minute)]) -> List<Span> {
  pairs.map(((start, end)) => Span { start, end })
}

// Each pair is a kind and a start.
pub fn slots_at(pairs: [(Size, Minute)]) -> List<Slot> {
  pairs.map(((kind, start)) => Slot { kind, start })
}

pub fn template_at(clinic: Frozen<Clinic>, pairs: [(Size, Minute)]) -> Template {
  Template.of(clinic, slots_at(pairs)) else panic("the test's slots break a rule")
}
