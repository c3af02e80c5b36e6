// Small clinics and templates for the tests of other modules.
import random
import ./clinic { Clinic, Count, Slot, VisitType, Weights }
import ./old_module { Totals }
import ./sample { DayCount, DayNumbers, Sample }
import ./template { Template }
import ./time_of_day { Length, Minute, Span, first_fit }

// Visits that always last just as long as their slots.
pub fn visits(count: Count, minutes: Length) -> VisitType {
  VisitType {
    name: "{minutes} minutes",
    count,
    slot_minutes: minutes,
    mean_minutes: F64(minutes),
    spread_minutes: 0.0,
  }
}

// A clinic that's open from 01:00 to 04:00, with a break from 02:00 to 02:30.
pub fn small_clinic(take visit_types: List<VisitType>) -> Frozen<Clinic> {
  Frozen.of(Clinic {
    hours: Span { start: 60, end: 240 },
    breaks: [Span { start: 120, end: 150 }],
    step: 5,
    visit_types,
    weights: Weights {},
  })
}

// Each pair is a start and an end.
pub fn spans(pairs: [(Minute, Minute)]) -> List<Span> {
  pairs.map(((start, end)) => Span { start, end })
}

// Each pair is a kind and a start.
pub fn slots_at(pairs: [(Size, Minute)]) -> List<Slot> {
  pairs.map(((kind, start)) => Slot { kind, start })
}

pub fn template_at(clinic: Frozen<Clinic>, pairs: [(Size, Minute)]) -> Template {
  Template.of(clinic, slots_at(pairs)) else panic("the test's slots break a rule")
}

pub fn sample_of(
  clinic: Frozen<Clinic>,
  count: DayCount = 1,
  seed: Int = 1,
  first: Int = 0,
) -> Sample {
  Sample.invent(clinic, DayNumbers { seed, first, count })
}

// Plays slots of kind 0 at these times.
pub fn play_at(sample: Sample, starts: [Minute]) -> Totals {
  sample.play(template_at(sample.clinic, starts.map(start => (0, start))))
}

// Draws a clinic of twelve 5-minute steps, with any mix of rules. It may have no template, but its
// fixed slots are in their windows and overlap nothing, since a clinic's file requires that.
pub fn draw_tiny_clinic(edit rng: random.Rng) -> Frozen<Clinic> {
  var clinic = Clinic {
    hours: Span { start: 0, end: 60 },
    breaks: List.filled_by(rng.below(3), _ => draw_span(edit rng, 1)),
    step: 5,
    visit_types: List.filled_by(rng.between(1, 3), _ => draw_visits(edit rng)),
    weights: Weights {},
  }

  for kind, visit in copy clinic.visit_types {
    for _ in 0..visit.count {
      start =
        first_fit(clinic.openings()[kind], 5 * rng.below(12), visit.slot_minutes) else continue
      if rng.chance(0.25) { clinic.visit_types[kind].fixed_starts.push(start) }
    }
  }

  Frozen.of(clinic)
}

fn draw_visits(edit rng: random.Rng) -> VisitType {
  var visit = visits(rng.between(1, 3), 5 * rng.between(1, 2))
  if rng.chance(0.6) { visit.most_in_a_row = rng.between(1, 2) }
  if rng.chance(0.4) {
    visit.windows = List.filled_by(rng.between(1, 3), _ => draw_span(edit rng, 8))
  }

  visit
}

fn draw_span(edit rng: random.Rng, most_steps: Int) -> Span {
  steps = rng.between(1, most_steps)
  start = 5 * rng.between(0, 12 - steps)
  Span { start, end: start + 5 * steps }
}

// Returns every template that a tiny clinic has, by trying each kind at each step.
pub fn all_templates(clinic: Frozen<Clinic>, booked: [Slot] = []) -> List<Template> {
  if booked.size == clinic.visit_types.sum(visit => Int(visit.count)) {
    return [Template.of(clinic, booked) else return []]
  }

  free_at = booked.last()?.end(clinic) else clinic.hours.start
  minutes_left = clinic.booked_minutes() - booked.sum(slot => slot.length(clinic))
  var found = List<Template>()
  for kind, visit in clinic.visit_types {
    if booked.count(slot => slot.kind == kind) == visit.count { continue }
    for start in free_at..=clinic.hours.end - minutes_left by 5 {
      found.append(all_templates(clinic, booked + [Slot { kind, start }]))
    }
  }

  found
}

pub fn every_char() -> List<Char> {
  var chars = List<Char>()
  for code in 0..=0x10ffff { chars.push(Char.of(u32(code)) else continue) }
  chars
}
