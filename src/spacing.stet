// Spaces the old template for a clinic that has booking rules, which the old module doesn't know.

import ./arranging
import ./clinic { Clinic, Slot }
import ./fit_error { FitError }
import ./template { Template, has_no_template, with_fixed }
import ./time_of_day { Minute, Span, first_fit }

// A template with the same gap after every unfixed slot.
pub data Uniform { gap: Minute, template: Template }

// Returns the old templates to choose from, with the smallest gap first. There's at least one.
pub fn choices(clinic: Frozen<Clinic>) -> List<Uniform> {
  claim if succeeds {
    every choice in result { identical(choice.template.clinic, clinic) }
  }

  claim if fails FitError.impossible(:booking_rules) { has_no_template(clinic) }

  var listed = List<Slot>()
  for kind, visit in clinic.visit_types {
    listed.grow_by(visit.count - visit.fixed_starts.size, Slot { kind, start: 0 })
  }

  as_listed = with_each_gap(clinic, listed)
  if not as_listed.is_empty() { return as_listed }
  with_each_gap(clinic, arranging.arrange(clinic).slots.filter(slot => not slot.is_fixed(clinic)))
}

// Leaves out a gap whose template doesn't fit, breaks a rule or is the same as the one before.
fn with_each_gap(clinic: Frozen<Clinic>, unfixed: [Slot]) -> List<Uniform> {
  claim every choice in result { identical(choice.template.clinic, clinic) }

  openings = clinic.openings()
  var found = List<Uniform>()
  for gap in 0..clinic.hours.end - clinic.hours.start by clinic.step {
    slots = with_fixed(clinic, spaced(clinic, openings, unfixed, gap) else break)
    template = Template.of(clinic, slots) else continue
    if found.last() is some(last) and last.template.slots == slots { continue }
    found.push(Uniform { gap, template })
  }

  found
}

// Delays each slot as little as the gap and its openings allow. Returns none if they don't fit.
fn spaced(clinic: Clinic, openings: [List<Span>], unfixed: [Slot], gap: Minute) -> List<Slot>? {
  var slots = copy unfixed, earliest = 0
  for edit slot in slots {
    slot.start = try first_fit(openings[slot.kind], max(slot.start, earliest), slot.length(clinic))
    earliest = slot.end(clinic) + gap
  }

  slots
}
