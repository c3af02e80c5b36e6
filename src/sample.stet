// Invented days for one clinic, and what the old module can do with them.

import ./clinic { Clinic, Weights }
import ./fit_error { FitError }
import ./old_module { Days, Totals }
import ./packing
import ./spacing { Uniform, choices }
import ./template { Template, has_no_template }

pub type DayCount = Int where it >= 1

// The old module invents each day from a seed and the day's number.
pub data DayNumbers { seed: Int, first: Int, count: DayCount }

pub type Sample {
  pub readonly clinic: Frozen<Clinic>,
  pub readonly numbers: DayNumbers,
  days: Days,
}

pub data BrokenTemplate {}

pub fn Sample.invent(clinic: Frozen<Clinic>, numbers: DayNumbers) -> Sample {
  claim if succeeds {
    result.numbers == numbers and identical(result.clinic, clinic)
  }

  claim before Days.invent(_, _, seed, first, count) {
    seed == numbers.seed and first == numbers.first and count == numbers.count
  }

  claim before Days.invent(sessions, visit_types, _, _, _) {
    sessions == clinic.sessions() and identical(visit_types, clinic.visit_types)
  }

  DayNumbers { seed, first, count } = numbers
  days = Days.invent(clinic.sessions(), clinic.visit_types, seed, first, count)
  Sample { clinic, numbers, days }
}

pub fn Sample.play(self, template: Template) -> Totals {
  claim if succeeds { Days.play(slots: template.slots) returned result }
  claim before Days.play(_, slots) { slots == template.slots }

  @days.play(template.slots)
}

pub fn Sample.best_uniform(self) -> Uniform {
  claim if succeeds { identical(result.template.clinic, @clinic) }
  claim if fails FitError.impossible(:booking_rules) { has_no_template(@clinic) }

  // The old module gets a fair chance: the clinic's own step and weights, and its choice is kept.
  claim before Days.best_uniform_gap(_, order, step, weights) {
    step == @clinic.step
      and weights == @clinic.weights
      and any packing.fitting_order(clinic, _) returned fitted {
        identical(clinic, @clinic.value) and order == fitted
      }
  }

  claim if succeeds and not @clinic.has_booking_rules() {
    any Days.best_uniform_gap(_, _, _, _) returned chosen {
      result.gap == chosen.gap and result.template.slots == chosen.slots
    }
  }

  // It scores templates that nothing has checked, so it's never asked where there are booking
  // rules.
  claim before Days.best_uniform_gap(_, _, _, _) { not @clinic.has_booking_rules() }

  if @clinic.has_booking_rules() { return @cheapest(choices(@clinic)) }

  order = packing.fitting_order(@clinic)
  best = @days.best_uniform_gap(order, @clinic.step, @clinic.weights)
  template = Template.of(@clinic, best.slots) else fail BrokenTemplate {}
  Uniform { gap: best.gap, template }
}

// The first wins a tie.
fn Sample.cheapest(self, uniforms: [Uniform]) -> Uniform {
  scores = uniforms.map(uniform => score(@play(uniform.template), @clinic.weights))
  uniforms[scores.find_min_by(points => points) else panic("there's a template to choose")]
}

// A lower score is better.
pub fn score(totals: Totals, weights: Weights) -> i128 {
  claim result
    == totals.waiting * weights.waiting
      + totals.idle * weights.idle
      + totals.overtime * weights.overtime

  i128(totals.waiting) * i128(weights.waiting)
    + i128(totals.idle) * i128(weights.idle)
    + i128(totals.overtime) * i128(weights.overtime)
}
