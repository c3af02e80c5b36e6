// Invented days for one clinic, and what the old module can do with them.

import ./clinic { Clinic, Weights }
import ./old_module { Days, Spacing, Totals }
import ./template { Template }

pub type DayCount = Int where it >= 1

// The old module invents each day from a seed and the day's number.
pub data DayNumbers { seed: Int, first: Int, count: DayCount }

pub type Sample {
  pub readonly clinic: Frozen<Clinic>,
  pub readonly numbers: DayNumbers,
  days: Days,
}

pub fn Sample.invent(clinic: Frozen<Clinic>, numbers: DayNumbers) -> Sample {
  claim if succeeds {
    result.numbers == numbers and identical(result.clinic, clinic)
  }

  claim before Days.invent(_, _, seed, first, count) {
    seed == numbers.seed and first == numbers.first and count == numbers.count
  }

  claim before Days.invent(sessions, visit_types, _, _, _) {
    sessions == clinic.sessions() and identical(visit_types, clinic.visit_types)
  }

  DayNumbers { seed, first, count } = numbers
  days = Days.invent(clinic.sessions(), clinic.visit_types, seed, first, count)
  Sample { clinic, numbers, days }
}

pub fn Sample.play(self, template: Template) -> Totals {
  claim if succeeds { Days.play(slots: template.slots) returned result }
  claim before Days.play(_, slots) { slots == template.slots }

  @days.play(template.slots)
}

// Asks the old module to space these kinds in this order. Nothing has checked its slots.
pub fn Sample.best_uniform_gap(self, order: [Size]) -> Spacing {
  @days.best_uniform_gap(order, @clinic.step, @clinic.weights)
}

// A lower score is better.
pub fn score(totals: Totals, weights: Weights) -> i128 {
  claim result
    == totals.waiting * weights.waiting
      + totals.idle * weights.idle
      + totals.overtime * weights.overtime

  i128(totals.waiting) * i128(weights.waiting)
    + i128(totals.idle) * i128(weights.idle)
    + i128(totals.overtime) * i128(weights.overtime)
}
