// Makes the old template, which the search starts from and the new one has to beat. A clinic takes
// one of three routes:
//
// 1. If it gives a current template, that's the old one, just as it is.
// 2. Otherwise, if it has booking rules, which the old Python module doesn't know, spacing.stet
//    makes a template for each gap, and the cheapest wins. If no gap keeps the rules in the file's
//    order, arranging.stet finds a day that does, and that one is spaced.
// 3. With neither, packing.stet finds an order that fits, and the old module chooses the gap.
//
// Packing and arranging both fit slots into a day, but neither can do the other's job. Packing
// looks only at lengths, so it treats types of the same length as one, and copes with many of them.
// Arranging has to tell types apart and choose times as well as an order, and it's proved to
// overlook no template. They can also find different days for the same clinic.

import ./fit_error { FitError }
import ./old_module { Days }
import ./packing
import ./sample { Sample, score }
import ./spacing { Uniform }
import ./template { Template, has_no_template }
import ./time_of_day { Minute }

pub type Origin =
  | current              // the clinic's file lists it
  | uniform_gap(Minute)  // it was made up, with this gap after every unfixed slot

pub data OldTemplate { template: Template, origin: Origin }

// The old module returned a template that breaks a rule.
pub data BrokenTemplate {}

pub fn choose(days: Sample) -> OldTemplate {
  if days.clinic.current_template is some(slots) {
    template = Template.of(days.clinic, slots) else panic("the clinic's file was checked")
    return OldTemplate { template, origin: :current }
  }

  best = best_uniform(days)
  OldTemplate { template: best.template, origin: :uniform_gap(best.gap) }
}

pub fn best_uniform(days: Sample) -> Uniform {
  claim if succeeds { identical(result.template.clinic, days.clinic) }
  claim if fails FitError.impossible(:booking_rules) { has_no_template(days.clinic) }

  // The old module gets a fair chance: the clinic's own step and weights, and its choice is kept.
  claim before Days.best_uniform_gap(_, order, step, weights) {
    step == days.clinic.step
      and weights == days.clinic.weights
      and any packing.fitting_order(clinic, _) returned fitted {
        identical(clinic, days.clinic.value) and order == fitted
      }
  }

  claim if succeeds and not days.clinic.has_booking_rules() {
    any Days.best_uniform_gap(_, _, _, _) returned chosen {
      result.gap == chosen.gap and result.template.slots == chosen.slots
    }
  }

  // It scores templates that nothing has checked, so it's never asked where there are booking
  // rules.
  claim before Days.best_uniform_gap(_, _, _, _) { not days.clinic.has_booking_rules() }

  if days.clinic.has_booking_rules() { space_within_rules(days) } else { space_by_old_module(days) }
}

// The smaller gap wins a tie.
fn space_within_rules(days: Sample) -> Uniform {
  choices = spacing.choices(days.clinic)
  scores = choices.map(choice => score(days.play(choice.template), days.clinic.weights))
  choices[scores.find_min_by(points => points) else panic("there's a template to choose")]
}

fn space_by_old_module(days: Sample) -> Uniform {
  best = days.best_uniform_gap(packing.fitting_order(days.clinic))
  template = Template.of(days.clinic, best.slots) else fail BrokenTemplate {}
  Uniform { gap: best.gap, template }
}
