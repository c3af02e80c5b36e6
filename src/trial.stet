// Shapes a new template on one set of days, and tests it against the old one on another.

import ./clinic { Clinic }
import ./fit_error { FitError }
import ./old_module { Days, Totals }
import ./old_template { OldTemplate, Origin, best_uniform }
import ./sample { DayCount, DayNumbers, Sample, score }
import ./search
import ./template { Template, has_no_template }

pub data Plan { seed: Int, search_days: DayCount, test_days: DayCount, tries: Size }

// Search days have negative numbers and test days don't, so neither count changes the other's days.
fn Plan.search_numbers(self) -> DayNumbers {
  claim result.seed == @seed and result.count == @search_days

  DayNumbers { seed: @seed, first: -@search_days, count: @search_days }
}

fn Plan.test_numbers(self) -> DayNumbers {
  claim result.seed == @seed and result.count == @test_days

  DayNumbers { seed: @seed, first: 0, count: @test_days }
}

spec fn has_day(numbers: DayNumbers, day: Int) -> Bool {
  numbers.first <= day < numbers.first + numbers.count
}

pub proof fn no_test_day_is_a_search_day(plan: Plan, day: Int) {
  claim not (has_day(plan.search_numbers(), day) and has_day(plan.test_numbers(), day))
}

pub proof fn neither_count_changes_the_other_days(plan: Plan, count: DayCount) {
  claim Plan { ..plan, search_days: count }.test_numbers() == plan.test_numbers()
  claim Plan { ..plan, test_days: count }.search_numbers() == plan.search_numbers()
}

// A template, and how it did on the test days.
pub data Entrant { template: Template, totals: Totals }

pub type Trial {
  pub readonly clinic: Frozen<Clinic>,
  pub readonly test_days: DayCount,
  pub readonly old_origin: Origin,
  pub readonly old: Entrant,
  pub readonly new: Entrant,
}
  claim identical(@old.template.clinic, @clinic) and identical(@new.template.clinic, @clinic)

spec fn was_tested(entrant: Entrant, clinic: Frozen<Clinic>, plan: Plan) -> Bool {
  any Sample.play(days, template) returned totals {
    days.numbers == plan.test_numbers()
      and identical(days.clinic, clinic)
      and template.slots == entrant.template.slots
      and totals == entrant.totals
      and any Sample.invent(_, _) returned invented { identical(days, invented) }
  }
}

pub fn Trial.run(clinic: Frozen<Clinic>, plan: Plan) -> Trial {
  claim if succeeds {
    identical(result.clinic, clinic) and result.test_days == plan.test_days
  }

  // A clinic's current template is the old one, slot for slot, and no gaps are tried on it.
  claim if succeeds and clinic.current_template is some(slots) {
    result.old.template.slots == slots and result.old_origin is :current
  }

  claim before best_uniform(_) { clinic.current_template is none }

  // Otherwise the old template has the best uniform gap. The new one is always the search's.
  claim if succeeds and clinic.current_template is none {
    any best_uniform(_) returned chosen {
      chosen.template.slots == result.old.template.slots
        and result.old_origin == :uniform_gap(chosen.gap)
    }
  }

  claim if succeeds {
    any search.improve(_, _, _) returned found { found.slots == result.new.template.slots }
  }

  // Both templates face the same test days, which were invented as test days.
  claim if succeeds {
    was_tested(result.old, clinic, plan) and was_tested(result.new, clinic, plan)
  }

  // Both are chosen on the search days, before any test day has been invented.
  claim before best_uniform(days) { days.numbers == plan.search_numbers() }
  claim before search.improve(days, _, _) { days.numbers == plan.search_numbers() }
  claim before Sample.invent(_, numbers) {
    numbers == plan.search_numbers()
      or (numbers == plan.test_numbers() and search.improve returned _)
  }

  // The search starts from the old template, and gets all of its tries.
  claim before search.improve(_, start, tries) {
    tries == plan.tries
      and if clinic.current_template is some(slots) {
        start.slots == slots
      } else {
        any best_uniform(_) returned chosen { start.slots == chosen.template.slots }
      }
  }

  claim before Sample.invent(invented_for, _) { identical(invented_for, clinic) }
  claim search.improve.calls.size <= 1
  claim never uses Days.invent except [Sample.invent]

  // Whatever is scored is a Template of this clinic, and so keeps its booking rules.
  claim before Sample.play(_, template) { identical(template.clinic, clinic) }
  claim before Days.best_uniform_gap(_, _, _, _) { not clinic.has_booking_rules() }
  claim never uses Days.play except [Sample.play]

  // It only says that no template keeps the booking rules if that's true.
  claim if fails FitError.impossible(:booking_rules) { has_no_template(clinic) }

  // Giving up asks for a current template, so it never happens to a clinic that has given one.
  claim if fails FitError.gave_up(_) { clinic.current_template is none }

  search_days = Sample.invent(clinic, plan.search_numbers())
  OldTemplate { template: old_one, origin: old_origin } = old_template.choose(search_days)
  new_one = search.improve(search_days, old_one, plan.tries)

  test_days = Sample.invent(clinic, plan.test_numbers())
  Trial {
    clinic,
    test_days: plan.test_days,
    old_origin,
    old: Entrant { template: old_one, totals: test_days.play(old_one) },
    new: Entrant { template: new_one, totals: test_days.play(new_one) },
  }
}

pub fn Trial.score_of(self, entrant: Entrant) -> i128 { score(entrant.totals, @clinic.weights) }

// A new template is worth changing to if it gains 1 point a day. Scores are in weighted seconds.
const least_gain_per_day = 60

// How the new template did against the old one on the test days.
pub type Verdict = worth_changing | gained_too_little | no_better

pub fn Trial.verdict(self) -> Verdict {
  claim (result is :no_better)
    == (score(@new.totals, @clinic.weights) >= score(@old.totals, @clinic.weights))

  // Whatever the weights are, no gain is reported for a day that's better in no way.
  claim if result is not :no_better {
    @new.totals.waiting < @old.totals.waiting
      or @new.totals.idle < @old.totals.idle
      or @new.totals.overtime < @old.totals.overtime
  }

  gain = @score_of(@old) - @score_of(@new)
  if gain >= i128(@test_days) * least_gain_per_day {
    :worth_changing
  } else if gain > 0 {
    :gained_too_little
  } else {
    :no_better
  }
}
