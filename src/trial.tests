import random
import ./clinic { VisitType }
import ./fixtures {
  all_templates, draw_tiny_clinic, slots_at, small_clinic, spans, template_at, visits,
}
import ./time_of_day { Span }

fn unsteady_clinic() -> Frozen<Clinic> {
  small_clinic([
    VisitType { ..visits(2, 25), spread_minutes: 20.0 },
    VisitType { ..visits(4, 10), spread_minutes: 3.0, no_show_percent: 10.0 },
  ])
}

fn plan_with(seed: Int, search_days: DayCount, tries: Size = 500) -> Plan {
  Plan { seed, search_days, test_days: 300, tries }
}

test "a template that's shaped on enough days wins" {
  expect Trial.run(unsteady_clinic(), plan_with(each(1..4), 100)).verdict() == :worth_changing
}

// About one seed in 20 gives such a template, so a change to the search may need other seeds.
test "a template that only suits its search day loses" {
  plan = plan_with(each(16, 41, 59), 1)
  trial = Trial.run(unsteady_clinic(), plan)
  search_day = Sample.invent(trial.clinic, plan.search_numbers())
  expect score(search_day.play(trial.new.template), trial.clinic.weights)
    < score(search_day.play(trial.old.template), trial.clinic.weights)
  expect trial.verdict() == :no_better
}

test "the same template gets the same totals, and a tie keeps the old one" {
  trial = Trial.run(unsteady_clinic(), plan_with(1, 10, tries: 0))
  expect trial.new.totals == trial.old.totals and trial.old.totals.waiting > 0
  expect trial.verdict() == :no_better
}

test "the test days have no say in either template" {
  few = Trial.run(unsteady_clinic(), Plan { ..plan_with(1, 10), test_days: 1 })
  many = Trial.run(unsteady_clinic(), plan_with(1, 10))
  expect few.old.template.slots == many.old.template.slots
  expect few.new.template.slots == many.new.template.slots
}

test "a current template is played as it is, though a gap would suit it better" {
  // The first visit ends at 01:35, 10 minutes after the second's slot starts.
  small = small_clinic([VisitType { ..visits(2, 20), mean_minutes: 30.0 }])
  slots = slots_at([(0, 65), (0, 85)])
  clinic = Frozen.of(Clinic { ..small.value, current_template: slots })
  trial = Trial.run(clinic, Plan { seed: 1, search_days: 1, test_days: 1, tries: 100 })
  expect trial.old.template.slots == slots and trial.old_origin is :current
  expect trial.old.totals == Totals { waiting: 600, idle: 300, overtime: 300 }
  expect trial.new.template.slots == slots_at([(0, 60), (0, 90)])
}

test "the search can start from any template that a clinic could be using" (seed: u16) {
  var rng = random.new(seed)
  tiny = draw_tiny_clinic(edit rng)
  templates = all_templates(tiny)
  current = rng.choice(templates) else return
  clinic = Frozen.of(Clinic { ..tiny.value, current_template: current.slots })
  expect Trial.run(clinic, plan_with(seed, 1, tries: 0)).new.template.slots == current.slots
  expect Trial.run(clinic, plan_with(seed, 1, tries: 50)).old.template.slots == current.slots
}

fn without_booking_rules(clinic: Clinic) -> Clinic {
  visit_types = clinic.visit_types.map(visit => {
    VisitType { ..visit, windows: none, fixed_starts: [], most_in_a_row: none }
  })

  Clinic { ..clinic, visit_types }
}

// Booking rules that leave every slot free to go wherever it could without them.
type EmptyRule = run_of_all | whole_day | wherever_it_fits | on_an_unbooked_type

fn with_empty_rule(clinic: Clinic, kind: Size, rule: EmptyRule) -> Clinic {
  var visit_types = clinic.visit_types
  visit = clinic.visit_types[kind]
  match rule {
    :run_of_all => visit_types[kind].most_in_a_row = visit.count
    :whole_day => visit_types[kind].windows = [clinic.hours]
    :wherever_it_fits => visit_types[kind].windows =
      clinic.sessions().filter(span => span.end - span.start >= visit.slot_minutes)
    :on_an_unbooked_type =>
      visit_types.push(VisitType { ..visits(0, 5), windows: spans([(0, 5)]), most_in_a_row: 1 })
  }

  Clinic { ..clinic, visit_types }
}

test "a booking rule that rules nothing out never changes the new template" (seed: u16, tries: u8) {
  var rng = random.new(seed)
  var plain = without_booking_rules(draw_tiny_clinic(edit rng))
  for edit visit in plain.visit_types { visit.spread_minutes = F64(rng.below(10)) }
  templates = all_templates(Frozen.of(plain))
  current = rng.choice(templates) else return
  plain.current_template = current.slots

  // A longer day gives the search room for long moves.
  plain.hours = Span { start: 0, end: 60 * rng.between(1, 6) }
  plan = Plan { seed, search_days: 3, test_days: 1, tries }
  expected = Trial.run(Frozen.of(plain), plan).new.template.slots
  for rule in EmptyRule.all {
    ruled = with_empty_rule(plain, rng.below(plain.visit_types.size), rule)
    expect (rule, Trial.run(Frozen.of(ruled), plan).new.template.slots) == (rule, expected)
  }
}

// These visits are so long and unsteady that a day's totals, in seconds, tell it from any other.
fn telltale_template() -> Template {
  clinic =
    small_clinic([VisitType { ..visits(6, 5), mean_minutes: 1440.0, spread_minutes: 1440.0 }])
  template_at(clinic, [(0, 60), (0, 65), (0, 70), (0, 75), (0, 80), (0, 85)])
}

fn totals_on(template: Template, numbers: DayNumbers) -> Totals {
  Sample.invent(template.clinic, numbers).play(template)
}

test "at full size, no day is met twice, and every day is played once" {
  template = telltale_template()
  plan = Plan { seed: 1, search_days: 400, test_days: 5000, tries: 0 }
  var met = Set<(Size, Size)>()
  for numbers in [plan.search_numbers(), plan.test_numbers()] {
    var waiting = 0, overtime = 0
    for first in numbers.first..numbers.first + numbers.count {
      day = totals_on(template, DayNumbers { ..numbers, first, count: 1 })
      expect met.add((day.waiting, day.overtime))
      waiting += day.waiting
      overtime += day.overtime
    }

    whole = totals_on(template, numbers)
    expect (whole.waiting, whole.overtime) == (waiting, overtime)
  }
}

test "no two seeds share a day" {
  template = telltale_template()
  var met = Set<(Size, Size)>()
  for seed in [0, 1, -1, 2, 11, (1 << 32) + 1, Int.min_value(), Int.max_value()] {
    for first in -20..20 {
      day = totals_on(template, DayNumbers { seed, first, count: 1 })
      expect met.add((day.waiting, day.overtime))
    }
  }
}
