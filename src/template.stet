// A day's template. Python and the search both propose slots, but only `Template.of` makes a
// Template from them, so neither has to be trusted.

import ./clinic { Clinic, Slot }
import ./time_of_day { Minute, Span }

pub type Template { pub readonly clinic: Frozen<Clinic>, pub readonly slots: List<Slot> }
  claim keeps_rules(@clinic, @slots)

pub spec fn end_of(clinic: Clinic, slot: Slot) -> Int {
  slot.start + (clinic.visit_types.get(slot.kind)?.slot_minutes else 0)
}

pub spec fn keeps_rules(clinic: Clinic, slots: [Slot]) -> Bool {
  fits_the_day(clinic, slots)
    and keeps_windows(clinic, slots)
    and keeps_fixed_starts(clinic, slots)
    and keeps_run_limits(clinic, slots)
}

pub spec fn has_no_template(clinic: Clinic) -> Bool {
  every slots: List<Slot> { not keeps_rules(clinic, slots) }
}

spec fn fits_the_day(clinic: Clinic, slots: [Slot]) -> Bool {
  keeps_counts(clinic, slots)
    and (every slot in slots {
      slot.start % clinic.step == 0
        and clinic.hours.start <= slot.start
        and end_of(clinic, slot) <= clinic.hours.end
        and every pause in clinic.breaks {
          end_of(clinic, slot) <= pause.start or pause.end <= slot.start
        }
    })
    and every at in 1..slots.size { end_of(clinic, slots[at - 1]) <= slots[at].start }
}

spec fn keeps_counts(clinic: Clinic, slots: [Slot]) -> Bool {
  (every slot in slots { slot.kind < clinic.visit_types.size })
    and every kind, visit in clinic.visit_types {
      slots.count(slot => slot.kind == kind) == visit.count
    }
}

spec fn keeps_windows(clinic: Clinic, slots: [Slot]) -> Bool {
  every slot in slots {
    clinic.visit_types.get(slot.kind) is some(visit)
      and every minute in slot.start..end_of(clinic, slot) { visit.allows_minute(minute) }
  }
}

spec fn keeps_fixed_starts(clinic: Clinic, slots: [Slot]) -> Bool {
  every kind, visit in clinic.visit_types {
    every start in visit.fixed_starts { slots.has(Slot { kind, start }) }
  }
}

spec fn keeps_run_limits(clinic: Clinic, slots: [Slot]) -> Bool {
  every at, slot in slots {
    if clinic.visit_types.get(slot.kind) is some(visit) and visit.most_in_a_row is some(most) {
      run_at(clinic, slots, at) <= most
    }
  }
}

// How many slots of one type follow one another, up to and including the one at `at`.
pub spec fn run_at(clinic: Clinic, slots: [Slot], at: Int) -> Int {
  claim result >= 1

  if 0 < at < slots.size
      and slots[at - 1].kind == slots[at].kind
      and not clinic.has_break_between(slots[at - 1].start, slots[at].start) {
    run_at(clinic, slots, at - 1) + 1
  } else {
    1
  }
}

// Returns the slots that every template has, in order.
pub fn fixed_slots(clinic: Clinic) -> List<Slot> {
  claim every slot: Slot { result.has(slot) == slot.is_fixed(clinic) }
  claim every kind, visit in clinic.visit_types {
    result.count(slot => slot.kind == kind) == visit.fixed_starts.size
  }

  var slots = List<Slot>()
  for kind, visit in clinic.visit_types {
    invariant every slot: Slot {
      slots.has(slot) == (slot.kind < kind and slot.is_fixed(clinic))
    }

    invariant every done in 0..kind {
      slots.count(slot => slot.kind == done) == clinic.visit_types[done].fixed_starts.size
    }

    slots.append(visit.fixed_starts.map(start => Slot { kind, start }))
  }

  slots.sorted_by(slot => slot.start)
}

// Puts the fixed slots in their places among these unfixed ones, which are in order.
pub fn with_fixed(clinic: Clinic, take slots: List<Slot>) -> List<Slot> {
  fixed = fixed_slots(clinic)
  if fixed.is_empty() { slots } else { (slots + fixed).sorted_by(slot => slot.start) }
}

fn has_requested_visits(clinic: Clinic, slots: [Slot]) -> Bool {
  claim result == keeps_counts(clinic, slots)

  for kind, visit in clinic.visit_types {
    if slots.count(slot => slot.kind == kind) != visit.count { return false }
  }

  slots.all(slot => slot.kind < clinic.visit_types.size)
}

fn is_bookable(clinic: Clinic, slot: Slot) -> Bool {
  end = slot.end(clinic)
  slot.start % clinic.step == 0
    and clinic.hours.start <= slot.start
    and end <= clinic.hours.end
    and not clinic.breaks.any(pause => pause.start < end and slot.start < pause.end)
}

fn is_one_at_a_time(clinic: Clinic, slots: [Slot]) -> Bool {
  for at in 1..slots.size {
    if slots[at].start < slots[at - 1].end(clinic) { return false }
  }

  true
}

fn is_in_windows(clinic: Clinic, slots: [Slot]) -> Bool {
  claim result == keeps_windows(clinic, slots)

  slots.all(slot => clinic.visit_types[slot.kind].allows_start(slot.start))
}

fn has_fixed_slots(clinic: Clinic, slots: [Slot]) -> Bool {
  claim result == keeps_fixed_starts(clinic, slots)

  for kind, visit in clinic.visit_types {
    if not visit.fixed_starts.all(start => slots.has(Slot { kind, start })) { return false }
  }

  true
}

// Returns the first slot that makes a run longer than its type's limit.
pub fn first_past_run_limit(clinic: Clinic, slots: [Slot]) -> Slot? {
  claim (result is none) == keeps_run_limits(clinic, slots)

  var run = 0
  for at, slot in slots {
    invariant if at > 0 and clinic.visit_types.get(slots[at - 1].kind) is some(visit) {
      visit.most_in_a_row is none or run == run_at(clinic, slots, at - 1)
    }

    most = clinic.visit_types[slot.kind].most_in_a_row else continue
    is_same_run = at > 0
      and slots[at - 1].kind == slot.kind
      and not clinic.has_break_between(slots[at - 1].start, slot.start)
    run = if is_same_run { run + 1 } else { 1 }
    if run > most { return slot }
  }

  none
}

// Returns none if the slots break a rule.
pub fn Template.of(clinic: Frozen<Clinic>, slots: [Slot]) -> Template? {
  claim (result is not none) == keeps_rules(clinic, slots)
  claim if result is some(template) {
    identical(template.clinic, clinic) and template.slots == slots
  }

  if has_requested_visits(clinic, slots)
      and slots.all(slot => is_bookable(clinic, slot))
      and is_one_at_a_time(clinic, slots)
      and is_in_windows(clinic, slots)
      and has_fixed_slots(clinic, slots)
      and first_past_run_limit(clinic, slots) is none {
    Template { clinic, slots: copy slots }
  } else {
    none
  }
}

// The claims below say what must never happen to a person, minute by minute.

spec fn is_booked(template: Template, at: Int, minute: Int) -> Bool {
  0 <= at < template.slots.size
    and template.slots[at].start <= minute < end_of(template.clinic, template.slots[at])
}

pub proof fn nobody_is_booked_in_time_off(template: Template, at: Int, minute: Int) {
  require is_booked(template, at, minute)
  claim template.clinic.hours.start <= minute < template.clinic.hours.end
  claim every pause in template.clinic.breaks { not (pause.start <= minute < pause.end) }
}

pub proof fn no_minute_is_booked_twice(template: Template, first: Int, second: Int, minute: Int) {
  require is_booked(template, first, minute), is_booked(template, second, minute)
  claim first == second
}

// However far apart they are, more slots of a type than its limit always have a break among them.
pub proof fn no_run_is_too_long(template: Template, kind: Size, first: Size, last: Size) {
  require first <= last < template.slots.size and kind < template.clinic.visit_types.size
  require every at in first..=last { template.slots[at].kind == kind }
  require template.clinic.visit_types[kind].most_in_a_row is some(most) and last - first >= most
  claim any pause in template.clinic.breaks {
    template.slots[first].start <= pause.start < template.slots[last].start
  }

  run_grows(template, first, last)
}

proof fn run_grows(template: Template, first: Size, last: Size) {
  require first <= last < template.slots.size
  require every at in first..=last { template.slots[at].kind == template.slots[first].kind }
  claim template.slots[first].start <= template.slots[last].start
  claim run_at(template.clinic, template.slots, last) > last - first
    or template.clinic.has_break_between(template.slots[first].start, template.slots[last].start)

  if first < last { run_grows(template, first, last - 1) }
}
