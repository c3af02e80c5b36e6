// Refuses a clinic that makes no sense. Its current template is checked apart from this.

import ./clinic { Clinic, Slot }
import ./template { end_of, fixed_slots }
import ./time_of_day { clock }
import ./visit_name { as_seen }

pub data InvalidClinic { message: Text }

pub fn mistake_in(name: Str, problem: Str) -> InvalidClinic {
  InvalidClinic { message: "\"{name}\": {problem}" }
}

pub fn check_clinic(clinic: Clinic) {
  claim if succeeds {
    clinic.has_breaks_within_hours() and has_lengths_on_step(clinic)
  }

  // A user only hears of the first mistake, so this order decides which. The minutes come last,
  // since a wrong break or length would make their sum misleading.
  check_breaks(clinic)
  check_step(clinic)
  check_windows(clinic)
  check_fixed_starts(clinic)
  check_names(clinic)
  check_minutes(clinic)
}

fn check_breaks(clinic: Clinic) {
  claim if succeeds { clinic.has_breaks_within_hours() }

  for pause in clinic.breaks {
    if pause.start < clinic.hours.start or pause.end > clinic.hours.end {
      fail InvalidClinic { message: "the break {pause} is outside the hours {clinic.hours}" }
    }
  }
}

pub spec fn has_lengths_on_step(clinic: Clinic) -> Bool {
  every visit in clinic.visit_types { visit.slot_minutes % clinic.step == 0 }
}

// With every time and length on the step, a slot that follows another or a break is on it too.
fn check_step(clinic: Clinic) {
  claim if succeeds { has_lengths_on_step(clinic) }

  for span in [clinic.hours] + clinic.breaks {
    if span.start % clinic.step != 0 or span.end % clinic.step != 0 {
      fail InvalidClinic { message: "{span} {off_step(clinic)}" }
    }
  }

  for visit in clinic.visit_types {
    if visit.slot_minutes % clinic.step != 0 {
      fail InvalidClinic { message: "a slot of {visit.slot_minutes} minutes {off_step(clinic)}" }
    }
  }
}

fn check_windows(clinic: Clinic) {
  for visit in clinic.visit_types {
    windows = visit.windows else continue
    if windows.is_empty() { fail mistake_in(visit.name, "the list of windows is empty") }
    for window in windows {
      if misplacement(clinic, window.start, window.end) is some(problem) {
        fail mistake_in(visit.name, "the window {window} {problem}")
      }
    }
  }
}

fn check_fixed_starts(clinic: Clinic) {
  for visit in clinic.visit_types {
    if visit.fixed_starts.size > visit.count {
      fail mistake_in(visit.name, "it has more fixed starts than its count of {visit.count}")
    }
  }

  fixed = fixed_slots(clinic)
  for at, slot in fixed {
    problem = slot_problem(clinic, slot, fixed.get(at + 1)) else continue
    name = clinic.visit_types[slot.kind].name
    fail mistake_in(name, "the fixed slot at {clock(slot.start)} {problem}")
  }
}

fn check_names(clinic: Clinic) {
  var names = Set<Text>()
  for visit in clinic.visit_types {
    name = as_seen(visit.name)
    if not names.add(name) {
      fail InvalidClinic { message: "two visit types are named \"{name}\"" }
    }
  }
}

fn check_minutes(clinic: Clinic) {
  booked = clinic.booked_minutes()
  working = clinic.working_minutes()
  if booked == 0 {
    fail InvalidClinic { message: "there are no visits to book" }
  }

  if booked > working {
    fail InvalidClinic { message: "the slots take {booked} minutes, but the day has {working}" }
  }
}

pub spec fn can_book(clinic: Clinic, slot: Slot, following: Slot?) -> Bool {
  end = end_of(clinic, slot)
  slot.start % clinic.step == 0
    and clinic.hours.start <= slot.start
    and end <= clinic.hours.end
    and (every pause in clinic.breaks { end <= pause.start or pause.end <= slot.start })
    and (if following is some(next) { end <= next.start } else { true })
    and clinic.visit_types.get(slot.kind) is some(visit)
    and every minute in slot.start..end { visit.allows_minute(minute) }
}

// Returns why a slot can't be booked, as the end of a sentence about it, or none if it can be.
pub fn slot_problem(clinic: Clinic, slot: Slot, following: Slot?) -> Text? {
  claim if has_lengths_on_step(clinic) { (result is none) == can_book(clinic, slot, following) }

  end = slot.end(clinic)
  if misplacement(clinic, slot.start, end) is some(problem) { return problem }
  if not clinic.visit_types[slot.kind].allows_start(slot.start) { return "is outside its windows" }
  for pause in clinic.breaks {
    if pause.start < end and slot.start < pause.end { return "overlaps the break {pause}" }
  }

  if following is some(next) and next.start < end {
    return "overlaps the one for \"{clinic.visit_types[next.kind].name}\" at {clock(next.start)}"
  }

  none
}

fn misplacement(clinic: Clinic, start: Int, end: Int) -> Text? {
  if start < clinic.hours.start or end > clinic.hours.end {
    "is outside the hours {clinic.hours}"
  } else if start % clinic.step != 0 or end % clinic.step != 0 {
    off_step(clinic)
  } else {
    none
  }
}

fn off_step(clinic: Clinic) -> Text { "doesn't fit step_minutes, which is {clinic.step}" }
