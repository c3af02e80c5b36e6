// Reads the JSON file that describes a clinic, and refuses one that makes no sense.

import json { Json }
import ./clinic {
  Clinic, Count, Length, Mean, Minute, Name, Percent, Span, Spread, VisitType, Weights, as_seen,
  clock,
}
import ./template { Slot, end_of, first_past_run_limit, fixed_slots, keeps_rules }

pub data InvalidClinic { message: Text }

data ClockTime { minute: Minute }

ClockTime is Shown {
  fn text(self) -> Text { clock(@minute) }
}

ClockTime is FromText {
  misfit = "must be a time from 00:00 to 24:00"

  fn read(text: Str) -> ClockTime? {
    (hour_digits, some(minute_digits)) = text.cut(':') else return none
    if hour_digits.size > 2 or minute_digits.size != 2 { return none }
    hours = try hour_digits.parse_digits(10)
    minutes = try minute_digits.parse_digits(10)
    if minutes >= 60 { return none }
    ClockTime { minute: try Minute.of(hours * 60 + minutes) }
  }
}

data Period is Json { from: ClockTime, to: ClockTime }

// Its booking rules are checked after it's decoded, so that a refusal can give its name.
data VisitEntry is Json {
  name: Name,
  count: Count,
  slot_minutes: Length,
  mean_minutes: Mean,
  spread_minutes: Spread,
  no_show_percent: Percent = 0.0,
  windows: List<Period>? = none,
  fixed_starts: List<ClockTime> = [],
  most_in_a_row: Int? = none,
}

// The name is any text, so that the refusal of an unknown one can give it.
data SlotEntry { start: ClockTime, name: Text }

SlotEntry is Json { name as "type" }

data ClinicFile is Json {
  opens: ClockTime,
  closes: ClockTime,
  breaks: List<Period> = [],
  step_minutes: Length = 5,
  visit_types: List<VisitEntry>,
  weights: Weights = Weights {},
  current_template: List<SlotEntry>? = none,
}

fn span_between(from: ClockTime, to: ClockTime, what: Str) -> Span {
  if from.minute >= to.minute {
    fail InvalidClinic { message: "{what} has to end after it starts, but is {from}-{to}" }
  }

  Span { start: from.minute, end: to.minute }
}

fn mistake_in(name: Str, problem: Str) -> InvalidClinic {
  InvalidClinic { message: "\"{name}\": {problem}" }
}

fn visit_type_of(entry: VisitEntry) -> VisitType {
  claim if succeeds { describes_visit(entry, result) }

  if entry.most_in_a_row is some(most) and most < 1 {
    fail mistake_in(entry.name, "most_in_a_row has to be at least 1, but is {most}")
  }

  var visit = VisitType {
    name: entry.name,
    count: entry.count,
    slot_minutes: entry.slot_minutes,
    mean_minutes: entry.mean_minutes,
    spread_minutes: entry.spread_minutes,
    no_show_percent: entry.no_show_percent,
    fixed_starts: entry.fixed_starts.map(start => start.minute),
    most_in_a_row: entry.most_in_a_row,
  }

  if entry.windows is some(windows) {
    visit.windows = windows.map(
      window => span_between(window.from, window.to, "a window")
    ) catch e {
      fail mistake_in(entry.name, e.message)
    }
  }

  visit
}

fn check_breaks(clinic: Clinic) {
  claim if succeeds { clinic.has_breaks_within_hours() }

  for pause in clinic.breaks {
    if pause.start < clinic.hours.start or pause.end > clinic.hours.end {
      fail InvalidClinic { message: "the break {pause} is outside the hours {clinic.hours}" }
    }
  }
}

spec fn has_lengths_on_step(clinic: Clinic) -> Bool {
  every visit in clinic.visit_types { visit.slot_minutes % clinic.step == 0 }
}

// With every time and length on the step, a slot that follows another or a break is on it too.
fn check_step(clinic: Clinic) {
  claim if succeeds { has_lengths_on_step(clinic) }

  problem = "doesn't fit step_minutes, which is {clinic.step}"
  for span in [clinic.hours] + clinic.breaks {
    if span.start % clinic.step != 0 or span.end % clinic.step != 0 {
      fail InvalidClinic { message: "{span} {problem}" }
    }
  }

  for visit in clinic.visit_types {
    if visit.slot_minutes % clinic.step != 0 {
      fail InvalidClinic { message: "a slot of {visit.slot_minutes} minutes {problem}" }
    }
  }
}

fn check_windows(clinic: Clinic) {
  for visit in clinic.visit_types {
    windows = visit.windows else continue
    if windows.is_empty() { fail mistake_in(visit.name, "the list of windows is empty") }
    for window in windows {
      if misplacement(clinic, window.start, window.end) is some(problem) {
        fail mistake_in(visit.name, "the window {window} {problem}")
      }
    }
  }
}

fn check_fixed_starts(clinic: Clinic) {
  for visit in clinic.visit_types {
    if visit.fixed_starts.size > visit.count {
      fail mistake_in(visit.name, "it has more fixed starts than its count of {visit.count}")
    }
  }

  fixed = fixed_slots(clinic)
  for at, slot in fixed {
    problem = slot_problem(clinic, slot, fixed.get(at + 1)) else continue
    name = clinic.visit_types[slot.kind].name
    fail mistake_in(name, "the fixed slot at {clock(slot.start)} {problem}")
  }
}

spec fn can_book(clinic: Clinic, slot: Slot, following: Slot?) -> Bool {
  end = end_of(clinic, slot)
  slot.start % clinic.step == 0
    and clinic.hours.start <= slot.start
    and end <= clinic.hours.end
    and (every pause in clinic.breaks { end <= pause.start or pause.end <= slot.start })
    and (if following is some(next) { end <= next.start } else { true })
    and clinic.visit_types.get(slot.kind) is some(visit)
    and every minute in slot.start..end { visit.allows_minute(minute) }
}

fn slot_problem(clinic: Clinic, slot: Slot, following: Slot?) -> Text? {
  claim if has_lengths_on_step(clinic) { (result is none) == can_book(clinic, slot, following) }

  end = slot.end(clinic)
  if misplacement(clinic, slot.start, end) is some(problem) { return problem }
  if not clinic.visit_types[slot.kind].allows_start(slot.start) { return "is outside its windows" }
  for pause in clinic.breaks {
    if pause.start < end and slot.start < pause.end { return "overlaps the break {pause}" }
  }

  if following is some(next) and next.start < end {
    return "overlaps the one for \"{clinic.visit_types[next.kind].name}\" at {clock(next.start)}"
  }

  none
}

fn misplacement(clinic: Clinic, start: Int, end: Int) -> Text? {
  if start < clinic.hours.start or end > clinic.hours.end {
    "is outside the hours {clinic.hours}"
  } else if start % clinic.step != 0 or end % clinic.step != 0 {
    "doesn't fit step_minutes, which is {clinic.step}"
  } else {
    none
  }
}

fn check_visits(clinic: Clinic) {
  var names = Set<Text>()
  for visit in clinic.visit_types {
    name = as_seen(visit.name)
    if not names.add(name) {
      fail InvalidClinic { message: "two visit types are named \"{name}\"" }
    }
  }

  booked = clinic.booked_minutes()
  working = clinic.working_minutes()
  if booked == 0 {
    fail InvalidClinic { message: "there are no visits to book" }
  }

  if booked > working {
    fail InvalidClinic { message: "the slots take {booked} minutes, but the day has {working}" }
  }
}

fn template_mistake(problem: Str) -> InvalidClinic {
  InvalidClinic { message: "current_template: {problem}" }
}

// Returns a slot for each entry, in order of time.
fn slots_of(entries: [SlotEntry], visit_types: [VisitType]) -> List<Slot> {
  claim if succeeds { are_entries(result, entries, visit_types) }

  var kinds = Map<Text, Size>()
  for kind, visit in visit_types {
    invariant every name, known in kinds {
      known < kind and as_seen(visit_types[known].name) == name
    }

    kinds[as_seen(visit.name)] = kind
  }

  slots = entries.map(entry => {
    kind = kinds.get(as_seen(entry.name))
      else fail template_mistake("no visit type is named \"{entry.name}\"")
    Slot { kind, start: entry.start.minute }
  })

  slots.sorted_by(slot => slot.start)
}

fn slot_mistake(clinic: Clinic, slot: Slot, problem: Str) -> InvalidClinic {
  name = clinic.visit_types[slot.kind].name
  template_mistake("the slot for \"{name}\" at {clock(slot.start)} {problem}")
}

// A template that breaks a rule can't be scored, and one that was mended wouldn't be the clinic's.
fn check_current_template(clinic: Clinic, slots: [Slot]) {
  proved require has_lengths_on_step(clinic)
  proved require every slot in slots { slot.kind < clinic.visit_types.size }
  claim succeeds == keeps_rules(clinic, slots)

  for at, slot in slots {
    invariant every done in 0..at { can_book(clinic, slots[done], slots.get(done + 1)) }

    problem = slot_problem(clinic, slot, slots.get(at + 1)) else continue
    fail slot_mistake(clinic, slot, problem)
  }

  for kind, visit in clinic.visit_types {
    listed = slots.count(slot => slot.kind == kind)
    if listed != visit.count {
      how_many = listed.with_noun("slot", "slots")
      fail template_mistake("\"{visit.name}\" has {how_many}, but its count is {visit.count}")
    }
  }

  for slot in fixed_slots(clinic) {
    if not slots.has(slot) {
      fail slot_mistake(clinic, slot, "is fixed, but isn't listed")
    }
  }

  if first_past_run_limit(clinic, slots) is some(slot) {
    fail slot_mistake(clinic, slot, "makes a longer run than its most_in_a_row allows")
  }
}

spec fn is_between(span: Span, from: ClockTime, to: ClockTime) -> Bool {
  span.start == from.minute and span.end == to.minute
}

spec fn are_periods(spans: [Span], periods: [Period]) -> Bool {
  spans.size == periods.size
    and every at, period in periods { is_between(spans[at], period.from, period.to) }
}

spec fn describes_visit(entry: VisitEntry, visit: VisitType) -> Bool {
  visit.name == entry.name
    and visit.count == entry.count
    and visit.slot_minutes == entry.slot_minutes
    and identical(visit.mean_minutes, entry.mean_minutes)
    and identical(visit.spread_minutes, entry.spread_minutes)
    and identical(visit.no_show_percent, entry.no_show_percent)
    and visit.fixed_starts == entry.fixed_starts.map(start => start.minute)
    and visit.most_in_a_row == entry.most_in_a_row
    and if entry.windows is some(periods) {
      visit.windows is some(windows) and are_periods(windows, periods)
    } else {
      visit.windows is none
    }
}

spec fn is_entry(slot: Slot, entry: SlotEntry, visit_types: [VisitType]) -> Bool {
  slot.start == entry.start.minute
    and visit_types.get(slot.kind) is some(visit)
    and as_seen(visit.name) == as_seen(entry.name)
}

spec fn are_entries(slots: [Slot], entries: [SlotEntry], visit_types: [VisitType]) -> Bool {
  slots.size == entries.size
    and (every entry in entries {
      any slot in slots { is_entry(slot, entry, visit_types) }
    })
    and every slot in slots {
      any entry in entries { is_entry(slot, entry, visit_types) }
    }
}

spec fn describes(file: ClinicFile, clinic: Clinic) -> Bool {
  is_between(clinic.hours, file.opens, file.closes)
    and clinic.step == file.step_minutes
    and clinic.weights == file.weights
    and are_periods(clinic.breaks, file.breaks)
    and clinic.visit_types.size == file.visit_types.size
    and every kind, entry in file.visit_types { describes_visit(entry, clinic.visit_types[kind]) }
    and if file.current_template is some(entries) {
      clinic.current_template is some(slots) and are_entries(slots, entries, clinic.visit_types)
    } else {
      clinic.current_template is none
    }
}

pub fn parse(source: [u8]) -> Clinic {
  // Templates are checked against the result, so it mustn't lose or change a break, count or rule.
  claim if succeeds {
    any json.decode_strict<ClinicFile>(decoded) returned file {
      decoded == source and describes(file, result)
    }
  }

  claim if succeeds { result.has_breaks_within_hours() }
  claim if succeeds and result.current_template is some(slots) { keeps_rules(result, slots) }

  file = json.decode_strict<ClinicFile>(source) catch e { fail InvalidClinic { message: "{e}" } }
  var clinic = Clinic {
    hours: span_between(file.opens, file.closes, "the day"),
    breaks: file.breaks.map(pause => span_between(pause.from, pause.to, "a break")),
    step: file.step_minutes,
    visit_types: file.visit_types.map(visit_type_of),
    weights: file.weights,
  }

  check_breaks(clinic)
  check_step(clinic)
  check_windows(clinic)
  check_fixed_starts(clinic)
  check_visits(clinic)
  if file.current_template is some(entries) {
    slots = slots_of(entries, clinic.visit_types)
    check_current_template(clinic, slots)
    clinic.current_template = slots
  }

  clinic
}
