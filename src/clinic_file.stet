// Decodes the JSON file that describes a clinic. clinic_checks.stet and current_template.stet then
// check that what it says makes sense.

import json { Json }
import ./clinic { Clinic, Count, Mean, Percent, Slot, Spread, VisitType, Weights }
import ./clinic_checks { InvalidClinic, check_clinic, mistake_in }
import ./current_template { check_current_template, template_mistake }
import ./template { keeps_rules }
import ./time_of_day { Length, Minute, Span, clock }
import ./visit_name { Name, as_seen }

data ClockTime { minute: Minute }

ClockTime is Shown {
  fn text(self) -> Text { clock(@minute) }
}

ClockTime is FromText {
  misfit = "must be a time from 00:00 to 24:00"

  fn read(text: Str) -> ClockTime? {
    (hour_digits, some(minute_digits)) = text.cut(':') else return none
    if hour_digits.size > 2 or minute_digits.size != 2 { return none }
    hours = try hour_digits.parse_digits(10)
    minutes = try minute_digits.parse_digits(10)
    if minutes >= 60 { return none }
    ClockTime { minute: try Minute.of(hours * 60 + minutes) }
  }
}

data Period is Json { from: ClockTime, to: ClockTime }

// Its booking rules are checked after it's decoded, so that a refusal can give its name.
data VisitEntry is Json {
  name: Name,
  count: Count,
  slot_minutes: Length,
  mean_minutes: Mean,
  spread_minutes: Spread,
  no_show_percent: Percent = 0.0,
  windows: List<Period>? = none,
  fixed_starts: List<ClockTime> = [],
  most_in_a_row: Int? = none,
}

// The name is any text, so that the refusal of an unknown one can give it.
data SlotEntry { start: ClockTime, name: Text }

SlotEntry is Json { name as "type" }

data ClinicFile is Json {
  opens: ClockTime,
  closes: ClockTime,
  breaks: List<Period> = [],
  step_minutes: Length = 5,
  visit_types: List<VisitEntry>,
  weights: Weights = Weights {},
  current_template: List<SlotEntry>? = none,
}

fn span_between(from: ClockTime, to: ClockTime, what: Str) -> Span {
  if from.minute >= to.minute {
    fail InvalidClinic { message: "{what} has to end after it starts, but is {from}-{to}" }
  }

  Span { start: from.minute, end: to.minute }
}

fn visit_type_of(entry: VisitEntry) -> VisitType {
  claim if succeeds { describes_visit(entry, result) }

  if entry.most_in_a_row is some(most) and most < 1 {
    fail mistake_in(entry.name, "most_in_a_row has to be at least 1, but is {most}")
  }

  var visit = VisitType {
    name: entry.name,
    count: entry.count,
    slot_minutes: entry.slot_minutes,
    mean_minutes: entry.mean_minutes,
    spread_minutes: entry.spread_minutes,
    no_show_percent: entry.no_show_percent,
    fixed_starts: entry.fixed_starts.map(start => start.minute),
    most_in_a_row: entry.most_in_a_row,
  }

  if entry.windows is some(windows) {
    visit.windows = windows.map(
      window => span_between(window.from, window.to, "a window")
    ) catch e {
      fail mistake_in(entry.name, e.message)
    }
  }

  visit
}

// Returns a slot for each entry, in order of time.
fn slots_of(entries: [SlotEntry], visit_types: [VisitType]) -> List<Slot> {
  claim if succeeds { are_entries(result, entries, visit_types) }

  var kinds = Map<Text, Size>()
  for kind, visit in visit_types {
    invariant every name, known in kinds {
      known < kind and as_seen(visit_types[known].name) == name
    }

    kinds[as_seen(visit.name)] = kind
  }

  slots = entries.map(entry => {
    kind = kinds.get(as_seen(entry.name))
      else fail template_mistake("no visit type is named \"{entry.name}\"")
    Slot { kind, start: entry.start.minute }
  })

  slots.sorted_by(slot => slot.start)
}

spec fn is_between(span: Span, from: ClockTime, to: ClockTime) -> Bool {
  span.start == from.minute and span.end == to.minute
}

spec fn are_periods(spans: [Span], periods: [Period]) -> Bool {
  spans.size == periods.size
    and every at, period in periods { is_between(spans[at], period.from, period.to) }
}

spec fn describes_visit(entry: VisitEntry, visit: VisitType) -> Bool {
  visit.name == entry.name
    and visit.count == entry.count
    and visit.slot_minutes == entry.slot_minutes
    and identical(visit.mean_minutes, entry.mean_minutes)
    and identical(visit.spread_minutes, entry.spread_minutes)
    and identical(visit.no_show_percent, entry.no_show_percent)
    and visit.fixed_starts == entry.fixed_starts.map(start => start.minute)
    and visit.most_in_a_row == entry.most_in_a_row
    and if entry.windows is some(periods) {
      visit.windows is some(windows) and are_periods(windows, periods)
    } else {
      visit.windows is none
    }
}

spec fn is_entry(slot: Slot, entry: SlotEntry, visit_types: [VisitType]) -> Bool {
  slot.start == entry.start.minute
    and visit_types.get(slot.kind) is some(visit)
    and as_seen(visit.name) == as_seen(entry.name)
}

spec fn are_entries(slots: [Slot], entries: [SlotEntry], visit_types: [VisitType]) -> Bool {
  slots.size == entries.size
    and (every entry in entries {
      any slot in slots { is_entry(slot, entry, visit_types) }
    })
    and every slot in slots {
      any entry in entries { is_entry(slot, entry, visit_types) }
    }
}

spec fn describes(file: ClinicFile, clinic: Clinic) -> Bool {
  is_between(clinic.hours, file.opens, file.closes)
    and clinic.step == file.step_minutes
    and clinic.weights == file.weights
    and are_periods(clinic.breaks, file.breaks)
    and clinic.visit_types.size == file.visit_types.size
    and every kind, entry in file.visit_types { describes_visit(entry, clinic.visit_types[kind]) }
    and if file.current_template is some(entries) {
      clinic.current_template is some(slots) and are_entries(slots, entries, clinic.visit_types)
    } else {
      clinic.current_template is none
    }
}

// Only the first mistake is reported, so the order of the steps here decides which one a user hears
// of: one in decoding, then one in the clinic, and then one in its current template.
pub fn parse(source: [u8]) -> Clinic {
  // Templates are checked against the result, so it mustn't lose or change a break, count or rule.
  claim if succeeds {
    any json.decode_strict<ClinicFile>(decoded) returned file {
      decoded == source and describes(file, result)
    }
  }

  claim if succeeds { result.has_breaks_within_hours() }
  claim if succeeds and result.current_template is some(slots) { keeps_rules(result, slots) }

  file = json.decode_strict<ClinicFile>(source) catch e { fail InvalidClinic { message: "{e}" } }
  var clinic = Clinic {
    hours: span_between(file.opens, file.closes, "the day"),
    breaks: file.breaks.map(pause => span_between(pause.from, pause.to, "a break")),
    step: file.step_minutes,
    visit_types: file.visit_types.map(visit_type_of),
    weights: file.weights,
  }

  check_clinic(clinic)
  if file.current_template is some(entries) {
    slots = slots_of(entries, clinic.visit_types)
    check_current_template(clinic, slots)
    clinic.current_template = slots
  }

  clinic
}
