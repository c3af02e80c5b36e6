// Reads the JSON file that describes a clinic, and refuses one that makes no sense.

import json { Json }
import ./clinic { Clinic, Length, Minute, Span, VisitType, Weights, as_seen, clock }

pub data InvalidClinic { message: Text }

data ClockTime { minute: Minute }

ClockTime is Shown {
  fn text(self) -> Text { clock(@minute) }
}

ClockTime is FromText {
  misfit = "must be a time from 00:00 to 24:00"

  fn read(text: Str) -> ClockTime? {
    (hour_digits, some(minute_digits)) = text.cut(':') else return none
    if hour_digits.size > 2 or minute_digits.size != 2 { return none }
    hours = try hour_digits.parse_digits(10)
    minutes = try minute_digits.parse_digits(10)
    if minutes >= 60 { return none }
    ClockTime { minute: try Minute.of(hours * 60 + minutes) }
  }
}

data Break is Json { from: ClockTime, to: ClockTime }

data ClinicFile is Json {
  opens: ClockTime,
  closes: ClockTime,
  breaks: List<Break> = [],
  step_minutes: Length = 5,
  visit_types: List<VisitType>,
  weights: Weights = Weights {},
}

fn span_between(from: ClockTime, to: ClockTime, what: Str) -> Span {
  if from.minute >= to.minute {
    fail InvalidClinic { message: "{what} has to end after it starts, but is {from}-{to}" }
  }

  Span { start: from.minute, end: to.minute }
}

fn check_breaks(clinic: Clinic) {
  for pause in clinic.breaks {
    if pause.start < clinic.hours.start or pause.end > clinic.hours.end {
      fail InvalidClinic { message: "the break {pause} is outside the hours {clinic.hours}" }
    }
  }
}

// With every time and length on the step, a slot that follows another or a break is on it too.
fn check_step(clinic: Clinic) {
  problem = "doesn't fit step_minutes, which is {clinic.step}"
  for span in [clinic.hours] + clinic.breaks {
    if span.start % clinic.step != 0 or span.end % clinic.step != 0 {
      fail InvalidClinic { message: "{span} {problem}" }
    }
  }

  for visit in clinic.visit_types {
    if visit.slot_minutes % clinic.step != 0 {
      fail InvalidClinic { message: "a slot of {visit.slot_minutes} minutes {problem}" }
    }
  }
}

fn check_visits(clinic: Clinic) {
  var names = Set<Text>()
  for visit in clinic.visit_types {
    name = as_seen(visit.name)
    if not names.add(name) {
      fail InvalidClinic { message: "two visit types are named \"{name}\"" }
    }
  }

  booked = clinic.booked_minutes()
  working = clinic.working_minutes()
  if booked == 0 {
    fail InvalidClinic { message: "there are no visits to book" }
  }

  if booked > working {
    fail InvalidClinic { message: "the slots take {booked} minutes, but the day has {working}" }
  }
}

spec fn is_between(span: Span, from: ClockTime, to: ClockTime) -> Bool {
  span.start == from.minute and span.end == to.minute
}

spec fn describes(file: ClinicFile, clinic: Clinic) -> Bool {
  is_between(clinic.hours, file.opens, file.closes)
    and clinic.step == file.step_minutes
    and identical(clinic.visit_types, file.visit_types)
    and clinic.weights == file.weights
    and clinic.breaks.size == file.breaks.size
    and every at, pause in file.breaks { is_between(clinic.breaks[at], pause.from, pause.to) }
}

pub fn parse(source: [u8]) -> Clinic {
  // Templates are checked against the result, so it mustn't lose or change a break or a count.
  claim if succeeds {
    any json.decode_strict<ClinicFile>(decoded) returned file {
      decoded == source and describes(file, result)
    }
  }

  claim if succeeds { result.has_breaks_within_hours() }

  file = json.decode_strict<ClinicFile>(source) catch e { fail InvalidClinic { message: "{e}" } }
  clinic = Clinic {
    hours: span_between(file.opens, file.closes, "the day"),
    breaks: file.breaks.map(pause => span_between(pause.from, pause.to, "a break")),
    step: file.step_minutes,
    visit_types: file.visit_types,
    weights: file.weights,
  }

  check_breaks(clinic)
  check_step(clinic)
  check_visits(clinic)
  clinic
}
