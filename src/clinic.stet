// A clinic's day: its hours, the visits that it wants, and what it minds most.

import json { Json }
import ./time_of_day { Length, Minute, Span, are_apart, covers, minutes_per_day, without }
import ./visit_name { Name }

pub type Count = Int where 0 <= it <= minutes_per_day
pub type Mean = F64 where 1.0 <= it <= 1440.0, "must be 1 to 1440"
pub type Spread = F64 where 0.0 <= it <= 1440.0, "must be 0 to 1440"
pub type Percent = F64 where 0.0 <= it <= 100.0, "must be 0 to 100"
pub type RunLimit = Int where it >= 1

pub data VisitType {
  name: Name,
  count: Count,
  slot_minutes: Length,
  mean_minutes: Mean,
  spread_minutes: Spread,  // the standard deviation
  no_show_percent: Percent = 0.0,

  // These are its booking rules. The lists are in any order, and windows may touch or overlap.
  windows: List<Span>? = none,
  fixed_starts: List<Minute> = [],
  most_in_a_row: RunLimit? = none,
}

// Returns whether its windows have every minute of a slot that starts at this time.
pub fn VisitType.allows_start(self, start: Minute) -> Bool {
  claim result == every minute in start..start + @slot_minutes { @allows_minute(minute) }

  windows = @windows else return true
  for minute in start..start + @slot_minutes {
    if not windows.any(window => window.start <= minute < window.end) { return false }
  }

  true
}

pub spec fn VisitType.allows_minute(self, minute: Int) -> Bool {
  if @windows is some(windows) { covers(windows, minute) } else { true }
}

// What a minute of each adds to a template's score.
pub data Weights is Json { waiting: u32 = 1, idle: u32 = 1, overtime: u32 = 2 }

// `kind` is a position in the clinic's visit types.
pub data Slot { kind: Size, start: Minute }

pub data Clinic {
  hours: Span,
  breaks: List<Span>,  // in any order, and they may overlap
  step: Length,        // slots start at multiples of this
  visit_types: List<VisitType>,
  weights: Weights,
  current_template: List<Slot>? = none,  // the slots that it books today, in order
}

pub spec fn Clinic.has_breaks_within_hours(self) -> Bool {
  every pause in @breaks { @hours.start <= pause.start and pause.end <= @hours.end }
}

// Returns the stretches of work between the breaks, in order.
pub fn Clinic.sessions(self) -> List<Span> {
  // They're all that Python knows of the hours, so idle time and overtime depend on them.
  claim if @has_breaks_within_hours() {
    every minute: Int {
      covers(result, minute)
        == (@hours.start <= minute < @hours.end and not covers(@breaks, minute))
    }
  }

  claim every at in 1..result.size { result[at - 1].end < result[at].start }

  without(@hours, @breaks)
}

pub fn Clinic.has_booking_rules(self) -> Bool {
  @visit_types.any(visit => {
    visit.windows is not none or visit.fixed_starts.size > 0 or visit.most_in_a_row is not none
  })
}

pub spec fn Clinic.is_fixed_minute(self, minute: Int) -> Bool {
  any visit in @visit_types {
    any start in visit.fixed_starts { start <= minute < start + visit.slot_minutes }
  }
}

pub spec fn Clinic.is_open_for(self, visit: VisitType, minute: Int) -> Bool {
  @hours.start <= minute < @hours.end
    and visit.allows_minute(minute)
    and not covers(@breaks, minute)
    and not @is_fixed_minute(minute)
}

pub spec fn Clinic.are_openings_for(self, visit: VisitType, spans: [Span]) -> Bool {
  are_apart(spans) and every minute: Int { covers(spans, minute) == @is_open_for(visit, minute) }
}

// Returns each kind's openings, which are the stretches that its unfixed slots can go in. They're
// its windows without the breaks and the fixed slots, in order.
pub fn Clinic.openings(self) -> List<List<Span>> {
  claim result.size == @visit_types.size
  claim every kind, visit in @visit_types { @are_openings_for(visit, result[kind]) }

  fixed = @fixed_spans()
  @visit_types.map(visit => @openings_for(visit, fixed))
}

fn Clinic.openings_for(self, visit: VisitType, fixed: [Span]) -> List<Span> {
  proved require every minute: Int { covers(fixed, minute) == @is_fixed_minute(minute) }
  claim @are_openings_for(visit, result)

  outside_windows = without(@hours, visit.windows else [@hours])
  without(@hours, outside_windows + @breaks + fixed)
}

fn Clinic.fixed_spans(self) -> List<Span> {
  claim every minute: Int { covers(result, minute) == @is_fixed_minute(minute) }

  @visit_types.flat_map(visit => {
    visit.fixed_starts.map(start => Span { start, end: start + visit.slot_minutes })
  })
}

pub fn Clinic.has_break_between(self, from: Int, to: Int) -> Bool {
  @breaks.any(pause => from <= pause.start < to)
}

pub fn Clinic.working_minutes(self) -> Int { @sessions().sum(span => span.end - span.start) }

pub fn Clinic.booked_minutes(self) -> Int {
  @visit_types.sum(visit => visit.count * visit.slot_minutes)
}

pub fn Slot.length(self, clinic: Clinic) -> Int { clinic.visit_types[@kind].slot_minutes }

pub fn Slot.end(self, clinic: Clinic) -> Int { @start + @length(clinic) }

pub fn Slot.is_fixed(self, clinic: Clinic) -> Bool {
  clinic.visit_types.get(@kind) is some(visit) and visit.fixed_starts.has(@start)
}
