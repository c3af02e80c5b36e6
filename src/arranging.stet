// Finds a template that keeps a clinic's booking rules, or shows that there's none.
//
// It tries every order of the slots, from the start of the day. Booking a slot earlier never hurts
// the ones after it, so each is only tried at the earliest time that the rules allow.

import ./clinic { Clinic, Minute, Span, first_fit, minutes_per_day }
import ./room { Group, groups_of }
import ./template { Slot, Template, fixed_slots }

pub table ArrangingError | message: Str {
  impossible             | "no template keeps the booking rules"
  gave_up                | "gave up fitting the slots to the booking rules: list them in an order that fits"
}

// Every order of a day this small is tried, however many dead ends that takes.
const small_day_visits = 30
const small_day_types = 4

// A dead end's time and memory grow with the number of types, so this limits their product.
const default_effort = 10_000_000

// The latest slots, if they're of a type that has a `most_in_a_row`. Otherwise its size is 0.
data Run { kind: Size = 0, size: Int = 0 }

// All that matters about the slots booked so far, apart from when they end.
data Progress {
  left: List<Int>,   // how many unfixed slots of each kind aren't booked yet
  fixed_done: Size,  // how many fixed slots are booked
  run: Run,
}

type Day {
  clinic: Frozen<Clinic>,
  openings: List<List<Span>>,
  fixed: List<Slot>,
  groups: List<Group>,
}

type Arranger {
  dead_ends_allowed: Int,

  // For each Progress that has failed, the earliest time that it was tried from.
  dead_ends: Map<Progress, Int> = Map(),
}

pub fn arrange(clinic: Frozen<Clinic>, effort: Size = default_effort) -> Template {
  day = Day.of(clinic)
  left = clinic.visit_types.map(visit => visit.count - visit.fixed_starts.size)
  start = Progress { left, fixed_done: 0, run: Run {} }
  var arranger = Arranger {
    dead_ends_allowed: if is_small(clinic) { Int.max_value() } else { effort / left.size },
  }

  slots = arranger.book_rest(day, start, 0) else fail ArrangingError.impossible
  Template.of(clinic, slots) else panic("each slot was booked by the rules")
}

fn is_small(clinic: Clinic) -> Bool {
  clinic.visit_types.sum(visit => Int(visit.count)) <= small_day_visits
    and clinic.visit_types.count(visit => visit.count > 0) <= small_day_types
}

// Returns the rest of the day's slots, or none if they can't be booked from `free_at` on.
fn Arranger.book_rest(edit self, day: Day, progress: Progress, free_at: Minute) -> List<Slot>? {
  if day.slots_left(progress) == 0 { return [] }
  if @dead_ends.get(progress) is some(failed_from) and failed_from <= free_at { return none }

  for slot in day.next_slots(progress, free_at) {
    after = day.after(progress, free_at, slot)
    if @book_rest(day, after, slot.end(day.clinic)) is some(rest) { return [slot] + rest }
  }

  if @dead_ends_allowed == 0 { fail ArrangingError.gave_up }
  @dead_ends_allowed -= 1
  @dead_ends[progress] = free_at
  none
}

fn Day.of(clinic: Frozen<Clinic>) -> Day {
  openings = clinic.openings()
  Day { clinic, openings, fixed: fixed_slots(clinic), groups: groups_of(clinic, openings) }
}

fn Day.slots_left(self, progress: Progress) -> Int {
  progress.left.sum() + @fixed.size - progress.fixed_done
}

// Returns whether there are enough breaks and other slots left to end every type's runs.
fn Day.can_split_runs(self, progress: Progress, free_at: Minute) -> Bool {
  ahead = @slots_left(progress) + @clinic.breaks.count(pause => free_at <= pause.start)
  for kind, left in progress.left {
    most = @clinic.visit_types[kind].most_in_a_row else continue
    if most < left and most * (ahead - left + 1) < left { return false }
  }

  true
}

// Returns the slots that are worth trying next, with the earliest first.
fn Day.next_slots(self, progress: Progress, free_at: Minute) -> List<Slot> {
  if not @can_split_runs(progress, free_at) { return [] }
  if not @groups.all(group => group.has_room(@clinic, progress.left, free_at)) { return [] }

  next_fixed = @fixed.get(progress.fixed_done)
  var slots = List<Slot>()
  for kind, left in progress.left {
    if left == 0 { continue }
    slot = @earliest_slot(kind, progress.run, free_at) else continue
    if slot.start <= (next_fixed?.start else minutes_per_day) { slots.push(slot) }
  }

  if next_fixed is some(slot) and @may_follow(progress.run, free_at, slot) { slots.push(slot) }

  // The longest are the hardest to place, so they win a tie.
  slots.sorted_by(slot => (slot.start, -slot.length(@clinic)))
}

fn Day.earliest_slot(self, kind: Size, run: Run, free_at: Minute) -> Slot? {
  length = @clinic.visit_types[kind].slot_minutes
  slot = Slot { kind, start: try first_fit(@openings[kind], free_at, length) }
  if @may_follow(run, free_at, slot) { return slot }

  // Its run is full, so it has to wait for a break.
  pause = try @clinic.breaks.filter(pause => free_at <= pause.start).min_by(pause => pause.start)
  Slot { kind, start: try first_fit(@openings[kind], pause.end, length) }
}

fn Day.may_follow(self, run: Run, free_at: Minute, slot: Slot) -> Bool {
  most = @clinic.visit_types[slot.kind].most_in_a_row else return true
  @run_before(run, free_at, slot) < most
}

// Returns the size of the run that this slot would add to, or 0 if it would start its own.
fn Day.run_before(self, run: Run, free_at: Minute, slot: Slot) -> Int {
  if run.kind == slot.kind and not @clinic.has_break_between(free_at, slot.start) {
    run.size
  } else {
    0
  }
}

fn Day.after(self, progress: Progress, free_at: Minute, slot: Slot) -> Progress {
  var after = Progress { ..progress, run: Run {} }
  if slot.is_fixed(@clinic) { after.fixed_done += 1 } else { after.left[slot.kind] -= 1 }
  if @clinic.visit_types[slot.kind].most_in_a_row is not none {
    after.run = Run { kind: slot.kind, size: @run_before(progress.run, free_at, slot) + 1 }
  }

  after
}
