// Finds a template that keeps a clinic's booking rules, or shows that there's none.
//
// It tries every order of the slots, from the start of the day. Booking a slot earlier never hurts
// the ones after it, so each is only tried at the earliest time that the rules allow.

part proofs/arranging

import ./clinic { Clinic, Slot }
import ./fit_error { FitError }
import ./room { Group, are_kinds, groups_of }
import ./template { Template, end_of, fixed_slots, has_no_template, keeps_rules, run_at }
import ./time_of_day { Minute, Span, are_apart, covers, first_fit, fits_in, minutes_per_day }

// Every order of a day this small is tried, however many dead ends that takes.
const small_day_visits = 30
const small_day_types = 4

// A dead end's time and memory grow with the number of types, so this limits their product.
const default_effort = 10_000_000

// The latest slots, if they're of a type that has a `most_in_a_row`. Otherwise its size is 0.
data Run { kind: Size = 0, size: Int = 0 }

// All that matters about the slots booked so far, apart from when they end.
data Progress {
  left: List<Int>,   // how many unfixed slots of each kind aren't booked yet
  fixed_done: Size,  // how many fixed slots are booked
  run: Run,
}

type Day {
  clinic: Frozen<Clinic>,
  openings: List<List<Span>>,
  fixed: List<Slot>,
  groups: List<Group>,
}
  // A clinic's file can't have two fixed slots that start together.
  where every at in 1..fixed.size { fixed[at - 1].start < fixed[at].start }
  claim @openings.size == @clinic.visit_types.size
  claim every kind, visit in @clinic.visit_types {
    @clinic.are_openings_for(visit, @openings[kind])
  }
  claim every slot: Slot { @fixed.has(slot) == slot.is_fixed(@clinic) }
  claim every group in @groups { group.is_generous(@clinic, @openings) }

type Arranger {
  dead_ends_allowed: Int,

  // For each Progress that has failed, the earliest time that it was tried from.
  dead_ends: Map<Progress, Int> = Map(),
}

pub fn arrange(clinic: Frozen<Clinic>, effort: Size = default_effort) -> Template {
  claim if succeeds { identical(result.clinic, clinic) }

  // Nobody is told that there's no template when there is one.
  claim if fails FitError.impossible(:booking_rules) { has_no_template(clinic) }

  day = Day.of(clinic)
  left = clinic.visit_types.map(visit => visit.count - visit.fixed_starts.size)
  start = Progress { left, fixed_done: 0, run: Run {} }
  var arranger = Arranger {
    dead_ends_allowed: if is_small(clinic) { Int.max_value() } else { effort / left.size },
  }

  prove every slots: List<Slot> {
    if keeps_rules(clinic, slots) { leads_to(day, start, 0, slots, 0) }
  } by {
    start_leads_to(day, start, slots)
  }

  slots = arranger.book_rest(day, start, 0) else fail FitError.impossible(:booking_rules)
  Template.of(clinic, slots) else panic("each slot was booked by the rules")
}

fn is_small(clinic: Clinic) -> Bool {
  clinic.visit_types.sum(visit => Int(visit.count)) <= small_day_visits
    and clinic.visit_types.count(visit => visit.count > 0) <= small_day_types
}

// Returns the rest of the day's slots, or none if they can't be booked from `free_at` on.
fn Arranger.book_rest(edit self, day: Day, progress: Progress, free_at: Minute) -> List<Slot>? {
  proved require every failed, from in @dead_ends { is_dead_end(day, failed, from) }
  claim every failed, from in @dead_ends { is_dead_end(day, failed, from) }
  claim if succeeds and result is none { is_dead_end(day, progress, free_at) }
  claim never fails FitError.impossible(:booking_rules)

  if day.slots_left(progress) == 0 { return [] }
  if @dead_ends.get(progress) is some(failed_from) and failed_from <= free_at { return none }

  options = day.next_slots(progress, free_at)
  for tried, slot in options {
    invariant every failed, from in @dead_ends { is_dead_end(day, failed, from) }
    invariant every failed in options[..tried] { leads_nowhere(day, progress, free_at, failed) }

    after = day.after(progress, free_at, slot)
    if @book_rest(day, after, slot.end(day.clinic)) is some(rest) { return [slot] + rest }
  }

  if @dead_ends_allowed == 0 { fail FitError.gave_up(:booking_rules) }
  @dead_ends_allowed -= 1
  @dead_ends[progress] = free_at
  none
}

fn Day.of(clinic: Frozen<Clinic>) -> Day {
  openings = clinic.openings()
  Day { clinic, openings, fixed: fixed_slots(clinic), groups: groups_of(clinic, openings) }
}

fn Day.slots_left(self, progress: Progress) -> Int {
  progress.left.sum() + @fixed.size - progress.fixed_done
}

fn Day.has_room(self, progress: Progress, free_at: Minute) -> Bool {
  claim result or is_dead_end(self, progress, free_at)

  for group in @groups {
    needed = group.kinds.sum(kind => progress.left[kind] * @clinic.visit_types[kind].slot_minutes)
    if needed > group.room[free_at] {
      proof overfull_is_dead_end(self, progress, free_at, group)
      return false
    }
  }

  true
}

// Returns whether there are enough breaks and other slots left to end every type's runs.
fn Day.can_split_runs(self, progress: Progress, free_at: Minute) -> Bool {
  claim result or is_dead_end(self, progress, free_at)

  ahead = @slots_left(progress) + @clinic.breaks.count(pause => free_at <= pause.start)
  for kind, left in progress.left {
    most = @clinic.visit_types[kind].most_in_a_row else continue
    if most < left and most * (ahead - left + 1) < left {
      proof crowded_is_dead_end(self, progress, free_at, kind, most)
      return false
    }
  }

  true
}

// Returns the slots that are worth trying next, with the earliest first.
fn Day.next_slots(self, progress: Progress, free_at: Minute) -> List<Slot> {
  claim every slots: List<Slot>, at: Size {
    if at < slots.size and leads_to(self, progress, free_at, slots, at) {
      any slot in result { stands_in(@clinic, slot, slots, at) }
    }
  }

  if not @can_split_runs(progress, free_at) or not @has_room(progress, free_at) { return [] }

  next_fixed = @fixed.get(progress.fixed_done)
  prove every slots: List<Slot>, at: Size {
    if at < slots.size and leads_to(self, progress, free_at, slots, at) {
      slots[at].start <= (next_fixed?.start else minutes_per_day)
        and if slots[at].is_fixed(@clinic) {
          next_fixed == slots[at]
        } else {
          progress.left[slots[at].kind] > 0
        }
    }
  } by {
    next_is_due(self, progress, free_at, slots, at)
  }

  var options = List<Slot>()
  for kind, left in progress.left {
    invariant every slots: List<Slot>, at: Size {
      if at < slots.size
          and leads_to(self, progress, free_at, slots, at)
          and slots[at].kind < kind {
        slots[at].is_fixed(@clinic) or any slot in options { stands_in(@clinic, slot, slots, at) }
      }
    }

    if left == 0 { continue }
    slot = @earliest_slot(kind, progress.run, free_at) else continue
    if slot.start <= (next_fixed?.start else minutes_per_day) { options.push(slot) }
  }

  if next_fixed is some(slot) and @may_follow(progress.run, free_at, slot) { options.push(slot) }

  // The longest are the hardest to place, so they win a tie.
  options.sorted_by(slot => (slot.start, -slot.length(@clinic)))
}

fn Day.earliest_slot(self, kind: Size, run: Run, free_at: Minute) -> Slot? {
  claim every slots: List<Slot>, at: Size {
    if at < slots.size and can_come_next(self, run, free_at, slots, at) and slots[at].kind == kind {
      slots[at].is_fixed(@clinic) or (result is some(slot) and stands_in(@clinic, slot, slots, at))
    }
  }

  slot = try @first_slot(kind, free_at)
  if @may_follow(run, free_at, slot) { return slot }

  // Its run is full, so it has to wait for a break.
  pause = try @clinic.breaks.filter(pause => free_at <= pause.start).min_by(pause => pause.start)
  @first_slot(kind, pause.end)
}

fn Day.first_slot(self, kind: Size, from: Minute) -> Slot? {
  claim every slots: List<Slot>, at: Size {
    if keeps_rules(@clinic, slots)
        and at < slots.size
        and slots[at].kind == kind
        and from <= slots[at].start {
      slots[at].is_fixed(@clinic) or (result is some(slot) and stands_in(@clinic, slot, slots, at))
    }
  }

  prove every slots: List<Slot> {
    if keeps_rules(@clinic, slots) { are_in_openings(self, slots) }
  } by {
    unfixed_are_in_openings(self, slots)
  }

  length = @clinic.visit_types[kind].slot_minutes
  slot = Slot { kind, start: try first_fit(@openings[kind], from, length) }
  proof openings_are_clear(self, slot)
  slot
}

fn Day.may_follow(self, run: Run, free_at: Minute, slot: Slot) -> Bool {
  most = @clinic.visit_types[slot.kind].most_in_a_row else return true
  @run_before(run, free_at, slot) < most
}

// Returns the size of the run that this slot would add to, or 0 if it would start its own.
fn Day.run_before(self, run: Run, free_at: Minute, slot: Slot) -> Int {
  if run.kind == slot.kind and not @clinic.has_break_between(free_at, slot.start) {
    run.size
  } else {
    0
  }
}

fn Day.after(self, progress: Progress, free_at: Minute, slot: Slot) -> Progress {
  claim every slots: List<Slot>, at: Size {
    if leads_to(self, progress, free_at, slots, at) and stands_in(@clinic, slot, slots, at) {
      leads_to(self, result, end_of(@clinic, slot), slots, at + 1)
    }
  }

  var after = Progress { ..progress, run: Run {} }
  if slot.is_fixed(@clinic) { after.fixed_done += 1 } else { after.left[slot.kind] -= 1 }
  if @clinic.visit_types[slot.kind].most_in_a_row is not none {
    after.run = Run { kind: slot.kind, size: @run_before(progress.run, free_at, slot) + 1 }
  }

  after
}
