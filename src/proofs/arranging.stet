// Why the arranger overlooks no template. Take any template, and follow it slot by slot. The start
// leads to it, and from each Progress that does, an option that's tried leads to it too. So none
// of those is a dead end.

part of arranging

// The template's slots from `at` on are a way to finish the day.
spec fn leads_to(day: Day, progress: Progress, free_at: Int, slots: List<Slot>, at: Size) -> Bool {
  at <= slots.size
    and can_come_next(day, progress.run, free_at, slots, at)
    and progress.left.size == day.clinic.visit_types.size
    and (every kind, left in progress.left { left == unfixed_count(day.clinic, slots[at..], kind) })
    and progress.fixed_done <= day.fixed.size
    and day.fixed[progress.fixed_done..] == fixed_among(day.clinic, slots[at..])
    and progress.left.sum() + day.fixed.size - progress.fixed_done == slots.size - at
}

spec fn can_come_next(day: Day, run: Run, free_at: Int, slots: List<Slot>, at: Size) -> Bool {
  keeps_rules(day.clinic, slots)
    and if slots.get(at) is some(slot) {
      free_at <= slot.start
        and is_run_within(day, run, free_at, slot, run_at(day.clinic, slots, at))
    } else {
      true
    }
}

spec fn is_run_within(day: Day, run: Run, free_at: Int, slot: Slot, most: Int) -> Bool {
  run.kind != slot.kind
    or run.size < most
    or any pause in day.clinic.breaks { free_at <= pause.start < slot.start }
}

// Booking `slot` is at least as good as booking the template's slot at `at`.
spec fn stands_in(clinic: Clinic, slot: Slot, slots: List<Slot>, at: Size) -> Bool {
  slots.get(at) is some(theirs)
    and slot.kind == theirs.kind
    and slot.start <= theirs.start
    and slot.is_fixed(clinic) == theirs.is_fixed(clinic)
    and every pause in clinic.breaks { not (slot.start <= pause.start < end_of(clinic, slot)) }
}

spec fn is_dead_end(day: Day, progress: Progress, free_at: Int) -> Bool {
  every slots: List<Slot>, at: Size { not leads_to(day, progress, free_at, slots, at) }
}

spec fn leads_nowhere(day: Day, progress: Progress, free_at: Int, slot: Slot) -> Bool {
  every slots: List<Slot>, at: Size {
    not (leads_to(day, progress, free_at, slots, at) and stands_in(day.clinic, slot, slots, at))
  }
}

spec fn unfixed_count(clinic: Clinic, slots: [Slot], kind: Int) -> Int {
  slots.count(slot => slot.kind == kind and not slot.is_fixed(clinic))
}

spec fn fixed_among(clinic: Clinic, slots: [Slot]) -> [Slot] {
  slots.filter(slot => slot.is_fixed(clinic))
}

spec fn are_in_order(clinic: Clinic, slots: [Slot]) -> Bool {
  every later in 0..slots.size {
    every at in 0..later {
      slots[at].start < end_of(clinic, slots[at]) <= slots[later].start
    }
  }
}

spec fn are_in_openings(day: Day, slots: [Slot]) -> Bool {
  every slot in slots {
    day.clinic.visit_types.get(slot.kind) is some(visit)
      and (slot.is_fixed(day.clinic)
        or fits_in(day.openings[slot.kind], slot.start, visit.slot_minutes))
  }
}

proof fn template_is_in_order(clinic: Clinic, slots: List<Slot>) {
  require keeps_rules(clinic, slots)
  claim are_in_order(clinic, slots)
}

proof fn covered_slot_fits(spans: [Span], start: Minute, length: Int) {
  require are_apart(spans), length >= 1
  require every minute in start..start + length { covers(spans, minute) }
  claim fits_in(spans, start, length)

  if length > 1 { covered_slot_fits(spans, start, length - 1) }
}

proof fn unfixed_are_in_openings(day: Day, slots: List<Slot>) {
  require keeps_rules(day.clinic, slots)
  claim are_in_openings(day, slots)

  prove every slot in slots {
    if not slot.is_fixed(day.clinic) {
      fits_in(day.openings[slot.kind], slot.start, slot.length(day.clinic))
    }
  } by {
    prove every minute in slot.start..slot.end(day.clinic) {
      not day.clinic.is_fixed_minute(minute)
    }

    covered_slot_fits(day.openings[slot.kind], slot.start, slot.length(day.clinic))
  }
}

proof fn openings_are_clear(day: Day, slot: Slot) {
  require slot.kind < day.openings.size
  require fits_in(day.openings[slot.kind], slot.start, slot.length(day.clinic))
  claim not slot.is_fixed(day.clinic)
  claim every pause in day.clinic.breaks { not (slot.start <= pause.start < slot.end(day.clinic)) }

  prove covers(day.openings[slot.kind], slot.start)
  prove every pause in day.clinic.breaks { not covers(day.openings[slot.kind], pause.start) }
}

proof fn start_leads_to(day: Day, start: Progress, slots: List<Slot>) {
  require keeps_rules(day.clinic, slots), start.fixed_done == 0, start.run.size == 0
  require start.left.size == day.clinic.visit_types.size
  require every kind, visit in day.clinic.visit_types {
    start.left[kind] == visit.count - day.fixed.count(slot => slot.kind == kind)
  }

  claim leads_to(day, start, 0, slots, 0)

  template_is_in_order(day.clinic, slots)
  same_members_sorted(day.fixed, fixed_among(day.clinic, slots), (a, b) => a.start < b.start)

  counts_add_up(day.clinic, start.left, slots)
}

proof fn kind_is_fixed_or_not(clinic: Clinic, slots: [Slot], kind: Int) {
  claim slots.count(slot => slot.kind == kind)
    == unfixed_count(clinic, slots, kind)
      + fixed_among(clinic, slots).count(slot => slot.kind == kind)
}

proof fn counts_add_up(clinic: Clinic, counts: [Int], slots: [Slot]) {
  require every slot in slots { slot.kind < counts.size }
  require every kind, count in counts { count == unfixed_count(clinic, slots, kind) }
  claim counts.sum() + fixed_among(clinic, slots).size == slots.size
  decreases slots.size

  if slots.first() is some(slot) {
    count = counts[slot.kind] - Int(not slot.is_fixed(clinic))
    counts_add_up(clinic, counts.with_item_at(slot.kind, count), slots[1..])
  }
}

proof fn next_is_due(day: Day, progress: Progress, free_at: Int, slots: List<Slot>, at: Size) {
  require at < slots.size, leads_to(day, progress, free_at, slots, at)
  claim if day.fixed.get(progress.fixed_done) is some(fixed) { slots[at].start <= fixed.start }
  claim if slots[at].is_fixed(day.clinic) {
    day.fixed.get(progress.fixed_done) == slots[at]
  } else {
    progress.left[slots[at].kind] > 0
  }
}

spec fn minutes_needed(clinic: Clinic, kinds: [Size], slots: [Slot]) -> Int {
  kinds.sum(
    kind => unfixed_count(clinic, slots, kind) * (clinic.visit_types.get(kind)?.slot_minutes else 0)
  )
}

proof fn first_slot_adds_its_minutes(clinic: Clinic, kinds: [Size], slots: [Slot]) {
  require slots.size > 0, are_kinds(kinds, clinic.visit_types.size)
  claim minutes_needed(clinic, kinds, slots) - minutes_needed(clinic, kinds, slots[1..])
    == if kinds.has(slots[0].kind) and not slots[0].is_fixed(clinic) {
      slots[0].length(clinic)
    } else {
      0
    }

  if kinds.size > 0 {
    first_slot_adds_its_minutes(clinic, kinds[..kinds.size - 1], slots)
  }
}

proof fn slots_fit_in_room(day: Day, group: Group, slots: [Slot], from: Minute) {
  require group.is_generous(day.clinic, day.openings)
  require are_in_order(day.clinic, slots), are_in_openings(day, slots)
  require every slot in slots { from <= slot.start }
  claim minutes_needed(day.clinic, group.kinds, slots) <= group.room[from]

  if slots.first() is some(slot) {
    first_slot_adds_its_minutes(day.clinic, group.kinds, slots)
    slots_fit_in_room(
      day,
      group,
      slots[1..],
      if slot.is_fixed(day.clinic) { from } else { slot.end(day.clinic) },
    )
  }
}

proof fn overfull_is_dead_end(day: Day, progress: Progress, free_at: Minute, group: Group) {
  require group.is_generous(day.clinic, day.openings)
  claim is_dead_end(day, progress, free_at)
    or group.kinds.sum(kind => progress.left[kind] * day.clinic.visit_types[kind].slot_minutes)
      <= group.room[free_at]

  prove every slots: List<Slot>, at: Size {
    if leads_to(day, progress, free_at, slots, at) {
      group.kinds.sum(kind => progress.left[kind] * day.clinic.visit_types[kind].slot_minutes)
        <= group.room[free_at]
    }
  } by {
    template_is_in_order(day.clinic, slots)
    unfixed_are_in_openings(day, slots)
    slots_fit_in_room(day, group, slots[at..], free_at)
  }
}

spec fn breaks_from(clinic: Clinic, time: Int) -> Int {
  clinic.breaks.count(pause => time <= pause.start)
}

// Each break or slot of another kind makes room for one more run, unless that slot comes first.
spec fn most_runs(clinic: Clinic, slots: [Slot], at: Int, kind: Size) -> Int {
  first = slots.get(at) else return 0
  1 + slots[at + 1..].count(slot => slot.kind != kind) + breaks_from(clinic, first.start)
}

proof fn runs_need_splitting(clinic: Clinic, slots: List<Slot>, at: Int, kind: Size, most: Int) {
  require keeps_rules(clinic, slots), 0 <= at < slots.size
  require clinic.visit_types.get(kind) is some(visit)
    and visit.most_in_a_row is some(limit)
    and limit == most

  spec own = slots[at..].count(slot => slot.kind == kind)
  spec used = if slots[at].kind == kind { run_at(clinic, slots, at) - 1 } else { 0 }
  claim own + used <= most * most_runs(clinic, slots, at, kind)

  decreases slots.size - at

  if at + 1 < slots.size {
    runs_need_splitting(clinic, slots, at + 1, kind, most)
    breaks_run_out(clinic.breaks, slots[at].start, slots[at + 1].start)
  }
}

proof fn breaks_run_out(breaks: [Span], from: Int, to: Int) {
  require from <= to
  claim breaks.count(pause => from <= pause.start) - breaks.count(pause => to <= pause.start)
    >= Int(any pause in breaks { from <= pause.start < to })
}

proof fn crowded_is_dead_end(day: Day, progress: Progress, free_at: Minute, kind: Size, most: Int) {
  require day.clinic.visit_types.get(kind) is some(visit)
    and visit.most_in_a_row is some(limit)
    and limit == most
  require progress.left.get(kind) is some(left)
    and most < left
    and most * (
      progress.left.sum() + day.fixed.size - progress.fixed_done - left
        + breaks_from(day.clinic, free_at) + 1
    ) < left
  claim is_dead_end(day, progress, free_at)

  prove every slots: List<Slot>, at: Size {
    if leads_to(day, progress, free_at, slots, at) { false }
  } by {
    runs_need_splitting(day.clinic, slots, at, kind, most)
    breaks_run_out(day.clinic.breaks, free_at, slots[at].start)
    kind_is_fixed_or_not(day.clinic, slots[at..], kind)
    spec own = slots[at..].count(slot => slot.kind == kind)
    spec runs = slots.size - at - progress.left[kind] + breaks_from(day.clinic, free_at) + 1
    prove own + slots[at..].count(slot => slot.kind != kind) == slots.size - at
    prove most_runs(day.clinic, slots, at, kind) <= runs
    prove progress.left[kind] <= own <= most * runs
  }
}
