// Finds an order of visits that fits between the breaks. The old module spaces the order that it's
// given, and on a tight day the order in the clinic's file may waste too much before each break.

import random
import ./clinic { Clinic }
import ./fit_error { FitError }
import ./time_of_day { Span, first_fit }

// This is bin packing, so a day with dozens of slot lengths could otherwise take years.
const default_max_dead_ends = 500_000
const dead_ends_per_restart = 1000

// Returns the kind of each visit, in the file's order if that fits.
pub fn fitting_order(clinic: Clinic, max_dead_ends: Size = default_max_dead_ends) -> List<Size> {
  claim never fails FitError.impossible(:booking_rules)

  var listed = List<Size>()
  for kind, visit in clinic.visit_types { listed.grow_by(visit.count, kind) }
  if fits(clinic, listed) { return listed }

  // Only lengths matter to the packing, and the longest are the hardest to place.
  var by_length = listed.group_by(kind => Int(clinic.visit_types[kind].slot_minutes))
  var lengths = by_length.keys().sorted().reversed()

  // One poor early choice can use up every dead end. So after one long attempt, it spends as many
  // again on short ones that try the lengths in other orders.
  restarts = List.filled(max_dead_ends / dead_ends_per_restart, dead_ends_per_restart)
  var rng = random.new(1)
  for dead_ends_allowed in [max_dead_ends] + restarts {
    var packer = Packer {
      sessions: clinic.sessions(),
      lengths,
      left: lengths.map(length => by_length[length].size),
      dead_ends_allowed,
    }

    is_placed = packer.place_rest(0, clinic.booked_minutes()) catch :gave_up(_) {
      rng.shuffle(edit lengths)
      continue
    }

    if not is_placed { fail FitError.impossible(:breaks) }
    return packer.placed.map(length => by_length[length].remove(0))
  }

  fail FitError.gave_up(:breaks)
}

// Returns whether the kinds fit in this order, with each slot as early as it can be.
pub fn fits(clinic: Clinic, order: [Size]) -> Bool {
  sessions = clinic.sessions()
  var free_at = 0
  for kind in order {
    length = clinic.visit_types[kind].slot_minutes
    start = first_fit(sessions, free_at, length) else return false
    free_at = start + length
  }

  true
}

type Packer {
  sessions: List<Span>,
  lengths: List<Int>,
  left: List<Int>,  // how many slots of each length aren't placed yet
  placed: List<Int> = [],

  // For each `left` that has failed, the earliest time that it was tried from.
  dead_ends: Map<List<Int>, Int> = Map(),
  dead_ends_allowed: Int,
}

fn Packer.place_rest(edit self, free_at: Int, minutes_left: Int) -> Bool {
  claim never fails FitError.impossible(_)

  if minutes_left == 0 { return true }
  room = @sessions.sum(span => max(span.end - max(span.start, free_at), 0))
  if minutes_left > room { return false }
  if @dead_ends.get(@left) is some(failed_from) and failed_from <= free_at { return false }

  for at in 0..@lengths.size {
    if @left[at] == 0 { continue }
    length = @lengths[at]

    // Later, it would have even less room.
    start = first_fit(@sessions, free_at, length) else break
    @left[at] -= 1
    @placed.push(length)
    if @place_rest(start + length, minutes_left - length) { return true }
    _ = @placed.pop()
    @left[at] += 1
  }

  if @dead_ends_allowed == 0 { fail FitError.gave_up(:breaks) }
  @dead_ends_allowed -= 1
  @dead_ends[@left] = free_at
  false
}
