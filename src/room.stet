// Says how much of a day is left for groups of visit types. Without it, a search would only notice
// that the morning's types no longer fit once it had tried every order of the afternoon.

import ./clinic { Clinic }
import ./time_of_day { Length, Span, are_apart, first_fit, fits_in, minutes_per_day }

// `room[time]` is the most minutes that unfixed slots of these kinds can fill from that time on.
pub data Group { kinds: List<Size>, room: List<Int> }

// Its room is never too small: waiting adds none, and each slot that could start has been counted.
pub spec fn Group.is_generous(self, clinic: Clinic, openings: [List<Span>]) -> Bool {
  openings.size == clinic.visit_types.size
    and are_kinds(@kinds, openings.size)
    and @room.size == minutes_per_day + 1
    and (every later in 0..@room.size {
      every time in 0..=later { 0 <= @room[later] <= @room[time] }
    })
    and every kind in @kinds {
      every time in 0..minutes_per_day {
        length = clinic.visit_types[kind].slot_minutes
        if fits_in(openings[kind], time, length) { length + @room[time + length] <= @room[time] }
      }
    }
}

pub spec fn are_kinds(kinds: [Size], types: Int) -> Bool {
  every later, kind in kinds {
    kind < types and every at in 0..later { kinds[at] < kind }
  }
}

pub fn groups_of(clinic: Clinic, openings: [List<Span>]) -> List<Group> {
  proved require openings.size == clinic.visit_types.size
  proved require every spans in openings { are_apart(spans) }
  claim every group in result { group.is_generous(clinic, openings) }

  can_start = List.filled_by(openings.size, kind => {
    possible_starts(openings[kind], clinic.visit_types[kind].slot_minutes)
  })

  memberships(openings).map(kinds => Group { kinds, room: room_for(clinic, can_start, kinds) })
}

// Returns each kind alone, and the kinds that have to go between any two whole hours.
fn memberships(openings: [List<Span>]) -> List<List<Size>> {
  claim every kinds in result { are_kinds(kinds, openings.size) }

  kinds = List.filled_by(openings.size, kind => Size(kind))
  var groups = kinds.map(kind => List.filled(1, kind))
  for to in 1..=24 {
    for from in 0..to {
      groups.push_unique(kinds.filter(kind => {
        openings[kind].all(span => from * 60 <= span.start and span.end <= to * 60)
      }))
    }
  }

  groups
}

fn possible_starts(openings: [Span], length: Length) -> List<Bool> {
  proved require are_apart(openings)
  claim result.size == minutes_per_day
  claim every time, can_start in result { can_start == fits_in(openings, time, length) }

  List.filled_by(minutes_per_day, time => first_fit(openings, time, length) == time)
}

fn room_for(clinic: Clinic, can_start: [List<Bool>], kinds: [Size]) -> List<Int> {
  claim result.size == minutes_per_day + 1
  claim every later in 0..result.size {
    every time in 0..=later { 0 <= result[later] <= result[time] }
  }

  claim every time in 0..minutes_per_day {
    every kind in kinds { counts_slot(result, clinic, can_start, kind, time) }
  }

  var room = List.filled(minutes_per_day + 1, 0)
  for time in reverse 0..minutes_per_day {
    invariant every later in time..room.size {
      every done in time..=later { 0 <= room[later] <= room[done] }
    }

    var most = room[time + 1]
    for kind in kinds {
      length = clinic.visit_types[kind].slot_minutes
      if can_start[kind][time] { most = max(most, length + room[time + length]) }
    }

    room[time] = most
  }

  room
}

spec fn counts_slot(
  room: [Int],
  clinic: Clinic,
  can_start: [List<Bool>],
  kind: Int,
  time: Int,
) -> Bool {
  if clinic.visit_types.get(kind) is some(visit) and can_start.get(kind)?.get(time) == true {
    time + visit.slot_minutes < room.size
      and visit.slot_minutes + room[time + visit.slot_minutes] <= room[time]
  } else {
    true
  }
}
