// Says how much of a day is left for groups of visit types. Without it, a search would only notice
// that the morning's types no longer fit once it had tried every order of the afternoon.

import ./clinic { Clinic, Minute, Span, first_fit, minutes_per_day }

// `room[time]` is the most minutes that unfixed slots of these kinds can fill from that time on.
pub type Group { kinds: List<Size>, room: List<Int> }

// Returns a group for each kind, and for the kinds that have to go between any two whole hours.
pub fn groups_of(clinic: Clinic, openings: [List<Span>]) -> List<Group> {
  kinds = List.filled_by(openings.size, kind => Size(kind))
  var groups = kinds.map(kind => List.filled(1, kind))
  for to in 1..=24 {
    for from in 0..to {
      groups.push_unique(kinds.filter(kind => {
        openings[kind].all(span => from * 60 <= span.start and span.end <= to * 60)
      }))
    }
  }

  can_start = kinds.map(kind => {
    length = clinic.visit_types[kind].slot_minutes
    List.filled_by(minutes_per_day, time => first_fit(openings[kind], time, length) == time)
  })

  groups.map(members => Group.of(clinic, can_start, members))
}

fn Group.of(clinic: Clinic, can_start: [List<Bool>], kinds: [Size]) -> Group {
  var room = List.filled(minutes_per_day + 1, 0)
  for time in reverse 0..minutes_per_day {
    var most = room[time + 1]
    for kind in kinds {
      length = clinic.visit_types[kind].slot_minutes
      if can_start[kind][time] { most = max(most, length + room[time + length]) }
    }

    room[time] = most
  }

  Group { kinds, room }
}

// `left` is how many unfixed slots of each kind have to be booked from `free_at` on.
pub fn Group.has_room(self, clinic: Clinic, left: [Int], free_at: Minute) -> Bool {
  @kinds.sum(kind => left[kind] * clinic.visit_types[kind].slot_minutes) <= @room[free_at]
}
