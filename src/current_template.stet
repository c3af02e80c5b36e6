// Refuses a current template that breaks one of the clinic's rules, and says which.

import ./clinic { Clinic, Slot }
import ./clinic_checks { InvalidClinic, can_book, has_lengths_on_step, slot_problem }
import ./template { first_past_run_limit, fixed_slots, keeps_rules }
import ./time_of_day { clock }

pub fn template_mistake(problem: Str) -> InvalidClinic {
  InvalidClinic { message: "current_template: {problem}" }
}

fn slot_mistake(clinic: Clinic, slot: Slot, problem: Str) -> InvalidClinic {
  name = clinic.visit_types[slot.kind].name
  template_mistake("the slot for \"{name}\" at {clock(slot.start)} {problem}")
}

// A template that breaks a rule can't be scored, and one that was mended wouldn't be the clinic's.
pub fn check_current_template(clinic: Clinic, slots: [Slot]) {
  proved require has_lengths_on_step(clinic)
  proved require every slot in slots { slot.kind < clinic.visit_types.size }
  claim succeeds == keeps_rules(clinic, slots)

  // A user only hears of the first mistake: the earliest slot that can't be booked, then a wrong
  // count, a missing fixed slot and a run that's too long.
  for at, slot in slots {
    invariant every done in 0..at { can_book(clinic, slots[done], slots.get(done + 1)) }

    problem = slot_problem(clinic, slot, slots.get(at + 1)) else continue
    fail slot_mistake(clinic, slot, problem)
  }

  for kind, visit in clinic.visit_types {
    listed = slots.count(slot => slot.kind == kind)
    if listed != visit.count {
      how_many = listed.with_noun("slot", "slots")
      fail template_mistake("\"{visit.name}\" has {how_many}, but its count is {visit.count}")
    }
  }

  for slot in fixed_slots(clinic) {
    if not slots.has(slot) {
      fail slot_mistake(clinic, slot, "is fixed, but isn't listed")
    }
  }

  if first_past_run_limit(clinic, slots) is some(slot) {
    fail slot_mistake(clinic, slot, "makes a longer run than its most_in_a_row allows")
  }
}
