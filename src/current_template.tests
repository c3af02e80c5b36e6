import random
import ./clinic_file { parse }
import ./file_fixtures { morning, usual_entries, with_current }
import ./fixtures { all_templates, draw_tiny_clinic }
import ./template { Template }

test "a slot that can't be booked is refused by its type and time" {
  (at, start, problem) = each(
    (3, "10:17", `"Refill" at 10:17 doesn't fit step_minutes, which is 5`),
    (2, "08:55", `"New patient" at 08:55 is outside the hours 09:00-12:00`),
    (0, "11:35", `"New patient" at 11:35 is outside the hours 09:00-12:00`),
    (0, "24:00", `"New patient" at 24:00 is outside the hours 09:00-12:00`),
    (3, "10:10", `"Refill" at 10:10 overlaps the break 10:00-10:15`),
    (2, "09:25", `"New patient" at 09:25 overlaps the one for "Refill" at 09:50`),
    (3, "09:50", `"Refill" at 09:50 overlaps the one for "Refill" at 09:50`),
    (3, "11:25", `"Refill" at 11:25 is outside its windows`),
    (1, "09:45", `"Refill" at 09:50 is fixed, but isn't listed`),
    (2, "10:30", `"New patient" at 11:30 makes a longer run than its most_in_a_row allows`),
  )

  var entries = usual_entries()
  entries[at].0 = start
  expect parse(with_current(morning, entries)) fails InvalidClinic {
    message: "current_template: the slot for {problem}",
  }
}

test "a current template has to have each type's count" {
  usual = usual_entries()
  (entries, problem) = each(
    (copy usual[1..], `"New patient" has 1 slot, but its count is 2`),
    (usual + [("11:00", "Refill")], `"Refill" has 3 slots, but its count is 2`),
    (usual + [("11:00", "Suivi référé")], `"Suivi référé" has 1 slot, but its count is 0`),
  )

  expect parse(with_current(morning, entries)) fails InvalidClinic {
    message: "current_template: {problem}",
  }
}

test "a current template is refused just when it breaks a rule" (seed: u16) {
  var rng = random.new(seed)
  clinic = draw_tiny_clinic(edit rng)
  templates = all_templates(clinic)
  template = rng.choice(templates) else return
  check_current_template(clinic, template.slots)
  for at in 0..template.slots.size {
    for kind in 0..clinic.visit_types.size {
      for start in 0..=60 {
        var slots = copy template.slots
        slots[at] = Slot { kind, start }
        slots.sort_by(slot => slot.start)
        is_accepted = {
          check_current_template(clinic, slots)
          true
        } catch _ {
          false
        }

        expect is_accepted == (Template.of(clinic, slots) is not none)
      }
    }
  }
}
