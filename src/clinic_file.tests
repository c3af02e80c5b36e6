import random
import ./file_fixtures { empty_hour, with_current, with_current_json, with_visit_types }
import ./fixtures { all_templates, draw_tiny_clinic, slots_at }
import ./template { Template }

const example: Str = embed "../examples/clinic.json"

// Returns what's said of the example once a part of it is replaced.
fn refusal(part: Str, replacement: Str) -> Text {
  expect example.contains(part)
  refusal_of_file(example.replace(part, replacement))
}

fn refusal_of_file(source: Str) -> Text {
  _ = parse(source) catch e { return e.message }
  "accepted"
}

test "the example is read, with its defaults" {
  clinic = parse(example)
  expect clinic.hours == Span { start: 510, end: 960 }
  expect clinic.breaks == [Span { start: 630, end: 645 }, Span { start: 750, end: 795 }]
  expect clinic.step == 5 and clinic.weights == Weights { waiting: 1, idle: 1, overtime: 2 }
  expect clinic.visit_types.map(visit => visit.count) == [4, 10, 6]
  expect clinic.visit_types.map(visit => visit.no_show_percent) == [10.0, 8.0, 0.0]
}

test "every time of day reads back" (minute: Minute) {
  expect ClockTime.read(clock(minute)) == ClockTime { minute }
}

test "a time needs hours and minutes" {
  expect ClockTime.read("8:30") == ClockTime { minute: 510 }
  expect ClockTime.read(each("", "8", ":30", "8:3", "8:60", "24:01", "-1:00", "8:30:00")) is none
}

test "hours and breaks have to make sense" {
  expect refusal("16:00", "08:30") == "the day has to end after it starts, but is 08:30-08:30"
  expect refusal("13:15", "01:15") == "a break has to end after it starts, but is 12:30-01:15"
  expect refusal("10:30", "08:00") == "the break 08:00-10:45 is outside the hours 08:30-16:00"
  expect refusal("13:15", "16:05") == "the break 12:30-16:05 is outside the hours 08:30-16:00"
  expect refusal("16:00", "5pm") == `"closes": must be a time from 00:00 to 24:00`
}

test "times and lengths have to be on the step" {
  expect refusal("08:30", "08:32") == "08:32-16:00 doesn't fit step_minutes, which is 5"
  expect refusal("10:45", "10:44") == "10:30-10:44 doesn't fit step_minutes, which is 5"
  expect refusal(`"slot_minutes": 10`, `"slot_minutes": 12`)
    == "a slot of 12 minutes doesn't fit step_minutes, which is 5"
  expect refusal(`"08:30"`, `"08:32", "step_minutes": 1`) == "accepted"
}

test "the visits have to fit in the day" {
  expect refusal(`"count": 4`, `"count": 6`) == "accepted"
  expect refusal(`"count": 4`, `"count": 7`) == "the slots take 420 minutes, but the day has 390"
  expect parse(`{"opens": "9:00", "closes": "10:00", "visit_types": []}`) fails InvalidClinic {
    message: "there are no visits to book",
  }
}

test "of several mistakes, the one that's checked first is reported" {
  // Each is a part of the example, its replacement and some words of the refusal.
  mistakes: List<(Str, Str, Str)> = [
    (": 32", ": 0", "must be 1 to 1440"),
    ("13:15", "01:15", "a break has to end after it starts"),
    (": 16", `: 16, "most_in_a_row": 0`, "most_in_a_row has to be at least 1"),
    ("10:30", "08:00", "is outside the hours"),
    (`"slot_minutes": 10`, `"slot_minutes": 12`, "doesn't fit step_minutes"),
    (`"count": 6`, `"count": 6, "windows": []`, "the list of windows is empty"),
    (`"count": 4`, `"count": 0, "fixed_starts": ["11:00"]`, "more fixed starts than its count"),
    ("Refill", "Follow-up", "two visit types are named"),
    (`"count": 10`, `"count": 99`, "but the day has 390"),
    (`"opens"`, `"current_template": [], "opens"`, "current_template: "),
  ]

  first = each(0..mistakes.size)
  var source: Text = example
  for (part, replacement, _) in mistakes[first..] { source = source.replace(part, replacement) }
  expect refusal_of_file(source).contains(mistakes[first].2)
}

test "a mistake in a visit type is pointed out" {
  expect refusal("Refill", "Follow-up") == `two visit types are named "Follow-up"`
  expect refusal("Refill", " ") == `"visit_types[2].name": can't be blank`
  expect refusal(`"count": 4`, `"count": -4`) == `"visit_types[0].count": must be 0 to 1440`
  expect refusal(": 32", ": 0") == `"visit_types[0].mean_minutes": must be 1 to 1440`
  expect refusal(": 32", `: "NaN"`).starts_with(`"visit_types[0].mean_minutes"`)
  expect refusal("no_show_percent", "no_shows")
    == `"visit_types[0]": line 9: the name at column 104 isn't allowed here`
}

test "a name that would print as another, as a break or as nothing is refused" {
  expect refusal("Refill", "Follow-up ") == `two visit types are named "Follow-up"`
  expect refusal("Refill", "(break)") == `"visit_types[2].name": can't be (break)`
  expect refusal("Refill", `\u200e`) == `"visit_types[2].name": can't be blank`
  expect refusal("Refill", "follow-up") == "accepted"
}

// Parts of a name, and what a reader sees of each in the timetable.
table Piece   | typed: Str | seen: Str {
  letter      | "e"        | "e"
  capital     | "E"        | "E"
  accented    | "\u{e9}"   | "\u{e9}"
  with_accent | "e\u{301}" | "\u{e9}"
  break_word  | "(break)"  | "(break)"
  space       | " "        | " "
  no_break    | "\u{a0}"   | " "
  tab         | "\t"       | " "
  line_end    | "\r\n"     | " "
  braille     | "\u{2800}" | " "
  zero_width  | "\u{200b}" | ""
  direction   | "\u{200e}" | ""
  soft_hyphen | "\u{ad}"   | ""
  override    | "\u{202e}" | ""
  isolate     | "\u{2068}" | ""
  bell        | "\u{7}"    | "\u{fffd}"
}

// Returns each name of one piece or two, as it's typed and as it's seen.
fn short_names() -> List<(Text, Text)> {
  var names = List<(Text, Text)>()
  for first in Piece.all {
    names.push((first.typed, first.seen.trim()))
    for second in Piece.all {
      names.push((first.typed + second.typed, (first.seen + second.seen).trim()))
    }
  }

  names
}

fn is_accepted(names: [Text]) -> Bool {
  refusal_of_file(with_visit_types(empty_hour, names, count: 1, minutes: 5)) == "accepted"
}

test "names are accepted just when a reader can tell them apart, and from a break" {
  names = short_names()
  (one, one_seen) = names[each(0..names.size)]
  for (other, other_seen) in names {
    can_be_told_apart = Set.of([one_seen, other_seen, "(break)", ""]).size == 4
    expect (other, is_accepted([one, other])) == (other, can_be_told_apart)
  }
}

// Returns what's said of the example once its four 30-minute new patients have these fields.
fn refusal_of(fields: Str) -> Text { refusal(`"count": 4`, `"count": 4, ` + fields) }

fn window(from: Str, to: Str) -> Text { "\"windows\": [\{\"from\": \"{from}\", \"to\": \"{to}\"}]" }

test "booking rules are read" {
  rules = window("9:00", "12:00") + `, "fixed_starts": ["11:00", "09:35"], "most_in_a_row": 2`
  visit = parse(example.replace(`"count": 4`, `"count": 4, ` + rules)).visit_types[0]
  expect visit.windows == [Span { start: 540, end: 720 }]
  expect visit.fixed_starts == [660, 575] and visit.most_in_a_row == 2
}

test "an empty list of fixed starts is no rule, and nor is a null" {
  rules = `"count": 4, "fixed_starts": [], "windows": null, "most_in_a_row": null`
  expect not parse(example.replace(`"count": 4`, rules)).has_booking_rules()
}

test "a window may span breaks, and fixed slots may touch them, each other and the day's ends" {
  fixed = `"fixed_starts": ["15:30", "08:30", "10:00", "09:30"], "most_in_a_row": 1`
  expect refusal_of("{window("08:30", "16:00")}, {fixed}") == "accepted"
  expect refusal_of(`"fixed_starts": ["10:45"]`) == "accepted"
}

test "a mistake in a booking rule is refused by its type's name" {
  (fields, problem): (Text, Text) = each(
    (`"windows": []`, "the list of windows is empty"),
    (window("08:25", "10:00"), "the window 08:25-10:00 is outside the hours 08:30-16:00"),
    (window("09:00", "16:05"), "the window 09:00-16:05 is outside the hours 08:30-16:00"),
    (window("09:01", "10:00"), "the window 09:01-10:00 doesn't fit step_minutes, which is 5"),
    (window("09:00", "10:01"), "the window 09:00-10:01 doesn't fit step_minutes, which is 5"),
    (window("09:00", "09:00"), "a window has to end after it starts, but is 09:00-09:00"),
    (window("10:00", "09:00"), "a window has to end after it starts, but is 10:00-09:00"),
    (`"most_in_a_row": 0`, "most_in_a_row has to be at least 1, but is 0"),
    (`"most_in_a_row": -3`, "most_in_a_row has to be at least 1, but is -3"),
    (
      `"fixed_starts": ["8:30", "9:00", "9:30", "10:00", "11:00"]`,
      "it has more fixed starts than its count of 4",
    ),
  )

  expect refusal_of(fields) == `"New patient": ` + problem
}

test "a fixed slot that can't be booked is refused by its type's name" {
  (starts, problem) = each(
    (`["09:02"]`, "09:02 doesn't fit step_minutes, which is 5"),
    (`["08:25"]`, "08:25 is outside the hours 08:30-16:00"),
    (`["15:35"]`, "15:35 is outside the hours 08:30-16:00"),
    (`["24:00"]`, "24:00 is outside the hours 08:30-16:00"),
    (`["14:35"]`, "14:35 is outside its windows"),
    (`["10:05"]`, "10:05 overlaps the break 10:30-10:45"),
    (`["10:25"]`, "10:25 overlaps the break 10:30-10:45"),
    (`["13:10"]`, "13:10 overlaps the break 12:30-13:15"),
    (`["09:00", "09:00"]`, `09:00 overlaps the one for "New patient" at 09:00`),
    (`["09:25", "14:00", "09:00"]`, `09:00 overlaps the one for "New patient" at 09:25`),
  )

  expect refusal_of("{window("08:30", "15:00")}, \"fixed_starts\": {starts}")
    == `"New patient": the fixed slot at ` + problem
}

test "fixed slots of two types that overlap are refused by both names" {
  clinic = example
    .replace(`"count": 4`, `"count": 4, "fixed_starts": ["09:05"]`)
    .replace(`"count": 6`, `"count": 6, "fixed_starts": ["09:00"]`)
  expect parse(clinic) fails InvalidClinic {
    message: `"Refill": the fixed slot at 09:00 overlaps the one for "New patient" at 09:05`,
  }
}

const morning: Str = `
  {"opens": "09:00", "closes": "12:00", "breaks": [{"from": "10:00", "to": "10:15"}],
   "current_template": null,
   "visit_types": [
    {"name": "New patient", "count": 2, "slot_minutes": 30, "mean_minutes": 30,
     "spread_minutes": 0, "most_in_a_row": 1},
    {"name": "Refill", "count": 2, "slot_minutes": 10, "mean_minutes": 8, "spread_minutes": 0,
     "windows": [{"from": "09:30", "to": "11:30"}], "fixed_starts": ["09:50"]},
    {"name": "Suivi référé", "count": 0, "slot_minutes": 5, "mean_minutes": 5,
     "spread_minutes": 0}]}
  `

fn usual_entries() -> List<(Text, Text)> {
  [("11:30", "New patient"), ("09:50", "Refill"), ("9:00", "New patient"), ("10:15", "Refill")]
}

test "a current template is read in order of time" {
  expect parse(with_current(morning, usual_entries())).current_template
    == slots_at([(0, 540), (1, 590), (1, 615), (0, 690)])
}

test "a null is no current template, and an empty list is a mistake" {
  expect parse(each(example, morning)).current_template is none
  expect parse(with_current(morning, [])) fails InvalidClinic {
    message: `current_template: "New patient" has 0 slots, but its count is 2`,
  }
}

test "an entry names a type just when a reader would see the same name" {
  visit_types = parse(example).visit_types
  names = short_names()
  (own, own_seen) = names[each(0..names.size)]
  if own_seen == "" or own_seen == "(break)" { return }
  visit = VisitType { ..visit_types[0], name: own }
  for (name, seen) in names {
    entry = SlotEntry { start: ClockTime { minute: 0 }, name }
    slots = slots_of([entry], [visit_types[1], visit]) catch _ { [] }
    expect (name, slots) == (name, if seen == own_seen { slots_at([(1, 0)]) } else { [] })
  }
}

test "an unknown type is refused by the name that was typed" {
  name = each("refill", "Re fill", " Intake ", "(break)", "")
  expect parse(with_current(morning, usual_entries() + [("11:00", name)])) fails InvalidClinic {
    message: "current_template: no visit type is named \"{name}\"",
  }
}

test "a slot that can't be booked is refused by its type and time" {
  (at, start, problem) = each(
    (3, "10:17", `"Refill" at 10:17 doesn't fit step_minutes, which is 5`),
    (2, "08:55", `"New patient" at 08:55 is outside the hours 09:00-12:00`),
    (0, "11:35", `"New patient" at 11:35 is outside the hours 09:00-12:00`),
    (0, "24:00", `"New patient" at 24:00 is outside the hours 09:00-12:00`),
    (3, "10:10", `"Refill" at 10:10 overlaps the break 10:00-10:15`),
    (2, "09:25", `"New patient" at 09:25 overlaps the one for "Refill" at 09:50`),
    (3, "09:50", `"Refill" at 09:50 overlaps the one for "Refill" at 09:50`),
    (3, "11:25", `"Refill" at 11:25 is outside its windows`),
    (1, "09:45", `"Refill" at 09:50 is fixed, but isn't listed`),
    (2, "10:30", `"New patient" at 11:30 makes a longer run than its most_in_a_row allows`),
  )

  var entries = usual_entries()
  entries[at].0 = start
  expect parse(with_current(morning, entries)) fails InvalidClinic {
    message: "current_template: the slot for {problem}",
  }
}

test "a current template has to have each type's count" {
  usual = usual_entries()
  (entries, problem) = each(
    (copy usual[1..], `"New patient" has 1 slot, but its count is 2`),
    (usual + [("11:00", "Refill")], `"Refill" has 3 slots, but its count is 2`),
    (usual + [("11:00", "Suivi référé")], `"Suivi référé" has 1 slot, but its count is 0`),
  )

  expect parse(with_current(morning, entries)) fails InvalidClinic {
    message: "current_template: {problem}",
  }
}

test "an entry needs a time and a type, and nothing else" {
  (list, problem) = each(
    (`[{"start": "9:60", "type": "Refill"}]`, `"current_template[0].start": must be a time`),
    (`[{"start": "9:00"}]`, `"current_template[0].type"`),
    (`[{"type": "Refill"}]`, `"current_template[0].start"`),
    (`[{"start": "9:00", "type": "Refill", "end": "9:10"}]`, `"current_template[0]"`),
    (`[null]`, `"current_template[0]"`),
    (`{}`, `"current_template"`),
  )

  expect refusal_of_file(with_current_json(morning, list)).starts_with(problem)
}

test "a current template is refused just when it breaks a rule" (seed: u16) {
  var rng = random.new(seed)
  clinic = draw_tiny_clinic(edit rng)
  templates = all_templates(clinic)
  template = rng.choice(templates) else return
  check_current_template(clinic, template.slots)
  for at in 0..template.slots.size {
    for kind in 0..clinic.visit_types.size {
      for start in 0..=60 {
        var slots = copy template.slots
        slots[at] = Slot { kind, start }
        slots.sort_by(slot => slot.start)
        is_accepted = {
          check_current_template(clinic, slots)
          true
        } catch _ {
          false
        }

        expect is_accepted == (Template.of(clinic, slots) is not none)
      }
    }
  }
}
