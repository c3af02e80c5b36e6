import ./file_fixtures {
  empty_hour, example, morning, refusal, refusal_of_file, usual_entries, window, with_current,
  with_current_json, with_visit_types,
}
import ./fixtures { slots_at }

test "the example is read, with its defaults" {
  clinic = parse(example)
  expect clinic.hours == Span { start: 510, end: 960 }
  expect clinic.breaks == [Span { start: 630, end: 645 }, Span { start: 750, end: 795 }]
  expect clinic.step == 5 and clinic.weights == Weights { waiting: 1, idle: 1, overtime: 2 }
  expect clinic.visit_types.map(visit => visit.count) == [4, 10, 6]
  expect clinic.visit_types.map(visit => visit.no_show_percent) == [10.0, 8.0, 0.0]
}

test "every time of day reads back" (minute: Minute) {
  expect ClockTime.read(clock(minute)) == ClockTime { minute }
}

test "a time needs hours and minutes" {
  expect ClockTime.read("8:30") == ClockTime { minute: 510 }
  expect ClockTime.read(each("", "8", ":30", "8:3", "8:60", "24:01", "-1:00", "8:30:00")) is none
}

test "of several mistakes, the one that's checked first is reported" {
  // Each is a part of the example, its replacement and some words of the refusal.
  mistakes: List<(Str, Str, Str)> = [
    (": 32", ": 0", "must be 1 to 1440"),
    ("13:15", "01:15", "a break has to end after it starts"),
    (": 16", `: 16, "most_in_a_row": 0`, "most_in_a_row has to be at least 1"),
    ("10:30", "08:00", "is outside the hours"),
    (`"slot_minutes": 10`, `"slot_minutes": 12`, "doesn't fit step_minutes"),
    (`"count": 6`, `"count": 6, "windows": []`, "the list of windows is empty"),
    (`"count": 4`, `"count": 0, "fixed_starts": ["11:00"]`, "more fixed starts than its count"),
    ("Refill", "Follow-up", "two visit types are named"),
    (`"count": 10`, `"count": 99`, "but the day has 390"),
    (`"opens"`, `"current_template": [], "opens"`, "current_template: "),
  ]

  first = each(0..mistakes.size)
  var source: Text = example
  for (part, replacement, _) in mistakes[first..] { source = source.replace(part, replacement) }
  expect refusal_of_file(source).contains(mistakes[first].2)
}

test "a mistake in a visit type is pointed out" {
  expect refusal("Refill", "Follow-up") == `two visit types are named "Follow-up"`
  expect refusal("Refill", " ") == `"visit_types[2].name": can't be blank`
  expect refusal(`"count": 4`, `"count": -4`) == `"visit_types[0].count": must be 0 to 1440`
  expect refusal(": 32", ": 0") == `"visit_types[0].mean_minutes": must be 1 to 1440`
  expect refusal(": 32", `: "NaN"`).starts_with(`"visit_types[0].mean_minutes"`)
  expect refusal("no_show_percent", "no_shows")
    == `"visit_types[0]": line 9: the name at column 104 isn't allowed here`
}

test "a name that would print as another, as a break or as nothing is refused" {
  expect refusal("Refill", "Follow-up ") == `two visit types are named "Follow-up"`
  expect refusal("Refill", "(break)") == `"visit_types[2].name": can't be (break)`
  expect refusal("Refill", `\u200e`) == `"visit_types[2].name": can't be blank`
  expect refusal("Refill", "follow-up") == "accepted"
}

// Parts of a name, and what a reader sees of each in the timetable.
table Piece   | typed: Str | seen: Str {
  letter      | "e"        | "e"
  capital     | "E"        | "E"
  accented    | "\u{e9}"   | "\u{e9}"
  with_accent | "e\u{301}" | "\u{e9}"
  break_word  | "(break)"  | "(break)"
  space       | " "        | " "
  no_break    | "\u{a0}"   | " "
  tab         | "\t"       | " "
  line_end    | "\r\n"     | " "
  braille     | "\u{2800}" | " "
  zero_width  | "\u{200b}" | ""
  direction   | "\u{200e}" | ""
  soft_hyphen | "\u{ad}"   | ""
  override    | "\u{202e}" | ""
  isolate     | "\u{2068}" | ""
  bell        | "\u{7}"    | "\u{fffd}"
}

// Returns each name of one piece or two, as it's typed and as it's seen.
fn short_names() -> List<(Text, Text)> {
  var names = List<(Text, Text)>()
  for first in Piece.all {
    names.push((first.typed, first.seen.trim()))
    for second in Piece.all {
      names.push((first.typed + second.typed, (first.seen + second.seen).trim()))
    }
  }

  names
}

fn is_accepted(names: [Text]) -> Bool {
  refusal_of_file(with_visit_types(empty_hour, names, count: 1, minutes: 5)) == "accepted"
}

test "names are accepted just when a reader can tell them apart, and from a break" {
  names = short_names()
  (one, one_seen) = names[each(0..names.size)]
  for (other, other_seen) in names {
    can_be_told_apart = Set.of([one_seen, other_seen, "(break)", ""]).size == 4
    expect (other, is_accepted([one, other])) == (other, can_be_told_apart)
  }
}

test "booking rules are read" {
  rules = window("9:00", "12:00") + `, "fixed_starts": ["11:00", "09:35"], "most_in_a_row": 2`
  visit = parse(example.replace(`"count": 4`, `"count": 4, ` + rules)).visit_types[0]
  expect visit.windows == [Span { start: 540, end: 720 }]
  expect visit.fixed_starts == [660, 575] and visit.most_in_a_row == 2
}

test "an empty list of fixed starts is no rule, and nor is a null" {
  rules = `"count": 4, "fixed_starts": [], "windows": null, "most_in_a_row": null`
  expect not parse(example.replace(`"count": 4`, rules)).has_booking_rules()
}

test "a current template is read in order of time" {
  expect parse(with_current(morning, usual_entries())).current_template
    == slots_at([(0, 540), (1, 590), (1, 615), (0, 690)])
}

test "a null is no current template, and an empty list is a mistake" {
  expect parse(each(example, morning)).current_template is none
  expect parse(with_current(morning, [])) fails InvalidClinic {
    message: `current_template: "New patient" has 0 slots, but its count is 2`,
  }
}

test "an entry names a type just when a reader would see the same name" {
  visit_types = parse(example).visit_types
  names = short_names()
  (own, own_seen) = names[each(0..names.size)]
  if own_seen == "" or own_seen == "(break)" { return }
  visit = VisitType { ..visit_types[0], name: own }
  for (name, seen) in names {
    entry = SlotEntry { start: ClockTime { minute: 0 }, name }
    slots = slots_of([entry], [visit_types[1], visit]) catch _ { [] }
    expect (name, slots) == (name, if seen == own_seen { slots_at([(1, 0)]) } else { [] })
  }
}

test "an unknown type is refused by the name that was typed" {
  name = each("refill", "Re fill", " Intake ", "(break)", "")
  expect parse(with_current(morning, usual_entries() + [("11:00", name)])) fails InvalidClinic {
    message: "current_template: no visit type is named \"{name}\"",
  }
}

test "an entry needs a time and a type, and nothing else" {
  (list, problem) = each(
    (`[{"start": "9:60", "type": "Refill"}]`, `"current_template[0].start": must be a time`),
    (`[{"start": "9:00"}]`, `"current_template[0].type"`),
    (`[{"type": "Refill"}]`, `"current_template[0].start"`),
    (`[{"start": "9:00", "type": "Refill", "end": "9:10"}]`, `"current_template[0]"`),
    (`[null]`, `"current_template[0]"`),
    (`{}`, `"current_template"`),
  )

  expect refusal_of_file(with_current_json(morning, list)).starts_with(problem)
}
