// How visit types' names match, and how they print.
import server/scenarios { CommandResult }
import ../file_fixtures { empty_hour, short_day, with_current, with_visit_types }
import ../main { run_on_one_day }

test "the timetable has the visit types' own names, and not the entries' spelling" with scenarios {
  clinic = with_current(short_day, [
    ("09:00", " New  patient"),
    ("09:30", "Follow-up"),
    ("09:45", "Follow-up "),
  ])

  expect run_on_one_day(clinic, tries: 0) == CommandResult {
    stdout: """
      Keep the old template. The new one scored no better on 1 test day that the search never saw.

      09:00-09:30  New patient
      09:30-09:45  Follow-up
      09:45-10:00  Follow-up

      Minutes per day  Old (current)   New
      Waiting                   25.0  25.0
      Idle                       0.0   0.0
      Overtime                   0.0   0.0
      Score                     25.0  25.0

      Score = 1 x waiting + 1 x idle + 2 x overtime. Lower is better.

      """,
  }
}

test "pasted names match, and print without their marks" with scenarios {
  clinic = `
    {"opens": "09:00", "closes": "10:00",
     "visit_types": [
      {"name": "\u202aRefill\u202c", "count": 2, "slot_minutes": 10, "mean_minutes": 10,
       "spread_minutes": 0},
      {"name": "New\tpatient", "count": 1, "slot_minutes": 30, "mean_minutes": 30,
       "spread_minutes": 0}],
     "current_template": [
      {"start": "09:00", "type": "Refill"}, {"start": "09:10", "type": "\u2068New patient\u2069"},
      {"start": "09:40", "type": "Refill\r\n"}]}
    `

  expect run_on_one_day(clinic, tries: 0) == CommandResult {
    stdout: """
      Keep the old template. The new one scored no better on 1 test day that the search never saw.

      09:00-09:10  Refill
      09:10-09:40  New patient
      09:40-09:50  Refill

      Minutes per day  Old (current)  New
      Waiting                    0.0  0.0
      Idle                       0.0  0.0
      Overtime                   0.0  0.0
      Score                      0.0  0.0

      Score = 1 x waiting + 1 x idle + 2 x overtime. Lower is better.

      """,
  }
}

test "a pasted name that reads as another, as a break or as nothing exits with 1" with scenarios {
  (names, problem): (List<Text>, Str) = each(
    (["Refill", "Refill\u{202c}"], `two visit types are named "Refill"`),
    (["(break)\u{2800}"], `"visit_types[0].name": can't be (break)`),
    (["\u{2800}"], `"visit_types[0].name": can't be blank`),
  )

  expect run_on_one_day(with_visit_types(empty_hour, names, count: 1, minutes: 10), tries: 0)
    == CommandResult { exit_code: 1, stderr: "spacing: {problem}\n" }
}
