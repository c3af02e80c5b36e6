// A clinic that lists the slots that it books today.
import server/scenarios { CommandResult }
import ../file_fixtures { short_day, with_current, with_current_json }
import ../main { run_on_one_day }

test "a current template that's kept is printed in order of time" with scenarios {
  clinic = `
    {"opens": "09:00", "closes": "11:30", "breaks": [{"from": "10:00", "to": "10:15"}],
     "visit_types": [
      {"name": "New patient", "count": 2, "slot_minutes": 30, "mean_minutes": 35,
       "spread_minutes": 0},
      {"name": "Follow-up", "count": 3, "slot_minutes": 15, "mean_minutes": 20,
       "spread_minutes": 0}],
     "current_template": [
      {"start": "10:15", "type": "Follow-up"}, {"start": "09:00", "type": "Follow-up"},
      {"start": "11:00", "type": "New patient"}, {"start": "09:30", "type": "New patient"},
      {"start": "10:30", "type": "Follow-up"}]}
    `

  expect run_on_one_day(clinic, tries: 0) == CommandResult {
    stdout: """
      Keep the old template. The new one scored no better on 1 test day that the search never saw.

      09:00-09:15  Follow-up
      09:30-10:00  New patient
      10:00-10:15  (break)
      10:15-10:30  Follow-up
      10:30-10:45  Follow-up
      11:00-11:30  New patient

      Minutes per day  Old (current)   New
      Waiting                    5.0   5.0
      Idle                      15.0  15.0
      Overtime                  10.0  10.0
      Score                     40.0  40.0

      Score = 1 x waiting + 1 x idle + 2 x overtime. Lower is better.

      """,
  }
}

test "a current template is scored at just its own times" with scenarios {
  clinic = `
    {"opens": "09:00", "closes": "10:00",
     "visit_types": [
      {"name": "Follow-up", "count": 3, "slot_minutes": 15, "mean_minutes": 20,
       "spread_minutes": 0}],
     "current_template": [
      {"start": "09:10", "type": "Follow-up"}, {"start": "09:25", "type": "Follow-up"},
      {"start": "09:40", "type": "Follow-up"}]}
    `

  expect run_on_one_day(clinic, tries: 2000) == CommandResult {
    stdout: """
      Use the new template. It scored better on 1 test day that the search never saw.

      09:00-09:15  Follow-up
      09:20-09:35  Follow-up
      09:40-09:55  Follow-up

      Minutes per day  Old (current)  New
      Waiting                   15.0  0.0
      Idle                      10.0  0.0
      Overtime                  10.0  0.0
      Score                     45.0  0.0

      Score = 1 x waiting + 1 x idle + 2 x overtime. Lower is better.

      """,
  }
}

test "a current template that can't be beaten is kept" with scenarios {
  clinic = with_current(short_day, [
    ("09:00", "Follow-up"),
    ("09:20", "New patient"),
    ("10:00", "Follow-up"),
  ])

  expect run_on_one_day(clinic, tries: 500) == CommandResult {
    stdout: """
      Keep the old template. The new one scored no better on 1 test day that the search never saw.

      09:00-09:15  Follow-up
      09:20-09:50  New patient
      10:00-10:15  Follow-up

      Minutes per day  Old (current)  New
      Waiting                    0.0  0.0
      Idle                       0.0  0.0
      Overtime                   0.0  0.0
      Score                      0.0  0.0

      Score = 1 x waiting + 1 x idle + 2 x overtime. Lower is better.

      """,
  }
}

test "with a null for the current template, the old one is made up" with scenarios {
  expect run_on_one_day(with_current_json(short_day, "null"), tries: 0) == CommandResult {
    stdout: """
      Keep the old template. The new one scored no better on 1 test day that the search never saw.

      09:00-09:30  New patient
      09:40-09:55  Follow-up
      10:05-10:20  Follow-up

      Minutes per day  Old (10-minute gaps)  New
      Waiting                           0.0  0.0
      Idle                              5.0  5.0
      Overtime                          0.0  0.0
      Score                             5.0  5.0

      Score = 1 x waiting + 1 x idle + 2 x overtime. Lower is better.

      """,
  }
}

test "a mistake in the current template exits with 1" with scenarios {
  (start, name, problem) = each(
    ("09:45", "follow-up", `no visit type is named "follow-up"`),
    (
      "09:52",
      "Follow-up",
      `the slot for "Follow-up" at 09:52 doesn't fit step_minutes, which is 5`,
    ),
  )

  clinic =
    with_current(short_day, [("09:00", "New patient"), ("09:30", "Follow-up"), (start, name)])
  expect run_on_one_day(clinic, tries: 0)
    == CommandResult { exit_code: 1, stderr: "spacing: current_template: {problem}\n" }
}

test "the earliest slot's mistake is reported, before a wrong count" with scenarios {
  clinic = `
    {"opens": "09:00", "closes": "10:00",
     "visit_types": [
      {"name": "Follow-up", "count": 2, "slot_minutes": 15, "mean_minutes": 15,
       "spread_minutes": 0}],
     "current_template": [
      {"start": "09:50", "type": "Follow-up"}, {"start": "09:10", "type": "Follow-up"},
      {"start": "09:00", "type": "Follow-up"}]}
    `

  problem = `the slot for "Follow-up" at 09:00 overlaps the one for "Follow-up" at 09:10`
  expect run_on_one_day(clinic, tries: 0)
    == CommandResult { exit_code: 1, stderr: "spacing: current_template: {problem}\n" }
}
