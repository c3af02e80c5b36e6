// The old template that's made up for a clinic with no current one.
import server/scenarios { CommandResult }
import ../main { run_on_one_day }

test "the old template waits for a window" with scenarios {
  clinic = `
    {"opens": "09:00", "closes": "12:00", "breaks": [{"from": "10:30", "to": "10:45"}],
     "visit_types": [
      {"name": "Follow-up", "count": 2, "slot_minutes": 15, "mean_minutes": 20,
       "spread_minutes": 0},
      {"name": "New patient", "count": 2, "slot_minutes": 30, "mean_minutes": 35,
       "spread_minutes": 0,
       "windows": [{"from": "11:00", "to": "12:00"}, {"from": "10:15", "to": "11:00"}]}]}
    `

  expect run_on_one_day(clinic, tries: 0) == CommandResult {
    stdout: """
      Keep the old template. The new one scored no better on 1 test day that the search never saw.

      09:00-09:15  Follow-up
      09:20-09:35  Follow-up
      10:30-10:45  (break)
      10:45-11:15  New patient
      11:20-11:50  New patient

      Minutes per day  Old (5-minute gaps)   New
      Waiting                          0.0   0.0
      Idle                            50.0  50.0
      Overtime                         0.0   0.0
      Score                           50.0  50.0

      Score = 1 x waiting + 1 x idle + 2 x overtime. Lower is better.

      """,
  }
}

test "the old template goes around a fixed slot" with scenarios {
  clinic = `
    {"opens": "09:00", "closes": "11:00", "breaks": [],
     "visit_types": [
      {"name": "Follow-up", "count": 3, "slot_minutes": 15, "mean_minutes": 20,
       "spread_minutes": 0},
      {"name": "New patient", "count": 2, "slot_minutes": 30, "mean_minutes": 30,
       "spread_minutes": 0, "fixed_starts": ["09:35"]}]}
    `

  expect run_on_one_day(clinic, tries: 0) == CommandResult {
    stdout: """
      Keep the old template. The new one scored no better on 1 test day that the search never saw.

      09:00-09:15  Follow-up
      09:20-09:35  Follow-up
      09:35-10:05  New patient
      10:05-10:20  Follow-up
      10:25-10:55  New patient

      Minutes per day  Old (5-minute gaps)   New
      Waiting                         15.0  15.0
      Idle                             0.0   0.0
      Overtime                         0.0   0.0
      Score                           15.0  15.0

      Score = 1 x waiting + 1 x idle + 2 x overtime. Lower is better.

      """,
  }
}

test "the old template's gap has to keep its runs short" with scenarios {
  clinic = `
    {"opens": "09:00", "closes": "11:00", "breaks": [{"from": "09:45", "to": "10:00"}],
     "visit_types": [
      {"name": "Follow-up", "count": 4, "slot_minutes": 15, "mean_minutes": 15,
       "spread_minutes": 0, "most_in_a_row": 2}]}
    `

  expect run_on_one_day(clinic, tries: 0) == CommandResult {
    stdout: """
      Keep the old template. The new one scored no better on 1 test day that the search never saw.

      09:00-09:15  Follow-up
      09:20-09:35  Follow-up
      09:45-10:00  (break)
      10:00-10:15  Follow-up
      10:20-10:35  Follow-up

      Minutes per day  Old (5-minute gaps)   New
      Waiting                          0.0   0.0
      Idle                            20.0  20.0
      Overtime                         0.0   0.0
      Score                           20.0  20.0

      Score = 1 x waiting + 1 x idle + 2 x overtime. Lower is better.

      """,
  }
}

test "a slot is delayed to keep two fixed ones apart" with scenarios {
  clinic = `
    {"opens": "09:00", "closes": "10:00", "breaks": [],
     "visit_types": [
      {"name": "Follow-up", "count": 2, "slot_minutes": 15, "mean_minutes": 20,
       "spread_minutes": 0, "fixed_starts": ["09:45", "09:15"], "most_in_a_row": 1},
      {"name": "Refill", "count": 1, "slot_minutes": 15, "mean_minutes": 10, "spread_minutes": 0}]}
    `

  expect run_on_one_day(clinic, tries: 300) == CommandResult {
    stdout: """
      Keep the old template. The new one scored no better on 1 test day that the search never saw.

      09:15-09:30  Follow-up
      09:30-09:45  Refill
      09:45-10:00  Follow-up

      Minutes per day  Old (no gaps)   New
      Waiting                    5.0   5.0
      Idle                      15.0  15.0
      Overtime                   5.0   5.0
      Score                     30.0  30.0

      Score = 1 x waiting + 1 x idle + 2 x overtime. Lower is better.

      """,
  }
}
