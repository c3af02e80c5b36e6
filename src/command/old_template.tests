// The old template that's made up for a clinic with no current one.
import server/scenarios { CommandResult }
import ../main { run_on_one_day }

test "a no-show keeps its slot and its gap, and an unbooked type has neither" with scenarios {
  clinic = `
    {"opens": "09:00", "closes": "10:00", "step_minutes": 2, "weights": {"waiting": 3},
     "visit_types": [
      {"name": "Follow-up", "count": 2, "slot_minutes": 12, "mean_minutes": 16,
       "spread_minutes": 0},
      {"name": "Intake", "count": 0, "slot_minutes": 30, "mean_minutes": 30, "spread_minutes": 0},
      {"name": "Refill", "count": 1, "slot_minutes": 6, "mean_minutes": 6, "spread_minutes": 0,
       "no_show_percent": 100},
      {"name": "Results", "count": 1, "slot_minutes": 8, "mean_minutes": 8, "spread_minutes": 0}]}
    `

  expect run_on_one_day(clinic, tries: 0) == CommandResult {
    stdout: """
      Keep the old template. The new one scored no better on 1 test day that the search never saw.

      09:00-09:12  Follow-up
      09:14-09:26  Follow-up
      09:28-09:34  Refill
      09:36-09:44  Results

      Minutes per day  Old (2-minute gaps)   New
      Waiting                          2.0   2.0
      Idle                             4.0   4.0
      Overtime                         0.0   0.0
      Score                           10.0  10.0

      Score = 3 x waiting + 1 x idle + 2 x overtime. Lower is better.

      """,
  }
}

test "the old template goes around overlapping breaks, and may end at midnight" with scenarios {
  clinic = `
    {"opens": "22:00", "closes": "24:00",
     "breaks": [{"from": "22:45", "to": "23:00"}, {"from": "22:30", "to": "22:50"}],
     "visit_types": [
      {"name": "Urgent", "count": 3, "slot_minutes": 30, "mean_minutes": 35, "spread_minutes": 0}]}
    `

  expect run_on_one_day(clinic, tries: 0) == CommandResult {
    stdout: """
      Keep the old template. The new one scored no better on 1 test day that the search never saw.

      22:00-22:30  Urgent
      22:30-22:50  (break)
      22:45-23:00  (break)
      23:00-23:30  Urgent
      23:30-24:00  Urgent

      Minutes per day  Old (no gaps)   New
      Waiting                    5.0   5.0
      Idle                       0.0   0.0
      Overtime                  15.0  15.0
      Score                     35.0  35.0

      Score = 1 x waiting + 1 x idle + 2 x overtime. Lower is better.

      """,
  }
}

test "the old template is reordered if the file's order doesn't fit" with scenarios {
  clinic = `
    {"opens": "09:00", "closes": "12:00", "breaks": [{"from": "10:00", "to": "10:30"}],
     "visit_types": [
      {"name": "New patient", "count": 2, "slot_minutes": 45, "mean_minutes": 50,
       "spread_minutes": 0},
      {"name": "Follow-up", "count": 3, "slot_minutes": 20, "mean_minutes": 20,
       "spread_minutes": 0}]}
    `

  expect run_on_one_day(clinic, tries: 0) == CommandResult {
    stdout: """
      Keep the old template. The new one scored no better on 1 test day that the search never saw.

      09:00-09:20  Follow-up
      09:20-09:40  Follow-up
      09:40-10:00  Follow-up
      10:00-10:30  (break)
      10:30-11:15  New patient
      11:15-12:00  New patient

      Minutes per day  Old (no gaps)   New
      Waiting                    5.0   5.0
      Idle                       0.0   0.0
      Overtime                  10.0  10.0
      Score                     25.0  25.0

      Score = 1 x waiting + 1 x idle + 2 x overtime. Lower is better.

      """,
  }
}

test "the old template waits for a window" with scenarios {
  clinic = `
    {"opens": "09:00", "closes": "12:00", "breaks": [{"from": "10:30", "to": "10:45"}],
     "visit_types": [
      {"name": "Follow-up", "count": 2, "slot_minutes": 15, "mean_minutes": 20,
       "spread_minutes": 0},
      {"name": "New patient", "count": 2, "slot_minutes": 30, "mean_minutes": 35,
       "spread_minutes": 0,
       "windows": [{"from": "11:00", "to": "12:00"}, {"from": "10:15", "to": "11:00"}]}]}
    `

  expect run_on_one_day(clinic, tries: 0) == CommandResult {
    stdout: """
      Keep the old template. The new one scored no better on 1 test day that the search never saw.

      09:00-09:15  Follow-up
      09:20-09:35  Follow-up
      10:30-10:45  (break)
      10:45-11:15  New patient
      11:20-11:50  New patient

      Minutes per day  Old (5-minute gaps)   New
      Waiting                          0.0   0.0
      Idle                            50.0  50.0
      Overtime                         0.0   0.0
      Score                           50.0  50.0

      Score = 1 x waiting + 1 x idle + 2 x overtime. Lower is better.

      """,
  }
}

test "the old template goes around a fixed slot" with scenarios {
  clinic = `
    {"opens": "09:00", "closes": "11:00", "breaks": [],
     "visit_types": [
      {"name": "Follow-up", "count": 3, "slot_minutes": 15, "mean_minutes": 20,
       "spread_minutes": 0},
      {"name": "New patient", "count": 2, "slot_minutes": 30, "mean_minutes": 30,
       "spread_minutes": 0, "fixed_starts": ["09:35"]}]}
    `

  expect run_on_one_day(clinic, tries: 0) == CommandResult {
    stdout: """
      Keep the old template. The new one scored no better on 1 test day that the search never saw.

      09:00-09:15  Follow-up
      09:20-09:35  Follow-up
      09:35-10:05  New patient
      10:05-10:20  Follow-up
      10:25-10:55  New patient

      Minutes per day  Old (5-minute gaps)   New
      Waiting                         15.0  15.0
      Idle                             0.0   0.0
      Overtime                         0.0   0.0
      Score                           15.0  15.0

      Score = 1 x waiting + 1 x idle + 2 x overtime. Lower is better.

      """,
  }
}

test "the old template's gap has to keep its runs short" with scenarios {
  clinic = `
    {"opens": "09:00", "closes": "11:00", "breaks": [{"from": "09:45", "to": "10:00"}],
     "visit_types": [
      {"name": "Follow-up", "count": 4, "slot_minutes": 15, "mean_minutes": 15,
       "spread_minutes": 0, "most_in_a_row": 2}]}
    `

  expect run_on_one_day(clinic, tries: 0) == CommandResult {
    stdout: """
      Keep the old template. The new one scored no better on 1 test day that the search never saw.

      09:00-09:15  Follow-up
      09:20-09:35  Follow-up
      09:45-10:00  (break)
      10:00-10:15  Follow-up
      10:20-10:35  Follow-up

      Minutes per day  Old (5-minute gaps)   New
      Waiting                          0.0   0.0
      Idle                            20.0  20.0
      Overtime                         0.0   0.0
      Score                           20.0  20.0

      Score = 1 x waiting + 1 x idle + 2 x overtime. Lower is better.

      """,
  }
}

test "a slot is delayed to keep two fixed ones apart" with scenarios {
  clinic = `
    {"opens": "09:00", "closes": "10:00", "breaks": [],
     "visit_types": [
      {"name": "Follow-up", "count": 2, "slot_minutes": 15, "mean_minutes": 20,
       "spread_minutes": 0, "fixed_starts": ["09:45", "09:15"], "most_in_a_row": 1},
      {"name": "Refill", "count": 1, "slot_minutes": 15, "mean_minutes": 10, "spread_minutes": 0}]}
    `

  expect run_on_one_day(clinic, tries: 300) == CommandResult {
    stdout: """
      Keep the old template. The new one scored no better on 1 test day that the search never saw.

      09:15-09:30  Follow-up
      09:30-09:45  Refill
      09:45-10:00  Follow-up

      Minutes per day  Old (no gaps)   New
      Waiting                    5.0   5.0
      Idle                      15.0  15.0
      Overtime                   5.0   5.0
      Score                     30.0  30.0

      Score = 1 x waiting + 1 x idle + 2 x overtime. Lower is better.

      """,
  }
}
