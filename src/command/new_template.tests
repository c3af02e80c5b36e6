// What the search finds.
import server/scenarios { CommandResult }
import ../main { run_on, run_on_one_day }

test "with no booking rules, a better day beyond the breaks is found" with scenarios {
  clinic = `
    {"opens": "08:00", "closes": "14:00", "weights": {"idle": 0},
     "breaks": [{"from": "08:45", "to": "09:15"}, {"from": "10:45", "to": "11:00"}],
     "visit_types": [
      {"name": "A", "count": 2, "slot_minutes": 45, "mean_minutes": 54, "spread_minutes": 7}]}
    `

  expect run_on(clinic, "--search-days 20 --test-days 200 --tries 5000") == CommandResult {
    stdout: """
      Use the new template. It scored better on 200 test days that the search never saw.

      08:45-09:15  (break)
      09:15-10:00  A
      10:45-11:00  (break)
      12:35-13:20  A

      Minutes per day  Old (no gaps)    New
      Waiting                    0.0    0.0
      Idle                       0.4  176.4
      Overtime                   9.0    0.0
      Score                     18.0    0.0

      Score = 1 x waiting + 0 x idle + 2 x overtime. Lower is better.

      """,
  }
}

test "a current template that starts after a break is moved to opening time" with scenarios {
  clinic = `
    {"opens": "09:00", "closes": "14:00",
     "breaks": [{"from": "10:00", "to": "10:15"}, {"from": "11:30", "to": "12:00"}],
     "visit_types": [
      {"name": "A", "count": 2, "slot_minutes": 30, "mean_minutes": 35, "spread_minutes": 0},
      {"name": "B", "count": 2, "slot_minutes": 20, "mean_minutes": 26, "spread_minutes": 0}],
     "current_template": [
      {"start": "10:15", "type": "A"}, {"start": "10:50", "type": "A"},
      {"start": "12:00", "type": "B"}, {"start": "12:25", "type": "B"}]}
    `

  expect run_on_one_day(clinic, tries: 5000) == CommandResult {
    stdout: """
      Use the new template. It scored better on 1 test day that the search never saw.

      09:00-09:30  A
      09:35-09:55  B
      10:00-10:15  (break)
      10:15-10:45  A
      10:50-11:10  B
      11:30-12:00  (break)

      Minutes per day  Old (current)  New
      Waiting                    1.0  0.0
      Idle                      65.0  0.0
      Overtime                   0.0  1.0
      Score                     66.0  2.0

      Score = 1 x waiting + 1 x idle + 2 x overtime. Lower is better.

      """,
  }
}

test "a new template keeps all three kinds of rule" with scenarios {
  clinic = `
    {"opens": "09:00", "closes": "11:00", "breaks": [],
     "visit_types": [
      {"name": "Follow-up", "count": 1, "slot_minutes": 15, "mean_minutes": 15,
       "spread_minutes": 0, "fixed_starts": ["09:40"]},
      {"name": "New patient", "count": 2, "slot_minutes": 30, "mean_minutes": 35,
       "spread_minutes": 0, "most_in_a_row": 1},
      {"name": "Refill", "count": 2, "slot_minutes": 10, "mean_minutes": 5, "spread_minutes": 0,
       "windows": [{"from": "09:30", "to": "09:40"}, {"from": "10:05", "to": "11:00"}]}]}
    `

  expect run_on_one_day(clinic, tries: 3000) == CommandResult {
    stdout: """
      Use the new template. It scored better on 1 test day that the search never saw.

      09:00-09:30  New patient
      09:30-09:40  Refill
      09:40-09:55  Follow-up
      09:55-10:25  New patient
      10:30-10:40  Refill

      Minutes per day  Old (no gaps)  New
      Waiting                    5.0  5.0
      Idle                       5.0  0.0
      Overtime                   0.0  0.0
      Score                     10.0  5.0

      Score = 1 x waiting + 1 x idle + 2 x overtime. Lower is better.

      """,
  }
}

test "the search improves a current template within the booking rules" with scenarios {
  clinic = `
    {"opens": "09:00", "closes": "11:00",
     "visit_types": [
      {"name": "Follow-up", "count": 1, "slot_minutes": 15, "mean_minutes": 15, "spread_minutes": 0,
       "fixed_starts": ["09:40"]},
      {"name": "New patient", "count": 2, "slot_minutes": 30, "mean_minutes": 35,
       "spread_minutes": 0, "most_in_a_row": 1},
      {"name": "Refill", "count": 2, "slot_minutes": 10, "mean_minutes": 5, "spread_minutes": 0,
       "windows": [{"from": "09:30", "to": "09:40"}, {"from": "10:05", "to": "11:00"}]}],
     "current_template": [
      {"start": "09:05", "type": "New patient"}, {"start": "09:40", "type": "Follow-up"},
      {"start": "10:05", "type": "Refill"}, {"start": "10:15", "type": "New patient"},
      {"start": "10:45", "type": "Refill"}]}
    `

  expect run_on_one_day(clinic, tries: 3000) == CommandResult {
    stdout: """
      Use the new template. It scored better on 1 test day that the search never saw.

      09:00-09:30  New patient
      09:30-09:40  Refill
      09:40-09:55  Follow-up
      09:55-10:25  New patient
      10:30-10:40  Refill

      Minutes per day  Old (current)  New
      Waiting                    5.0  5.0
      Idle                      20.0  0.0
      Overtime                   0.0  0.0
      Score                     25.0  5.0

      Score = 1 x waiting + 1 x idle + 2 x overtime. Lower is better.

      """,
  }
}

// The search hasn't settled after so few tries, so a change to its random draws shows here.
test "a short search always gives the same answer for its seed" with scenarios {
  clinic = `
    {"opens": "09:00", "closes": "12:00", "breaks": [{"from": "10:15", "to": "10:30"}],
     "visit_types": [
      {"name": "New patient", "count": 2, "slot_minutes": 30, "mean_minutes": 32,
       "spread_minutes": 12, "no_show_percent": 10},
      {"name": "Follow-up", "count": 4, "slot_minutes": 15, "mean_minutes": 17,
       "spread_minutes": 6, "no_show_percent": 20},
      {"name": "Refill", "count": 2, "slot_minutes": 10, "mean_minutes": 8, "spread_minutes": 2}]}
    `

  expect run_on(clinic, "--search-days 20 --test-days 200 --tries 150 --seed 7") == CommandResult {
    stdout: """
      Use the new template. It scored better on 200 test days that the search never saw.

      09:00-09:10  Refill
      09:10-09:25  Follow-up
      09:25-09:40  Follow-up
      09:40-09:55  Follow-up
      10:00-10:15  Follow-up
      10:15-10:30  (break)
      10:30-10:40  Refill
      10:40-11:10  New patient
      11:10-11:40  New patient

      Minutes per day  Old (no gaps)   New
      Waiting                   33.0  13.0
      Idle                      26.0  28.2
      Overtime                   6.2   6.2
      Score                     71.3  53.6

      Score = 1 x waiting + 1 x idle + 2 x overtime. Lower is better.

      """,
  }
}
