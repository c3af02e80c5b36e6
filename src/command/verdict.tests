// Which template the report says to use, and why.
import server/scenarios { CommandResult }
import ../main { overrunning, run_on }
import ../old_module { Days, Totals }

// With no gaps, the old template keeps the second caller and the third for 15 minutes each. Gaps
// of 5 minutes don't fit. With the long visit last, nobody waits, but the day still ends 10 late.
const long_visit_first: Str = `
  {"opens": "9:00", "closes": "10:05", "weights": {"waiting": 3, "idle": 4, "overtime": 5},
   "visit_types": [
    {"name": "Long", "count": 1, "slot_minutes": 20, "mean_minutes": 35, "spread_minutes": 0},
    {"name": "Short", "count": 2, "slot_minutes": 20, "mean_minutes": 20, "spread_minutes": 0}]}
  `

test "the new template is recommended if it scores better" with scenarios {
  expect run_on(long_visit_first, "--search-days 3 --test-days 7 --tries 300") == CommandResult {
    stdout: """
      Use the new template. It scored better on 7 test days that the search never saw.

      09:00-09:20  Short
      09:20-09:40  Short
      09:40-10:00  Long

      Minutes per day  Old (no gaps)   New
      Waiting                   30.0   0.0
      Idle                       0.0   0.0
      Overtime                  10.0  10.0
      Score                    140.0  50.0

      Score = 3 x waiting + 4 x idle + 5 x overtime. Lower is better.

      """,
  }
}

test "a gain of exactly 1 point a day is enough" with scenarios {
  clinic = `
    {"opens": "09:00", "closes": "10:00",
     "visit_types": [
      {"name": "Follow-up", "count": 2, "slot_minutes": 15, "mean_minutes": 18,
       "spread_minutes": 0}],
     "current_template": [
      {"start": "09:00", "type": "Follow-up"}, {"start": "09:15", "type": "Follow-up"}]}
    `

  expect run_on(clinic, "--search-days 1 --test-days 3 --tries 2000") == CommandResult {
    stdout: """
      Use the new template. It scored better on 3 test days that the search never saw.

      09:00-09:15  Follow-up
      09:20-09:35  Follow-up

      Minutes per day  Old (current)  New
      Waiting                    3.0  0.0
      Idle                       0.0  2.0
      Overtime                   0.0  0.0
      Score                      3.0  2.0

      Score = 1 x waiting + 1 x idle + 2 x overtime. Lower is better.

      """,
  }
}

test "a gain of less than 1 point a day keeps the old template" with scenarios {
  clinic = `
    {"opens": "09:00", "closes": "10:00",
     "visit_types": [
      {"name": "Follow-up", "count": 2, "slot_minutes": 15, "mean_minutes": 17.9,
       "spread_minutes": 0}],
     "current_template": [
      {"start": "09:00", "type": "Follow-up"}, {"start": "09:15", "type": "Follow-up"}]}
    `

  expect run_on(clinic, "--search-days 1 --test-days 3 --tries 2000") == CommandResult {
    stdout: """
      Keep the old template. The new one gained less than 1 point a day on 3 test days that the search never saw.

      09:00-09:15  Follow-up
      09:15-09:30  Follow-up

      Minutes per day  Old (current)  New
      Waiting                    2.9  0.0
      Idle                       0.0  2.1
      Overtime                   0.0  0.0
      Score                      2.9  2.1

      Score = 1 x waiting + 1 x idle + 2 x overtime. Lower is better.

      """,
  }
}

test "the old template is kept if the new one only ties" with scenarios {
  expect run_on(overrunning, "--search-days 3 --test-days 1 --tries 300") == CommandResult {
    stdout: """
      Keep the old template. The new one scored no better on 1 test day that the search never saw.

      09:00-09:20  Review
      09:30-09:50  Review
      10:00-10:20  Review

      Minutes per day  Old (10-minute gaps)  New
      Waiting                           0.0  0.0
      Idle                              0.0  0.0
      Overtime                          0.0  0.0
      Score                             0.0  0.0

      Score = 1 x waiting + 1 x idle + 2 x overtime. Lower is better.

      """,
  }
}

test "the gain is weighted, averaged over the test days and not rounded" with scenarios {
  // Waiting has a weight of 3, so 20 seconds of it are a point.
  days = each(2, 5000)
  (seconds_saved, advice) = each(
    (20 * days, "Use the new template. It scored better"),
    (20 * days - 1, "Keep the old template. The new one gained less than 1 point a day"),
    (1, "Keep the old template. The new one gained less than 1 point a day"),
    (0, "Keep the old template. The new one scored no better"),
    (-1, "Keep the old template. The new one scored no better"),
  )

  // With no tries, Python plays the start of the search, and then the old and the new template.
  for waiting in [0, 200_000, 200_000 - seconds_saved] {
    Days.play.answer_next(Totals { waiting, idle: 0, overtime: 0 })
  }

  expect run_on(long_visit_first, "--search-days 7 --test-days {days} --tries 0").stdout.lines()[0]
    == "{advice} on {days.with_commas()} test days that the search never saw."
}

test "the test days decide, and their totals are shown as minutes per day" with scenarios {
  // With no tries, Python plays the start of the search, and then the old and the new template.
  for waiting in [0, 600, 660] {
    Days.play.answer_next(Totals { waiting, idle: waiting * 2, overtime: waiting * 3 })
  }

  output = run_on(overrunning, "--test-days 2 --tries 0").stdout
  expect output.starts_with("Keep the old template.")
  expect output.lines()[7..11].map(line => line.words().list().join(" "))
    == ["Waiting 5.0 5.5", "Idle 10.0 11.0", "Overtime 15.0 16.5", "Score 45.0 49.5"]
}
