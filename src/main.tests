// These tests run the real main on a simulated machine.
import json
import server/scenarios { CommandResult, run_command }
import ./file_fixtures {
  empty_hour, example, with_current, with_current_json, with_visit_json, with_visit_types,
}
import ./old_module { Days, Spacing, Totals }

// Runs a test's commands on a machine that has this text in clinic.json.
fn with_clinic(clinic: Str, scene: fn()) {
  scenarios.run(main, autostart: false, files: [("clinic.json", clinic)], scene)
}

fn run_on(clinic: Str, options: Str = "") -> CommandResult {
  var outcome: CommandResult? = none
  with_clinic(clinic, () => { outcome = run_command("clinic.json {options}") })
  outcome else panic("the command was run")
}

// Searches on one day and tests on one, which is enough when no visit's length varies.
fn run_on_one_day(clinic: Str, tries: Int) -> CommandResult {
  run_on(clinic, "--search-days 1 --test-days 1 --tries {tries}")
}

// Each of these visits takes exactly 30 minutes.
const overrunning: Str = `
  {"opens": "9:00", "closes": "11:00", "visit_types": [
    {"name": "Review", "count": 3, "slot_minutes": 20, "mean_minutes": 30, "spread_minutes": 0}]}
  `

test "the old template is kept if the new one only ties" with scenarios {
  expect run_on(overrunning, "--search-days 3 --test-days 1 --tries 300") == CommandResult {
    stdout: """
      Keep the old template. The new one scored no better on 1 test day that the search never saw.

      09:00-09:20  Review
      09:30-09:50  Review
      10:00-10:20  Review

      Minutes per day  Old (10-minute gaps)  New
      Waiting                           0.0  0.0
      Idle                              0.0  0.0
      Overtime                          0.0  0.0
      Score                             0.0  0.0

      Score = 1 x waiting + 1 x idle + 2 x overtime. Lower is better.

      """,
  }
}

// With no gaps, the old template keeps the second caller and the third for 15 minutes each. Gaps
// of 5 minutes don't fit. With the long visit last, nobody waits, but the day still ends 10 late.
const long_visit_first: Str = `
  {"opens": "9:00", "closes": "10:05", "weights": {"waiting": 3, "idle": 4, "overtime": 5},
   "visit_types": [
    {"name": "Long", "count": 1, "slot_minutes": 20, "mean_minutes": 35, "spread_minutes": 0},
    {"name": "Short", "count": 2, "slot_minutes": 20, "mean_minutes": 20, "spread_minutes": 0}]}
  `

test "the new template is recommended if it scores better" with scenarios {
  expect run_on(long_visit_first, "--search-days 3 --test-days 7 --tries 300") == CommandResult {
    stdout: """
      Use the new template. It scored better on 7 test days that the search never saw.

      09:00-09:20  Short
      09:20-09:40  Short
      09:40-10:00  Long

      Minutes per day  Old (no gaps)   New
      Waiting                   30.0   0.0
      Idle                       0.0   0.0
      Overtime                  10.0  10.0
      Score                    140.0  50.0

      Score = 3 x waiting + 4 x idle + 5 x overtime. Lower is better.

      """,
  }
}

test "the test days decide, and their totals are shown as minutes per day" with scenarios {
  // With no tries, Python plays the start of the search, and then the old and the new template.
  for waiting in [0, 600, 660] {
    Days.play.answer_next(Totals { waiting, idle: waiting * 2, overtime: waiting * 3 })
  }

  output = run_on(overrunning, "--test-days 2 --tries 0").stdout
  expect output.starts_with("Keep the old template.")
  expect output.lines()[7..11].map(line => line.words().list().join(" "))
    == ["Waiting 5.0 5.5", "Idle 10.0 11.0", "Overtime 15.0 16.5", "Score 45.0 49.5"]
}

test "a seed repeats its answer, and another seed has other days" with scenarios {
  with_clinic(example, () => {
    command = "clinic.json --search-days 10 --test-days 10 --tries 50"
    first = run_command(command)
    expect first.exit_code == 0 and run_command(command) == first
    expect run_command("{command} --seed 2").stdout != first.stdout
  })
}

test "the options and their defaults choose the days that are invented" with scenarios {
  (options, seed, search_days, test_days) =
    each(("", 1, 400, 5000), ("--seed 9 --search-days 1234 --test-days 6789", 9, 1234, 6789))
  expect run_on(overrunning, "--tries 0 {options}").exit_code == 0

  expect Days.invent.calls.map(call => (call.args.seed, call.args.first, call.args.count))
    == [(seed, -search_days, search_days), (seed, 0, test_days)]
}

test "slots that can't fit between the breaks exit with 1" with scenarios {
  breaks = `"breaks": [{"from": "9:35", "to": "10:25"}], "visit_types"`
  expect run_on(overrunning.replace(`"visit_types"`, breaks)) == CommandResult {
    exit_code: 1,
    stderr: "spacing: no order of the slots fits between the breaks\n",
  }
}

test "a failure in Python exits with 3" with scenarios {
  Days.best_uniform_gap.answer_next(glue.LibraryError { message: "oops" })
  expect run_on(overrunning)
    == CommandResult { exit_code: 3, stderr: "spacing: the Python module failed: oops\n" }
}

test "a template from Python that breaks a rule exits with 3, and isn't printed" with scenarios {
  Days.best_uniform_gap.answer_next(Spacing { gap: 0, slots: [] })
  expect run_on(overrunning) == CommandResult {
    exit_code: 3,
    stderr: "spacing: the Python module's template breaks a rule\n",
  }
}

test "a report that can't be written exits with 2" with scenarios {
  Stdout.write_unbuffered.answer_next(:failed(:full))
  run = run_on(overrunning, "--test-days 1 --tries 0")
  expect run.exit_code == 2 and run.stderr.starts_with("spacing: the output is incomplete: ")
}

test "a mistake in the clinic's file exits with 1" with scenarios {
  expect run_on(example.replace("16:00", "14:00")) == CommandResult {
    exit_code: 1,
    stderr: "spacing: the slots take 330 minutes, but the day has 270\n",
  }
}

test "a missing file or a wrong option exits with 2" with scenarios {
  with_clinic(example, () => {
    expect run_command("x")
      == CommandResult { exit_code: 2, stderr: "spacing: \"x\": no such file or folder\n" }
    expect run_command("").exit_code == 2
    expect run_command("clinic.json --test-days 0").exit_code == 2
    expect run_command("clinic.json --search-days 0").exit_code == 2
    expect run_command("clinic.json --tries -1").exit_code == 2
  })
}

// These count steps of 10 minutes, in a day that runs from 00:00 to 04:00.
type Tick = Int where 0 <= it <= 21
type Few = Int where 0 <= it <= 3

fn clock_at(ticks: Int) -> Text { "0{ticks / 6}:{ticks % 6}0" }

fn ticks_at(clock: Str) -> Int { Int(clock[1] - '0') * 6 + Int(clock[3] - '0') }

// Each pause is a start and a length, and each visit type is a count and a length. Lengths are one
// step more than they say, and the breaks may overlap.
fn clinic_with(pauses: [(Tick, Few)], visit_types: [(Few, Few)]) -> Text {
  var breaks = List<Text>(), visits = List<Text>()
  for (start, length) in pauses {
    end = min(start + length + 1, 24)
    breaks.push(json.object().put("from", clock_at(start)).put("to", clock_at(end)).finish())
  }

  for kind, (count, length) in visit_types {
    minutes = (length + 1) * 10
    visit = json.object().put("name", "kind{kind}").put("count", count).put("slot_minutes", minutes)
    visits.push(visit.put("mean_minutes", minutes).put("spread_minutes", 10).finish())
  }

  hours = `"opens": "00:00", "closes": "04:00", "step_minutes": 10`
  "\{{hours}, \"breaks\": [{breaks.join(",")}], \"visit_types\": [{visits.join(",")}]}"
}

// Tries every way to book the remaining lengths in the free steps from `from` on.
fn can_book(is_free: [Bool], from: Int, lengths: [Int]) -> Bool {
  if lengths.is_empty() { return true }
  if lengths.sum() > is_free[from..].count(free => free) { return false }
  for at, length in lengths {
    if lengths[..at].has(length) { continue }
    var start = from
    while start + length <= 24 and is_free[start..start + length].has(false) { start += 1 }
    if start + length <= 24
        and can_book(is_free, start + length, lengths[..at] + lengths[at + 1..]) {
      return true
    }
  }

  false
}

test "any day that can be booked is printed with the right visits, and clear of its breaks" (
  pauses: [(Tick, Few); 3],
  visit_types: [(Few, Few); 3],
) with scenarios {
  var is_free = List.filled(24, true), lengths = List<Int>()
  for (start, length) in pauses {
    for tick in start..min(start + length + 1, 24) { is_free[tick] = false }
  }

  for (count, length) in visit_types { lengths.grow_by(count, length + 1) }
  run = run_on(clinic_with(pauses, visit_types), "--search-days 10 --test-days 10 --tries 60")
  if lengths.is_empty() or not can_book(is_free, 0, lengths) {
    expect run.exit_code == 1 and run.stdout == ""
    return
  }

  expect run.exit_code == 0
  var booked = Set<Int>()
  for kind, (count, length) in visit_types {
    lines = run.stdout.lines().filter(line => line.ends_with("  kind{kind}"))
    expect lines.size == count
    for line in lines {
      start = ticks_at(line)
      expect ticks_at(line[6..]) == start + length + 1
      for tick in start..=start + length { expect is_free[tick] and booked.add(tick) }
    }
  }
}

test "the old template waits for a window" with scenarios {
  clinic = `
    {"opens": "09:00", "closes": "12:00", "breaks": [{"from": "10:30", "to": "10:45"}],
     "visit_types": [
      {"name": "Follow-up", "count": 2, "slot_minutes": 15, "mean_minutes": 20,
       "spread_minutes": 0},
      {"name": "New patient", "count": 2, "slot_minutes": 30, "mean_minutes": 35,
       "spread_minutes": 0,
       "windows": [{"from": "11:00", "to": "12:00"}, {"from": "10:15", "to": "11:00"}]}]}
    `

  expect run_on_one_day(clinic, tries: 0) == CommandResult {
    stdout: """
      Keep the old template. The new one scored no better on 1 test day that the search never saw.

      09:00-09:15  Follow-up
      09:20-09:35  Follow-up
      10:30-10:45  (break)
      10:45-11:15  New patient
      11:20-11:50  New patient

      Minutes per day  Old (5-minute gaps)   New
      Waiting                          0.0   0.0
      Idle                            50.0  50.0
      Overtime                         0.0   0.0
      Score                           50.0  50.0

      Score = 1 x waiting + 1 x idle + 2 x overtime. Lower is better.

      """,
  }
}

test "the old template goes around a fixed slot" with scenarios {
  clinic = `
    {"opens": "09:00", "closes": "11:00", "breaks": [],
     "visit_types": [
      {"name": "Follow-up", "count": 3, "slot_minutes": 15, "mean_minutes": 20,
       "spread_minutes": 0},
      {"name": "New patient", "count": 2, "slot_minutes": 30, "mean_minutes": 30,
       "spread_minutes": 0, "fixed_starts": ["09:35"]}]}
    `

  expect run_on_one_day(clinic, tries: 0) == CommandResult {
    stdout: """
      Keep the old template. The new one scored no better on 1 test day that the search never saw.

      09:00-09:15  Follow-up
      09:20-09:35  Follow-up
      09:35-10:05  New patient
      10:05-10:20  Follow-up
      10:25-10:55  New patient

      Minutes per day  Old (5-minute gaps)   New
      Waiting                         15.0  15.0
      Idle                             0.0   0.0
      Overtime                         0.0   0.0
      Score                           15.0  15.0

      Score = 1 x waiting + 1 x idle + 2 x overtime. Lower is better.

      """,
  }
}

test "the old template's gap has to keep its runs short" with scenarios {
  clinic = `
    {"opens": "09:00", "closes": "11:00", "breaks": [{"from": "09:45", "to": "10:00"}],
     "visit_types": [
      {"name": "Follow-up", "count": 4, "slot_minutes": 15, "mean_minutes": 15,
       "spread_minutes": 0, "most_in_a_row": 2}]}
    `

  expect run_on_one_day(clinic, tries: 0) == CommandResult {
    stdout: """
      Keep the old template. The new one scored no better on 1 test day that the search never saw.

      09:00-09:15  Follow-up
      09:20-09:35  Follow-up
      09:45-10:00  (break)
      10:00-10:15  Follow-up
      10:20-10:35  Follow-up

      Minutes per day  Old (5-minute gaps)   New
      Waiting                          0.0   0.0
      Idle                            20.0  20.0
      Overtime                         0.0   0.0
      Score                           20.0  20.0

      Score = 1 x waiting + 1 x idle + 2 x overtime. Lower is better.

      """,
  }
}

test "a slot is delayed to keep two fixed ones apart" with scenarios {
  clinic = `
    {"opens": "09:00", "closes": "10:00", "breaks": [],
     "visit_types": [
      {"name": "Follow-up", "count": 2, "slot_minutes": 15, "mean_minutes": 20,
       "spread_minutes": 0, "fixed_starts": ["09:45", "09:15"], "most_in_a_row": 1},
      {"name": "Refill", "count": 1, "slot_minutes": 15, "mean_minutes": 10, "spread_minutes": 0}]}
    `

  expect run_on_one_day(clinic, tries: 300) == CommandResult {
    stdout: """
      Keep the old template. The new one scored no better on 1 test day that the search never saw.

      09:15-09:30  Follow-up
      09:30-09:45  Refill
      09:45-10:00  Follow-up

      Minutes per day  Old (no gaps)   New
      Waiting                    5.0   5.0
      Idle                      15.0  15.0
      Overtime                   5.0   5.0
      Score                     30.0  30.0

      Score = 1 x waiting + 1 x idle + 2 x overtime. Lower is better.

      """,
  }
}

test "a new template keeps all three kinds of rule" with scenarios {
  clinic = `
    {"opens": "09:00", "closes": "11:00", "breaks": [],
     "visit_types": [
      {"name": "Follow-up", "count": 1, "slot_minutes": 15, "mean_minutes": 15,
       "spread_minutes": 0, "fixed_starts": ["09:40"]},
      {"name": "New patient", "count": 2, "slot_minutes": 30, "mean_minutes": 35,
       "spread_minutes": 0, "most_in_a_row": 1},
      {"name": "Refill", "count": 2, "slot_minutes": 10, "mean_minutes": 5, "spread_minutes": 0,
       "windows": [{"from": "09:30", "to": "09:40"}, {"from": "10:05", "to": "11:00"}]}]}
    `

  expect run_on_one_day(clinic, tries: 3000) == CommandResult {
    stdout: """
      Use the new template. It scored better on 1 test day that the search never saw.

      09:00-09:30  New patient
      09:30-09:40  Refill
      09:40-09:55  Follow-up
      09:55-10:25  New patient
      10:30-10:40  Refill

      Minutes per day  Old (no gaps)  New
      Waiting                    5.0  5.0
      Idle                       5.0  0.0
      Overtime                   0.0  0.0
      Score                     10.0  5.0

      Score = 1 x waiting + 1 x idle + 2 x overtime. Lower is better.

      """,
  }
}

test "rules that no template keeps exit with 1" with scenarios {
  clinic = `
    {"opens": "09:00", "closes": "17:00", "breaks": [],
     "visit_types": [
      {"name": "New patient", "count": 3, "slot_minutes": 30, "mean_minutes": 30,
       "spread_minutes": 0, "most_in_a_row": 2}]}
    `

  expect run_on_one_day(clinic, tries: 0)
    == CommandResult { exit_code: 1, stderr: "spacing: no template keeps the booking rules\n" }
}

test "a fixed slot across a break exits with 1" with scenarios {
  clinic = `
    {"opens": "09:00", "closes": "12:00", "breaks": [{"from": "10:30", "to": "10:45"}],
     "visit_types": [
      {"name": "Refill", "count": 1, "slot_minutes": 10, "mean_minutes": 8, "spread_minutes": 0},
      {"name": "Intake", "count": 2, "slot_minutes": 30, "mean_minutes": 30, "spread_minutes": 0,
       "fixed_starts": ["10:15"]}]}
    `

  expect run_on_one_day(clinic, tries: 0) == CommandResult {
    exit_code: 1,
    stderr: "spacing: \"Intake\": the fixed slot at 10:15 overlaps the break 10:30-10:45\n",
  }
}

test "more fixed starts than visits exit with 1" with scenarios {
  clinic = `
    {"opens": "09:00", "closes": "12:00", "breaks": [],
     "visit_types": [
      {"name": "Intake", "count": 1, "slot_minutes": 30, "mean_minutes": 30, "spread_minutes": 0},
      {"name": "Refill", "count": 1, "slot_minutes": 10, "mean_minutes": 8, "spread_minutes": 0,
       "fixed_starts": ["09:00", "11:00"]}]}
    `

  expect run_on_one_day(clinic, tries: 0) == CommandResult {
    exit_code: 1,
    stderr: "spacing: \"Refill\": it has more fixed starts than its count of 1\n",
  }
}

test "a current template that's kept is printed in order of time" with scenarios {
  clinic = `
    {"opens": "09:00", "closes": "11:30", "breaks": [{"from": "10:00", "to": "10:15"}],
     "visit_types": [
      {"name": "New patient", "count": 2, "slot_minutes": 30, "mean_minutes": 35,
       "spread_minutes": 0},
      {"name": "Follow-up", "count": 3, "slot_minutes": 15, "mean_minutes": 20,
       "spread_minutes": 0}],
     "current_template": [
      {"start": "10:15", "type": "Follow-up"}, {"start": "09:00", "type": "Follow-up"},
      {"start": "11:00", "type": "New patient"}, {"start": "09:30", "type": "New patient"},
      {"start": "10:30", "type": "Follow-up"}]}
    `

  expect run_on_one_day(clinic, tries: 0) == CommandResult {
    stdout: """
      Keep the old template. The new one scored no better on 1 test day that the search never saw.

      09:00-09:15  Follow-up
      09:30-10:00  New patient
      10:00-10:15  (break)
      10:15-10:30  Follow-up
      10:30-10:45  Follow-up
      11:00-11:30  New patient

      Minutes per day  Old (current)   New
      Waiting                    5.0   5.0
      Idle                      15.0  15.0
      Overtime                  10.0  10.0
      Score                     40.0  40.0

      Score = 1 x waiting + 1 x idle + 2 x overtime. Lower is better.

      """,
  }
}

test "a current template is scored at just its own times" with scenarios {
  clinic = `
    {"opens": "09:00", "closes": "10:00",
     "visit_types": [
      {"name": "Follow-up", "count": 3, "slot_minutes": 15, "mean_minutes": 20,
       "spread_minutes": 0}],
     "current_template": [
      {"start": "09:10", "type": "Follow-up"}, {"start": "09:25", "type": "Follow-up"},
      {"start": "09:40", "type": "Follow-up"}]}
    `

  expect run_on_one_day(clinic, tries: 2000) == CommandResult {
    stdout: """
      Use the new template. It scored better on 1 test day that the search never saw.

      09:00-09:15  Follow-up
      09:20-09:35  Follow-up
      09:40-09:55  Follow-up

      Minutes per day  Old (current)  New
      Waiting                   15.0  0.0
      Idle                      10.0  0.0
      Overtime                  10.0  0.0
      Score                     45.0  0.0

      Score = 1 x waiting + 1 x idle + 2 x overtime. Lower is better.

      """,
  }
}

const short_day: Str = `
  {"opens": "09:00", "closes": "10:30",
   "visit_types": [
    {"name": "New patient", "count": 1, "slot_minutes": 30, "mean_minutes": 40,
     "spread_minutes": 0},
    {"name": "Follow-up", "count": 2, "slot_minutes": 15, "mean_minutes": 20,
     "spread_minutes": 0}]}
  `

test "a current template that can't be beaten is kept" with scenarios {
  clinic = with_current(short_day, [
    ("09:00", "Follow-up"),
    ("09:20", "New patient"),
    ("10:00", "Follow-up"),
  ])

  expect run_on_one_day(clinic, tries: 500) == CommandResult {
    stdout: """
      Keep the old template. The new one scored no better on 1 test day that the search never saw.

      09:00-09:15  Follow-up
      09:20-09:50  New patient
      10:00-10:15  Follow-up

      Minutes per day  Old (current)  New
      Waiting                    0.0  0.0
      Idle                       0.0  0.0
      Overtime                   0.0  0.0
      Score                      0.0  0.0

      Score = 1 x waiting + 1 x idle + 2 x overtime. Lower is better.

      """,
  }
}

test "the search improves a current template within the booking rules" with scenarios {
  clinic = `
    {"opens": "09:00", "closes": "11:00",
     "visit_types": [
      {"name": "Follow-up", "count": 1, "slot_minutes": 15, "mean_minutes": 15, "spread_minutes": 0,
       "fixed_starts": ["09:40"]},
      {"name": "New patient", "count": 2, "slot_minutes": 30, "mean_minutes": 35,
       "spread_minutes": 0, "most_in_a_row": 1},
      {"name": "Refill", "count": 2, "slot_minutes": 10, "mean_minutes": 5, "spread_minutes": 0,
       "windows": [{"from": "09:30", "to": "09:40"}, {"from": "10:05", "to": "11:00"}]}],
     "current_template": [
      {"start": "09:05", "type": "New patient"}, {"start": "09:40", "type": "Follow-up"},
      {"start": "10:05", "type": "Refill"}, {"start": "10:15", "type": "New patient"},
      {"start": "10:45", "type": "Refill"}]}
    `

  expect run_on_one_day(clinic, tries: 3000) == CommandResult {
    stdout: """
      Use the new template. It scored better on 1 test day that the search never saw.

      09:00-09:30  New patient
      09:30-09:40  Refill
      09:40-09:55  Follow-up
      09:55-10:25  New patient
      10:30-10:40  Refill

      Minutes per day  Old (current)  New
      Waiting                    5.0  5.0
      Idle                      20.0  0.0
      Overtime                   0.0  0.0
      Score                     25.0  5.0

      Score = 1 x waiting + 1 x idle + 2 x overtime. Lower is better.

      """,
  }
}

test "the timetable has the visit types' own names, and not the entries' spelling" with scenarios {
  clinic = with_current(short_day, [
    ("09:00", " New  patient"),
    ("09:30", "Follow-up"),
    ("09:45", "Follow-up "),
  ])

  expect run_on_one_day(clinic, tries: 0) == CommandResult {
    stdout: """
      Keep the old template. The new one scored no better on 1 test day that the search never saw.

      09:00-09:30  New patient
      09:30-09:45  Follow-up
      09:45-10:00  Follow-up

      Minutes per day  Old (current)   New
      Waiting                   25.0  25.0
      Idle                       0.0   0.0
      Overtime                   0.0   0.0
      Score                     25.0  25.0

      Score = 1 x waiting + 1 x idle + 2 x overtime. Lower is better.

      """,
  }
}

test "with a null for the current template, the old one is made up" with scenarios {
  expect run_on_one_day(with_current_json(short_day, "null"), tries: 0) == CommandResult {
    stdout: """
      Keep the old template. The new one scored no better on 1 test day that the search never saw.

      09:00-09:30  New patient
      09:40-09:55  Follow-up
      10:05-10:20  Follow-up

      Minutes per day  Old (10-minute gaps)  New
      Waiting                           0.0  0.0
      Idle                              5.0  5.0
      Overtime                          0.0  0.0
      Score                             5.0  5.0

      Score = 1 x waiting + 1 x idle + 2 x overtime. Lower is better.

      """,
  }
}

test "a mistake in the current template exits with 1" with scenarios {
  (start, name, problem) = each(
    ("09:45", "follow-up", `no visit type is named "follow-up"`),
    (
      "09:52",
      "Follow-up",
      `the slot for "Follow-up" at 09:52 doesn't fit step_minutes, which is 5`,
    ),
  )

  clinic =
    with_current(short_day, [("09:00", "New patient"), ("09:30", "Follow-up"), (start, name)])
  expect run_on_one_day(clinic, tries: 0)
    == CommandResult { exit_code: 1, stderr: "spacing: current_template: {problem}\n" }
}

test "a current template that starts after a break is moved to opening time" with scenarios {
  clinic = `
    {"opens": "09:00", "closes": "14:00",
     "breaks": [{"from": "10:00", "to": "10:15"}, {"from": "11:30", "to": "12:00"}],
     "visit_types": [
      {"name": "A", "count": 2, "slot_minutes": 30, "mean_minutes": 35, "spread_minutes": 0},
      {"name": "B", "count": 2, "slot_minutes": 20, "mean_minutes": 26, "spread_minutes": 0}],
     "current_template": [
      {"start": "10:15", "type": "A"}, {"start": "10:50", "type": "A"},
      {"start": "12:00", "type": "B"}, {"start": "12:25", "type": "B"}]}
    `

  expect run_on_one_day(clinic, tries: 5000) == CommandResult {
    stdout: """
      Use the new template. It scored better on 1 test day that the search never saw.

      09:00-09:30  A
      09:35-09:55  B
      10:00-10:15  (break)
      10:15-10:45  A
      10:50-11:10  B
      11:30-12:00  (break)

      Minutes per day  Old (current)  New
      Waiting                    1.0  0.0
      Idle                      65.0  0.0
      Overtime                   0.0  1.0
      Score                     66.0  2.0

      Score = 1 x waiting + 1 x idle + 2 x overtime. Lower is better.

      """,
  }
}

test "with no booking rules, a better day beyond the breaks is found" with scenarios {
  clinic = `
    {"opens": "08:00", "closes": "14:00", "weights": {"idle": 0},
     "breaks": [{"from": "08:45", "to": "09:15"}, {"from": "10:45", "to": "11:00"}],
     "visit_types": [
      {"name": "A", "count": 2, "slot_minutes": 45, "mean_minutes": 54, "spread_minutes": 7}]}
    `

  expect run_on(clinic, "--search-days 20 --test-days 200 --tries 5000") == CommandResult {
    stdout: """
      Use the new template. It scored better on 200 test days that the search never saw.

      08:45-09:15  (break)
      09:15-10:00  A
      10:45-11:00  (break)
      12:35-13:20  A

      Minutes per day  Old (no gaps)    New
      Waiting                    0.0    0.0
      Idle                       0.4  176.4
      Overtime                   9.0    0.0
      Score                     18.0    0.0

      Score = 1 x waiting + 0 x idle + 2 x overtime. Lower is better.

      """,
  }
}

test "a gain of less than 1 point a day keeps the old template" with scenarios {
  clinic = `
    {"opens": "09:00", "closes": "10:00",
     "visit_types": [
      {"name": "Follow-up", "count": 2, "slot_minutes": 15, "mean_minutes": 17.9,
       "spread_minutes": 0}],
     "current_template": [
      {"start": "09:00", "type": "Follow-up"}, {"start": "09:15", "type": "Follow-up"}]}
    `

  expect run_on(clinic, "--search-days 1 --test-days 3 --tries 2000") == CommandResult {
    stdout: """
      Keep the old template. The new one gained less than 1 point a day on 3 test days that the search never saw.

      09:00-09:15  Follow-up
      09:15-09:30  Follow-up

      Minutes per day  Old (current)  New
      Waiting                    2.9  0.0
      Idle                       0.0  2.1
      Overtime                   0.0  0.0
      Score                      2.9  2.1

      Score = 1 x waiting + 1 x idle + 2 x overtime. Lower is better.

      """,
  }
}

test "a gain of exactly 1 point a day is enough" with scenarios {
  clinic = `
    {"opens": "09:00", "closes": "10:00",
     "visit_types": [
      {"name": "Follow-up", "count": 2, "slot_minutes": 15, "mean_minutes": 18,
       "spread_minutes": 0}],
     "current_template": [
      {"start": "09:00", "type": "Follow-up"}, {"start": "09:15", "type": "Follow-up"}]}
    `

  expect run_on(clinic, "--search-days 1 --test-days 3 --tries 2000") == CommandResult {
    stdout: """
      Use the new template. It scored better on 3 test days that the search never saw.

      09:00-09:15  Follow-up
      09:20-09:35  Follow-up

      Minutes per day  Old (current)  New
      Waiting                    3.0  0.0
      Idle                       0.0  2.0
      Overtime                   0.0  0.0
      Score                      3.0  2.0

      Score = 1 x waiting + 1 x idle + 2 x overtime. Lower is better.

      """,
  }
}

test "the gain is weighted, averaged over the test days and not rounded" with scenarios {
  // Waiting has a weight of 3, so 20 seconds of it are a point.
  days = each(2, 5000)
  (seconds_saved, advice) = each(
    (20 * days, "Use the new template. It scored better"),
    (20 * days - 1, "Keep the old template. The new one gained less than 1 point a day"),
    (1, "Keep the old template. The new one gained less than 1 point a day"),
    (0, "Keep the old template. The new one scored no better"),
    (-1, "Keep the old template. The new one scored no better"),
  )

  // With no tries, Python plays the start of the search, and then the old and the new template.
  for waiting in [0, 200_000, 200_000 - seconds_saved] {
    Days.play.answer_next(Totals { waiting, idle: 0, overtime: 0 })
  }

  expect run_on(long_visit_first, "--search-days 7 --test-days {days} --tries 0").stdout.lines()[0]
    == "{advice} on {days.with_commas()} test days that the search never saw."
}

test "pasted names match, and print without their marks" with scenarios {
  clinic = `
    {"opens": "09:00", "closes": "10:00",
     "visit_types": [
      {"name": "\u202aRefill\u202c", "count": 2, "slot_minutes": 10, "mean_minutes": 10,
       "spread_minutes": 0},
      {"name": "New\tpatient", "count": 1, "slot_minutes": 30, "mean_minutes": 30,
       "spread_minutes": 0}],
     "current_template": [
      {"start": "09:00", "type": "Refill"}, {"start": "09:10", "type": "\u2068New patient\u2069"},
      {"start": "09:40", "type": "Refill\r\n"}]}
    `

  expect run_on_one_day(clinic, tries: 0) == CommandResult {
    stdout: """
      Keep the old template. The new one scored no better on 1 test day that the search never saw.

      09:00-09:10  Refill
      09:10-09:40  New patient
      09:40-09:50  Refill

      Minutes per day  Old (current)  New
      Waiting                    0.0  0.0
      Idle                       0.0  0.0
      Overtime                   0.0  0.0
      Score                      0.0  0.0

      Score = 1 x waiting + 1 x idle + 2 x overtime. Lower is better.

      """,
  }
}

test "a pasted name that reads as another, as a break or as nothing exits with 1" with scenarios {
  (names, problem): (List<Text>, Str) = each(
    (["Refill", "Refill\u{202c}"], `two visit types are named "Refill"`),
    (["(break)\u{2800}"], `"visit_types[0].name": can't be (break)`),
    (["\u{2800}"], `"visit_types[0].name": can't be blank`),
  )

  expect run_on_one_day(with_visit_types(empty_hour, names, count: 1, minutes: 10), tries: 0)
    == CommandResult { exit_code: 1, stderr: "spacing: {problem}\n" }
}

// Only the refill fits between the two fixed slots, and the other 14 types have too many orders.
fn hard_day() -> Text {
  day = `
    {"opens": "08:00", "closes": "18:00", "current_template": null,
     "breaks": [{"from": "09:10", "to": "09:20"}, {"from": "12:00", "to": "12:30"}],
     "visit_types": [
      {"name": "Refill", "count": 1, "slot_minutes": 10, "mean_minutes": 10, "spread_minutes": 0}]}
    `

  therapy = `
    {"name": "Therapy", "count": 2, "slot_minutes": 30, "mean_minutes": 30, "spread_minutes": 0,
     "fixed_starts": ["16:50", "17:30"], "most_in_a_row": 1}
    `

  others = List.filled_by(14, at => "T{at + 1}")
  with_visit_json(with_visit_types(day, others, count: 2, minutes: 15), therapy)
}

test "giving up asks for a current template, and one that fits is accepted" with scenarios {
  set_time_limit(120s)
  problem = "gave up fitting the slots to the booking rules"
  expect run_on_one_day(hard_day(), tries: 0) == CommandResult {
    exit_code: 1,
    stderr: "spacing: {problem}: give a day that fits as current_template\n",
  }

  var slots: List<(Text, Text)> = [("16:50", "Therapy"), ("17:20", "Refill"), ("17:30", "Therapy")]
  for at in 0..28 {
    start = 480 + 15 * at + if at < 4 { 0 } else if at < 14 { 20 } else { 60 }
    slots.push((clinic.clock(start), "T{at / 2 + 1}"))
  }

  expect run_on_one_day(with_current(hard_day(), slots), tries: 0).exit_code == 0
}
