// These tests run the real main on a simulated machine. Those here are of its options and exit
// codes, and command/ has the rest, by topic.
import server/scenarios { CommandResult, run_command }
import ./file_fixtures { example }
import ./old_module { Days, Spacing }

// Runs a test's commands on a machine that has this text in clinic.json.
fn with_clinic(clinic: Str, scene: fn()) {
  scenarios.run(main, autostart: false, files: [("clinic.json", clinic)], scene)
}

pub fn run_on(clinic: Str, options: Str = "") -> CommandResult {
  var outcome: CommandResult? = none
  with_clinic(clinic, () => { outcome = run_command("clinic.json {options}") })
  outcome else panic("the command was run")
}

// Searches on one day and tests on one, which is enough when no visit's length varies.
pub fn run_on_one_day(clinic: Str, tries: Int) -> CommandResult {
  run_on(clinic, "--search-days 1 --test-days 1 --tries {tries}")
}

// Each of these visits takes exactly 30 minutes.
pub const overrunning: Str = `
  {"opens": "9:00", "closes": "11:00", "visit_types": [
    {"name": "Review", "count": 3, "slot_minutes": 20, "mean_minutes": 30, "spread_minutes": 0}]}
  `

test "a seed repeats its answer, and another seed has other days" with scenarios {
  with_clinic(example, () => {
    command = "clinic.json --search-days 10 --test-days 10 --tries 50"
    first = run_command(command)
    expect first.exit_code == 0 and run_command(command) == first
    expect run_command("{command} --seed 2").stdout != first.stdout
  })
}

test "the options and their defaults choose the days that are invented" with scenarios {
  (options, seed, search_days, test_days) =
    each(("", 1, 400, 5000), ("--seed 9 --search-days 1234 --test-days 6789", 9, 1234, 6789))
  expect run_on(overrunning, "--tries 0 {options}").exit_code == 0

  expect Days.invent.calls.map(call => (call.args.seed, call.args.first, call.args.count))
    == [(seed, -search_days, search_days), (seed, 0, test_days)]
}

test "a mistake in the clinic's file exits with 1" with scenarios {
  expect run_on(example.replace("16:00", "14:00")) == CommandResult {
    exit_code: 1,
    stderr: "spacing: the slots take 330 minutes, but the day has 270\n",
  }
}

test "a fixed slot across a break exits with 1" with scenarios {
  clinic = `
    {"opens": "09:00", "closes": "12:00", "breaks": [{"from": "10:30", "to": "10:45"}],
     "visit_types": [
      {"name": "Refill", "count": 1, "slot_minutes": 10, "mean_minutes": 8, "spread_minutes": 0},
      {"name": "Intake", "count": 2, "slot_minutes": 30, "mean_minutes": 30, "spread_minutes": 0,
       "fixed_starts": ["10:15"]}]}
    `

  expect run_on_one_day(clinic, tries: 0) == CommandResult {
    exit_code: 1,
    stderr: "spacing: \"Intake\": the fixed slot at 10:15 overlaps the break 10:30-10:45\n",
  }
}

test "more fixed starts than visits exit with 1" with scenarios {
  clinic = `
    {"opens": "09:00", "closes": "12:00", "breaks": [],
     "visit_types": [
      {"name": "Intake", "count": 1, "slot_minutes": 30, "mean_minutes": 30, "spread_minutes": 0},
      {"name": "Refill", "count": 1, "slot_minutes": 10, "mean_minutes": 8, "spread_minutes": 0,
       "fixed_starts": ["09:00", "11:00"]}]}
    `

  expect run_on_one_day(clinic, tries: 0) == CommandResult {
    exit_code: 1,
    stderr: "spacing: \"Refill\": it has more fixed starts than its count of 1\n",
  }
}

test "a missing file or a wrong option exits with 2" with scenarios {
  with_clinic(example, () => {
    expect run_command("x")
      == CommandResult { exit_code: 2, stderr: "spacing: \"x\": no such file or folder\n" }
    expect run_command("").exit_code == 2
    expect run_command("clinic.json --test-days 0").exit_code == 2
    expect run_command("clinic.json --search-days 0").exit_code == 2
    expect run_command("clinic.json --tries -1").exit_code == 2
  })
}

test "a wrong option is refused by its name" with scenarios {
  clinic = `
    {"opens": "09:00", "closes": "10:00",
     "visit_types": [
      {"name": "Follow-up", "count": 2, "slot_minutes": 15, "mean_minutes": 15,
       "spread_minutes": 0}]}
    `

  run = run_on(clinic, "--search-days 1 --test-days 0 --tries 0")
  expect run.exit_code == 2 and run.stdout == "" and run.stderr.contains("test-days")
}

test "a report that can't be written exits with 2" with scenarios {
  Stdout.write_unbuffered.answer_next(:failed(:full))
  run = run_on(overrunning, "--test-days 1 --tries 0")
  expect run.exit_code == 2 and run.stderr.starts_with("spacing: the output is incomplete: ")
}

test "a failure in Python exits with 3" with scenarios {
  Days.best_uniform_gap.answer_next(glue.LibraryError { message: "oops" })
  expect run_on(overrunning)
    == CommandResult { exit_code: 3, stderr: "spacing: the Python module failed: oops\n" }
}

test "a template from Python that breaks a rule exits with 3, and isn't printed" with scenarios {
  Days.best_uniform_gap.answer_next(Spacing { gap: 0, slots: [] })
  expect run_on(overrunning) == CommandResult {
    exit_code: 3,
    stderr: "spacing: the Python module's template breaks a rule\n",
  }
}
