// These tests run the real main on a simulated machine.
import server/scenarios { CommandResult, run_command }
import ./old_module { Days }

const example: Str = embed "../examples/clinic.json"

// Runs a test's commands on a machine that has this text in clinic.json.
fn with_clinic(clinic: Str, scene: fn()) {
  scenarios.run(main, autostart: false, files: [("clinic.json", clinic)], scene)
}

// Each of these visits takes exactly 30 minutes.
const overrunning: Str = `
  {"opens": "9:00", "closes": "11:00", "visit_types": [
    {"name": "Review", "count": 3, "slot_minutes": 20, "mean_minutes": 30, "spread_minutes": 0}]}
  `

test "the old module's template is printed" with scenarios {
  with_clinic(overrunning, () => {
    expect run_command("clinic.json")
      == CommandResult { stdout: "09:00-09:20  Review\n09:30-09:50  Review\n10:00-10:20  Review\n" }
  })
}

test "slots that can't fit between the breaks exit with 1" with scenarios {
  breaks = `"breaks": [{"from": "9:35", "to": "10:25"}], "visit_types"`
  with_clinic(overrunning.replace(`"visit_types"`, breaks), () => {
    expect run_command("clinic.json") == CommandResult {
      exit_code: 1,
      stderr: "spacing: no order of the slots fits between the breaks\n",
    }
  })
}

test "a failure in Python exits with 3" with scenarios {
  Days.best_uniform_gap.answer_next(glue.LibraryError { message: "oops" })
  with_clinic(overrunning, () => {
    expect run_command("clinic.json")
      == CommandResult { exit_code: 3, stderr: "spacing: the Python module failed: oops\n" }
  })
}

test "a mistake in the clinic's file exits with 1" with scenarios {
  with_clinic(example.replace("17:00", "14:00"), () => {
    expect run_command("clinic.json") == CommandResult {
      exit_code: 1,
      stderr: "spacing: the slots take 330 minutes, but the day has 270\n",
    }
  })
}

test "a missing file or a wrong option exits with 2" with scenarios {
  with_clinic(example, () => {
    expect run_command("x")
      == CommandResult { exit_code: 2, stderr: "spacing: \"x\": no such file or folder\n" }
    expect run_command("").exit_code == 2
  })
}
