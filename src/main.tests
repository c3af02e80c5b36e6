// These tests run the real main on a simulated machine.
import server/scenarios { CommandResult, run_command }

const example: Str = embed "../examples/clinic.json"

// Runs a test's commands on a machine that has this text in clinic.json.
fn with_clinic(clinic: Str, scene: fn()) {
  scenarios.run(main, autostart: false, files: [("clinic.json", clinic)], scene)
}

test "a clinic's file is read" with scenarios {
  with_clinic(example, () => {
    expect run_command("clinic.json")
      == CommandResult { stdout: "330 of 450 minutes are booked.\n" }
  })
}

test "a mistake in the clinic's file exits with 1" with scenarios {
  with_clinic(example.replace("17:00", "14:00"), () => {
    expect run_command("clinic.json") == CommandResult {
      exit_code: 1,
      stderr: "spacing: the slots take 330 minutes, but the day has 270\n",
    }
  })
}

test "a missing file or a wrong option exits with 2" with scenarios {
  with_clinic(example, () => {
    expect run_command("x")
      == CommandResult { exit_code: 2, stderr: "spacing: \"x\": no such file or folder\n" }
    expect run_command("").exit_code == 2
  })
}
