// spacing CLINIC
//
// Shapes a clinic's daily template, tests it against the old Python module's uniform spacing, and
// prints the better of the two.
import cli
import glue
import io
import system
import ./clinic_file
import ./packing
import ./report
import ./sample { DayCount }
import ./trial { Plan, Trial }

// Shapes a clinic's daily template of video appointments.
data Options {
  clinic: cli.File,             // a JSON file with the clinic's hours, breaks and visit types
  seed: Int = 1,                // chooses the invented days
  search_days: DayCount = 400,  // how many days to shape the templates on
  test_days: DayCount = 5000,   // how many other days to test them on
  tries: Size = 10_000,         // how many changes the search tries
}

Options is cli.Cli { clinic as "CLINIC" }

fn run(options: Options) -> Text {
  clinic = clinic_file.parse(io.read(options.clinic.path()))
  Options { seed, search_days, test_days, tries, .. } = options
  report.recommendation(Trial.run(Frozen.of(clinic), Plan { seed, search_days, test_days, tries }))
}

// Prints the message on standard error, with any control characters escaped, and returns the code.
fn report_error(exit_code: u8, message: Str) -> u8 {
  io.report(exit_code, "spacing: {system.unquoted_line(message)}")
}

fn main() -> u8 {
  options = cli.read<Options>("spacing") catch e { return cli.report(e) }
  output = run(options) catch failure {
    return match failure {
      io.Error(e) => report_error(2, "{e}")
      clinic_file.InvalidClinic(e) => report_error(1, e.message)
      packing.PackingError(e) => report_error(1, e.message)
      glue.LibraryError(e) => report_error(3, "the Python module failed: {e.message}")
      sample.BrokenTemplate(_) => report_error(3, "the Python module's template breaks a rule")
    }
  }

  io.write_stdout(output) catch e { return report_error(2, "the output is incomplete: {e}") }
  0
}
