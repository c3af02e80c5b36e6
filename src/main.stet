// spacing CLINIC
//
// Reads a clinic's file, and prints the old module's template for it.
import cli
import glue
import io
import system
import ./clinic_file
import ./packing
import ./report
import ./sample { DayCount, DayNumbers, Sample }

// Shapes a clinic's daily template of video appointments.
data Options {
  clinic: cli.File,             // a JSON file with the clinic's hours, breaks and visit types
  seed: Int = 1,                // chooses the invented days
  search_days: DayCount = 400,  // how many days to shape the template on
}

Options is cli.Cli { clinic as "CLINIC" }

fn run(options: Options) -> Text {
  clinic = clinic_file.parse(io.read(options.clinic.path()))
  numbers = DayNumbers { seed: options.seed, first: 0, count: options.search_days }
  report.timetable(Sample.invent(Frozen.of(clinic), numbers).best_uniform().template)
}

// Prints the message on standard error, with any control characters escaped, and returns the code.
fn report_error(exit_code: u8, message: Str) -> u8 {
  io.report(exit_code, "spacing: {system.unquoted_line(message)}")
}

fn main() -> u8 {
  options = cli.read<Options>("spacing") catch e { return cli.report(e) }
  output = run(options) catch failure {
    return match failure {
      io.Error(e) => report_error(2, "{e}")
      clinic_file.InvalidClinic(e) => report_error(1, e.message)
      packing.PackingError(e) => report_error(1, e.message)
      glue.LibraryError(e) => report_error(3, "the Python module failed: {e.message}")
      sample.BrokenTemplate(_) => report_error(3, "the Python module's template breaks a rule")
    }
  }

  io.write_stdout(output) catch e { return report_error(2, "the output is incomplete: {e}") }
  0
}
