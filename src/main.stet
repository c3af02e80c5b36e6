// spacing CLINIC
//
// Shapes a clinic's daily template, tests it against the old Python module's uniform spacing, and
// prints the one to use.
import cli
import glue
import io
import system
import ./clinic { Clinic }
import ./clinic_checks { InvalidClinic }
import ./clinic_file
import ./fit_error { FitError }
import ./old_module { OldModule }
import ./old_template
import ./report
import ./sample { DayCount }
import ./trial { Plan, Trial }

// Shapes a clinic's daily template of video appointments.
data Options {
  clinic: cli.File,             // a JSON file with the clinic's hours, breaks and visit types
  seed: Int = 1,                // chooses the invented days
  search_days: DayCount = 400,  // how many days to shape the templates on
  test_days: DayCount = 5000,   // how many other days to test them on
  tries: Size = 10_000,         // how many changes the search tries
}

Options is cli.Cli { clinic as "CLINIC" }

// The trial is of the clinic in the file that was named, with just the options that were given.
claim before Trial.run(clinic, plan) {
  any cli.read<Options>(_, _, _, _, _) returned options {
    was_read_from(options.clinic, clinic) and follows(plan, options)
  }
}

// There's one trial. Running more until the new template won would be searching on the test days.
claim before Trial.run(_, _) { Trial.run never called }
claim never uses OldModule except [Trial.run]

// What's printed is that trial's report.
claim before io.write_stdout(output) {
  any report.recommendation(trial) returned text {
    output == text.bytes and any Trial.run(_, _) returned ran { identical(trial, ran) }
  }
}

// Nothing else goes to standard output, apart from the help.
claim never uses Stdout except [io.write_stdout, cli.read, cli.report]

spec fn was_read_from(file: cli.File, clinic: Clinic) -> Bool {
  any io.read(path, _) returned contents {
    path == file.path() and any clinic_file.parse(source) returned parsed {
      source == contents and identical(clinic, parsed)
    }
  }
}

spec fn follows(plan: Plan, options: Options) -> Bool {
  plan.seed == options.seed
    and plan.search_days == options.search_days
    and plan.test_days == options.test_days
    and plan.tries == options.tries
}

fn run(options: Options) -> Text {
  clinic = clinic_file.parse(io.read(options.clinic.path()))
  Options { seed, search_days, test_days, tries, .. } = options
  report.recommendation(Trial.run(Frozen.of(clinic), Plan { seed, search_days, test_days, tries }))
}

// Prints the message on standard error, with any control characters escaped, and returns the code.
fn report_error(exit_code: u8, message: Str) -> u8 {
  io.report(exit_code, "spacing: {system.unquoted_line(message)}")
}

fn main() -> u8 {
  // It only reports success if the whole report was written.
  claim if result == 0 { io.write_stdout returned _ }

  options = cli.read<Options>("spacing") catch e { return cli.report(e) }
  output = run(options) catch failure {
    return match failure {
      io.Error(e) => report_error(2, "{e}")
      InvalidClinic(e) => report_error(1, e.message)
      FitError(e) => report_error(1, e.message())
      glue.LibraryError(e) => report_error(3, "the Python module failed: {e.message}")
      old_template.BrokenTemplate(_) =>
        report_error(3, "the Python module's template breaks a rule")
    }
  }

  io.write_stdout(output) catch e { return report_error(2, "the output is incomplete: {e}") }
  0
}
