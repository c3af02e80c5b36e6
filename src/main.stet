// spacing CLINIC
//
// Reads a clinic's file, and says how much of its day is booked.
import cli
import io
import system
import ./clinic_file

// Shapes a clinic's daily template of video appointments.
data Options {
  clinic: cli.File,  // a JSON file with the clinic's hours, breaks and visit types
}

Options is cli.Cli { clinic as "CLINIC" }

fn run(options: Options) -> Text {
  clinic = clinic_file.parse(io.read(options.clinic.path()))
  "{clinic.booked_minutes()} of {clinic.working_minutes()} minutes are booked."
}

// Prints the message on standard error, with any control characters escaped, and returns the code.
fn report_error(exit_code: u8, message: Str) -> u8 {
  io.report(exit_code, "spacing: {system.unquoted_line(message)}")
}

fn main() -> u8 {
  options = cli.read<Options>("spacing") catch e { return cli.report(e) }
  output = run(options) catch failure {
    return match failure {
      io.Error(e) => report_error(2, "{e}")
      clinic_file.InvalidClinic(e) => report_error(1, e.message)
    }
  }

  Console.print(output)
  0
}
