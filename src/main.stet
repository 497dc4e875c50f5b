// paycert FILE
//
// Reads the description of a payment, and reports the tests that would certify each bank.
import cli
import io
import system
import ./parse
import ./plan
import ./report

// Turns a payment's states and messages into certification tests, and prints what each covers.
data Options {
  file: cli.File,  // the description of the payment and the banks
}

Options is cli.Cli { file as "FILE" }

// Prints the message on standard error, with any control characters escaped, and returns the code.
fn report_error(exit_code: u8, message: Str) -> u8 {
  io.report(exit_code, "paycert: {system.unquoted_line(message)}")
}

fn main() -> u8 {
  options = cli.read<Options>("paycert") catch e { return cli.report(e) }
  text = io.read_text(options.file.path()) catch e { return report_error(2, "{e}") }
  scheme = parse.parse(text) catch mistake {
    place = if mistake.line is some(line) { ":{line}" } else { "" }
    return report_error(1, "{options.file.text()}{place}: {mistake.message}")
  }

  suites = plan.plan(scheme)
  io.with_stdout(print => print(report.coverage(scheme, suites))) catch e {
    return report_error(3, "the output is incomplete: {e}")
  }

  0
}
