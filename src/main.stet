// paycert FILE [--out FOLDER]
//
// Reads the description of a payment, and reports or writes the tests that certify each bank.
import cli
import error
import file_details
import file_trees
import io
import system
import ./bundle
import ./parse
import ./plan { Suite }
import ./references
import ./report
import ./scheme { Scheme }
import ./sheet { Row }

// Turns a payment's states and messages into certification tests, and prints what each covers.
data Options {
  file: cli.File,  // the description of the payment and the banks
  out: cli.File?,  // write the scripts to this folder, which has to be new or empty
}

Options is cli.Cli { file as "FILE", out as "-o --out FOLDER" }

// The folder appears whole or not at all. One that has files is refused, since adding to it could
// leave a bank with a stale script, and replacing it could lose someone's test results.
fn save_bundle(folder: Path, description: Str, scheme: Scheme, suites: [Suite], rows: [Row]) {
  proved require references.are_all_met(scheme)
  proved require every suite in suites { plan.is_sound(scheme, suite) }

  options = system.TreeOptions {
    max_total_bytes: Size.largest(),
    max_entries: Size.largest(),
    mode: 0o666,
    allow_empty_target: true,
  }

  file_trees.save_tree_with(folder, options, (edit tree) => {
    bundle.each_file(description, scheme, suites, rows, (path, text) => {
      tree.add_file(path, add => add(text))
    })
  })
}

// The new folder is renamed into place, so its path has to end in a name that isn't a link's.
fn why_not_saved(folder: Path, failure: error.Error) -> Text {
  if failure.code == "invalid" and folder.name() is none {
    spelling = folder.display()
    is_current = spelling.starts_with(".") and spelling.split('/').all(part => part is "." | "")
    why = if is_current { "the current folder can't be used" } else { "{failure}" }
    return "{why}, so name a new folder"
  }

  if failure.code != "exists" { return "{failure}" }

  // If it can't be looked at, all that's known is that it exists.
  found = file_details.metadata(folder, follow: false) catch _ { none }
  if found?.kind == :link { return "a link can't be used, so name a new folder" }
  "{failure}, so name a new or empty folder"
}

// Prints the message on standard error, with any control characters escaped, and returns the code.
fn report_error(exit_code: u8, message: Str) -> u8 {
  io.report(exit_code, "paycert: {system.unquoted_line(message)}")
}

fn main() -> u8 {
  options = cli.read<Options>("paycert") catch e { return cli.report(e) }
  text = io.read_text(options.file.path()) catch e { return report_error(2, "{e}") }
  scheme = parse.parse(text) catch mistake {
    place = if mistake.line is some(line) { ":{line}" } else { "" }
    return report_error(1, "{options.file.text()}{place}: {mistake.message}")
  }

  for warning in scheme.warnings {
    _ = report_error(0, "{options.file.text()}:{warning.line}: warning: {warning.message}")
  }

  suites = plan.plan(scheme)
  printed = if options.out is some(folder) {
    save_bundle(folder.path(), text, scheme, suites, sheet.blank(scheme, suites)) catch e {
      return report_error(3, "can't write {folder.text()}: {why_not_saved(folder.path(), e)}")
    }

    report.summary(scheme, suites)
  } else {
    report.coverage(scheme, suites)
  }

  io.with_stdout(print => print(printed)) catch e {
    return report_error(3, "the output is incomplete: {e}")
  }

  0
}
