// paycert FILE [--results FOLDER] [--out FOLDER] [--remaining]
//
// Reads the description of a payment, and reports or writes the tests that certify each bank.
// Given the results of those tests, it says who is certified.
import cli
import error
import file_details
import file_trees
import io
import system
import ./bundle
import ./parse { Mistake }
import ./remaining { ToPass }
import ./report
import ./results { Carried, Script }
import ./round { Round }
import ./sheet { Row }
import ./standings

// Turns a payment's states and messages into certification tests, and prints what each covers.
data Options {
  file: cli.File,      // the description of the payment and the banks
  out: cli.File?,      // write the scripts to this folder, which has to be new or empty
  results: cli.File?,  // say who is certified, by the results.csv in this folder
  remaining: Bool,     // with --results and --out, write only the tests that are still to pass
}
  where not remaining or (results is not none and out is not none),
    "--remaining needs both --results and --out"

Options is cli.Cli {
  file as "FILE", out as "-o --out FOLDER", results as "--results FOLDER"
}

// A mistake in one of the two files of a folder of results.
data FolderMistake { file_name: Text, mistake: Mistake }

// The scripts that were issued in a folder, with what its sheet has for each.
fn read_issued(folder: Path) -> List<Script> {
  description = io.read_text("{folder}/{sheet.description_name}")
  entered = io.read_text("{folder}/{sheet.file_name}")
  round = Round(description) catch mistake {
    fail FolderMistake { file_name: sheet.description_name, mistake }
  }

  rows = sheet.read(entered, round.description, sheet.blank(round)) catch mistake {
    fail FolderMistake { file_name: sheet.file_name, mistake }
  }

  results.scripts_for(rows, round)
}

// The folder appears whole or not at all. One that has files is refused, since adding to it could
// leave a bank with a stale script, and replacing it could lose someone's test results.
// Returns how many scripts are in the banks' folders.
fn save_bundle(folder: Path, round: Round, rows: [Row], to_pass: ToPass?) -> Int {
  options = system.TreeOptions {
    max_total_bytes: Size.largest(),
    max_entries: Size.largest(),
    mode: 0o666,
    allow_empty_target: true,
  }

  var bank_scripts = 0
  file_trees.save_tree_with(folder, options, (edit tree) => {
    bank_scripts = bundle.each_file(round, rows, to_pass, (path, text) => {
      tree.add_file(path, add => add(text))
    })
  })

  bank_scripts
}

// The new folder is renamed into place, so its path has to end in a name that isn't a link's.
fn why_not_saved(folder: Path, failure: error.Error) -> Text {
  if failure.code == "invalid" and folder.name() is none {
    spelling = folder.display()
    is_current = spelling.starts_with(".") and spelling.split('/').all(part => part is "." | "")
    why = if is_current { "the current folder can't be used" } else { "{failure}" }
    return "{why}, so name a new folder"
  }

  if failure.code != "exists" { return "{failure}" }

  // If it can't be looked at, all that's known is that it exists.
  found = file_details.metadata(folder, follow: false) catch _ { none }
  if found?.kind == :link { return "a link can't be used, so name a new folder" }
  "{failure}, so name a new or empty folder"
}

// The folder of results has to stay untouched, so the next round can't be written anywhere in it.
fn why_not_apart(folder: Path, earlier: Path) -> Text? {
  is_within = io.is_within(folder, earlier) catch e { return "{e}" }
  if is_within {
    "the folder of results has to stay as it is, so name a new one outside it"
  } else {
    none
  }
}

// Prints the message on standard error, with any control characters escaped, and returns the code.
fn report_error(exit_code: u8, message: Str) -> u8 {
  io.report(exit_code, "paycert: {system.unquoted_line(message)}")
}

fn report_mistake(file: Str, mistake: Mistake) -> u8 {
  place = if mistake.line is some(line) { ":{line}" } else { "" }
  report_error(1, "{file}{place}: {mistake.message}")
}

// The one way that a report is printed, so that main's claim covers them all.
fn print_report(text: Str) { io.with_stdout(print => print(text)) }

fn main() -> u8 {
  // Whatever the options are, the report lists what's in no script.
  claim before print_report(text) {
    any Round.new(_) returned round { text.contains(report.untested_section(round)) }
  }

  claim never uses Stdout except [print_report, cli.read, cli.report]

  options = cli.read<Options>("paycert", reject_repeats: true) catch e { return cli.report(e) }
  text = io.read_text(options.file.path()) catch e { return report_error(2, "{e}") }
  round = Round(text) catch mistake { return report_mistake(options.file.text(), mistake) }

  for warning in round.scheme.warnings {
    _ = report_error(0, "{options.file.text()}:{warning.line}: warning: {warning.message}")
  }

  var carried: Carried? = none
  if options.results is some(folder) {
    issued = read_issued(folder.path()) catch e {
      return match e {
        io.Error(failure) => report_error(2, "{failure}")
        FolderMistake(found) =>
          report_mistake("{folder.text().trim_suffix("/")}/{found.file_name}", found.mistake)
      }
    }

    present = results.scripts_for(sheet.blank(round), round)
    carried = results.carry(issued, present)
  }

  var last_lines = ""
  if options.out is some(folder) {
    if options.results is some(earlier)
        and why_not_apart(folder.path(), earlier.path()) is some(why) {
      return report_error(3, "can't write {folder.text()}: {why}")
    }

    rows = if carried is some(counted) { counted.rows } else { sheet.blank(round) }
    to_pass = if options.remaining { some(remaining.to_pass(rows)) } else { none }
    written = save_bundle(folder.path(), round, rows, to_pass) catch e {
      return report_error(3, "can't write {folder.text()}: {why_not_saved(folder.path(), e)}")
    }

    if options.remaining {
      last_lines = "\nBank scripts written: {written.with_commas()} of {rows.size.with_commas()}\n"
    }
  }

  printed = if carried is some(counted) {
    standings.write(round, counted) + last_lines
  } else if options.out is not none {
    report.summary(round)
  } else {
    report.coverage(round)
  }

  print_report(printed) catch e { return report_error(3, "the output is incomplete: {e}") }

  0
}
