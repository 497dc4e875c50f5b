// paycert FILE [--results FOLDER] [--out FOLDER] [--remaining]
//
// Reads the description of a payment, and reports or writes the tests that certify each bank.
// Given the results of those tests, it says who is certified.
import cli
import error
import file_details
import file_trees
import io
import system
import ./bundle
import ./problems { Mistake }
import ./remaining { ToPass }
import ./report
import ./results { FingerprintedRow }
import ./round { Round }
import ./sheet { Row }
import ./standings

// Turns a payment's states and messages into certification tests, and prints what each covers.
data Options {
  file: cli.File,      // the description of the payment and the banks
  out: cli.File?,      // write the scripts to this folder, which has to be new or empty
  results: cli.File?,  // say who is certified, by the results.csv in this folder
  remaining: Bool,     // with --results and --out, write only the tests that are still to pass
}
  where not remaining or (results is not none and out is not none),
    "--remaining needs both --results and --out"

Options is cli.Cli {
  file as "FILE", out as "-o --out FOLDER", results as "--results FOLDER"
}

// Why a run ends early. Its exit code is 1 for a mistake in a file, 2 for a file that can't be read
// and 3 for output that can't be written.
data Stop { exit_code: u8, message: Text }

fn main() -> u8 {
  // Whatever the options are, the report lists what's in no script.
  claim before print_report(text) {
    any read_round(_) returned round { text.contains(report.untested_section(round)) }
  }

  claim never uses Stdout except [print_report, cli.read, cli.report]

  options = cli.read<Options>("paycert", reject_repeats: true) catch e { return cli.report(e) }
  print_report(run(options)) catch stop {
    print_message(stop.message)
    return stop.exit_code
  }

  0
}

// Writes any folder that's asked for, and returns the report.
fn run(options: Options) -> Text {
  round = read_round(options.file)
  match (options.results, options.out) {
    (none, none) => report.coverage(round)
    (none, some(out)) => {
      _ = save_bundle(out, round, sheet.blank(round), none)
      report.summary(round)
    }
    (some(earlier), none) => standings.write(round, results.take_back(read_issued(earlier), round))
    (some(earlier), some(out)) => save_next_round(out, round, earlier, options.remaining)
  }
}

// The round that the user describes. It's too late to warn of as-issued.txt, so only this warns.
fn read_round(file: cli.File) -> Round {
  description = read_text(file.path())
  round = Round(description) catch mistake { fail mistake_in(file.text(), mistake) }
  for warning in round.scheme.warnings {
    print_message("{file.text()}:{warning.line}: warning: {warning.message}")
  }

  round
}

// A row for each script that was issued in the folder, with what its sheet has for it.
fn read_issued(folder: cli.File) -> List<FingerprintedRow> {
  description = read_text("{folder.path()}/{sheet.description_name}")
  entered = read_text("{folder.path()}/{sheet.file_name}")
  shown = folder.text().trim_suffix("/")
  round = Round(description) catch mistake {
    fail mistake_in("{shown}/{sheet.description_name}", mistake)
  }

  results.read_sheet(round, entered) catch mistake {
    fail mistake_in("{shown}/{sheet.file_name}", mistake)
  }
}

fn read_text(path: Path) -> Text {
  io.read_text(path) catch e { fail Stop { exit_code: 2, message: "{e}" } }
}

fn mistake_in(file: Str, mistake: Mistake) -> Stop {
  place = if mistake.line is some(line) { ":{line}" } else { "" }
  Stop { exit_code: 1, message: "{file}{place}: {mistake.message}" }
}

// Writes the round with the earlier folder's results that still count, and returns the report.
fn save_next_round(out: cli.File, round: Round, earlier: cli.File, only_remaining: Bool) -> Text {
  claim if succeeds { result.contains(report.untested_section(round)) }

  carried = results.take_back(read_issued(earlier), round)
  if why_not_apart(out.path(), earlier.path()) is some(why) { fail cannot_write(out, why) }

  if only_remaining {
    written = save_bundle(out, round, carried.rows, remaining.to_pass(carried.rows))
    return standings.write_with_count(round, carried, written)
  }

  _ = save_bundle(out, round, carried.rows, none)
  standings.write(round, carried)
}

// The folder appears whole or not at all. One that has files is refused, since adding to it could
// leave a bank with a stale script, and replacing it could lose someone's test results.
// Returns how many scripts are in the banks' folders.
fn save_bundle(folder: cli.File, round: Round, rows: [Row], to_pass: ToPass?) -> Int {
  options = system.TreeOptions {
    max_total_bytes: Size.largest(),
    max_entries: Size.largest(),
    mode: 0o666,
    allow_empty_target: true,
  }

  var bank_scripts = 0
  file_trees.save_tree_with(folder.path(), options, (edit tree) => {
    bank_scripts = bundle.each_file(round, rows, to_pass, (path, text) => {
      tree.add_file(path, add => add(text))
    })
  }) catch e {
    fail cannot_write(folder, why_not_saved(folder.path(), e))
  }

  bank_scripts
}

fn cannot_write(folder: cli.File, why: Str) -> Stop {
  Stop { exit_code: 3, message: "can't write {folder.text()}: {why}" }
}

// The new folder is renamed into place, so its path has to end in a name that isn't a link's.
fn why_not_saved(folder: Path, failure: error.Error) -> Text {
  if failure.code == "invalid" and folder.name() is none {
    spelling = folder.display()
    is_current = spelling.starts_with(".") and spelling.split('/').all(part => part is "." | "")
    why = if is_current { "the current folder can't be used" } else { "{failure}" }
    return "{why}, so name a new folder"
  }

  if failure.code != "exists" { return "{failure}" }

  // If it can't be looked at, all that's known is that it exists.
  found = file_details.metadata(folder, follow: false) catch _ { none }
  if found?.kind == :link { return "a link can't be used, so name a new folder" }
  "{failure}, so name a new or empty folder"
}

// The folder of results has to stay untouched, so the next round can't be written anywhere in it.
fn why_not_apart(folder: Path, earlier: Path) -> Text? {
  is_within = io.is_within(folder, earlier) catch e { return "{e}" }
  if is_within {
    "the folder of results has to stay as it is, so name a new one outside it"
  } else {
    none
  }
}

// The one way that a report is printed, so that main's claim covers them all.
fn print_report(text: Str) {
  io.with_stdout(print => print(text)) catch e {
    fail Stop { exit_code: 3, message: "the output is incomplete: {e}" }
  }
}

// Prints a warning or an error on standard error, with any control characters escaped.
fn print_message(message: Str) { Log.line("paycert: {system.unquoted_line(message)}") }
