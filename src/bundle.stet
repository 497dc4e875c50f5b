// Lays out the files of a run. Each player's folder has all that the player needs.
import ./plan { Test }
import ./references
import ./remaining { ToPass }
import ./report
import ./round { Round }
import ./samples
import ./scheme { Scheme }
import ./scripts
import ./sheet { Row }
import ./walks

// Passes `save` each file's path and text, one at a time, since together they can be large.
// Given `to_pass`, it saves only the scripts that those need. Returns how many are for banks.
pub fn each_file<E>(
  round: Round,
  rows: [Row],
  to_pass: ToPass?,
  save: fn(Str, Str) fails E,
) -> Int {
  save("coverage.txt", report.coverage(round))
  save("coverage.csv", report.spreadsheet(round))
  save(sheet.description_name, round.description)
  save(sheet.file_name, sheet.write(round.description, rows))
  var bank_scripts = 0
  for suite in round.suites {
    unique = walks.unique_edges(suite.walks)
    for at in 0..suite.walks.size {
      test = suite.test_at(at, round.scheme, unique)
      sides = if to_pass is some(due) {
        remaining.sides_to_write(round.scheme, test, due)
      } else {
        round.scheme.sides
      }

      if sides.is_empty() { continue }
      for path, text in files_of(round.scheme, test, sides) { save(path, text) }
      bank_scripts += sides.count(side => test.bank(side) is not none)
    }
  }

  bank_scripts
}

// The scripts of these sides, and every sample, since a side that's left out only waits.
// A player who has both ends of a message gets its sample once, since a path is a key here.
fn files_of(scheme: Scheme, test: Test, sides: [Text]) -> Map<Text, Text> {
  proved require references.are_all_met(scheme)
  proved require test.can_happen(scheme)

  proof references.are_met_on_the_way(scheme, test.steps)
  messages = samples.for_test(scheme, test)
  var files = Map<Text, Text>()
  for side in sides {
    files["{folder_of(test, side)}/{test.name}-{side}.txt"] =
      scripts.write(scheme, test, messages, side)
  }

  for at, step in test.steps {
    :send(send) = step.event else continue
    sample = messages[at] else panic("each message has a sample")
    files["{folder_of(test, send.from)}/{sample.path}"] = copy sample.contents
    files["{folder_of(test, send.to)}/{sample.path}"] = copy sample.contents
  }

  files
}

fn folder_of(test: Test, side: Str) -> Text {
  if test.bank(side) is some(bank) { "banks/{bank}" } else { "simulator" }
}
