// Helpers that write a round's folder in memory, read it as a person would and fill in its sheet.
import csv
import ./bundle
import ./remaining { ToPass }
import ./results { Carried }
import ./round { Round }
import ./sheet { Row }

// Each file's text, by its path in the folder.
pub type Files = Map<Text, Text>

pub fn is_script(path: Str) -> Bool { path.contains("/T") and not path.contains("/messages/") }

// The folder that's written, with a blank sheet unless it's given the rows. This also checks that
// no path is written twice, and that the count which --remaining prints is right.
pub fn files_for(description: Str, rows: List<Row>? = none, to_pass: ToPass? = none) -> Files {
  round = Round(description)
  var files: Files = Map()
  count = bundle.each_file(round, rows else sheet.blank(round), to_pass, (path, text) => {
    expect not files.has(path)
    files[path] = text
  })

  expect count == files.count((path, _) => path.starts_with("banks/") and is_script(path))
  files
}

// A row of a folder's sheet, with what has to match for its result to count.
pub data Line { test: Text, bank: Text, result: Text, note: Text, reading: List<Text> }

pub fn lines_in(files: Files) -> List<Line> {
  csv.rows(files.get("results.csv") else "", ',')[1..].map(row => Line {
    test: row[0],
    bank: row[1],
    result: row[2].lower_ascii(),
    note: row[3],
    reading: reading_of(files, row[0], row[1]),
  })
}

// A script's lines, each followed by the sample that it names, without what doesn't count.
fn reading_of(files: Files, test: Str, seat: Str) -> List<Text> {
  [bank, "as", side] = seat.words().list() else panic("no bank in {seat}")
  script = files.get("banks/{bank}/{test}-{side}.txt") else panic("no script {test} for {seat}")
  var reading = List<Text>(), is_purpose = false
  for line in script.lines()[1..] {
    is_purpose = line == "This test is here to cover:" or (is_purpose and not line.is_empty())
    if not is_purpose { reading.push(line) }
    if line.words().list() is ["Id", _, "as", "in", path] {
      reading.push(files.get("banks/{bank}/{path}") else panic("no sample {path}"))
    }
  }

  reading.map(text => text.replace(test, "T"))
}

// What's entered for a script. Most pass, so that banks are often certified.
pub type Mark = usual | noted | upper | failing | booked | missing

// The sheet, with the marks entered in turn, and perhaps with its rows reversed.
pub fn filled_in(lines: [Line], marks: [Mark], is_reversed: Bool) -> Text {
  var rows = List<Text>()
  for at, line in lines {
    cells: Text = match if marks.is_empty() { Mark.usual } else { marks[at % marks.size] } {
      :usual => "pass,"
      :noted => "pass,log {at}"
      :upper => "PASS,"
      :failing => "Fail,fault {at}"
      :booked => ",slot {at}"
      :missing => if is_reversed { continue } else { "," }
    }

    rows.push("{line.test},{line.bank},{cells}\n")
  }

  if is_reversed { rows.reverse() }
  "test,bank,result,note\n{rows.join("")}"
}

// The results in the folder that count for this description.
pub fn take_back(description: Str, files: Files) -> Carried {
  earlier = Round(files.get("as-issued.txt") else "")
  issued = results.read_sheet(earlier, files.get("results.csv") else "")
  results.take_back(issued, Round(description))
}
