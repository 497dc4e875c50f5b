// The sheet that results are entered on. It has a row for each script that a bank gets.
import csv
import ./plan { Suite }
import ./scheme { Scheme, Seat }

pub const file_name = "results.csv"

// The copy of the description that says which script each row is for.
pub const description_name = "as-issued.txt"

const header: List<Text> = ["test", "bank", "result", "note"]

pub table Outcome | cell: Str {
  passed          | "pass"
  failed          | "fail"
  not_run         | ""
}

// What the engineer enters for a script.
pub data Entry { outcome: Outcome = :not_run, note: Text = "" }

pub data Row { test: Text, seat: Seat, entry: Entry = Entry {} }

// The rows of a new sheet, by test and then in the order of the sides.
pub fn blank(scheme: Scheme, suites: [Suite]) -> List<Row> {
  var rows = List<Row>()
  for suite in suites {
    seats = scheme.sides.flat_map(side => suite.lineup.filter(seat => seat.side == side))
    for at in 0..suite.walks.size {
      for seat in seats { rows.push(Row { test: suite.test_name(at), seat }) }
    }
  }

  rows
}

pub fn write(rows: [Row]) -> Text {
  var sheet = csv.Writer.for_people(',')
  sheet.write_row(header)
  for row in rows {
    sheet.write_row([row.test, row.seat.wording(), row.entry.outcome.cell, row.entry.note])
  }

  "\u{feff}{sheet.take_text()}"  // Excel needs the mark to read UTF-8.
}
