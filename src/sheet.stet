// The sheet that results are entered on. It has a row for each script that a bank gets.
import codec
import csv
import sha256
import unicode
import ./plan { ScriptId, Suite }
import ./problems { Mistake }
import ./round { Round }
import ./scheme { Scheme, Seat }

pub const file_name = "results.csv"

// The copy of the description that says which script each row is for.
pub const description_name = "as-issued.txt"

// A sheet that has this header has no code, so it's taken on trust.
const plain_header: List<Text> = ["test", "bank", "result", "note"]

// The code ties a sheet to its description, whichever line endings that's saved with.
fn header_for(description: Str) -> List<Text> {
  code = codec.hex(sha256.sha256(description.replace("\r", ""))[..6])
  ["test", "bank", "result", "note (issue {code})"]
}

pub table Outcome | cell: Str {
  passed          | "pass"
  failed          | "fail"
  not_run         | ""
}

// What the engineer enters for a script.
pub data Entry { outcome: Outcome = :not_run, note: Text = "" }

pub data Row { script: ScriptId, entry: Entry = Entry {} }

pub fn Row.is_to_pass(self) -> Bool { @entry.outcome != :passed }

// The rows of a new sheet, by test and then in the order of the sides.
pub fn blank(round: Round) -> List<Row> {
  // No bank's script is left off, since the bank could then be certified without it.
  claim every suite in round.suites { has_rows(result, round.scheme, suite, suite.walks.size) }

  var rows = List<Row>()
  for suite in round.suites { rows.append(blank_for(round.scheme, suite)) }
  rows
}

fn blank_for(scheme: Scheme, suite: Suite) -> List<Row> {
  claim has_rows(result, scheme, suite, suite.walks.size)

  seats = scheme.sides.flat_map(side => suite.lineup.filter(seat => seat.side == side))
  var rows = List<Row>()
  for at in 0..suite.walks.size {
    invariant has_rows(rows, scheme, suite, at)

    rows.append(seats.map(seat => Row { script: ScriptId { test: suite.test_name(at), seat } }))
  }

  rows
}

pub fn write(description: Str, rows: [Row]) -> Text {
  var sheet = csv.Writer.for_people(',')
  sheet.write_row(header_for(description))
  for row in rows {
    sheet.write_row([
      row.script.test,
      row.script.seat.wording(),
      row.entry.outcome.cell,
      row.entry.note,
    ])
  }

  "\u{feff}{sheet.take_text()}"  // Excel needs the mark to read UTF-8.
}

// Returns the rows that were issued with the description, in their own order, with what the sheet
// has for each.
pub fn read(text: Str, description: Str, take issued: List<Row>) -> List<Row> {
  separator = separator_of(text)
  leniency = csv.Leniency { quotes: :allow_bare, trim_around_quotes: true, allow_lone_cr: true }
  strict = csv.repair(text, separator, leniency)
  var reader = csv.reader(strict, separator)
  header = next_cells(edit reader) else []
  if header != plain_header and header != header_for(description) {
    fail mistake(reader, why_not_header(header))
  }

  var positions = Map<ScriptId, Size>(), lines = Map<Size, Size>()
  for at, row in issued { positions[row.script] = at }
  while next_cells(edit reader) is some(cells) {
    [test, bank, word, note] =
      cells else fail mistake(reader, "expected 4 cells, but there are {cells.size}")
    outcome = Outcome.all.first_where(outcome => outcome.cell.equals_no_case_ascii(word))
      else fail mistake(reader, "expected `pass`, `fail` or no result, but found `{word}`")
    at = position_of(positions, test, bank)
      else fail mistake(reader, "no test `{test}` was issued to `{bank}`")
    if lines.get(at) is some(line) {
      fail mistake(reader, "{test} for {bank} is already on line {line}")
    }

    lines[at] = reader.line
    issued[at].entry = Entry { outcome, note: csv.unescape_formula(note) }
  }

  issued
}

// Where the script is that a row's first two cells name, if it was issued.
fn position_of(positions: Map<ScriptId, Size>, test: Str, bank: Str) -> Size? {
  positions.get(ScriptId { test, seat: try Seat.from_wording(bank) })
}

// This never gives the right code, since typing that in would make any sheet count.
fn why_not_header(cells: [Text]) -> Text {
  if cells is ["test", "bank", "result", last] and last.starts_with("note (issue") {
    "this sheet wasn't issued with this {description_name}, so its results may be for other scripts"
  } else {
    "expected the header `{plain_header.join(",")}`"
  }
}

// The one after the header's first word. Blank rows may come before that.
fn separator_of(text: Str) -> csv.Separator {
  start = text.bytes.find_where(byte => byte.is_letter()) else return ','
  if text.bytes[start..].first_where(byte => byte is ',' | ';') == ';' { ';' } else { ',' }
}

// The cells of the next row that isn't blank, without the spaces around them.
fn next_cells(edit reader: csv.Reader) -> List<Text>? {
  loop {
    has_row = reader.next() catch e { fail mistake(reader, "{e.kind.message()}") }
    if not has_row { return none }
    cells = reader.row.map(cell => Text(unicode.trim(cell)))
    if cells.any(cell => not cell.is_empty()) { return cells }
  }
}

// A row may have several lines, and this names its first.
fn mistake(reader: csv.Reader, take message: Text) -> Mistake {
  Mistake { line: reader.line, message }
}

// Whether each bank has a blank row for each of the suite's first `count` tests.
spec fn has_rows(rows: [Row], scheme: Scheme, suite: Suite, count: Size) -> Bool {
  every at in 0..count {
    every seat in suite.lineup {
      if scheme.sides.has(seat.side) {
        rows.has(Row { script: ScriptId { test: suite.test_name(at), seat } })
      }
    }
  }
}
