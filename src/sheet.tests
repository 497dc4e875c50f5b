// The SHA-256 of "abc" begins with this code, as FIPS 180 gives it.
const description = "abc"
const note_heading = "note (issue ba7816bf8f01)"

const issued: List<Row> = [
  Row { script: ScriptId { test: "T001", seat: Seat { bank: "Ash", side: "payer" } } },
  Row { script: ScriptId { test: "T002", seat: Seat { bank: "Ash", side: "payer" } } },
  Row { script: ScriptId { test: "T002", seat: Seat { bank: "Elm-2", side: "payee" } } },
]

fn entries_in(text: Str) -> List<Entry> { read(text, description, issued).map(row => row.entry) }

test "a missing row has no result or note" {
  expect read("test,bank,result,note", description, issued) == issued
}

test "a bank and a side may both be named `as`" {
  row = Row { script: ScriptId { test: "T001", seat: Seat { bank: "as", side: "as" } } }
  expect read(write(description, [row]), description, [row]) == [row]
}

test "a note that's typed by hand may have quotes in it" {
  expect entries_in("test,bank,result,note\nT001,Ash as payer,fail,said \"no\"; twice")[0]
    == Entry { outcome: :failed, note: "said \"no\"; twice" }
}

test "a mistake names its row's first line" {
  (row, message) = each(
    ("T002,Ash as payer,pass", "expected 4 cells, but there are 3"),
    ("T002,Ash as payer,pass,\"a\nb\",", "expected 4 cells, but there are 5"),
    ("T002;Ash as payer;pass;", "expected 4 cells, but there are 1"),
    ("T002,Ash as payer,passed,", "expected `pass`, `fail` or no result, but found `passed`"),
    ("T001,Elm-2 as payee,,", "no test `T001` was issued to `Elm-2 as payee`"),
    ("T002,Ash as payee,pass,", "no test `T002` was issued to `Ash as payee`"),
    ("T003,Ash as payer,pass,", "no test `T003` was issued to `Ash as payer`"),
    ("T002,Ash,pass,", "no test `T002` was issued to `Ash`"),
    ("T002,Ash as  payer,pass,", "no test `T002` was issued to `Ash as  payer`"),
    ("T002,Ash as payer as payer,pass,", "no test `T002` was issued to `Ash as payer as payer`"),
    (",,,a stray note", "no test `` was issued to ``"),
    ("T001,Ash as payer,,", "T001 for Ash as payer is already on line 2"),
    ("T002,Ash as payer,\"fail\n\",\"late", "a quote isn't closed"),
    (
      "T002,Ash as payer,pass,\"ok\nT002,Elm-2 as payee,fail,\"late\"",
      "there's text after a cell's closing quote",
    ),
  )
  ending = each("\n", "\r\n")
  text = "test,bank,result,note\nT001,Ash as payer,,\"two\nlines\"\n\n,,,\n{row}\n\n"
  expect read(text.replace("\n", ending), description, issued) fails Mistake { line: 6, message }
}

test "any other header is a mistake" {
  (text, line) = each(
    ("", 1),
    ("\u{feff}\r\n\r\n", 1),
    ("T001,Ash as payer,pass,", 1),
    ("test,bank,result", 1),
    ("test,bank,result,note,", 1),
    ("test,bank,note,result", 1),
    ("test,bank,result,{note_heading},", 1),
    ("test,bank,outcome,{note_heading}", 1),
    ("test\tbank\tresult\tnote", 1),
    ("test,bank;result;note", 1),
    (";;;\n\ntest;bank;outcome;note", 3),
  )
  expect read(text, description, issued) fails Mistake {
    line,
    message: "expected the header `test,bank,result,note`",
  }
}

test "the header has the description's code, which carriage returns don't change" {
  expect write(each("abc", "\ra\r\rbc\r"), []) == "\u{feff}test,bank,result,{note_heading}\r\n"
}

test "any other code is a mistake on the header's line, before any in a row" {
  code = each("ba7816bf8f02", "BA7816BF8F01", "ba7816bf8f0", "ba7816bf8f01c", "CODE", "")
  text = "\n,,,\ntest,bank,result,note (issue {code})\nT009,Ash as payer,pass,"
  expect read(text.replace(",", each(",", ";")), description, issued) fails Mistake {
    line: 3,
    message: "this sheet wasn't issued with this as-issued.txt, "
      + "so its results may be for other scripts",
  }
}

// What a note is made of, between its first and last character.
table Piece  | text: Str {
  comma      | ","
  semicolon  | ";"
  quote      | "\""
  apostrophe | "'"
  equals     | "="
  minus      | "-"
  digit      | "7"
  letter     | "é"
  space      | " "
  tab        | "\t"
  line_feed  | "\n"
  line_break | "\r\n"
}

data Drawn { outcome: Outcome, note: List<Piece> }

fn Drawn.entry(self) -> Entry {
  Entry { outcome: @outcome, note: @note.map(piece => piece.text).join("").trim() }
}

test "a sheet reads back as it was written" (drawn: [Drawn; 3]) {
  rows = List.filled_by(issued.size, at => Row { ..issued[at], entry: drawn[at].entry() })
  expect read(write(description, rows), description, issued) == rows
}

test "a note isn't written as a formula" {
  text = write(description, [Row { ..issued[0], entry: Entry { outcome: :passed, note: "=1+1" } }])
  expect csv.rows(text, ',')[1] == ["T001", "Ash as payer", "pass", "'=1+1"]
}

// How a spreadsheet, or a person, saves a sheet.
data Style {
  has_semicolons: Bool,
  has_mark: Bool,
  has_code: Bool,
  has_blank_rows: Bool,
  quotes_all: Bool,
  pads_inside: Bool,
  pads_outside: Bool,
  is_upper: Bool,
}

fn Style.separator(self) -> Str {
  if @has_semicolons { ";" } else { "," }
}

fn Style.cell(self, text: Str) -> Text {
  var cell: Text = if @pads_inside { " {text}  " } else { text }
  if @quotes_all or [@separator(), "\"", "\n"].any(special => text.contains(special)) {
    cell = "\"{cell.replace("\"", "\"\"")}\""
  }

  if @pads_outside { "  {cell} " } else { cell }
}

fn Style.row(self, cells: [Text]) -> Text { cells.map(cell => @cell(cell)).join(@separator()) }

test "a sheet reads the same however it's saved" (drawn: [Drawn; 3], style: Style, first: u8) {
  // An apostrophe may be taken for the mark that stops a formula.
  entries = drawn.map(each => Entry { ..each.entry(), note: each.entry().note.replace("'", "x") })
  last_heading: Text = if style.has_code { note_heading } else { "note" }
  var lines: List<Text> = [style.row(["test", "bank", "result", last_heading])]
  for step in 0..3 {
    at = (Int(first) + 2 * step) % 3
    word = ["pass", "fail", ""][Int(entries[at].outcome)]
    result_cell: Text = if style.is_upper { word.upper_ascii() } else { word }
    seat = issued[at].script.seat
    lines.push(style.row([
      issued[at].script.test,
      "{seat.bank} as {seat.side}",
      result_cell,
      entries[at].note,
    ]))
  }

  if style.has_blank_rows {
    lines = lines.flat_map(line => ["", style.row(["", "", "", ""]), " ", line])
  }

  text = "{if style.has_mark { "\u{feff}" } else { "" }}{lines.join(each("\n", "\r\n", "\r"))}"
  expect entries_in(text) == entries
}
