// Issues a generated description's tests, enters results, edits the description and takes the
// results back. The model compares the written scripts as a person would, by their text.
import csv
import ./folders { Files, files_for, is_script }
import ./model { Case, Side }
import ./parse { parse }
import ./plan
import ./remaining
import ./sheet

fn scripts_in(description: Str, entered: Str) -> List<results.Script> {
  scheme = parse(description)
  suites = plan.plan(scheme)
  results.scripts_for(sheet.read(entered, description, sheet.blank(scheme, suites)), scheme, suites)
}

fn take_back(description: Str, files: Files) -> Carried {
  issued = scripts_in(files.get("as-issued.txt") else "", files.get("results.csv") else "")
  results.carry(issued, scripts_in(description, "test,bank,result,note"))
}

// A row of a folder's sheet, with what has to match for its result to count.
data Line { test: Text, bank: Text, result: Text, note: Text, reading: List<Text> }

fn lines_in(files: Files) -> List<Line> {
  csv.rows(files.get("results.csv") else "", ',')[1..].map(row => Line {
    test: row[0],
    bank: row[1],
    result: row[2].lower_ascii(),
    note: row[3],
    reading: reading_of(files, row[0], row[1]),
  })
}

// A script's lines, each followed by the sample that it names, without what doesn't count.
fn reading_of(files: Files, test: Str, seat: Str) -> List<Text> {
  [bank, "as", side] = seat.words().list() else panic("no bank in {seat}")
  script = files.get("banks/{bank}/{test}-{side}.txt") else panic("no script {test} for {seat}")
  var reading = List<Text>(), is_purpose = false
  for line in script.lines()[1..] {
    is_purpose = line == "This test is here to cover:" or (is_purpose and not line.is_empty())
    if not is_purpose { reading.push(line) }
    if line.words().list() is ["Id", _, "as", "in", path] {
      reading.push(files.get("banks/{bank}/{path}") else panic("no sample {path}"))
    }
  }

  reading.map(text => text.replace(test, "T"))
}

fn counted(issued: [Line], line: Line) -> Line {
  same = issued.filter(other => other.reading == line.reading)
  deciding = same.first_where(other => other.result == "fail")
    else same.first_where(other => other.result == "pass")
    else same.first()
    else return line
  Line { ..line, result: deciding.result, note: deciding.note }
}

// The report's rows, with a | between cells, as far as "No longer counted".
fn standing_rows(case: Case, title: Str, lines: [Line]) -> List<Text> {
  var banks = List<Text>()
  for cast in case.casts().filter(cast => cast.size == 1) {
    own = lines.filter(line => line.bank == model.name_of(cast)).map(line => line.result)
    standing = if own.is_empty() {
      "no tests"
    } else if own.all(word => word == "pass") {
      "certified"
    } else if own.has("fail") {
      "failed"
    } else {
      "unfinished"
    }

    counts = ["pass", "fail", ""].map(word => "{own.count(other => other == word)}")
    banks.push("{model.name_of(cast)}|{counts.join("|")}|{standing}")
  }

  certified = banks.count(row => row.ends_with("|certified"))
  var rows: List<Text> = [
    title,
    "{certified} of {banks.size} certified",
    "Bank|Passed|Failed|To run|Standing",
  ]
  rows.append(banks)
  to_pass = lines.filter(line => line.result != "pass")
  if not to_pass.is_empty() { rows.append(["Still to pass", "Test|Bank|Why|Note"]) }
  for line in to_pass {
    why = if line.result == "fail" { "failed" } else { "not run" }
    rows.push("{line.test}|{line.bank}|{why}|{line.note}".trim_suffix("|"))
  }

  rows
}

fn uncounted_rows(issued: [Line], present: [Line]) -> List<Text> {
  rows = issued
    .filter(line => line.result != "" and not present.any(other => other.reading == line.reading))
    .map(line => "{line.test}|{line.bank}|{line.result}")
  heading: List<Text> = ["No longer counted", "Was|Bank|Result"]
  if rows.is_empty() { rows } else { heading + rows }
}

// The moves that no bank or pairing can take on a way from the start to a finish.
fn untested_rows(case: Case, description: Str) -> List<Text> {
  numbers = model.line_numbers(description)
  lengths = case.casts().map(cast => case.shortest(cast))
  var rows = List<Text>()
  for index, move in case.moves() {
    if lengths.any(shortest => shortest[index] is not none) { continue }
    why = case.fault(move) else "no bank has the features for a walk through it"
    rows.push("{index + 1}|{numbers[index]}|{move.wording()}|{why}")
  }

  heading: List<Text> = ["In no script", "No.|Line|Transition|Why"]
  if rows.is_empty() { rows } else { heading + rows }
}

fn printed_rows(description: Str, carried: Carried) -> List<Text> {
  scheme = parse(description)
  text = write(scheme, plan.plan(scheme), carried)
  expect not text.contains(" \n")
  model.read_rows(text)
}

// What's entered for a script. Most pass, so that banks are often certified.
type Mark = usual | noted | upper | failing | booked | missing

// The sheet, with the marks entered in turn, and perhaps with its rows reversed.
fn filled_in(lines: [Line], marks: [Mark], is_reversed: Bool) -> Text {
  var rows = List<Text>()
  for at, line in lines {
    cells: Text = match if marks.is_empty() { Mark.usual } else { marks[at % marks.size] } {
      :usual => "pass,"
      :noted => "pass,log {at}"
      :upper => "PASS,"
      :failing => "Fail,fault {at}"
      :booked => ",slot {at}"
      :missing => if is_reversed { continue } else { "," }
    }

    rows.push("{line.test},{line.bank},{cells}\n")
  }

  if is_reversed { rows.reverse() }
  "test,bank,result,note\n{rows.join("")}"
}

// What the engineer changes between two rounds. Some of it is taken from another case.
data Edits {
  features: Bool,
  banks: Bool,
  adds_transitions: Bool,
  drops_transition: Bool,
  sample: Bool,
  check: Side?,
}

fn Edits.applied_to(self, case: Case, other: Case) -> Case {
  var edited = copy case
  if @features { edited.supported = other.supported }
  if @banks { edited.groups = other.groups }
  if @drops_transition { _ = edited.arrows.pop() }
  if @adds_transitions { edited.arrows.extend(other.arrows.first_items(2)) }
  edited.mended()
}

// The checks tell each transition from every other, so without them some scripts are the same.
fn describe(case: Case, title: Str, checked: Side?) -> Text {
  lines = case.description().lines().map(line => Text(line)).filter(line => {
    not line.starts_with("check")
      or (checked is some(side) and line.starts_with("check {side.name}"))
  })

  "title {title}\n{lines.join("\n")}"
}

test "results count as they would if the scripts were compared by hand" (
  drawn: Case,
  other: Case,
  edits: Edits,
  marks: List<Mark>,
) {
  var case = drawn.mended()
  case.arrows.append(copy case.arrows.first_items(1))  // An identical line gives a test twice.
  var first = files_for(describe(case, "First", none))
  blank = lines_in(first)
  first["results.csv"] = filled_in(blank, marks, is_reversed: false)
  issued = lines_in(first)
  first["results.csv"] = filled_in(blank, marks, is_reversed: true)

  edited = edits.applied_to(case, other)
  description = describe(edited, "Second", edits.check)
    .replace("about", if edits.sample { "re" } else { "about" })
  carried = take_back(description, first)
  second = files_for(description, carried.rows)
  present = lines_in(second)
  wanted = present.map(line => counted(issued, Line { ..line, result: "", note: "" }))
  expect present == wanted

  rows = standing_rows(edited, "Second", wanted)
  untested = untested_rows(edited, description)
  expect printed_rows(description, carried) == rows + uncounted_rows(issued, present) + untested

  // Carrying the results changes no standing.
  expect printed_rows(description, take_back(description, second)) == rows + untested
}

// A numbered step of a script, as its words after the number.
fn steps_of(script: Str) -> List<List<Text>> {
  script.lines()
    .filter(line => line.get(0)?.is_digit() == true)
    .map(line => { line.words().list()[1..].map(word => Text(word)) })
}

// The whole round's folder, weeded by hand.
fn weeded(whole: Files) -> Files {
  to_pass = lines_in(whole).filter(line => line.result != "pass")
  var kept: Files = Map()
  for path, text in whole {
    if not path.contains("/") { kept[path] = text }
    if not is_script(path) { continue }

    (folder, name) = path.cut_last('/')
    is_to_run = to_pass.any(line => path.contains("/{line.test}-"))
    is_listed = to_pass.any(line => {
      line.bank.words().list() is [bank, _, side]
        and (folder, name) == ("banks/{bank}", "{line.test}-{side}.txt")
    })

    is_counterpart = folder == "simulator" or steps_of(text).any(step => step[0] != "WAIT")
    if not (is_listed or (is_to_run and is_counterpart)) { continue }

    kept[path] = text
    for line in text.lines() {
      ["Id", _, "as", "in", sample] = line.words().list() else continue
      kept["{folder}/{sample}"] = whole.get("{folder}/{sample}") else panic("no sample {sample}")
    }
  }

  kept
}

// Rules 1 and 4 of NOTES.md: someone takes each step, and each message has both of its ends.
fn expect_can_be_run(files: Files, test: Str) {
  scripts = files.filter_map((path, text) => {
    if is_script(path) and path.contains("/{test}-") { some(steps_of(text)) } else { none }
  })

  for at in 0..scripts[0].size {
    orders = scripts.map(steps => steps[at][0]).filter(order => order != "WAIT").sorted().join(" ")
    expect orders is "RECEIVE SEND" | "DROP SEND" | "TIME" | "DO"
  }
}

test "--remaining gives the folder that weeding by hand would, and its tests can be run" (
  drawn: Case,
  marks: List<Mark>,
) {
  // Every side takes part in the opening, so only without it can a bank do nothing but wait.
  case = Case { ..drawn, skips_opening: each(false, true) }.mended()
  description = describe(case, "First", :hub)
  var first = files_for(description)
  mixed = marks + [:usual, :failing]
  first["results.csv"] = filled_in(lines_in(first), mixed, is_reversed: true)
  rows = take_back(description, first).rows
  whole = files_for(description, rows)
  files = files_for(description, rows, remaining.to_pass(rows))
  expect files == weeded(whole)
  for line in lines_in(whole) {
    if line.result != "pass" { expect_can_be_run(files, line.test) }
  }
}
