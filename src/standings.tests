// Issues a generated description's tests, enters results, edits the description and takes the
// results back. The model compares the written scripts as a person would, by their text.
import ./folders { Line, Mark, files_for, filled_in, lines_in, take_back }
import ./model { Case, Side, describe }

fn counted(issued: [Line], line: Line) -> Line {
  same = issued.filter(other => other.reading == line.reading)
  deciding = same.first_where(other => other.result == "fail")
    else same.first_where(other => other.result == "pass")
    else same.first()
    else return line
  Line { ..line, result: deciding.result, note: deciding.note }
}

// The report's rows, with a | between cells, as far as "No longer counted".
fn standing_rows(case: Case, title: Str, lines: [Line]) -> List<Text> {
  var banks = List<Text>()
  for cast in case.casts().filter(cast => cast.size == 1) {
    own = lines.filter(line => line.bank == model.name_of(cast)).map(line => line.result)
    standing = if own.is_empty() {
      "no tests"
    } else if own.all(word => word == "pass") {
      "certified"
    } else if own.has("fail") {
      "failed"
    } else {
      "unfinished"
    }

    counts = ["pass", "fail", ""].map(word => "{own.count(other => other == word)}")
    banks.push("{model.name_of(cast)}|{counts.join("|")}|{standing}")
  }

  certified = banks.count(row => row.ends_with("|certified"))
  var rows: List<Text> = [
    title,
    "{certified} of {banks.size} certified",
    "Bank|Passed|Failed|To run|Standing",
  ]
  rows.append(banks)
  to_pass = lines.filter(line => line.result != "pass")
  if not to_pass.is_empty() { rows.append(["Still to pass", "Test|Bank|Why|Note"]) }
  for line in to_pass {
    why = if line.result == "fail" { "failed" } else { "not run" }
    rows.push("{line.test}|{line.bank}|{why}|{line.note}".trim_suffix("|"))
  }

  rows
}

fn uncounted_rows(issued: [Line], present: [Line]) -> List<Text> {
  rows = issued
    .filter(line => line.result != "" and not present.any(other => other.reading == line.reading))
    .map(line => "{line.test}|{line.bank}|{line.result}")
  heading: List<Text> = ["No longer counted", "Was|Bank|Result"]
  if rows.is_empty() { rows } else { heading + rows }
}

// The moves that no bank or pairing can take on a way from the start to a finish.
fn untested_rows(case: Case, description: Str) -> List<Text> {
  numbers = model.line_numbers(description)
  lengths = case.casts().map(cast => case.shortest(cast))
  var rows = List<Text>()
  for index, move in case.moves() {
    if lengths.any(shortest => shortest[index] is not none) { continue }
    why = case.fault(move) else "no bank has the features for a walk through it"
    rows.push("{index + 1}|{numbers[index]}|{move.wording()}|{why}")
  }

  heading: List<Text> = ["In no script", "No.|Line|Transition|Why"]
  if rows.is_empty() { rows } else { heading + rows }
}

fn printed_rows(description: Str, carried: Carried) -> List<Text> {
  text = write(Round(description), carried)
  expect not text.contains(" \n")
  model.read_rows(text)
}

// What the engineer changes between two rounds. Some of it is taken from another case.
data Edits {
  features: Bool,
  banks: Bool,
  adds_transitions: Bool,
  drops_transition: Bool,
  sample: Bool,
  check: Side?,
}

fn Edits.applied_to(self, case: Case, other: Case) -> Case {
  var edited = copy case
  if @features { edited.supported = other.supported }
  if @banks { edited.groups = other.groups }
  if @drops_transition { _ = edited.arrows.pop() }
  if @adds_transitions { edited.arrows.extend(other.arrows.first_items(2)) }
  edited.mended()
}

test "results count as they would if the scripts were compared by hand" (
  drawn: Case,
  other: Case,
  edits: Edits,
  marks: List<Mark>,
) {
  var case = drawn.mended()
  case.arrows.append(copy case.arrows.first_items(1))  // An identical line gives a test twice.
  var first = files_for(describe(case, "First", none))
  blank = lines_in(first)
  first["results.csv"] = filled_in(blank, marks, is_reversed: false)
  issued = lines_in(first)
  first["results.csv"] = filled_in(blank, marks, is_reversed: true)

  edited = edits.applied_to(case, other)
  description = describe(edited, "Second", edits.check)
    .replace("about", if edits.sample { "re" } else { "about" })
  carried = take_back(description, first)
  second = files_for(description, carried.rows)
  present = lines_in(second)
  wanted = present.map(line => counted(issued, Line { ..line, result: "", note: "" }))
  expect present == wanted

  rows = standing_rows(edited, "Second", wanted)
  untested = untested_rows(edited, description)
  expect printed_rows(description, carried) == rows + uncounted_rows(issued, present) + untested

  // Carrying the results changes no standing.
  expect printed_rows(description, take_back(description, second)) == rows + untested
}
