// Says what each test covers, and what no test does.
import csv
import unicode
import ./plan { Reason, Suite }
import ./round { Round }
import ./scheme { Lineup, Scheme }
import ./walks { Walk }

pub fn lineup_name(lineup: Lineup) -> Text { lineup.map(seat => seat.wording()).join(", ") }

// How many tests each lineup has, and the transitions that are in none of them.
pub fn summary(round: Round) -> Text {
  claim result.contains(untested_section(round))

  total = round.scheme.transitions.size
  covered = (total - in_no_script(round).size).with_commas()
  tests = round.suites.sum(suite => suite.walks.size).with_noun("test", "tests")
  rows: List<List<Text>> = round.suites.map(suite => [
    lineup_name(suite.lineup),
    suite.walks.size.with_commas(),
    (total - suite.omissions.size).with_commas(),
  ])

  var text = "{round.scheme.title}\n"
  text += "{tests}, covering {covered} of {total.with_noun("transition", "transitions")}\n\n"
  text += table_of(["Banks", "Tests", "Transitions"], rows)
  text + untested_section(round)
}

// Every report has this, after a blank line. It's empty if each transition is in a script.
pub fn untested_section(round: Round) -> Text {
  claim result.is_empty()
    == every index in 0..round.scheme.transitions.size { is_tested(round.suites, index) }

  rows = untested_rows(round)
  if rows.is_empty() { return "" }
  "\nIn no script\n{table_of(["No.", "Line", "Transition", "Why"], rows)}"
}

// The summary, a key to the transitions' numbers, and a table of each lineup's tests.
pub fn coverage(round: Round) -> Text {
  claim result.contains(untested_section(round))

  key = List.filled_by(round.scheme.transitions.size, index => transition_row(round.scheme, index))
  var text = summary(round)
  text += "\nTransitions\n{table_of(["No.", "Line", "Transition"], key)}"
  text += "\nBelow, * marks a transition that no other test in its table covers.\n"
  for suite in round.suites { text += "\n{suite_section(round.scheme, suite)}" }
  text
}

fn transition_row(scheme: Scheme, index: Size) -> List<Text> {
  transition = scheme.transitions[index]
  ["{index + 1}", "{transition.line}", transition.wording()]
}

// The transitions that no test takes, in order.
fn in_no_script(round: Round) -> List<Size> {
  claim every index in result { index < round.scheme.transitions.size }
  claim every index in 0..round.scheme.transitions.size {
    result.has(index) != is_tested(round.suites, index)
  }

  // None comes twice, so the headline can count them.
  claim every at in 1..result.size { result[at - 1] < result[at] }

  var tested = Set<Size>()
  for at, suite in round.suites {
    invariant every index: Size { tested.has(index) == is_tested(round.suites[..at], index) }

    tested.add_all(walks.edges_of(suite.walks))
  }

  var untested = List<Size>()
  for index in 0..round.scheme.transitions.size {
    invariant every other: Size {
      untested.has(other) == (other < index and not tested.has(other))
    }

    if not tested.has(index) { untested.push(index) }
  }

  untested
}

spec fn is_tested(suites: [Suite], index: Int) -> Bool {
  suites.any(suite => suite.walks.any(walk => walk.has(index)))
}

fn untested_rows(round: Round) -> List<List<Text>> {
  spec untested = in_no_script(round)
  claim result.size == untested.size
  claim every at, row in result { row.first() == "{untested[at] + 1}" }

  // A fault in the scheme itself is the same for every lineup, so any suite can say what it is.
  first = round.suites.first() else panic("a scheme has a bank, and a bank plays a side")
  reasons = Map.of(first.omissions, omission => (omission.transition, omission.reason))
  in_no_script(round).map(index => {
    reason = reasons.get(index) else panic("a suite lists each transition that it leaves out")
    why = match reason {
      :unreachable | :dead_end => explain(reason)
      :lacks(_, _) | :cut_off => "no bank has the features for a walk through it"
    }

    transition_row(round.scheme, index) + [why]
  })
}

fn explain(reason: Reason) -> Text {
  match reason {
    :unreachable => "it can't be reached from the start"
    :dead_end => "no finish can be reached after it"
    :lacks(bank, feature) => "{bank} lacks {feature}"
    :cut_off => "every walk through it needs a feature that's lacking"
  }
}

fn suite_section(scheme: Scheme, suite: Suite) -> Text {
  unique = walks.unique_edges(suite.walks)
  var tests = List<List<Text>>()
  for at, walk in suite.walks {
    tests.push([
      suite.test_name(at),
      scheme.transitions[walk[walk.size - 1]].to,
      features_of(scheme, suite.lineup, walk),
      walk.map(index => "{index + 1}{if unique.has(index) { "*" } else { "" }}").join(" "),
    ])
  }

  var text = "{lineup_name(suite.lineup)}\n"
  text += if tests.is_empty() {
    "  No tests: no walk from start to finish applies.\n"
  } else {
    table_of(["Test", "Ends in", "Features", "Transitions, in order"], tests)
  }

  omitted: List<List<Text>> =
    suite.omissions.map(omission => ["{omission.transition + 1}", explain(omission.reason)])
  if not omitted.is_empty() { text += "\n{table_of(["Left out", "Why"], omitted)}" }
  text
}

// The features that the walk needs of its banks, leaving out those it needs only of the simulator.
fn features_of(scheme: Scheme, lineup: Lineup, walk: Walk) -> Text {
  features = walk
    .flat_map(index => scheme.transitions[index].needs)
    .filter(need => lineup.any(seat => need.applies_to(seat)))
    .map(need => if need.side is some(side) { "{need.feature} of {side}" } else { need.feature })
  if features.is_empty() { "-" } else { Set.of(features).keys().join(", ") }
}

// The coverage again for a spreadsheet: a row for each step of each test, and for each omission.
pub fn spreadsheet(round: Round) -> Text {
  var sheet = csv.Writer.for_people(',')
  sheet.write_row(["banks", "test", "step", "number", "line", "transition", "why left out"])
  for suite in round.suites {
    banks = lineup_name(suite.lineup)
    for at, walk in suite.walks {
      for step, index in walk {
        place: List<Text> = [banks, suite.test_name(at), "{step + 1}"]
        sheet.write_row(place + transition_row(round.scheme, index) + [""])
      }
    }

    for omission in suite.omissions {
      place: List<Text> = [banks, "", ""]
      sheet.write_row(
        place + transition_row(round.scheme, omission.transition) + [explain(omission.reason)]
      )
    }
  }

  "\u{feff}{sheet.take_text()}"  // Excel needs the mark to read UTF-8.
}

// Lines the cells up in columns, and indents them.
pub fn table_of(header: List<Text>, rows: List<List<Text>>) -> Text {
  // format_table would show a tab as a damaged character.
  cells = ([header] + rows).map(row => row.map(cell => cell.replace("\t", " ")))
  unicode.format_table(cells, []).lines().map(line => "  {line}\n").join("")
}
