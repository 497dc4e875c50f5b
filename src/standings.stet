// Says who is certified, what's still to pass, which results no longer count, and what's untested.
import ./report { table_of }
import ./results { Carried }
import ./round { Round }

pub fn write(round: Round, carried: Carried) -> Text {
  claim result.ends_with(report.untested_section(round))

  tallies = results.tallies(round.scheme.seats(), carried.rows)
  certified = tallies.count(((_, tally)) => tally.standing() == :certified)
  banks: List<List<Text>> = tallies.map(((seat, tally)) => [
    seat.wording(),
    tally.passed.with_commas(),
    tally.failed.with_commas(),
    tally.to_run.with_commas(),
    tally.standing().wording,
  ])

  to_pass: List<List<Text>> = carried.rows.filter(row => row.is_to_pass()).map(row => [
    row.script.test,
    row.script.seat.wording(),
    if row.entry.outcome == :failed { "failed" } else { "not run" },
    on_one_line(row.entry.note),
  ])

  uncounted: List<List<Text>> = carried.uncounted.map(row => [
    row.script.test,
    row.script.seat.wording(),
    row.entry.outcome.cell,
  ])

  var text = "{round.scheme.title}\n"
  text += "{certified.with_commas()} of {tallies.size.with_commas()} certified\n\n"
  text += table_of(["Bank", "Passed", "Failed", "To run", "Standing"], banks)
  if not to_pass.is_empty() {
    text += "\nStill to pass\n{table_of(["Test", "Bank", "Why", "Note"], to_pass)}"
  }

  if not uncounted.is_empty() {
    text += "\nNo longer counted\n{table_of(["Was", "Bank", "Result"], uncounted)}"
  }

  text + report.untested_section(round)
}

// The report of --remaining, which ends with how many of the banks' scripts were written.
pub fn write_with_count(round: Round, carried: Carried, written: Int) -> Text {
  claim result.contains(report.untested_section(round))

  count = "{written.with_commas()} of {carried.rows.size.with_commas()}"
  write(round, carried) + "\nBank scripts written: {count}\n"
}

// A note ends its line, and no line may end in a space.
fn on_one_line(note: Str) -> Text {
  var text = ""
  for char in note.chars {
    text.push_char(if char.is_unsafe_to_print() { ' ' } else { char })
  }

  text.trim_end()
}
