import ./plan { ScriptId }

const ash = Seat { bank: "Ash", side: "payer" }

// Rows with the same `text` are for the same script.
fn item(test: Str, text: u8, outcome: Outcome = :not_run, note: Str = "") -> FingerprintedRow {
  FingerprintedRow {
    row: Row { script: ScriptId { test, seat: ash }, entry: Entry { outcome, note } },
    fingerprint: [text; 32],
  }
}

test "a result follows its script to a new number, and counts for no other" {
  issued = [item("T001", 1, :passed, "log 4"), item("T002", 2, :failed, "late")]
  expect carry(issued, [item("T001", 3), item("T002", 1), item("T003", 1)]) == Carried {
    rows: [
      item("T001", 3).row,
      item("T002", 1, :passed, "log 4").row,
      item("T003", 1, :passed, "log 4").row,
    ],
    uncounted: [issued[1].row],
  }
}

test "only a pass or a fail is listed as no longer counted" {
  issued = [item("T001", 1, :not_run, "booked"), item("T002", 1, :passed)]
  expect carry(issued, []).uncounted == [issued[1].row]
}

test "of the same scripts, the first failure decides, else the first pass, else the first" {
  outcomes = [each(Outcome.all), each(Outcome.all), each(Outcome.all)]
  issued = List.filled_by(3, at => item("T00{at}", 1, outcomes[at], "note {at}"))
  deciding = outcomes.find(:failed) else outcomes.find(:passed) else 0
  expect carry(issued, [item("T009", 1)])
    == Carried { rows: [item("T009", 1, outcomes[deciding], "note {deciding}").row], uncounted: [] }
}

fn standing_of(outcomes: List<Outcome>) -> Standing {
  others: List<Row> = [
    Row { script: ScriptId { test: "T001", seat: Seat { bank: "Ash", side: "payee" } } },
  ]
  rows = others + outcomes.map(outcome => item("T002", 1, outcome).row)
  tallies([ash], rows)[0].1.standing()
}

test standing_of {
  []                           => :no_tests
  [:passed, :passed]           => :certified
  [:passed, :not_run]          => :unfinished
  [:not_run, :failed, :passed] => :failed
}
