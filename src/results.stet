// Decides which results count for the scripts as they now read, and who is certified by them.
import ./fingerprints { Fingerprint }
import ./round { Round }
import ./scheme { Seat }
import ./sheet { Entry, Outcome, Row }

// A row of a sheet, and the fingerprint of the script that it's for.
pub data FingerprintedRow { row: Row, fingerprint: Fingerprint }

// A row for each script that was issued in the round, with what the sheet's text has for it.
pub fn read_sheet(round: Round, text: Str) -> List<FingerprintedRow> {
  with_fingerprints(sheet.read(text, round.description, sheet.blank(round)), round)
}

// Which of the issued scripts' results count in this round.
pub fn take_back(issued: [FingerprintedRow], round: Round) -> Carried {
  carry(issued, with_fingerprints(sheet.blank(round), round))
}

// The rows are those of a sheet for this round.
fn with_fingerprints(rows: [Row], round: Round) -> List<FingerprintedRow> {
  claim result.map(item => item.row) == rows

  found = fingerprints.of_scripts(round)
  rows.map(row => FingerprintedRow {
    row,
    fingerprint: found.get(row.script) else panic("each row is for a bank's script"),
  })
}

// `rows` are those of the present scripts. `uncounted` are the old ones that count for none.
pub data Carried { rows: List<Row>, uncounted: List<Row> }

pub fn carry(issued: [FingerprintedRow], present: [FingerprintedRow]) -> Carried {
  claim result.rows.size == present.size
  claim every at, item in present {
    row = result.rows[at]
    row.script == item.row.script and counts_for(issued, item.fingerprint, row.entry)
  }

  // Nothing is passed unless that very script was, and no failure of it is hidden.
  claim every at, item in present {
    (result.rows[at].entry.outcome == :passed)
      == (was(issued, item.fingerprint, :passed) and not was(issued, item.fingerprint, :failed))
  }

  // No pass or fail vanishes silently, and no other row is listed.
  claim every row: Row {
    result.uncounted.has(row)
      == (row.entry.outcome != :not_run and any earlier in issued {
        earlier.row == row and not present.any(item => item.fingerprint == earlier.fingerprint)
      })
  }

  deciding = deciding_positions(issued)
  kept = Set.of(present.map(item => item.fingerprint))
  Carried {
    rows: present.map(item => Row {
      ..item.row,
      entry: if deciding.get(item.fingerprint) is some(at) {
        issued[at].row.entry
      } else {
        Entry {}
      },
    }),
    uncounted: issued
      .filter(item => item.outcome() != :not_run and not kept.has(item.fingerprint))
      .map(item => item.row),
  }
}

fn FingerprintedRow.outcome(self) -> Outcome { @row.entry.outcome }

// Of the scripts that are the same, the first that weighs most decides.
fn deciding_positions(issued: [FingerprintedRow]) -> Map<Fingerprint, Size> {
  claim has_deciders(issued, result)

  var deciding = Map<Fingerprint, Size>()
  for at, item in issued {
    invariant has_deciders(issued[..at], deciding)

    edit best = deciding.get_or_insert(item.fingerprint, at)
    if weight(item.outcome()) > weight(issued[best].outcome()) { best = at }
  }

  deciding
}

table weight(outcome: Outcome) -> Int {
  :failed  => 2
  :passed  => 1
  :not_run => 0
}

// How many of a bank's scripts on one side have each outcome.
pub data Tally { passed: Size = 0, failed: Size = 0, to_run: Size = 0 }

pub table Standing | wording: Str {
  failed           | "failed"
  unfinished       | "unfinished"
  certified        | "certified"
  no_tests         | "no tests"
}

pub fn Tally.standing(self) -> Standing {
  if @failed > 0 { return :failed }
  if @to_run > 0 { return :unfinished }
  if @passed > 0 { :certified } else { :no_tests }
}

// The tally of each of these seats.
pub fn tallies(seats: [Seat], rows: [Row]) -> List<(Seat, Tally)> {
  claim result.size == seats.size
  claim every at, seat in seats {
    result[at].0 == seat and is_tally_of(rows, seat, result[at].1)
  }

  // A bank is certified just if it has scripts on that side, and has passed every one.
  claim every at, seat in seats {
    (result[at].1.standing() == :certified)
      == (rows.any(row => row.script.seat == seat) and every row in rows {
        if row.script.seat == seat { row.entry.outcome == :passed }
      })
  }

  var counted = Map<Seat, Tally>()
  for done, row in rows {
    invariant every seat: Seat {
      is_tally_of(rows[..done], seat, counted.get(seat) else Tally {})
    }

    edit tally = counted.get_or_insert(row.script.seat, Tally {})
    match row.entry.outcome {
      :passed => tally.passed += 1
      :failed => tally.failed += 1
      :not_run => tally.to_run += 1
    }
  }

  seats.map(seat => (seat, counted.get(seat) else Tally {}))
}

// What the results have to be.

// Whether a script with this fingerprint has that outcome.
spec fn was(issued: [FingerprintedRow], fingerprint: Fingerprint, outcome: Outcome) -> Bool {
  any item in issued {
    item.fingerprint == fingerprint and item.row.entry.outcome == outcome
  }
}

// Whether the script at `at` is the first such that failed, else that passed, else the first.
spec fn decides(issued: [FingerprintedRow], fingerprint: Fingerprint, at: Int) -> Bool {
  0 <= at < issued.size and issued[at].fingerprint == fingerprint and {
    outcome = issued[at].row.entry.outcome
    (every earlier in 0..at {
      issued[earlier].fingerprint != fingerprint or issued[earlier].row.entry.outcome != outcome
    })
      and (outcome == :failed or not was(issued, fingerprint, :failed))
      and (outcome != :not_run or not was(issued, fingerprint, :passed))
  }
}

spec fn has_deciders(issued: [FingerprintedRow], deciding: Map<Fingerprint, Size>) -> Bool {
  every fingerprint: Fingerprint {
    match deciding.get(fingerprint) {
      some(at) => decides(issued, fingerprint, at)
      none => every item in issued { item.fingerprint != fingerprint }
    }
  }
}

// Whether the entry is the deciding script's, or is blank if no such script was issued.
spec fn counts_for(issued: [FingerprintedRow], fingerprint: Fingerprint, entry: Entry) -> Bool {
  if issued.any(item => item.fingerprint == fingerprint) {
    any at in 0..issued.size {
      decides(issued, fingerprint, at) and issued[at].row.entry == entry
    }
  } else {
    entry.outcome == :not_run and entry.note == ""
  }
}

spec fn is_tally_of(rows: [Row], seat: Seat, tally: Tally) -> Bool {
  tally.passed == rows.count(row => row.script.seat == seat and row.entry.outcome == :passed)
    and tally.failed == rows.count(row => row.script.seat == seat and row.entry.outcome == :failed)
    and tally.to_run == rows.count(row => row.script.seat == seat and row.entry.outcome == :not_run)
}

// If the carried results are issued in a new folder and taken back, each script has the same entry,
// and none is left over.
pub proof fn carrying_changes_nothing(
  issued: [FingerprintedRow],
  present: [FingerprintedRow],
  reissued: [FingerprintedRow],
) {
  require reissued.size == present.size
  require every at, item in reissued {
    item.fingerprint == present[at].fingerprint and item.row == carry(issued, present).rows[at]
  }

  claim carry(reissued, present).rows == carry(issued, present).rows
  claim carry(reissued, present).uncounted.size == 0
}
