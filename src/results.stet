// Decides which results count for the scripts as they now read, and who is certified by them.
import ./fingerprints { Fingerprint }
import ./plan { Suite }
import ./references
import ./scheme { Scheme, Seat }
import ./sheet { Entry, Outcome, Row }

// A row of a sheet, and the script that it's for.
pub data Script { row: Row, fingerprint: Fingerprint }

// The rows are those of a sheet for these suites.
pub fn scripts_for(rows: [Row], scheme: Scheme, suites: [Suite]) -> List<Script> {
  proved require references.are_all_met(scheme)
  proved require every suite in suites { plan.is_sound(scheme, suite) }

  found = fingerprints.of_scripts(scheme, suites)
  rows.map(row => Script {
    row,
    fingerprint: found.get((row.test, row.seat)) else panic("each row is for a bank's script"),
  })
}

// `rows` are those of the present scripts. `uncounted` are the old ones that count for none.
pub data Carried { rows: List<Row>, uncounted: List<Row> }

pub fn carry(issued: [Script], present: [Script]) -> Carried {
  deciding = deciding_positions(issued)
  kept = Set.of(present.map(script => script.fingerprint))
  Carried {
    rows: present.map(script => Row {
      ..script.row,
      entry: if deciding.get(script.fingerprint) is some(at) {
        issued[at].row.entry
      } else {
        Entry {}
      },
    }),
    uncounted: issued
      .filter(script => script.outcome() != :not_run and not kept.has(script.fingerprint))
      .map(script => script.row),
  }
}

fn Script.outcome(self) -> Outcome { @row.entry.outcome }

// Of the scripts that are the same, the first that weighs most decides.
fn deciding_positions(issued: [Script]) -> Map<Fingerprint, Size> {
  var deciding = Map<Fingerprint, Size>()
  for at, script in issued {
    edit best = deciding.get_or_insert(script.fingerprint, at)
    if weight(script.outcome()) > weight(issued[best].outcome()) { best = at }
  }

  deciding
}

table weight(outcome: Outcome) -> Int {
  :failed  => 2
  :passed  => 1
  :not_run => 0
}

// How many of a bank's scripts on one side have each outcome.
pub data Tally { passed: Size = 0, failed: Size = 0, to_run: Size = 0 }

pub table Standing | wording: Str {
  failed           | "failed"
  unfinished       | "unfinished"
  certified        | "certified"
  no_tests         | "no tests"
}

pub fn Tally.standing(self) -> Standing {
  if @failed > 0 { return :failed }
  if @to_run > 0 { return :unfinished }
  if @passed > 0 { :certified } else { :no_tests }
}

// The tally of each of these seats.
pub fn tallies(seats: [Seat], rows: [Row]) -> List<(Seat, Tally)> {
  var counted = Map<Seat, Tally>()
  for row in rows {
    edit tally = counted.get_or_insert(row.seat, Tally {})
    match row.entry.outcome {
      :passed => tally.passed += 1
      :failed => tally.failed += 1
      :not_run => tally.to_run += 1
    }
  }

  seats.map(seat => (seat, counted.get(seat) else Tally {}))
}
