import ./parse { parse }
import ./plan
import ./sheet { Entry, Outcome }

const ash = Seat { bank: "Ash", side: "payer" }
const elm = Seat { bank: "Elm", side: "payee" }

// The sides that are written for T003, in which Ash and Elm are paired and one thing happens.
fn sides_for(event: Str, of_ash: Outcome, of_elm: Outcome) -> List<Text> {
  scheme = parse("""
    sides payer, hub, payee
    bank Ash plays payer
    bank Elm plays payee
    pair Ash as payer, Elm as payee
    start new
    finish done
    message pay
    new -> done: {event}
    """)
  rows: List<Row> = [
    Row { test: "T001", seat: ash },
    Row { test: "T002", seat: elm },
    Row { test: "T003", seat: ash, entry: Entry { outcome: of_ash } },
    Row { test: "T003", seat: elm, entry: Entry { outcome: of_elm } },
  ]
  sides_to_write(scheme, plan.plan(scheme)[2].test_at(0, scheme, Set()), to_pass(rows))
}

test "a test that every bank has passed has no scripts" {
  expect sides_for("payer sends pay to payee", :passed, :passed) == []
}

test "the simulator and each bank that's still to pass get scripts, even if they only wait" {
  expect sides_for("payer does a review", each(:failed, :not_run), each(:failed, :not_run))
    == ["payer", "hub", "payee"]
}

test "a bank that has passed gets its script if it takes part in its partner's test" {
  event = each(
    "payer sends pay to payee",
    "payee sends pay to payer",
    "payee sends pay to payer, dropped",
    "payer sends pay to hub",
    "hub sends pay to payer",
    "payer times out after 1s",
    "payer does a review",
  )
  expect sides_for(event, :passed, each(:failed, :not_run)) == ["payer", "hub", "payee"]
}

test "a bank that has passed and only waits gets no script" {
  event = each("hub sends pay to payee", "payee times out after 1s", "hub does a review")
  expect sides_for(event, :passed, each(:failed, :not_run)) == ["hub", "payee"]
}
