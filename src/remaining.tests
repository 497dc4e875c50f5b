import ./folders { Files, Mark, files_for, filled_in, is_script, lines_in, take_back }
import ./model { Case, describe }
import ./parse { parse }
import ./plan
import ./scheme { Seat }
import ./sheet { Entry, Outcome }

const ash = Seat { bank: "Ash", side: "payer" }
const elm = Seat { bank: "Elm", side: "payee" }

// The sides that are written for T003, in which Ash and Elm are paired and one thing happens.
fn sides_for(event: Str, of_ash: Outcome, of_elm: Outcome) -> List<Text> {
  scheme = parse("""
    sides payer, hub, payee
    bank Ash plays payer
    bank Elm plays payee
    pair Ash as payer, Elm as payee
    start new
    finish done
    message pay
    new -> done: {event}
    """)
  rows: List<Row> = [
    Row { script: ScriptId { test: "T001", seat: ash } },
    Row { script: ScriptId { test: "T002", seat: elm } },
    Row { script: ScriptId { test: "T003", seat: ash }, entry: Entry { outcome: of_ash } },
    Row { script: ScriptId { test: "T003", seat: elm }, entry: Entry { outcome: of_elm } },
  ]
  sides_to_write(scheme, plan.plan(scheme)[2].test_at(0, scheme, Set()), to_pass(rows))
}

test "a test that every bank has passed has no scripts" {
  expect sides_for("payer sends pay to payee", :passed, :passed) == []
}

test "the simulator and each bank that's still to pass get scripts, even if they only wait" {
  expect sides_for("payer does a review", each(:failed, :not_run), each(:failed, :not_run))
    == ["payer", "hub", "payee"]
}

test "a bank that has passed gets its script if it takes part in its partner's test" {
  event = each(
    "payer sends pay to payee",
    "payee sends pay to payer",
    "payee sends pay to payer, dropped",
    "payer sends pay to hub",
    "hub sends pay to payer",
    "payer times out after 1s",
    "payer does a review",
  )
  expect sides_for(event, :passed, each(:failed, :not_run)) == ["payer", "hub", "payee"]
}

test "a bank that has passed and only waits gets no script" {
  event = each("hub sends pay to payee", "payee times out after 1s", "hub does a review")
  expect sides_for(event, :passed, each(:failed, :not_run)) == ["hub", "payee"]
}

// A numbered step of a script, as its words after the number.
fn steps_of(script: Str) -> List<List<Text>> {
  script.lines()
    .filter(line => line.get(0)?.is_digit() == true)
    .map(line => { line.words().list()[1..].map(word => Text(word)) })
}

// The whole round's folder, weeded by hand.
fn weeded(whole: Files) -> Files {
  due = lines_in(whole).filter(line => line.result != "pass")
  var kept: Files = Map()
  for path, text in whole {
    if not path.contains("/") { kept[path] = text }
    if not is_script(path) { continue }

    (folder, name) = path.cut_last('/')
    is_to_run = due.any(line => path.contains("/{line.test}-"))
    is_listed = due.any(line => {
      line.bank.words().list() is [bank, _, side]
        and (folder, name) == ("banks/{bank}", "{line.test}-{side}.txt")
    })

    is_counterpart = folder == "simulator" or steps_of(text).any(step => step[0] != "WAIT")
    if not (is_listed or (is_to_run and is_counterpart)) { continue }

    kept[path] = text
    for line in text.lines() {
      ["Id", _, "as", "in", sample] = line.words().list() else continue
      kept["{folder}/{sample}"] = whole.get("{folder}/{sample}") else panic("no sample {sample}")
    }
  }

  kept
}

// Rules 1 and 4 of NOTES.md: someone takes each step, and each message has both of its ends.
fn expect_can_be_run(files: Files, test: Str) {
  scripts = files.filter_map((path, text) => {
    if is_script(path) and path.contains("/{test}-") { some(steps_of(text)) } else { none }
  })

  for at in 0..scripts[0].size {
    orders = scripts.map(steps => steps[at][0]).filter(order => order != "WAIT").sorted().join(" ")
    expect orders is "RECEIVE SEND" | "DROP SEND" | "TIME" | "DO"
  }
}

test "--remaining gives the folder that weeding by hand would, and its tests can be run" (
  drawn: Case,
  marks: List<Mark>,
) {
  // Every side takes part in the opening, so only without it can a bank do nothing but wait.
  case = Case { ..drawn, skips_opening: each(false, true) }.mended()
  description = describe(case, "First", :hub)
  var first = files_for(description)
  mixed = marks + [:usual, :failing]
  first["results.csv"] = filled_in(lines_in(first), mixed, is_reversed: true)
  rows = take_back(description, first).rows
  whole = files_for(description, rows)
  files = files_for(description, rows, to_pass(rows))
  expect files == weeded(whole)
  for line in lines_in(whole) {
    if line.result != "pass" { expect_can_be_run(files, line.test) }
  }
}
