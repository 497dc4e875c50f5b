// Generates descriptions, and judges the written files by the spec's rules. It reads only their
// text, as a bank would, and model.tests works out what to expect without the program's help.
import codec
import csv
import sha256
import ./folders { Files, files_for, is_script }
import ./model { Bank, Case, Cast, Event, Exchange, Message, Move, Seat, Side }
import ./parse { parse }

// A numbered step of a script, with the lines below it.
data Step { order: Text, id: Text = "", path: Text = "", sample: Text = "", move: Int? = none }

// A test, as its files show it. It has a script for each side, and `walk` lists its moves.
data Written { name: Text, cast: Cast, scripts: List<List<Step>>, walk: List<Int> }

fn read_script(files: Files, folder: Str, name: Str) -> List<Step> {
  var steps = List<Step>()
  for line in (files.get("{folder}/{name}") else panic("no script {name}")).lines() {
    if line.strip_prefix("{steps.size + 1}. ") is some(order) { steps.push(Step { order }) }
    match line.words().list() {
      ["Id", id, "as", "in", path] => {
        steps[steps.size - 1].id = id.trim_suffix(",")
        steps[steps.size - 1].path = path
        steps[steps.size - 1].sample = files.get("{folder}/{path}") else panic("no sample {path}")
      }
      ["CHECK:", "move", index] => {
        expect steps[steps.size - 1].move is none
        steps[steps.size - 1].move = index.to_int()
      }
      else => {}
    }
  }

  steps
}

// Who plays each side is told by the folder that has its script.
fn read_test(files: Files, name: Str) -> Written {
  var cast: Cast = [], scripts = List<List<Step>>()
  for side in Side.all {
    script = "{name}-{side.name}.txt"
    var folder = "simulator"
    if Bank.all.first_where(bank => files.has("banks/{bank.name}/{script}")) is some(bank) {
      cast.push(Seat { bank, side })
      folder = "banks/{bank.name}"
    }

    scripts.push(read_script(files, folder, script))
  }

  walk = scripts[0].map(step => step.move else panic("a step lacks its check"))
  for script in scripts { expect script.map(step => step.move else -1) == walk }
  Written { name, cast, scripts, walk }
}

// The tests, which have to be numbered from T001 with no gaps.
fn read_tests(files: Files) -> List<Written> {
  script_count = files.count((path, _) => is_script(path))
  expect script_count % Side.all.size == 0
  List.filled_by(script_count / Side.all.size, at => read_test(files, "T{(at + 1).zero_pad(3)}"))
}

fn tests_of(tests: [Written], cast: Cast) -> List<Written> {
  tests.filter(test => Set.of(test.cast) == Set.of(cast))
}

// Rules 1, 2, 3 and 5 of NOTES.md, for the tests that have these players.
fn expect_right_walks(case: Case, cast: Cast, tests: [Written]) {
  moves = case.moves()
  shortest = case.shortest(cast)
  for index, length in shortest {
    expect tests.any(test => test.walk.has(index)) == (length is not none)
  }

  for test in tests {
    var state = case.start()
    for index in test.walk {
      expect moves[index].from == state and case.lacking(cast, moves[index]).is_empty()
      state = moves[index].to
    }

    expect case.finishes().has(state)
    expect test.walk.any(index => shortest[index] == test.walk.size)
    expect test.walk.any(index => tests.count(other => other.walk.has(index)) == 1)
  }
}

fn order_for(side: Side, event: Event) -> Text {
  what = "{if event.is_duplicate() { "an exact duplicate of " } else { "" }}{event.message.name}"
  if side == event.actor {
    warning = if event.is_dropped() { " It will be dropped on purpose." } else { "" }
    match event.kind {
      :times_out => "TIME OUT after 5s."
      :does => "DO a review"
      else => "SEND {what} to {event.addressee().name}.{warning}"
    }
  } else if side != event.addressee() or not event.is_message() {
    "WAIT while {event.wording()}"
  } else if event.is_dropped() {
    "DROP {what} from {event.actor.name} on purpose. Don't process or answer it."
  } else {
    "RECEIVE {what} from {event.actor.name}."
  }
}

// Rules 4, 6 and 7 of NOTES.md. `ids` has those of the run's messages so far.
fn expect_matching(moves: [Move], test: Written, edit ids: Set<Text>) {
  events = test.walk.map(index => moves[index].event)
  for at, event in events {
    for side in Side.all {
      expect test.scripts[Int(side)][at].order == order_for(side, event)
    }

    if not event.is_message() { continue }

    sent = test.scripts[Int(event.actor)][at]
    taken = test.scripts[Int(event.addressee())][at]
    expect not sent.sample.is_empty() and (taken.id, taken.sample) == (sent.id, sent.sample)
    if event.is_duplicate() {
      original = test.latest(events[..at], earlier => event.repeats(earlier))
      expect (sent.id, sent.sample) == (original.id, original.sample)
    } else {
      expect sent.sample == sample_for(test, events[..at], event, sent.id)
      expect not ids.has(sent.id)
      ids.add(sent.id)
    }
  }
}

// The latest of the test's first events that's wanted, as its sender's script has it.
fn Written.latest(self, events: [Event], is_wanted: fn(Event) -> Bool) -> Step {
  at = events.find_last_where(is_wanted) else panic("a message comes before its original")
  @scripts[Int(events[at].actor)][at]
}

fn Written.party(self, side: Side) -> Text {
  if model.bank_on(@cast, side) is some(bank) { bank.name } else { "SIM-{side.name}" }
}

fn sample_for(test: Written, before: [Event], event: Event, id: Str) -> Text {
  from = test.party(event.actor)
  to = test.party(event.addressee())
  if event.message == :pay {
    return "\{\"message\": \"pay\", \"id\": \"{id}\", \"payment\": \"{test.name}-PAY\", "
      + "\"from\": \"{from}\", \"to\": \"{to}\"}\n"
  }

  var sample = "{id} in {test.name}-PAY from {from} to {to} via {test.party(:hub)}\n"
  for quoted in event.message.quoted() {
    sample += "about {test.id_to_quote(before, event, quoted)}\n"
  }

  sample
}

// The latest id that the sender has seen in its own script, or else the latest.
fn Written.id_to_quote(self, before: [Event], event: Event, quoted: Message) -> Text {
  var ids = List<Text>()
  for at, earlier in before {
    if event.can_quote(quoted, earlier) { ids.push(@scripts[Int(earlier.actor)][at].id) }
  }

  script = @scripts[Int(event.actor)][..before.size]
  ids.last_where(id => script.any(step => step.tells_of(id)))
    else ids.last()
    else panic("a reply comes before the message that it quotes")
}

fn Step.tells_of(self, id: Str) -> Bool {
  (@order.starts_with("SEND") and @id == id)
    or (@order.starts_with("RECEIVE") and (@id == id or @sample.contains("about {id}\n")))
}

// The lines around a script's steps. `suite` has all the tests with the same players.
fn expect_right_frames(case: Case, files: Files, test: Written, suite: [Written]) {
  moves = case.moves()
  own = Set.of(test.walk).keys().filter(index => suite.count(other => other.walk.has(index)) == 1)
  purpose = own.map(index => "  {moves[index].wording()}\n").join("")
  end = moves[test.walk[test.walk.size - 1]].to
  for side in Side.all {
    script = files.get("{test.folder(side)}/{test.name}-{side.name}.txt") else ""
    partners = Side.all.filter(other => other != side).map(other => test.role(other)).join(", ")
    expect script.contains("Test {test.name}: script for {test.role(side)}\n\nWith: {partners}\n")
    expect script.contains("This test is here to cover:\n{purpose}\n")
    expect script.contains("The payment ends in the state {end}.\n")
  }
}

fn Written.folder(self, side: Side) -> Text {
  if model.bank_on(@cast, side) is some(bank) { "banks/{bank.name}" } else { "simulator" }
}

fn Written.role(self, side: Side) -> Text {
  player = if model.bank_on(@cast, side) is some(bank) { bank.name } else { "the simulator" }
  "{player} as {side.name}"
}

// A player gets the samples that its scripts name, and none of anyone else's messages.
fn expect_no_stray_samples(files: Files, tests: [Written]) {
  var named = Set<Text>()
  for test in tests {
    for side in Side.all {
      for step in test.scripts[Int(side)] {
        expect step.path.is_empty() or not step.order.starts_with("WAIT")
        named.add("{test.folder(side)}/{step.path}")
      }
    }
  }

  expect files.keys().filter(path => path.contains("/messages/") and not named.has(path)) == []
}

test "the written files keep the spec's rules" (drawn: Case) {
  case = drawn.mended()
  files = files_for(case.description())
  tests = read_tests(files)
  expect case.casts().flat_map(cast => tests_of(tests, cast)) == tests

  for cast in case.casts() {
    suite = tests_of(tests, cast)
    expect_right_walks(case, cast, suite)
    for test in suite { expect_right_frames(case, files, test, suite) }
  }

  var ids = Set<Text>()
  for test in tests { expect_matching(case.moves(), test, edit ids) }
  expect_no_stray_samples(files, tests)
}

// A Case's walks are seldom long enough for a side to miss a message, and hear of it later.
test "a reply quotes the latest message that its sender knows of" (drawn: List<Exchange>) {
  moves = model.conversation(drawn)
  [test] = read_tests(files_for(model.describe_conversation(moves))) else panic("there's one walk")
  var ids = Set<Text>()
  expect_matching(moves, test, edit ids)
}

// The reports are compared a row at a time, with a | between cells.

// Each move's number, line and wording.
fn key_rows(case: Case) -> List<Text> {
  moves = case.moves()
  lines = model.line_numbers(case.description())
  List.filled_by(moves.size, index => "{index + 1}|{lines[index]}|{moves[index].wording()}")
}

fn left_out(case: Case, tests: [Written]) -> List<Int> {
  List
    .filled_by(case.moves().size, index => Int(index))
    .filter(index => not tests.any(test => test.walk.has(index)))
}

fn sheet_rows(case: Case, tests: [Written]) -> List<Text> {
  key = key_rows(case)
  var rows: List<Text> = ["banks|test|step|number|line|transition|why left out"]
  for cast in case.casts() {
    banks = model.name_of(cast)
    own = tests_of(tests, cast)
    for test in own {
      for at, index in test.walk { rows.push("{banks}|{test.name}|{at + 1}|{key[index]}|") }
    }

    for index in left_out(case, own) {
      rows.push("{banks}|||{key[index]}|{case.reason(cast, case.moves()[index])}")
    }
  }

  rows
}

fn summary_rows(case: Case, tests: [Written]) -> List<Text> {
  key = key_rows(case)
  untested = left_out(case, tests)
  test_count = if tests.size == 1 { "1 test" } else { "{tests.size.with_commas()} tests" }
  var rows: List<Text> = [
    "Payment certification",
    "{test_count}, covering {key.size - untested.size} of {key.size} transitions",
    "Banks|Tests|Transitions",
  ]
  for cast in case.casts() {
    own = tests_of(tests, cast)
    rows.push("{model.name_of(cast)}|{own.size}|{key.size - left_out(case, own).size}")
  }

  if not untested.is_empty() { rows.append(["In no script", "No.|Line|Transition|Why"]) }
  for index in untested {
    why = case.fault(case.moves()[index]) else "no bank has the features for a walk through it"
    rows.push("{key[index]}|{why}")
  }

  rows
}

// One lineup's part of coverage.txt.
fn section_rows(case: Case, cast: Cast, tests: [Written]) -> List<Text> {
  moves = case.moves()
  var rows: List<Text> = [model.name_of(cast)]
  rows.push(
    if tests.is_empty() {
      "No tests: no walk from start to finish applies."
    } else {
      "Test|Ends in|Features|Transitions, in order"
    }
  )

  for test in tests {
    var features = List<Text>(), numbers = List<Text>()
    for index in test.walk {
      for need in moves[index].needs {
        if need.side is some(side) and model.bank_on(cast, side) is none { continue }
        features.push_unique(need.wording())
      }

      is_unique = tests.count(other => other.walk.has(index)) == 1
      numbers.push(if is_unique { "{index + 1}*" } else { "{index + 1}" })
    }

    if features.is_empty() { features.push("-") }
    end = moves[test.walk[test.walk.size - 1]].to
    rows.push("{test.name}|{end}|{features.join(", ")}|{numbers.join(" ")}")
  }

  omitted = left_out(case, tests)
  if not omitted.is_empty() { rows.push("Left out|Why") }
  for index in omitted { rows.push("{index + 1}|{case.reason(cast, moves[index])}") }
  rows
}

test "the reports say just what the scripts cover, and why the rest is left out" (drawn: Case) {
  case = drawn.mended()
  files = files_for(case.description())
  tests = read_tests(files)
  expect csv.rows(files.get("coverage.csv") else "", ',').map(row => row.join("|"))
    == sheet_rows(case, tests)

  var rows = summary_rows(case, tests)
  rows.append(["Transitions", "No.|Line|Transition"])
  rows.append(key_rows(case))
  rows.push("Below, * marks a transition that no other test in its table covers.")
  for cast in case.casts() { rows.append(section_rows(case, cast, tests_of(tests, cast))) }
  expect model.read_rows(files.get("coverage.txt") else "") == rows
}

test "the sheet has a row for each script in a bank's folder" (drawn: Case) {
  files = files_for(drawn.mended().description())
  code = codec.hex(sha256.sha256(files.get("as-issued.txt") else ""))[..12]
  var rows: List<Text> = ["test|bank|result|note (issue {code})"]
  for test in read_tests(files) {
    for seat in test.cast { rows.push("{test.name}|{model.name_of([seat])}||") }
  }

  expect csv.rows(files.get("results.csv") else "", ',').map(row => row.join("|")) == rows
}

// `none` is a tab, which would otherwise be drawn too seldom.
test "the engineer's own words reach the script and both tables" (drawn: List<Char?>) {
  chars = drawn.filter(char => not (char is some(c) and c.is_unsafe_to_print()))
  words = "({chars.map(char => "{char else '\t'}").join("")})"
  files = files_for("""
    title {words}
    sides a
    bank Ash plays a
    start new
    states stuck
    finish paid
    new -> paid: a does {words}
      check a: {words}
    paid -> stuck: a does {words}
    """)
  script = files.get("banks/Ash/T001-a.txt") else ""
  expect script.starts_with("{words}\n") and script.contains("1. DO {words}\n   CHECK: {words}\n")

  // A tab would spoil the columns.
  cell = "a does {words.replace("\t", " ")}"
  report = files.get("coverage.txt") else ""
  expect report.contains("new -> paid: {cell}\n")
  expect report.contains("paid -> stuck: {cell}  no finish can be reached after it\n")
}

const example: [u8] = embed "../examples/instant.txt"

test "a damaged description is refused or written, and never crashes" (
  position: u16,
  new_byte: u8?,
  lost_line: u8,
) {
  var lines = example.utf8_lossy().lines().map(line => Text(line))
  _ = lines.remove(Int(lost_line) % lines.size)
  var damaged = lines.join("\n").into_bytes()
  at = Int(position) % damaged.size
  if new_byte is some(byte) { damaged[at] = byte } else { damaged.truncate(at) }

  description = damaged.utf8_lossy()
  _ = parse(description) catch _ { return }
  for path, text in files_for(description) {
    expect if path == "as-issued.txt" { text == description } else { text.ends_with("\n") }
  }
}
