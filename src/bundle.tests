// Generates descriptions, and judges the written files by the spec's rules. It reads only their
// text, as a bank would, and cases.tests works out what to expect without the program's help.
import csv
import ./cases { Bank, Case, Cast, Event, Seat, Side }
import ./parse { parse }

type Files = Map<Text, Text>

// A numbered step of a script, with the lines below it.
data Step { order: Text, id: Text = "", sample: Text = "", move: Int? = none }

// A test, as its files show it. It has a script for each side, and `walk` lists its moves.
data Written { name: Text, cast: Cast, scripts: List<List<Step>>, walk: List<Int> }

fn files_for(case: Case) -> Files {
  scheme = parse(case.description())
  var files: Files = Map()
  each_file(scheme, plan.plan(scheme), (path, text) => {
    expect not files.has(path)
    files[path] = text
  })

  files
}

fn read_script(files: Files, folder: Str, name: Str) -> List<Step> {
  var steps = List<Step>()
  for line in (files.get("{folder}/{name}") else panic("no script {name}")).lines() {
    if line.strip_prefix("{steps.size + 1}. ") is some(order) { steps.push(Step { order }) }
    match line.words().list() {
      ["Id", id, "as", "in", path] => {
        steps[steps.size - 1].id = id.trim_suffix(",")
        steps[steps.size - 1].sample = files.get("{folder}/{path}") else panic("no sample {path}")
      }
      ["CHECK:", "move", index] => {
        expect steps[steps.size - 1].move is none
        steps[steps.size - 1].move = index.to_int()
      }
      else => {}
    }
  }

  steps
}

// Who plays each side is told by the folder that has its script.
fn read_test(files: Files, name: Str) -> Written {
  var cast: Cast = [], scripts = List<List<Step>>()
  for side in Side.all {
    script = "{name}-{side.name}.txt"
    var folder = "simulator"
    if Bank.all.first_where(bank => files.has("banks/{bank.name}/{script}")) is some(bank) {
      cast.push(Seat { bank, side })
      folder = "banks/{bank.name}"
    }

    scripts.push(read_script(files, folder, script))
  }

  walk = scripts[0].map(step => step.move else panic("a step lacks its check"))
  for script in scripts { expect script.map(step => step.move else -1) == walk }
  Written { name, cast, scripts, walk }
}

// The tests, which have to be numbered from T001 with no gaps.
fn read_tests(files: Files) -> List<Written> {
  script_count = files.count((path, _) => path.contains("/T") and not path.contains("/messages/"))
  expect script_count % Side.all.size == 0
  List.filled_by(script_count / Side.all.size, at => read_test(files, "T{(at + 1).zero_pad(3)}"))
}

fn tests_of(tests: [Written], cast: Cast) -> List<Written> {
  tests.filter(test => Set.of(test.cast) == Set.of(cast))
}

// Rules 1, 2, 3 and 5 of NOTES.md, for the tests that have these players.
fn expect_right_walks(case: Case, cast: Cast, tests: [Written]) {
  moves = case.moves()
  shortest = case.shortest(cast)
  for index, length in shortest {
    expect tests.any(test => test.walk.has(index)) == (length is not none)
  }

  for test in tests {
    var state = case.start()
    for index in test.walk {
      expect moves[index].from == state and case.lacking(cast, moves[index]).is_empty()
      state = moves[index].to
    }

    expect case.finishes().has(state)
    expect test.walk.any(index => shortest[index] == test.walk.size)
    expect test.walk.any(index => tests.count(other => other.walk.has(index)) == 1)
  }
}

fn order_for(side: Side, event: Event) -> Text {
  what = "{if event.is_duplicate() { "an exact duplicate of " } else { "" }}{event.message.name}"
  if side == event.actor {
    warning = if event.is_dropped() { " It will be dropped on purpose." } else { "" }
    match event.kind {
      :times_out => "TIME OUT after 5s."
      :does => "DO a review"
      else => "SEND {what} to {event.addressee().name}.{warning}"
    }
  } else if side != event.addressee() or not event.is_message() {
    "WAIT while {event.wording()}"
  } else if event.is_dropped() {
    "DROP {what} from {event.actor.name} on purpose. Don't process or answer it."
  } else {
    "RECEIVE {what} from {event.actor.name}."
  }
}

// Rules 4 and 6. `ids` has those of the run's messages so far.
fn expect_matching(case: Case, test: Written, edit ids: Set<Text>) {
  moves = case.moves()
  events = test.walk.map(index => moves[index].event)
  for at, event in events {
    for side in Side.all {
      expect test.scripts[Int(side)][at].order == order_for(side, event)
    }

    if not event.is_message() { continue }

    sent = test.scripts[Int(event.actor)][at]
    taken = test.scripts[Int(event.addressee())][at]
    expect not sent.sample.is_empty() and (taken.id, taken.sample) == (sent.id, sent.sample)
    if event.is_duplicate() {
      original = test.latest(events[..at], earlier => event.repeats(earlier))
      expect (sent.id, sent.sample) == (original.id, original.sample)
    } else {
      expect sent.sample == sample_for(test, events[..at], event, sent.id)
      expect not ids.has(sent.id)
      ids.add(sent.id)
    }
  }
}

// The latest of the test's first events that's wanted, as its sender's script has it.
fn Written.latest(self, events: [Event], is_wanted: fn(Event) -> Bool) -> Step {
  at = events.find_last_where(is_wanted) else panic("a message comes before its original")
  @scripts[Int(events[at].actor)][at]
}

fn Written.party(self, side: Side) -> Text {
  if cases.bank_on(@cast, side) is some(bank) { bank.name } else { "SIM-{side.name}" }
}

fn sample_for(test: Written, before: [Event], event: Event, id: Str) -> Text {
  from = test.party(event.actor)
  to = test.party(event.addressee())
  if event.message == :pay {
    return "\{\"message\": \"pay\", \"id\": \"{id}\", \"payment\": \"{test.name}-PAY\", "
      + "\"from\": \"{from}\", \"to\": \"{to}\"}\n"
  }

  var sample = "{id} in {test.name}-PAY from {from} to {to} via {test.party(:hub)}\n"
  for quoted in event.message.quoted() {
    sample += "about {test.latest(before, earlier => event.can_quote(quoted, earlier)).id}\n"
  }

  sample
}

fn expect_right_sheet(case: Case, cast: Cast, tests: [Written], sheet: [List<Text>]) {
  rows = sheet.filter(row => row[0] == cases.name_of(cast))
  expect rows.filter(row => row[1] != "").map(row => (row[1], row[3]))
    == tests.flat_map(test => test.walk.map(index => (test.name, "{index + 1}")))
  for index in 0..case.moves().size {
    is_listed = rows.any(row => row[3] == "{index + 1}" and row[6] != "")
    expect is_listed != tests.any(test => test.walk.has(index))
  }
}

test "the written files keep the spec's rules" (drawn: Case) {
  case = drawn.mended()
  files = files_for(case)
  tests = read_tests(files)
  expect case.casts().flat_map(cast => tests_of(tests, cast)) == tests

  sheet = csv.rows(files.get("coverage.csv") else "", ',')
  for cast in case.casts() {
    expect_right_walks(case, cast, tests_of(tests, cast))
    expect_right_sheet(case, cast, tests_of(tests, cast), sheet)
  }

  var ids = Set<Text>()
  for test in tests { expect_matching(case, test, edit ids) }
}

const example: [u8] = embed "../examples/instant.txt"

test "a damaged description is refused or written, and never crashes" (
  position: u16,
  new_byte: u8?,
  lost_line: u8,
) {
  var lines = example.utf8_lossy().lines().map(line => Text(line))
  _ = lines.remove(Int(lost_line) % lines.size)
  var damaged = lines.join("\n").into_bytes()
  at = Int(position) % damaged.size
  if new_byte is some(byte) { damaged[at] = byte } else { damaged.truncate(at) }

  scheme = parse(damaged.utf8_lossy()) catch _ { return }
  each_file(scheme, plan.plan(scheme), (_, text) => { expect text.ends_with("\n") })
}
