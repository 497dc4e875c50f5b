// Generates descriptions, and judges the written files by the spec's rules. It reads only their
// text, as a bank would, and works out what to expect without the program's help.
import csv
import ./parse { parse }

type State = s0 | s1 | s2 | s3
type Side = payer | hub | payee
type Feature = recall | retry
type Kind = sends | sends_dropped | resends | times_out
data Arrow { from: State, to: State, kind: Kind, actor: Side, need: Feature?, needed_of: Side? }
data Case { arrows: List<Arrow>, ash: List<Feature>, elm: List<Feature> }

table addressee(actor: Side) -> Side {
  :payer => :hub
  :hub   => :payee
  :payee => :payer
}

// Every walk begins with these three transitions, so a duplicate always has an original.
const opening_size = 3

fn Case.description(self) -> Text {
  var lines: List<Text> = [
    "sides payer, hub, payee",
    "features recall, retry",
    "bank Ash plays payer",
  ]
  for feature in @ash { lines.push("supports {feature.name}") }
  lines.push("bank Elm plays payee")
  for feature in @elm { lines.push("supports {feature.name}") }
  lines.push("""
    pair Ash as payer, Elm as payee
    start new
    states a, b, s0, s3
    finish s1, s2
    message pay
    new -> a: payer sends pay to hub
    a -> b: hub sends pay to payee
    b -> s0: payee sends pay to payer
    """)
  for index, arrow in @arrows {
    actor = arrow.actor.name
    to = addressee(arrow.actor).name
    event = match arrow.kind {
      :sends => "{actor} sends pay to {to}"
      :sends_dropped => "{actor} sends pay to {to}, dropped"
      :resends => "{actor} resends pay to {to}"
      :times_out => "{actor} times out after 5s"
    }

    lines.push("{arrow.from.name} -> {arrow.to.name}: {event}")
    for side in Side.all { lines.push("check {side.name}: arrow {index}") }
    if arrow.need is some(feature) {
      of = if arrow.needed_of is some(side) { " of {side.name}" } else { "" }
      lines.push("needs {feature.name}{of}")
    }
  }

  lines.join("\n")
}

table Cast | banks: Str                   | has_ash: Bool | has_elm: Bool {
  ash      | "Ash as payer"               | true          | false
  elm      | "Elm as payee"               | false         | true
  both     | "Ash as payer, Elm as payee" | true          | true
}

fn Cast.folder(self, side: Side) -> Str {
  if side == :payer and @has_ash { return "banks/Ash" }
  if side == :payee and @has_elm { "banks/Elm" } else { "simulator" }
}

fn Case.applies(self, cast: Cast, arrow: Arrow) -> Bool {
  feature = arrow.need else return true
  ash_lacks = cast.has_ash and not @ash.has(feature) and (arrow.needed_of else :payer) == :payer
  elm_lacks = cast.has_elm and not @elm.has(feature) and (arrow.needed_of else :payee) == :payee
  not ash_lacks and not elm_lacks
}

// The arrows that lie on a path from start to finish that the banks can take.
fn Case.due(self, cast: Cast) -> Set<Int> {
  usable = @arrows.filter(arrow => @applies(cast, arrow))
  var reached = Set.of([State.s0]), finishing = Set.of([State.s1, State.s2])
  for _ in State.all {
    for arrow in usable {
      if reached.has(arrow.from) { reached.add(arrow.to) }
      if finishing.has(arrow.to) { finishing.add(arrow.from) }
    }
  }

  var due = Set<Int>()
  for index, arrow in @arrows {
    if @applies(cast, arrow) and reached.has(arrow.from) and finishing.has(arrow.to) {
      due.add(index)
    }
  }

  due
}

// A numbered step of a script, with the lines below it.
data Step { order: Text, id: Text = "", sample: Text = "", arrow: Int? = none }

fn read_script(files: Map<Text, Text>, folder: Str, name: Str) -> List<Step> {
  var steps = List<Step>()
  for line in (files.get("{folder}/{name}") else panic("no script {name}")).lines() {
    if line.strip_prefix("{steps.size + 1}. ") is some(order) { steps.push(Step { order }) }
    match line.words().list() {
      ["Id", id, "as", "in", path] => {
        steps[steps.size - 1].id = id
        steps[steps.size - 1].sample = files.get("{folder}/{path}") else panic("no sample {path}")
      }
      ["CHECK:", "arrow", index] => steps[steps.size - 1].arrow = index.to_int()
      else => {}
    }
  }

  steps
}

fn expect_matching(scripts: [List<Step>], edit ids: Set<Text>) {
  for at in 0..scripts[0].size {
    busy = Side.all.filter(side => not scripts[Int(side)][at].order.starts_with("WAIT"))
    sender = busy.first_where(side => scripts[Int(side)][at].order.starts_with("SEND")) else {
      expect busy.map(side => scripts[Int(side)][at].order) == ["TIME OUT after 5s."]
      continue
    }

    sent = scripts[Int(sender)][at]
    taken = scripts[Int(addressee(sender))][at]
    is_duplicate = sent.order.contains("duplicate")
    verb = if sent.order.contains("dropped") { "DROP" } else { "RECEIVE" }
    what = if is_duplicate { "an exact duplicate of pay" } else { "pay" }
    expect busy.size == 2 and sent.order.starts_with("SEND {what} to {addressee(sender).name}.")
    expect taken.order.starts_with("{verb} {what} from {sender.name}")
    expect not sent.sample.is_empty() and (taken.id, taken.sample) == (sent.id, sent.sample)
    if is_duplicate {
      expect scripts[Int(sender)][..at].any(step => {
        step.order.starts_with("SEND pay") and (step.id, step.sample) == (sent.id, sent.sample)
      })
    } else {
      expect not ids.has(sent.id)
      ids.add(sent.id)
    }
  }
}

test "the written files keep the spec's rules" (case: Case) {
  scheme = parse(case.description())
  var files = Map<Text, Text>(), ids = Set<Text>()
  each_file(scheme, plan.plan(scheme), (path, text) => {
    expect not files.has(path)
    files[path] = text
  })

  sheet = csv.rows(files.get("coverage.csv") else "", ',')
  var script_count = 0
  for cast in Cast.all {
    rows = sheet.filter(row => row[0] == cast.banks)
    var covered = Set<Int>()
    for name in Set.of(rows.map(row => row[1]).filter(name => name != "")) {
      scripts =
        Side.all.map(side => read_script(files, cast.folder(side), "{name}-{side.name}.txt"))
      script_count += scripts.size
      arrows = scripts[0].filter_map(step => step.arrow)
      expect scripts.all(script => script.size == opening_size + arrows.size)
      expect_matching(scripts, edit ids)

      var state = State.s0
      for index in arrows {
        expect case.arrows[index].from == state and case.applies(cast, case.arrows[index])
        state = case.arrows[index].to
      }

      expect state is :s1 | :s2
      expect rows.filter(row => row[1] == name)[opening_size..].map(row => row[3])
        == arrows.map(index => "{opening_size + index + 1}")
      covered.extend(arrows)
    }

    expect covered == case.due(cast)
    for index in 0..case.arrows.size {
      is_listed = rows.any(row => row[3] == "{opening_size + index + 1}" and row[6] != "")
      expect is_listed != covered.has(index)
    }
  }

  expect files.count((path, _) => path.ends_with(".txt") and path != "coverage.txt") == script_count
}

const example: [u8] = embed "../examples/instant.txt"

test "a damaged description is refused or written, and never crashes" (
  position: u16,
  new_byte: u8?,
  lost_line: u8,
) {
  var lines = example.utf8_lossy().lines().map(line => Text(line))
  _ = lines.remove(Int(lost_line) % lines.size)
  var damaged = lines.join("\n").into_bytes()
  at = Int(position) % damaged.size
  if new_byte is some(byte) { damaged[at] = byte } else { damaged.truncate(at) }

  scheme = parse(damaged.utf8_lossy()) catch _ { return }
  each_file(scheme, plan.plan(scheme), (_, text) => { expect text.ends_with("\n") })
}
