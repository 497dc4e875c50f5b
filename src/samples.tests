import ./parse { parse }

const declarations = """
  sides payer, hub, payee
  bank Ash plays payer
  start new
  states sent, passed
  finish paid
  """

// The samples of the one test that these lines make.
fn samples_of(lines: Str) -> List<Sample?> {
  scheme = parse("{declarations}\n{lines}")
  suite = plan.plan(scheme)[0]
  expect suite.walks.size == 1
  for_test(scheme, suite.test_at(0, scheme, Set()))
}

test "a template is filled in for each step that sends it" {
  samples = samples_of("""
    message pay
      | <Pay id="$\{id}" of="$\{payment}">
      |   $\{from} $\{to} $\{player of payee} $5 $\{$}\{id}
      |
      | </Pay>
    new -> sent: payer sends pay to hub
    sent -> passed: hub does a check
    passed -> paid: hub sends pay to payee
    """)
  expect samples == [
    Sample {
      id: "T001-M01",
      path: "messages/T001-M01-pay.xml",
      contents: "<Pay id=\"T001-M01\" of=\"T001-PAY\">\n  Ash SIM-hub SIM-payee $5 $\{id}\n\n</Pay>\n",
    },
    none,
    Sample {
      id: "T001-M03",
      path: "messages/T001-M03-pay.xml",
      contents: "<Pay id=\"T001-M03\" of=\"T001-PAY\">\n  SIM-hub SIM-payee SIM-payee $5 $\{id}\n\n</Pay>\n",
    },
  ]
}

test "a message with no template gets a plain sample" {
  expect samples_of("message pay\nnew -> paid: payer sends pay to hub") == [
    Sample {
      id: "T001-M01",
      path: "messages/T001-M01-pay.json",
      contents: `{"message": "pay", "id": "T001-M01", "payment": "T001-PAY", "from": "Ash", "to": "SIM-hub"}`
        + "\n",
    },
  ]
}

test "a fixed-width sample keeps its padding" {
  samples = samples_of("message pay\n  | 0200 SMITH     \nnew -> paid: payer sends pay to hub")
  expect samples[0]?.contents == "0200 SMITH     \n"
}

// What a sample is made of, as it's described and as the first step of a test fills it in.
table Part   | described: Str | filled: Str {
  space      | " "            | " "
  tab        | "\t"           | "\t"
  wide_space | "\u{a0}"       | "\u{a0}"
  word       | "é"            | "é"
  comma      | ","            | ","
  bar        | "|"            | "|"
  hash       | "#"            | "#"
  arrow      | "->"           | "->"
  brace      | "}"            | "}"
  dollar     | `${$}`         | "$"
  id         | `${id}`        | "T001-M01"
}

test "a sample is just what was described, with its blanks filled in" (
  first: List<Part>,
  rest: List<List<Part>>,
) {
  indent = each("", " \t")
  ending = each("\n", "\r\n")
  var described = "message pay{ending}", filled = ""
  for line in [first] + rest {
    described += "{indent}| {line.map(part => part.described).join("")}{ending}"
    filled += "{line.map(part => part.filled).join("")}\n"
  }

  expect samples_of("{described}new -> paid: payer sends pay to hub")[0]?.contents == filled
}

expect extension("0200 F23A") == "txt"

table Token   | text: Str {
  open_brace  | "\{"
  close_brace | "}"
  quote       | "\""
  angle       | "<"
  bracket     | "["
  digit       | "1"
  letter      | "S"
  space       | " "
  tab         | "\t"
  line_break  | "\n"
}

test "a sample's extension goes by how it begins, white space aside" (drawn: List<Token>) {
  tokens = each<List<Token>>([], [:open_brace]) + drawn
  wanted = match tokens.filter(token => token is not :space | :tab | :line_break) {
    [:angle, ..] => "xml"
    [:open_brace, :quote | :close_brace, ..] => "json"
    else => "txt"
  }

  sample = tokens.map(token => token.text).join("").replace("\n", "\n| ")
  expect samples_of("message pay\n| {sample}\nnew -> paid: payer sends pay to hub")[0]?.path
    == "messages/T001-M01-pay.{wanted}"
}

type NamePart = sim | dash | hub | dot

// It takes the simulator's name from a sample, so it follows any change to how that's made.
test "a bank's name is refused just if it begins as a simulator's does, or is too long" (
  drawn: List<NamePart>,
  is_upper: [Bool; 4],
) {
  samples = samples_of("message pay\n| $\{to}\nnew -> paid: payer sends pay to hub")
  prefix = (samples[0]?.contents else "").trim_suffix("hub\n").lower_ascii()
  name = each(prefix, "sim", "a")
    + drawn
      .map(part => match part {
        :dash => "-"
        :dot => "."
        else => part.name
      })
      .join("")

  var spelled = ""
  for at, letter in name.char_list() {
    spelled += if is_upper[at % 4] { "{letter}".upper_ascii() } else { "{letter}" }
  }

  _ = parse("{declarations}\nbank {spelled} plays hub") catch mistake {
    expect name.starts_with(prefix) or name.size > 200
    why = if name.starts_with(prefix) { "simulator" } else { "at most 200 characters" }
    expect mistake.line == 6 and mistake.message.contains(why)
    return
  }

  expect not name.starts_with(prefix) and name.size <= 200
}

test "a duplicate repeats the latest original that went the same way" {
  samples = samples_of("""
    message pay
    states second, back, again
    new -> sent: payer sends pay to hub
    sent -> second: payer sends pay to hub, dropped
    second -> back: hub sends pay to payer
    back -> again: payer resends pay to hub
    again -> paid: payer resends pay to hub
    """)
  expect samples.map(sample => sample?.id else "")
    == ["T001-M01", "T001-M02", "T001-M03", "T001-M02", "T001-M02"]
  expect samples[3] == samples[1] and samples[4] == samples[1]
}

test "a reply quotes the id that passed between the same two sides" {
  samples = samples_of("""
    message pay
    message status
      | $\{id of pay}
    states answered
    new -> sent: payer sends pay to hub
    sent -> passed: hub sends pay to payee
    passed -> answered: payee sends status to hub
    answered -> paid: hub sends status to payer
    """)
  expect samples[2]?.contents == "T001-M02\n" and samples[3]?.contents == "T001-M01\n"
}

test "each of many replies quotes the message just before it" {
  var lines = "message pay\nmessage status\n| $\{id of pay}\nstates s0\nnew -> s0: hub does x\n"
  for round in 1..=60 {
    lines += """
      states asked{round}, s{round}
      s{round - 1} -> asked{round}: payer sends pay to hub
      asked{round} -> s{round}: hub sends status to payer

      """
  }

  samples = samples_of("{lines}s60 -> paid: hub does x")
  for round in 1..=60 {
    expect samples[2 * round]?.contents == "T001-M{(2 * round).zero_pad(2)}\n"
  }
}

test "a reply that follows a duplicate quotes the original's id" {
  samples = samples_of("""
    message pay
    message status
      | $\{id of pay}
    new -> sent: payer sends pay to hub
    sent -> passed: payer resends pay to hub
    passed -> paid: hub sends status to payer
    """)
  expect samples[2]?.contents == "T001-M01\n"
}

// The samples of a test that has these events. Only a `pay` has no id to quote.
fn samples_after(events: [Str]) -> List<Text> {
  var lines = "message pay\nmessage ask\n| $\{id of pay}\nmessage status\n| $\{id of pay}\n"
  var state = "new"
  for at, event in events {
    lines += "states s{at}\n{state} -> s{at}: {event}\n"
    state = "s{at}"
  }

  samples_of("{lines}{state} -> paid: hub does x").filter_map(sample => sample?.contents)
}

test "a side that knows of no such message quotes the latest, and learns nothing by that" {
  samples = samples_after([
    "payer sends pay to hub, dropped",
    "hub sends status to payer",
    "payer sends pay to hub, dropped",
    "hub sends status to payer",
  ])
  expect samples[1] == "T001-M01\n" and samples[3] == "T001-M03\n"
}

test "a duplicate tells of its original, and stays a copy whatever its sender has learned" {
  samples = samples_after([
    "payer sends pay to hub",
    "payer sends pay to hub, dropped",
    "hub sends status to payer",
    "payer resends pay to hub",
    "hub resends status to payer",
    "hub sends status to payer",
  ])
  expect samples[2] == "T001-M01\n" and samples[4] == "T001-M01\n" and samples[5] == "T001-M02\n"
}

test "a duplicate tells of the message that its original quoted, and of no later one" {
  samples = samples_after([
    "payer sends pay to hub",
    "payer sends pay to hub, dropped",
    "payer sends ask to hub, dropped",
    "payer sends pay to hub, dropped",
    "payer resends ask to hub",
    "hub sends status to payer",
  ])
  expect samples[5] == "T001-M02\n"
}

test "late news of an older message doesn't displace a newer one" {
  samples = samples_after([
    "payer sends pay to hub, dropped",
    "hub sends pay to payer, dropped",
    "payer resends pay to hub",
    "hub sends status to payer, dropped",
    "payer sends ask to hub",
    "hub sends status to payer",
  ])
  expect samples[3] == "T001-M02\n" and samples[4] == "T001-M01\n" and samples[5] == "T001-M02\n"
}
