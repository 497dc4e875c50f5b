import ./model { Case }

// Seven lines, so a line that's added to them is line 8.
pub const declarations = """
  sides payer, hub
  features recall, retry
  bank Ash plays payer
  start new
  states sent
  finish paid
  message pay
  """

pub fn parse_with(lines: Str) -> Scheme { parse("{declarations}\n{lines}") }

// The mistake in a description, as "LINE: MESSAGE".
fn mistake_in(text: Str) -> Text {
  _ = parse(text) catch e { return "{e.line else 0}: {e.message}" }
  "no mistake"
}

pub fn mistake_with(lines: Str) -> Text { mistake_in("{declarations}\n{lines}") }

test "each kind of transition reads back as it was written" {
  line = each(
    "new -> sent: payer sends pay to hub",
    "new -> sent: payer sends pay to hub, dropped",
    "sent -> sent: payer resends pay to hub",
    "sent -> sent: payer resends pay to hub, dropped",
    "sent -> new: hub times out after 500ms",
    "sent -> new: hub times out after 20s",
    "sent -> new: hub times out after 5m",
    "sent -> new: hub times out after 2h",
    "sent -> paid: hub does the booking: debit, then credit",
  )
  expect parse_with(line).transitions.map(transition => transition.wording()) == [line]
}

test "checks belong to the transition above" {
  scheme = parse_with("""
    new -> sent: payer sends pay to hub
    sent -> paid: hub does nothing
      # An indented comment doesn't end a transition.
      check payer: one debit, no more
      check hub: a credit
    """)
  expect scheme.transitions[0].checks.is_empty()
  expect scheme.transitions[1].checks == [
    Check { side: "payer", text: "one debit, no more" },
    Check { side: "hub", text: "a credit" },
  ]
}

test "a byte-order mark, CR LF and tabs are accepted" {
  scheme = parse("\u{feff}title\tFast, safe\r\n{declarations.replace("\n", "\r\n")}\r\n")
  expect scheme.title == "Fast, safe" and scheme.states == ["new", "sent", "paid"]
}

test "the start may be a finish too" { expect parse_with("finish new").finishes.has("new") }

test "a description needs a start, a finish and a bank" {
  expect mistake_in("") == "0: there's no start state"
  expect mistake_in("start new") == "0: there's no finish state"
  expect mistake_in("start new\nfinish paid") == "0: there's no bank"
}

test "names are declared once, before they're used" {
  expect mistake_with("states Sent") == "8: there's already a state named `sent`"
  expect mistake_with("start again") == "8: there's already a start state"
  expect mistake_with("title a\ntitle b") == "9: there's already a title"
  expect mistake_with("new -> snet: hub does x") == "8: no state named `snet` is declared above"
  expect mistake_with("new -> sent: Hub does x") == "8: the side `Hub` was declared as `hub`"
  expect mistake_with("new -> sent: payer sends cash to hub")
    == "8: no message named `cash` is declared above"
  expect mistake_with("sides {each("..", "a/b", "é", "-a", "a<b")}").contains("isn't a name")
}

test "a line that's malformed says what was expected" {
  expect mistake_with("start") == "8: expected `start NAME`"
  expect mistake_with(each(",", "new->sent: hub does x")).starts_with("8: expected a keyword")
  expect mistake_with("new -> sent") == "8: expected `STATE -> STATE: EVENT`"
  expect mistake_with("new -> sent: hub sings").starts_with("8: expected `SIDE sends")
  expect mistake_with("new -> sent: hub times out after {each("20", "s", "0s", "-1s", "2d")}")
    == "8: expected a time such as 500ms, 20s, 5m or 2h"
  expect mistake_with("new -> sent: hub sends pay to hub")
    == "8: hub can't send a message to itself"
  expect mistake_with("check hub: x") == "8: `check` belongs below a transition"
  expect mistake_with("new -> sent: hub does x\ncheck hub:") == "9: expected `check SIDE: TEXT`"
  expect mistake_with("title a\u{1b}[2J") == "8: the line has a control character"
}

test "banks play sides, support features and are paired" {
  scheme = parse_with("""
    bank Elm plays payer, hub, payer
      supports recall
      supports retry
    pair Ash as payer, Elm as hub
    """)
  expect scheme.bank("Ash") == Bank { sides: ["payer"] }
  expect scheme.bank("Elm").sides == ["payer", "hub"]
  expect scheme.bank("Elm").features.keys() == ["recall", "retry"]
  expect scheme.pairings
    == [[Seat { side: "payer", bank: "Ash" }, Seat { side: "hub", bank: "Elm" }]]
}

test "a feature is needed of every bank or of one side" {
  scheme = parse_with("new -> paid: hub does x\n needs recall, retry\n needs retry of hub")
  expect scheme.transitions[0].needs == [
    Need { feature: "recall", side: none },
    Need { feature: "retry", side: none },
    Need { feature: "retry", side: "hub" },
  ]
}

test "a line may list several features, and a pairing several banks" {
  scheme = parse_with("""
    sides payee
    bank Elm plays hub, payee
      supports recall, retry
    pair Ash as payer, Elm as hub, Elm as payee
    pair Ash as payer, Elm as hub
    pair Ash as payer, Elm as payee
    """)
  expect scheme.bank("Elm").features.keys() == ["recall", "retry"]
  expect scheme.pairings.map(lineup => lineup.map(seat => seat.side).join(" "))
    == ["payer hub payee", "payer hub", "payer payee"]
}

test "a feature that's needed of one side can be needed of another too" {
  scheme = parse_with("""
    new -> paid: hub does x
      needs retry of payer
      needs retry, recall of hub
      needs retry of payer
      needs recall
    """)
  expect scheme.transitions[0].needs == [
    Need { feature: "retry", side: "payer" },
    Need { feature: "retry", side: "hub" },
    Need { feature: "recall", side: "hub" },
    Need { feature: "recall", side: none },
  ]
}

test "mistakes about banks and features are refused" {
  expect mistake_with("bank ASH plays hub") == "8: there's already a bank named `Ash`"
  expect mistake_with("bank Elm") == "8: expected `bank NAME plays SIDE, ...`"
  expect mistake_with("supports recall") == "8: `supports` belongs below a bank"
  expect mistake_with("needs recall") == "8: `needs` belongs below a transition"
  expect mistake_with("new -> paid: hub does x\nneeds recal")
    == "9: no feature named `recal` is declared above"
  expect mistake_with("pair Ash as payer, Ash as hub") == "8: Ash doesn't play hub"
  expect mistake_with("pair Ash as payer, Ash as payer") == "8: payer is played twice"
  expect mistake_with(each("pair", "pair Ash as payer", "pair Ash as payer, Ash"))
    == "8: expected `pair BANK as SIDE, BANK as SIDE, ...`"
}

test "mistakes in a sample are refused" {
  expect mistake_with("states more\n| x") == "9: a line of a sample belongs below a message"
  expect mistake_with("| x\u{c}") == "8: the line has a control character"
  expect mistake_with(`| ${id`) == "8: a `$\{` has no `}`"
  expect mistake_with(`| ${amount}`).starts_with("8: `amount` isn't one of id, ")
  expect mistake_with(`| ${player of payee}`) == "8: no side named `payee` is declared above"
}

test "a message can't be repeated or quoted where it may not have been sent" {
  expect mistake_with("new -> paid: payer resends pay to hub")
    == "8: this needs an earlier pay from payer to hub, but it can come first"
  expect mistake_with("""
    new -> sent: payer sends pay to hub
    new -> sent: hub sends pay to payer
    sent -> paid: payer resends pay to hub
    """)
    == "10: this needs an earlier pay from payer to hub, but there's none on the way by lines: 9"
  expect mistake_with("message ok\n| $\{id of pay}\nnew -> paid: hub sends ok to payer")
    == "10: this needs an earlier pay between hub and payer, but it can come first"
}

test "a reference is checked at each transition that makes it" {
  expect mistake_with("""
    new -> sent: payer sends pay to hub
    sent -> paid: payer resends pay to hub
    new -> paid: payer resends pay to hub
    """)
    == "10: this needs an earlier pay from payer to hub, but it can come first"
}

test "each id that a sample quotes has to have been sent" {
  expect mistake_with("""
    message ok
    message done
      | $\{id of pay} $\{id of ok}
    new -> sent: payer sends pay to hub
    sent -> paid: hub sends done to payer
    """)
    == "12: this needs an earlier ok between hub and payer, but there's none on the way by lines: 11"
}

test "a description is refused just if a payment can reach a reference too early" (case: Case) {
  text = case.description()
  early = case.moves().filter(move => case.is_too_early(move)).map(move => move.wording())
  _ = parse(text) catch mistake {
    expect mistake.message.starts_with("this needs an earlier ")
    expect mistake.line is some(line) and early.has(text.lines()[line - 1])
    return
  }

  expect early.is_empty()
}

test "free text may begin with a remark, and `#` within a word isn't one" {
  line = each("title ", "new -> paid: hub does ", "new -> paid: hub does x\ncheck hub:")
  expect parse_with("{line}# why").warnings.size == 1
  expect parse_with("{line}field #20 of C# is #,##0.00 ## 1").warnings.is_empty()
}

// Each kind of line that may follow the declarations.
pub const every_kind_of_line = """
  title Payment
  sides payee
  features refund
  bank Elm plays hub
    supports recall
  pair Ash as payer, Elm as hub
  states late
  finish lost
  message ok
    | text
  # A comment
  new -> sent: payer sends pay to hub
  sent -> late: payer times out after 5s
  late -> paid: hub does a review
    needs recall
    check hub: a credit
  """

// In `shape`, all white space is a space, and all else but `#` is an x.
table Scrap | text: Str | shape: Str {
  hash      | "#"       | "#"
  space     | " "       | " "
  spaced    | " # "     | " # "
  tab       | "\t"      | " "
  no_break  | "\u{a0}"  | " "
  digits    | "20"      | "x"
  comma     | ","       | "x"
  colon     | ":"       | "x"
}

test "a line that's accepted is warned of once, just if it has what looks like a remark" (
  scraps: List<Scrap>,
) {
  added = scraps.map(scrap => scrap.text).join("")
  has_remark = "x{scraps.map(scrap => scrap.shape).join("")} ".contains(" # ")
  for at, line in every_kind_of_line.lines() {
    has_text = ["title", " does ", "check"].any(word => line.contains(word))
    is_exempt = line is "  | text" | "# A comment"
    scheme = parse_with(every_kind_of_line.replace(line, "{line}{added}")) catch _ {
      expect not has_text and not is_exempt
      continue
    }

    wanted: List<Size> = if has_remark and not is_exempt { [at + 8] } else { [] }
    expect scheme.warnings.map(warning => warning.line) == wanted
  }
}
