import ./parse { declarations, mistake_with, parse_with }

test "a line of detail can't reach back past another declaration" {
  (subject, detail) = each(
    ("bank Elm plays hub", "supports recall"),
    ("new -> paid: hub does x", "needs recall"),
    ("new -> paid: hub does x", "check hub: y"),
    ("message ok", "| text"),
  )
  between = each("title T", "sides payee", "features refund", "states late", "finish lost")
  mistake = mistake_with("{subject}\n{between}\n{detail}")
  expect mistake.starts_with("10: ") and mistake.contains(" belongs below a ")
}

test "a comment ends what's above it, unless it's indented further" {
  (subject, detail) = each(
    ("bank Elm plays hub", "supports recall"),
    ("new -> paid: hub does x", "needs recall"),
    ("new -> paid: hub does x", "check hub: y"),
    ("message ok", "| text"),
    ("check -> paid: hub does x", "needs recall"),
  )
  outer = each("", " ", "\t", " \t")
  inner = each("", " ", "\t", "  ", "\t\t\t")

  // Neither the detail above the comment nor a later, deeper comment makes any difference.
  mistake = mistake_with(
    "states check\n{outer}{subject}\n    {detail}\n{inner}# x\n\n      # y\n    {detail}"
  )
  if inner.size > outer.size {
    expect mistake == "no mistake"
  } else {
    expect mistake.starts_with("14: ") and mistake.contains("the comment on line 11 ")
  }
}

test "a comment isn't blamed if it ended nothing" {
  expect mistake_with("states late\n# x\nneeds recall") == "10: `needs` belongs below a transition"
}

table Declared | heading: Str                 | details: List<Text> {
  bank         | "bank NAME plays hub"        | ["supports recall", "supports retry"]
  message      | "message NAME"               | ["| NAME", "|"]
  transition   | "new -> paid: hub does NAME" | ["needs recall", "check hub: NAME"]
}

table Indent | text: Str {
  flush      | ""
  space      | " "
  tab        | "\t"
  deep       | "    "
}

type DetailCount = Int where 0 <= it <= 2

// A bank, a message or a transition, with its details.
data Block { declared: Declared, indent: Indent, detail_count: DetailCount, detail_indent: Indent }

fn Block.lines(self, name: Str) -> List<Text> {
  details = @declared.details[..@detail_count].map(detail => "{@detail_indent.text}{detail}")
  lines: List<Text> = ["{@indent.text}{@declared.heading}", ""]
  (lines + details).map(line => line.replace("NAME", name))
}

test "commenting out a bank, a message or a transition changes no other silently" (
  above: List<Block>,
  unwanted: Block,
  below: List<Block>,
) {
  var before = "", after = ""
  for at, block in above { before += "{block.lines("a{at}").join("\n")}\n" }
  for at, block in below { after += "\n{block.lines("b{at}").join("\n")}" }

  // The mark goes at the margin or before the first word, on the first line or on all of them.
  var lines = unwanted.lines("unwanted")
  is_at_margin = each(true, false)
  is_whole = each(true, false)
  for edit line in lines[..if is_whole { lines.size } else { 1 }] {
    line.insert(if is_at_margin { 0 } else { line.size - line.trim_start().size }, "# ")
  }

  has_stray_details = not is_whole and unwanted.detail_count > 0
  scheme = parse_with("{before}{lines.join("\n")}{after}") catch _ {
    expect has_stray_details
    return
  }

  if has_stray_details {
    // The comment was indented further than the line above, so the first detail is warned of.
    expect not is_at_margin and unwanted.indent.text.size > (above.last()?.indent.text.size else 0)
    first_detail = "{declarations}\n{before}".count("\n") + 3
    expect scheme.warnings.map(warning => warning.line) == [first_detail]
  } else {
    expect scheme == parse_with("{before}{"\n".repeat(lines.size - 1)}{after}")
  }
}
