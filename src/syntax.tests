import ./parse { every_kind_of_line, mistake_with, parse_with }

// `shown` is what an editor that breaks lines wherever it can would show, without white space.
table Inside      | text: Str      | shown: Str {
  words           | "needs recall" | "x"
  hash            | "#"            | "x"
  escape          | "\u{1b}"       | "x"
  dots            | "…"            | "x"
  space           | " \t"          | ""
  no_break        | "\u{a0}"       | ""
  carriage_return | "\r"           | "\n"
  vertical_tab    | "\u{b}"        | "\n"
  form_feed       | "\u{c}"        | "\n"
  next_line       | "\u{85}"       | "\n"
  line_end        | "\u{2028}"     | "\n"
  paragraph_end   | "\u{2029}"     | "\n"
}

fn expect_hides_nothing(comment: [Inside], ending: Str) {
  text = comment.map(piece => piece.text).join("")
  shown = "#{comment.map(piece => piece.shown).join("")}"
  has_second_line = shown.lines().count(line => not line.is_empty()) > 1
  for at, line in every_kind_of_line.lines() {
    commented = every_kind_of_line.replace(line, "{line}\n    #{text}").replace("\n", ending)
    if has_second_line {
      expect mistake_with(commented).starts_with("{at + 9}: the comment has U+")
    } else {
      expect parse_with(commented) == parse_with(every_kind_of_line.replace(line, "{line}\n"))
    }
  }
}

test "a comment is refused just if an editor could show more text below it" (
  comment: List<Inside>,
) {
  expect_hides_nothing(comment, each("\n", "\r\n"))
}

test "each kind of line break is refused before text, and accepted before white space" {
  expect_hides_nothing([each(Inside.all), each(Inside.all)], "\r\n")
}
