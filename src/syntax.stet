// Sorts a description's lines by kind, and splits them into words. It looks at one line alone.
import unicode
import ./problems { Mistake }

// A sample's line and a detail add to a declaration above them.
pub type Line =
  | blank
  | comment(text: Str)
  | sample(text: Str)
  | detail(text: Str, words: List<Str>)
  | declaration(text: Str, words: List<Str>)

// Refuses a line that an editor could show as something other than it is.
pub fn sort_line(whole: Str, number: Size) -> Line {
  // Spaces at the end of a sample's line are part of it, as in a record of fixed width.
  text = if whole.trim_start().starts_with("|") { whole.trim_start() } else { whole.trim() }
  if text.is_empty() { return :blank }
  if text.starts_with("#") {
    refuse_hidden_line(text, number)
    return :comment(text.trim_chars("#"))
  }

  if text.chars.any(c => c != '\t' and c.is_unsafe_to_print()) {
    fail Mistake { line: number, message: "the line has a control character" }
  }

  if text.strip_prefix("|") is some(sample) { return :sample(sample.trim_prefix(" ")) }
  words = words_of(text)
  if is_detail(words) { :detail(text, words) } else { :declaration(text, words) }
}

fn refuse_hidden_line(comment: Str, number: Size) {
  // Each of these is white space, so one that's left after trimming has text after it.
  char = unicode.trim(comment).chars.first_where(may_break_line) else return
  fail Mistake {
    line: number,
    message: "the comment has U+{Int(char).hex(4).upper_ascii()} with more text after it, which "
      + "some editors show as a new line, so replace it with an ordinary line break or a space",
  }
}

fn may_break_line(char: Char) -> Bool {
  char is '\r' | '\u{b}' | '\u{c}' | '\u{85}' | '\u{2028}' | '\u{2029}'
}

// A transition may begin at a state that has one of these names.
fn is_detail(words: [Str]) -> Bool {
  words is ["supports" | "needs" | "check", ..] and words is not [_, "->", ..]
}

const indentation = ascii_set(" \t")

pub fn indent_of(whole: Str) -> Size { whole.skip(0, indentation) }

const separators = ascii_set(" \t,")

// Commas only make a list easier to read, so they separate words as spaces do.
pub fn words_of(text: Str) -> List<Str> {
  text.split_in(separators).filter(word => not word.is_empty())
}

// The free text that follows a line's first words, with its commas.
pub fn after_words(text: Str, count: Size) -> Str {
  var rest = text[text.skip(0, separators)..]
  for _ in 0..count {
    end = rest.find_in(separators) else rest.size
    rest = rest[rest.skip(end, separators)..]
  }

  rest
}
