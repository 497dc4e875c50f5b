// Tracks which declaration a line of detail belongs to. A comment may once have been a declaration,
// whose details mustn't pass silently to the one above. This is rule 8 of NOTES.md.
import ./problems { Mistake, Warning }
import ./syntax { words_of }

// What a line of detail such as `check` adds to.
pub type Subject =
  | nothing
  | bank(Text)
  | message(Text)
  | transition(Size)
  | ended(comment_line: Size)

// The latest declaration, and what the comments below it have done.
pub type Outline {
  pub readonly subject: Subject,
  indent: Size,
  // The line of a commented-out declaration that was indented too far to end the subject.
  hidden_declaration: Size? = none,
}

pub fn Outline.new(take subject: Subject, indent: Size) -> Outline { Outline { subject, indent } }

// A comment ends the subject, unless it's indented further.
pub fn Outline.pass_comment(edit self, comment: Str, indent: Size, line: Size) {
  if @subject is :nothing | :ended(_) { return }
  if indent <= @indent {
    @subject = :ended(line)
  } else if looks_like_subject(comment) {
    @hidden_declaration = line
  }
}

fn looks_like_subject(text: Str) -> Bool {
  words = words_of(text)
  words is ["bank", _, "plays", _, ..] | ["message", _]
    or (words is [_, "->", ..] and text.has(':'))
}

// A line of detail goes to the subject, with a warning if it may have been written for another.
pub fn Outline.pass_detail(edit self, line: Size, edit warnings: List<Warning>) {
  comment_line = @hidden_declaration.take() else return
  message = "the comment on line {comment_line} is indented too far to end what's above it, "
    + "so this line belongs to that. If it shouldn't, comment it out too"
  warnings.push(Warning { line, message })
}

// The mistake of a line of detail that has no subject of the kind that it wants.
pub fn Outline.misplaced(self, detail: Str, wanted: Str, line: Size) -> Mistake {
  var message = "{detail} belongs below a {wanted}"
  if @subject is :ended(comment_line) {
    message += ", but the comment on line {comment_line} ended what's above it, "
      + "so comment out this line too, or indent the comment further"
  }

  Mistake { line, message }
}
