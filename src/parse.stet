// Reads a description, a line at a time. README.md gives the format.
import unicode
import ./outline { Outline, Subject }
import ./problems { Mistake, Warning }
import ./references { Reference, Unmet }
import ./scheme {
  Bank, Check, Event, Lineup, Message, Need, Piece, Scheme, Seat, Send, Transition,
  simulator_prefix,
}
import ./syntax { after_words, words_of }

table Kind | is_in_file_names: Bool {
  side     | true
  feature  | false
  bank     | true
  state    | false
  message  | true
}

// This leaves room in a file's name for a test's number, a step's and an extension.
const max_name_size = 200

type Parser {
  scheme: Scheme = Scheme {},
  line: Size = 0,
  outline: Outline = Outline(:nothing, 0),
  has_title: Bool = false,
  // Each name, found by its lower case. Some become file names, where case may not count.
  names: Map<(Kind, Text), Text> = Map(),
  // The pairings so far, each sorted by side, so that a repeat is found in any order.
  paired: Set<Lineup> = Set(),
}

pub fn parse(text: Str) -> Scheme {
  claim if succeeds { references.are_all_met(result) }

  var parser = Parser {}
  for line in text.trim_prefix("\u{feff}").lines() {
    parser.line += 1
    parser.read_line(line)
  }

  if parser.scheme.start.is_empty() { fail missing("start state") }
  if parser.scheme.finishes.is_empty() { fail missing("finish state") }
  if parser.scheme.banks.is_empty() { fail missing("bank") }
  if references.first_unmet(parser.scheme) is some(unmet) { fail too_early(parser.scheme, unmet) }
  parser.scheme
}

fn too_early(scheme: Scheme, unmet: Unmet) -> Mistake {
  Reference { message, from, to, is_either_way } = unmet.reference
  sides = if is_either_way { "between {from} and {to}" } else { "from {from} to {to}" }
  lines = unmet.route.map(index => "{scheme.transitions[index].line}")
  how = if lines.is_empty() {
    "it can come first"
  } else {
    "there's none on the way by lines: {lines.join(", ")}"
  }

  Mistake {
    line: scheme.transitions[unmet.transition].line,
    message: "this needs an earlier {message} {sides}, but {how}",
  }
}

fn missing(what: Str) -> Mistake { Mistake { line: none, message: "there's no {what}" } }

fn Parser.mistake(self, take message: Text) -> Mistake { Mistake { line: @line, message } }

fn Parser.read_line(edit self, whole: Str) {
  indent = syntax.indent_of(whole)
  match syntax.sort_line(whole, @line) {
    :blank => {}
    :comment(text) => @outline.pass_comment(text, indent, @line)
    :sample(text) => {
      @outline.pass_detail(@line, edit @scheme.warnings)
      @read_sample(text)
    }
    :detail(text, words) => {
      @outline.pass_detail(@line, edit @scheme.warnings)
      @read_detail(text, words)
    }
    :declaration(text, words) => @outline = Outline(@read_declaration(text, words), indent)
  }
}

// Returns what the lines of detail below it will add to.
fn Parser.read_declaration(edit self, line: Str, words: [Str]) -> Subject {
  match words {
    [_, "->", ..] => return @read_transition(line)
    ["bank", name, "plays", _, ..] => return @read_bank(name, words[3..])
    ["message", name] => return @read_message(name)
    ["title", _, ..] => @read_title(after_words(line, 1))
    ["sides", _, ..] => @read_sides(words[1..])
    ["features", _, ..] => @read_features(words[1..])
    ["pair", ..] => @read_pairing(words[1..])
    ["start", name] => @read_start(name)
    ["states", _, ..] => @read_states(words[1..])
    ["finish", _, ..] => @read_finishes(words[1..])
    else => fail @mistake(expected_form(words.first() else line))
  }

  :nothing
}

fn Parser.read_detail(edit self, line: Str, words: [Str]) {
  match words {
    ["supports", _, ..] => @read_supports(words[1..])
    ["needs", _, .., "of", side] => @read_needs(words[1..words.size - 2], @known(:side, side))
    ["needs", _, ..] => @read_needs(words[1..], none)
    ["check", ..] => @read_check(line)
    else => fail @mistake(expected_form(words.first() else line))
  }
}

// Free text goes into the scripts whole, though part of it may have been meant as a comment.
fn Parser.warn_if_remark(edit self, text: Str) {
  if not unicode.words(text).has("#") { return }
  message = "this `#` isn't a comment, and banks will see it and what follows. "
    + "A comment needs a line of its own"
  @scheme.warnings.push(Warning { line: @line, message })
}

table expected_form(first_word: Str) -> Str {
  "title"    => "expected `title TEXT`"
  "sides"    => "expected `sides NAME, ...`"
  "features" => "expected `features NAME, ...`"
  "bank"     => "expected `bank NAME plays SIDE, ...`"
  "supports" => "expected `supports FEATURE, ...`"
  "needs"    => "expected `needs FEATURE, ...` or `needs FEATURE, ... of SIDE`"
  "start"    => "expected `start NAME`"
  "states"   => "expected `states NAME, ...`"
  "finish"   => "expected `finish NAME, ...`"
  "message"  => "expected `message NAME`"
  else       => "expected a keyword, or a transition such as `STATE -> STATE: EVENT`"
}

fn Parser.read_title(edit self, title: Str) {
  if replace(edit @has_title, true) { fail @mistake("there's already a title") }
  @scheme.title = title
  @warn_if_remark(title)
}

fn Parser.read_sides(edit self, names: [Str]) {
  for name in names {
    @declare(:side, name)
    @scheme.sides.push(name)
  }
}

fn Parser.read_features(edit self, names: [Str]) {
  for name in names { @declare(:feature, name) }
}

fn Parser.read_bank(edit self, name: Str, played: [Str]) -> Subject {
  if name.lower_ascii().starts_with(simulator_prefix.lower_ascii()) {
    fail @mistake(
      "a bank's name can't begin with `{simulator_prefix}`, "
        + "since that stands for the simulator in samples"
    )
  }

  @declare(:bank, name)
  var sides = List<Text>()
  for side in played { sides.push_unique(@known(:side, side)) }
  @scheme.banks[name] = Bank { sides }
  :bank(name)
}

fn Parser.read_supports(edit self, features: [Str]) {
  // The bank above has what it did before and each of these features, and nothing else.
  claim if succeeds {
    old @outline.subject is :bank(name)
      and (old @scheme).banks.get(name) is some(before)
      and @scheme.banks.get(name) is some(after)
      and every feature: Text {
        after.features.has(feature) == (before.features.has(feature) or features.has(feature))
      }
  }

  // No other bank gains or loses a feature.
  claim every other: Text {
    old @outline.subject == :bank(other)
      or @scheme.banks.get(other) == (old @scheme).banks.get(other)
  }

  :bank(name) = @outline.subject else fail @outline.misplaced("`supports`", "bank", @line)
  var known = List<Text>()
  for word in features { known.push(@known(:feature, word)) }
  edit bank = @scheme.banks.get(name) else panic("the bank above was declared")
  bank.features.extend(known)
}

fn Parser.read_pairing(edit self, words: [Str]) {
  form = "expected `pair BANK as SIDE, BANK as SIDE, ...`"
  var lineup: Lineup = []
  for part in words.chunks(3) {
    [bank, "as", side] = part else fail @mistake(form)
    seat = Seat { bank: @known(:bank, bank), side: @known(:side, side) }
    if not @scheme.bank(bank).sides.has(seat.side) { fail @mistake("{bank} doesn't play {side}") }
    if lineup.any(other => other.side == side) { fail @mistake("{side} is played twice") }
    lineup.push(seat)
  }

  if lineup.size < 2 { fail @mistake(form) }
  seats = lineup.sorted_by(seat => seat.side[..])
  if @paired.has(seats) { return }  // The same players would take each test twice.
  @paired.add(seats)
  @scheme.pairings.push(lineup)
}

fn Parser.read_start(edit self, name: Str) {
  if not @scheme.start.is_empty() { fail @mistake("there's already a start state") }
  @add_state(name)
  @scheme.start = name
}

fn Parser.read_states(edit self, names: [Str]) {
  for name in names { @add_state(name) }
}

fn Parser.read_finishes(edit self, names: [Str]) {
  for name in names {
    // A payment may end where it began.
    if name != @scheme.start { @add_state(name) }
    @scheme.finishes.add(name)
  }
}

fn Parser.add_state(edit self, name: Str) {
  @declare(:state, name)
  @scheme.states.push(name)
}

fn Parser.read_message(edit self, name: Str) -> Subject {
  @declare(:message, name)
  @scheme.messages[name] = Message {}
  :message(name)
}

fn Parser.read_sample(edit self, line: Str) {
  :message(name) =
    @outline.subject else fail @outline.misplaced("a line of a sample", "message", @line)
  var pieces = List<Piece>(), rest = line
  while rest.cut_text(`${`) is (text, some(opened)) {
    (blank, some(after)) = opened.cut('}') else fail @mistake("a `$\{` has no `}`")
    pieces.push(:text(text))
    pieces.push(@read_blank(blank))
    rest = after
  }

  pieces.push(:text("{rest}\n"))
  edit message = @scheme.messages.get(name) else panic("the message above was declared")
  message.template.append(pieces)
}

fn Parser.read_blank(self, blank: Str) -> Piece {
  match words_of(blank) {
    ["id"] => :id
    ["id", "of", message] => :id_of(@known(:message, message))
    ["payment"] => :payment
    ["from"] => :from
    ["to"] => :to
    ["player", "of", side] => :player(@known(:side, side))
    ["$"] => :text("$")
    else => fail @mistake(
      "`{blank}` isn't one of id, id of MESSAGE, payment, from, to and player of SIDE"
    )
  }
}

fn Parser.read_transition(edit self, line: Str) -> Subject {
  form = "expected `STATE -> STATE: EVENT`"
  (head, some(event)) = line.cut(':') else fail @mistake(form)
  [from, "->", to] = words_of(head) else fail @mistake(form)
  transition = Transition {
    line: @line,
    from: @known(:state, from),
    to: @known(:state, to),
    event: @read_event(event),
  }

  if transition.event is :action(_, what) { @warn_if_remark(what) }
  @scheme.transitions.push(transition)
  :transition(@scheme.transitions.size - 1)
}

fn Parser.read_event(self, text: Str) -> Event {
  words = words_of(text)
  match words {
    [from, "sends" | "resends", message, "to", to]
        | [from, "sends" | "resends", message, "to", to, "dropped"] => {
      if from == to {
        fail @mistake("{@known(:side, from)} can't send a message to itself")
      }

      :send(Send {
        from: @known(:side, from),
        message: @known(:message, message),
        to: @known(:side, to),
        is_duplicate: words[1] == "resends",
        is_dropped: words is [_, _, _, _, _, "dropped"],
      })
    }
    [side, "times", "out", "after", limit] => {
      if not is_time_limit(limit) {
        fail @mistake("expected a time such as 500ms, 20s, 5m or 2h")
      }

      :timeout(@known(:side, side), limit)
    }
    [side, "does", _, ..] => :action(@known(:side, side), after_words(text, 2))
    else => fail @mistake(
      "expected `SIDE sends MESSAGE to SIDE`, `SIDE times out after TIME` or `SIDE does TEXT`"
    )
  }
}

fn Parser.read_needs(edit self, features: [Str], side: Text?) {
  require features.size > 0

  // The transition above needs what it did before and each of these features, and nothing else.
  claim if succeeds {
    old @outline.subject is :transition(index) and every need: Need {
      @scheme.transitions[index].needs.has(need)
        == ((old @scheme).transitions[index].needs.has(need)
          or (need.side == side and features.has(need.feature)))
    }
  }

  // No other transition gains or loses a need.
  claim @scheme.transitions.size == (old @scheme).transitions.size
  claim every other, transition in @scheme.transitions {
    old @outline.subject == :transition(other) or transition == (old @scheme).transitions[other]
  }

  :transition(index) = @outline.subject else fail @outline.misplaced("`needs`", "transition", @line)
  for word in features {
    need = Need { feature: @known(:feature, word), side }
    @scheme.transitions[index].needs.push_unique(need)
  }
}

fn Parser.read_check(edit self, line: Str) {
  :transition(index) = @outline.subject else fail @outline.misplaced("`check`", "transition", @line)
  form = "expected `check SIDE: TEXT`"
  (head, some(text)) = line.cut(':') else fail @mistake(form)
  [_, side] = words_of(head) else fail @mistake(form)
  if text.is_blank() { fail @mistake(form) }
  check = Check { side: @known(:side, side), text: text.trim() }
  @warn_if_remark(check.text)
  @scheme.transitions[index].checks.push(check)
}

fn Parser.declare(edit self, kind: Kind, name: Str) {
  if not is_name(name) {
    fail @mistake("`{name}` isn't a name: start with a letter or a digit, and add those or - _ .")
  }

  if kind.is_in_file_names and name.size > max_name_size {
    fail @mistake(
      "a {kind.name}'s name can have at most {max_name_size} characters, "
        + "but this has {name.size.with_commas()}"
    )
  }

  key = (kind, name.lower_ascii())
  if @names.get(key) is some(earlier) {
    fail @mistake("there's already a {kind.name} named `{earlier}`")
  }

  @names[key] = name
}

fn Parser.known(self, kind: Kind, name: Str) -> Text {
  declared = @names.get((kind, name.lower_ascii()))
    else fail @mistake("no {kind.name} named `{name}` is declared above")
  if declared != name {
    fail @mistake("the {kind.name} `{name}` was declared as `{declared}`")
  }

  name
}

// A name needs no escaping in a file's name, in XML or in JSON.
fn is_name(word: Str) -> Bool {
  word.get(0) is some(first)
    and (first.is_letter() or first.is_digit())
    and word.bytes.all(byte => byte.is_letter() or byte.is_digit() or byte is '-' | '_' | '.')
}

const digits = ascii_set("0123456789")

fn is_time_limit(word: Str) -> Bool {
  end = word.skip(0, digits)
  word[..end].bytes.any(digit => digit != '0') and word[end..] is "ms" | "s" | "m" | "h"
}
