// Descriptions to generate, and a slow, plain model of what the rules ask for each. It uses none of
// the program's code, so that one slip can't change both.

pub type Side = payer | hub | payee
pub type Feature = recall | retry
pub type Bank = ash | elm | oak
pub type Kind = sends | sends_dropped | resends | resends_dropped | times_out | does
pub type Message = pay | status | ack
type State = s0 | s1 | s2 | s3

pub data Event { kind: Kind, actor: Side, message: Message = :pay, is_backward: Bool = false }
pub data Need { feature: Feature, side: Side? }
pub data Seat { bank: Bank, side: Side }
data Arrow { from: State, to: State, event: Event, needs: Needs }

type Needs = List<Need> where it.size <= 3
type Groups = List<List<Seat>> where it.size <= 4

// Each bank plays the sides that it has in any group, and a group of several sides is a pairing.
pub data Case {
  arrows: List<Arrow>,
  groups: Groups,
  supported: List<(Bank, Feature)>,
  skips_opening: Bool,
  may_end_in_s0: Bool,
}

// The banks in a test.
pub type Cast = List<Seat>

// A transition of the description.
pub data Move { from: Text, to: Text, event: Event, needs: List<Need> = [] }

// The messages whose ids a message's sample quotes.
pub fn Message.quoted(self) -> List<Message> {
  match self {
    :pay => []
    :status => [:pay]
    :ack => [:pay, :status]
  }
}

pub fn Event.is_message(self) -> Bool { @kind is not :times_out | :does }

pub fn Event.is_duplicate(self) -> Bool { @kind is :resends | :resends_dropped }

pub fn Event.is_dropped(self) -> Bool { @kind is :sends_dropped | :resends_dropped }

pub fn Event.addressee(self) -> Side {
  Side.all[(Int(@actor) + if @is_backward { 2 } else { 1 }) % Side.all.size]
}

fn Event.is_original(self, message: Message) -> Bool {
  @kind is :sends | :sends_dropped and @message == message
}

// Whether this duplicate could be a copy of the earlier event.
pub fn Event.repeats(self, earlier: Event) -> Bool {
  earlier.is_original(@message) and (earlier.actor, earlier.addressee()) == (@actor, @addressee())
}

// Whether the earlier event could give this one the id of that message.
pub fn Event.can_quote(self, message: Message, earlier: Event) -> Bool {
  earlier.is_original(message)
    and Set.of([earlier.actor, earlier.addressee()]) == Set.of([@actor, @addressee()])
}

pub fn Event.wording(self) -> Text {
  what = "{@message.name} to {@addressee().name}"
  match @kind {
    :sends => "{@actor.name} sends {what}"
    :sends_dropped => "{@actor.name} sends {what}, dropped"
    :resends => "{@actor.name} resends {what}"
    :resends_dropped => "{@actor.name} resends {what}, dropped"
    :times_out => "{@actor.name} times out after 5s"
    :does => "{@actor.name} does a review"
  }
}

pub fn Move.wording(self) -> Text { "{@from} -> {@to}: {@event.wording()}" }

pub fn Need.wording(self) -> Text {
  if @side is some(side) { "{@feature.name} of {side.name}" } else { @feature.name }
}

pub fn name_of(cast: Cast) -> Text {
  cast.map(seat => "{seat.bank.name} as {seat.side.name}").join(", ")
}

pub fn bank_on(cast: Cast, side: Side) -> Bank? {
  cast.first_where(seat => seat.side == side)?.bank
}

pub fn Case.start(self) -> Text {
  if @skips_opening { "s0" } else { "new" }
}

pub fn Case.finishes(self) -> List<Text> {
  if @may_end_in_s0 { ["s0", "s1", "s2"] } else { ["s1", "s2"] }
}

// The opening meets many references, though not all. If it's skipped, its moves are unreachable.
const opening: List<Move> = [
  Move { from: "new", to: "a", event: Event { kind: :sends, actor: :payer } },
  Move { from: "a", to: "b", event: Event { kind: :sends, actor: :hub } },
  Move { from: "b", to: "s0", event: Event { kind: :sends, actor: :payee } },
]

pub fn Case.moves(self) -> List<Move> {
  opening + @arrows.map(arrow => Move {
    from: arrow.from.name,
    to: arrow.to.name,
    event: arrow.event,
    needs: arrow.needs,
  })
}

// The groups, with one bank on each side at most. There's always a pairing.
fn Case.seatings(self) -> List<Cast> {
  usual: Cast = [Seat { bank: :ash, side: :payer }, Seat { bank: :elm, side: :payee }]
  var seatings: List<Cast> = [usual]
  for group in @groups {
    var cast: Cast = []
    for seat in group {
      if bank_on(cast, seat.side) is none { cast.push(seat) }
    }

    seatings.push(cast)
  }

  seatings
}

fn Case.sides_of(self, bank: Bank) -> List<Side> {
  Side.all.filter(side => @seatings().any(cast => cast.has(Seat { bank, side })))
}

pub fn Case.description(self) -> Text {
  var lines: List<Text> = ["sides payer, hub, payee", "features recall, retry"]
  for bank in Bank.all {
    sides = @sides_of(bank).map(side => side.name)
    if sides.is_empty() { continue }
    lines.push("bank {bank.name} plays {sides.join(", ")}")
    for (supporter, feature) in @supported {
      if supporter == bank { lines.push("supports {feature.name}") }
    }
  }

  for cast in @seatings() {
    if cast.size > 1 { lines.push("pair {name_of(cast)}") }
  }

  for state in ["a", "b", "new", "s0", "s1", "s2", "s3"] {
    if state == @start() { lines.push("start {state}") }
    if @finishes().has(state) { lines.push("finish {state}") }
    if state != @start() and not @finishes().has(state) { lines.push("states {state}") }
  }

  (lines + payment_lines(@moves())).join("\n")
}

// The description with a title, and with only one side's checks or none. The checks tell each
// transition from every other, so without them some scripts are the same.
pub fn describe(case: Case, title: Str, checked: Side?) -> Text {
  lines = case.description().lines().map(line => Text(line)).filter(line => {
    not line.starts_with("check")
      or (checked is some(side) and line.starts_with("check {side.name}"))
  })

  "title {title}\n{lines.join("\n")}"
}

// Every side is told to check each transition's position, so a script shows which ones it takes.
fn payment_lines(moves: [Move]) -> List<Text> {
  var lines = List<Text>()
  for message in Message.all {
    lines.push("message {message.name}")
    if message == :pay { continue }
    lines.push(`| ${id} in ${payment} from ${from} to ${to} via ${player of hub}`)
    for quoted in message.quoted() { lines.push("| about $\{id of {quoted.name}}") }
  }

  for index, move in moves {
    lines.push(move.wording())
    for side in Side.all { lines.push("check {side.name}: move {index}") }
    for need in move.needs { lines.push("needs {need.wording()}") }
  }

  lines
}

// The line that each move is on, in a case's description or an edited copy of it.
pub fn line_numbers(description: Str) -> List<Int> {
  var numbers = List<Int>()
  for at, line in description.lines() {
    if line.contains(" -> ") { numbers.push(at + 1) }
  }

  numbers
}

// Who has to be tested, in order.
pub fn Case.casts(self) -> List<Cast> {
  var casts = List<Cast>()
  for bank in Bank.all {
    for side in @sides_of(bank) { casts.push([Seat { bank, side }]) }
  }

  for cast in @seatings() {
    is_new = not casts.any(other => Set.of(other) == Set.of(cast))
    if cast.size > 1 and is_new { casts.push(cast) }
  }

  casts
}

// Each feature that the move needs of a bank that lacks it.
pub fn Case.lacking(self, cast: Cast, move: Move) -> List<(Bank, Feature)> {
  move.needs
    .flat_map(
      need => cast
        .filter(seat => (need.side else seat.side) == seat.side)
        .map(seat => (seat.bank, need.feature))
    )
    .filter(wanted => not @supported.has(wanted))
}

// For each state, the fewest of these moves that lead to it from one of the origins.
fn distances(origins: List<Text>, moves: [Move]) -> Map<Text, Int> {
  var found = Map.of(origins, origin => (origin, 0))
  for distance in 0..moves.size {
    for move in moves {
      if found.get(move.from) == distance and not found.has(move.to) {
        found[move.to] = distance + 1
      }
    }
  }

  found
}

fn Case.from_start(self, moves: [Move]) -> Map<Text, Int> { distances([@start()], moves) }

fn Case.to_finish(self, moves: [Move]) -> Map<Text, Int> {
  distances(@finishes(), moves.map(move => Move { ..move, from: move.to, to: move.from }))
}

// For each move, the length of the shortest test of it that the banks can take, if there's any.
pub fn Case.shortest(self, cast: Cast) -> List<Int?> {
  usable = @moves().filter(move => @lacking(cast, move).is_empty())
  before = @from_start(usable)
  after = @to_finish(usable)
  @moves().map(move => {
    if not usable.has(move) { return none }
    some((try before.get(move.from)) + 1 + (try after.get(move.to)))
  })
}

// Why no bank could take the move, whatever its features.
pub fn Case.fault(self, move: Move) -> Text? {
  if not @from_start(@moves()).has(move.from) { return "it can't be reached from the start" }
  if not @to_finish(@moves()).has(move.to) { return "no finish can be reached after it" }
  none
}

// Why the banks get no test of a move that's left out.
pub fn Case.reason(self, cast: Cast, move: Move) -> Text {
  if @fault(move) is some(fault) { return fault }
  (bank, feature) =
    @lacking(cast, move).first() else return "every walk through it needs a feature that's lacking"
  "{bank.name} lacks {feature.name}"
}

// Whether a payment can get to the move with no earlier message for it to repeat or quote.
pub fn Case.is_too_early(self, move: Move) -> Bool {
  event = move.event
  if not event.is_message() { return false }
  if event.is_duplicate() {
    return @from_start(@moves().filter(other => not event.repeats(other.event))).has(move.from)
  }

  event.message.quoted().any(quoted => {
    @from_start(@moves().filter(other => not event.can_quote(quoted, other.event))).has(move.from)
  })
}

// The case with a plain `sends pay` for each move that's too early, so that it has to be accepted.
pub fn Case.mended(self) -> Case {
  var case = copy self
  while case.moves().find_where(move => case.is_too_early(move)) is some(index) {
    edit event = case.arrows[index - opening.size].event
    event = Event { ..event, kind: :sends, message: :pay }
  }

  case
}

// A message between the payer and the hub.
pub data Exchange { message: Message, is_from_hub: Bool, is_duplicate: Bool, is_dropped: Bool }

fn Exchange.event(self) -> Event {
  kind: Kind = if @is_duplicate {
    if @is_dropped { :resends_dropped } else { :resends }
  } else {
    if @is_dropped { :sends_dropped } else { :sends }
  }

  actor: Side = if @is_from_hub { :hub } else { :payer }
  Event { kind, actor, message: @message, is_backward: @is_from_hub }
}

// A chain of moves from s0. It leaves out each exchange that has nothing to repeat or quote.
pub fn conversation(exchanges: [Exchange]) -> List<Move> {
  var events: List<Event> = [Event { kind: :sends_dropped, actor: :payer }]
  for event in exchanges.map(exchange => exchange.event()) {
    can_happen = if event.is_duplicate() {
      events.any(earlier => event.repeats(earlier))
    } else {
      event.message.quoted().all(quoted => events.any(earlier => event.can_quote(quoted, earlier)))
    }

    if can_happen { events.push(event) }
  }

  List.filled_by(events.size, at => Move { from: "s{at}", to: "s{at + 1}", event: events[at] })
}

pub fn describe_conversation(moves: [Move]) -> Text {
  var lines: List<Text> = ["sides payer, hub, payee", "bank ash plays hub", "start s0"]
  for at in 1..moves.size { lines.push("states s{at}") }
  lines.push("finish s{moves.size}")
  (lines + payment_lines(moves)).join("\n")
}

// A report's lines, with a | wherever two or more spaces separate the cells of a table.
pub fn read_rows(text: Str) -> List<Text> {
  text.lines().filter(line => not line.is_empty()).map(line => {
    line.split_text("  ").map(cell => cell.trim()).filter(cell => not cell.is_empty()).join("|")
  })
}
