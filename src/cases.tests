// Descriptions to generate, and a slow, plain model of what the rules ask for each. It uses none of
// the program's code, so that one slip can't change both.

pub type Side = payer | hub | payee
pub type Feature = recall | retry
pub type Bank = ash | elm | oak
pub type Kind = sends | sends_dropped | resends | resends_dropped | times_out | does
type State = s0 | s1 | s2 | s3

pub data Event { kind: Kind, actor: Side }
pub data Need { feature: Feature, side: Side? }
pub data Seat { bank: Bank, side: Side }
data Arrow { from: State, to: State, event: Event, needs: Needs }

type Needs = List<Need> where it.size <= 3
type Groups = List<List<Seat>> where it.size <= 4

// Each bank plays the sides that it has in any group, and a group of several sides is a pairing.
pub data Case { arrows: List<Arrow>, groups: Groups, supported: List<(Bank, Feature)> }

// The banks in a test.
pub type Cast = List<Seat>

// A transition of the description.
pub data Move { from: Text, to: Text, event: Event, needs: List<Need> = [] }

pub fn Event.is_message(self) -> Bool { @kind is not :times_out | :does }

pub fn Event.is_duplicate(self) -> Bool { @kind is :resends | :resends_dropped }

pub fn Event.is_dropped(self) -> Bool { @kind is :sends_dropped | :resends_dropped }

pub fn Event.addressee(self) -> Side { Side.all[(Int(@actor) + 1) % Side.all.size] }

pub fn Event.wording(self) -> Text {
  what = "pay to {@addressee().name}"
  match @kind {
    :sends => "{@actor.name} sends {what}"
    :sends_dropped => "{@actor.name} sends {what}, dropped"
    :resends => "{@actor.name} resends {what}"
    :resends_dropped => "{@actor.name} resends {what}, dropped"
    :times_out => "{@actor.name} times out after 5s"
    :does => "{@actor.name} does a review"
  }
}

pub fn Move.wording(self) -> Text { "{@from} -> {@to}: {@event.wording()}" }

pub fn Need.wording(self) -> Text {
  if @side is some(side) { "{@feature.name} of {side.name}" } else { @feature.name }
}

pub fn name_of(cast: Cast) -> Text {
  cast.map(seat => "{seat.bank.name} as {seat.side.name}").join(", ")
}

pub fn bank_on(cast: Cast, side: Side) -> Bank? {
  cast.first_where(seat => seat.side == side)?.bank
}

pub const start = "new"
pub const finishes: List<Text> = ["s1", "s2"]

// Every walk begins with the same three transitions, so a duplicate always has an original.
pub fn Case.moves(self) -> List<Move> {
  opening: List<Move> = [
    Move { from: "new", to: "a", event: Event { kind: :sends, actor: :payer } },
    Move { from: "a", to: "b", event: Event { kind: :sends, actor: :hub } },
    Move { from: "b", to: "s0", event: Event { kind: :sends, actor: :payee } },
  ]
  opening + @arrows.map(arrow => Move {
    from: arrow.from.name,
    to: arrow.to.name,
    event: arrow.event,
    needs: arrow.needs,
  })
}

// The groups, with one bank on each side at most. There's always a pairing.
fn Case.seatings(self) -> List<Cast> {
  usual: Cast = [Seat { bank: :ash, side: :payer }, Seat { bank: :elm, side: :payee }]
  var seatings: List<Cast> = [usual]
  for group in @groups {
    var cast: Cast = []
    for seat in group {
      if bank_on(cast, seat.side) is none { cast.push(seat) }
    }

    seatings.push(cast)
  }

  seatings
}

fn Case.sides_of(self, bank: Bank) -> List<Side> {
  Side.all.filter(side => @seatings().any(cast => cast.has(Seat { bank, side })))
}

// Every side is told to check each transition's position, so a script shows which ones it takes.
pub fn Case.description(self) -> Text {
  var lines: List<Text> = ["sides payer, hub, payee", "features recall, retry"]
  for bank in Bank.all {
    sides = @sides_of(bank).map(side => side.name)
    if sides.is_empty() { continue }
    lines.push("bank {bank.name} plays {sides.join(", ")}")
    for (supporter, feature) in @supported {
      if supporter == bank { lines.push("supports {feature.name}") }
    }
  }

  for cast in @seatings() {
    if cast.size > 1 { lines.push("pair {name_of(cast)}") }
  }

  lines.push("states a, b, s0, s3\nstart new\nfinish s1, s2\nmessage pay")
  for index, move in @moves() {
    lines.push(move.wording())
    for side in Side.all { lines.push("check {side.name}: move {index}") }
    for need in move.needs { lines.push("needs {need.wording()}") }
  }

  lines.join("\n")
}

// Who has to be tested, in order.
pub fn Case.casts(self) -> List<Cast> {
  var casts = List<Cast>()
  for bank in Bank.all {
    for side in @sides_of(bank) { casts.push([Seat { bank, side }]) }
  }

  for cast in @seatings() {
    is_new = not casts.any(other => Set.of(other) == Set.of(cast))
    if cast.size > 1 and is_new { casts.push(cast) }
  }

  casts
}

// Each feature that the move needs of a bank that lacks it.
pub fn Case.lacking(self, cast: Cast, move: Move) -> List<(Bank, Feature)> {
  move.needs
    .flat_map(
      need => cast
        .filter(seat => (need.side else seat.side) == seat.side)
        .map(seat => (seat.bank, need.feature))
    )
    .filter(wanted => not @supported.has(wanted))
}

// For each state, the fewest of these moves that lead to it from one of the origins.
fn distances(origins: List<Text>, moves: [Move]) -> Map<Text, Int> {
  var found = Map.of(origins, origin => (origin, 0))
  for distance in 0..moves.size {
    for move in moves {
      if found.get(move.from) == distance and not found.has(move.to) {
        found[move.to] = distance + 1
      }
    }
  }

  found
}

fn from_start(moves: [Move]) -> Map<Text, Int> { distances([start], moves) }

fn to_finish(moves: [Move]) -> Map<Text, Int> {
  distances(finishes, moves.map(move => Move { ..move, from: move.to, to: move.from }))
}

// For each move, the length of the shortest test of it that the banks can take, if there's any.
pub fn Case.shortest(self, cast: Cast) -> List<Int?> {
  usable = @moves().filter(move => @lacking(cast, move).is_empty())
  before = from_start(usable)
  after = to_finish(usable)
  @moves().map(move => {
    if not usable.has(move) { return none }
    some((try before.get(move.from)) + 1 + (try after.get(move.to)))
  })
}
