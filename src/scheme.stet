// What an engineer describes. Every name in it has been declared, which parse.stet sees to.
import ./problems { Warning }
import ./walks { Edge, Flow }

pub data Scheme {
  title: Text = "Payment certification",
  sides: List<Text> = [],
  banks: Map<Text, Bank> = Map(),
  pairings: List<Lineup> = [],
  states: List<Text> = [],
  start: Text = "",
  finishes: Set<Text> = Set(),
  messages: Map<Text, Message> = Map(),
  transitions: List<Transition> = [],
  warnings: List<Warning> = [],
}

pub data Bank { sides: List<Text>, features: Set<Text> = Set() }

// The banks that take part in a test. A simulator plays every side that has no seat here.
pub type Lineup = List<Seat>

pub data Seat { side: Text, bank: Text }

pub fn Seat.wording(self) -> Text { "{@bank} as {@side}" }

// The seat that has this wording. No name has a space, so there's only one.
pub fn Seat.from_wording(wording: Str) -> Seat? {
  (bank, side) = wording.cut_text(" as ")
  Seat { side: try side, bank }
}

// In a sample, the simulator is named by this and its side. No bank's name begins with it.
pub const simulator_prefix = "SIM-"

// The template is empty if the description gives no sample.
pub data Message { template: List<Piece> = [] }

// Part of a sample message: fixed text, or a blank that each test fills in.
pub type Piece = text(Text) | id | payment | from | to | player(side: Text) | id_of(message: Text)

pub data Transition {
  line: Size,
  from: Text,
  to: Text,
  event: Event,
  needs: List<Need> = [],
  checks: List<Check> = [],
}

// A feature that's needed of the bank on one side, or with no side, of every bank in the test.
pub data Need { feature: Text, side: Text? }

pub type Event = send(Send) | timeout(side: Text, limit: Text) | action(side: Text, what: Text)

// `from` and `to` are sides. A dropped message is sent, and then discarded by the side it's for.
pub data Send {
  from: Text,
  to: Text,
  message: Text,
  is_duplicate: Bool = false,
  is_dropped: Bool = false,
} where from != to

// Something that a side has to confirm after a transition, for the test to pass.
pub data Check { side: Text, text: Text }

pub fn Scheme.bank(self, name: Str) -> read Bank {
  @banks.get(name) else panic("banks are declared")
}

// Each bank on each side that it plays, in the order that they're declared.
pub fn Scheme.seats(self) -> List<Seat> {
  claim every name, bank in @banks {
    every side in bank.sides { result.has(Seat { side, bank: name }) }
  }

  claim every seat in result {
    @banks.get(seat.bank) is some(bank) and bank.sides.has(seat.side)
  }

  var seats = List<Seat>()
  for name, bank in @banks {
    for side in bank.sides { seats.push(Seat { side, bank: name }) }
  }

  seats
}

pub fn Scheme.message(self, name: Str) -> read Message {
  @messages.get(name) else panic("messages are declared")
}

pub fn Need.applies_to(self, seat: Seat) -> Bool { @side is none or @side == seat.side }

// The scheme as a graph, with an edge for each transition, in the same order.
pub fn Scheme.flow(self) -> Flow {
  claim is_graph_of(self, result)

  var numbers = Map<Text, Size>()
  for number, state in @states {
    invariant every name, found in numbers { is_number_of(@states[..number], found, name) }

    numbers[state] = number
  }

  Flow {
    start: number_of(numbers, @start),
    is_finish: @states.map(state => @finishes.has(state)),
    edges: @transitions.map(transition => Edge {
      from: number_of(numbers, transition.from),
      to: number_of(numbers, transition.to),
    }),
  }
}

fn number_of(numbers: Map<Text, Size>, state: Str) -> Size {
  numbers.get(state) else panic("states are declared")
}

// The event as a description words it.
pub fn Event.wording(self) -> Text {
  match self {
    :send(send) => {
      fate = if send.is_dropped { ", dropped" } else { "" }
      verb = if send.is_duplicate { "resends" } else { "sends" }
      "{send.from} {verb} {send.message} to {send.to}{fate}"
    }
    :timeout(side, limit) => "{side} times out after {limit}"
    :action(side, what) => "{side} does {what}"
  }
}

pub fn Transition.wording(self) -> Text { "{@from} -> {@to}: {@event.wording()}" }

// What the claims say of a scheme, and how that carries over to its graph.

// Whether the graph is the scheme with a number in place of each state's name.
pub spec fn is_graph_of(scheme: Scheme, flow: Flow) -> Bool {
  flow.is_finish.size == scheme.states.size
    and flow.edges.size == scheme.transitions.size
    and is_number_of(scheme.states, flow.start, scheme.start)
    and (every number, state in scheme.states {
      flow.is_finish[number] == scheme.finishes.has(state)
    })
    and every index, edge in flow.edges {
      is_number_of(scheme.states, edge.from, scheme.transitions[index].from)
        and is_number_of(scheme.states, edge.to, scheme.transitions[index].to)
    }
}

// A state's number is its last place in the list, so it has only one.
spec fn is_number_of(states: [Text], number: Int, state: Text) -> Bool {
  0 <= number < states.size
    and states[number] == state
    and every later in number + 1..states.size { states[later] != state }
}

// Whether each of these transitions begins where the one before ends, and the first at `state`.
pub spec fn Scheme.leads_from(self, state: Text, route: [Size]) -> Bool {
  route.size > 0
    and (every index in route { index < @transitions.size })
    and @transitions[route[0]].from == state
    and every at in 1..route.size {
      @transitions[route[at - 1]].to == @transitions[route[at]].from
    }
}

pub spec fn Scheme.leads_to_finish(self, state: Text, route: [Size]) -> Bool {
  @leads_from(state, route) and @finishes.has(@transitions[route[route.size - 1]].to)
}

// Whether a payment can take these steps from the start. They're transitions, and not positions.
pub spec fn Scheme.can_begin_with(self, steps: [Transition]) -> Bool {
  steps.size > 0
    and (every step in steps { @transitions.has(step) })
    and steps[0].from == @start
    and every at in 1..steps.size { steps[at - 1].to == steps[at].from }
}

// The graph's walks are the scheme's paths, so what's proved of one holds of the other.
pub proof fn walks_are_paths(scheme: Scheme, flow: Flow, is_open: [Bool], walk: [Size]) {
  require is_graph_of(scheme, flow), is_open.size == flow.edges.size
  claim walks.is_walk(flow, is_open, walk)
    == (scheme.leads_to_finish(scheme.start, walk) and every index in walk { is_open[index] })
}
