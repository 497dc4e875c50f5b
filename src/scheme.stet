// What an engineer describes. Every name in it has been declared, which parse.stet sees to.
import ./walks { Edge, Flow }

pub data Scheme {
  title: Text = "Payment certification",
  sides: List<Text> = [],
  banks: Map<Text, Bank> = Map(),
  pairings: List<Lineup> = [],
  states: List<Text> = [],
  start: Text = "",
  finishes: Set<Text> = Set(),
  messages: Map<Text, Message> = Map(),
  transitions: List<Transition> = [],
}

pub data Bank { sides: List<Text>, features: Set<Text> = Set() }

// The banks that take part in a test. A simulator plays every side that has no seat here.
pub type Lineup = List<Seat>

pub data Seat { side: Text, bank: Text }

// The template is empty if the description gives no sample.
pub data Message { template: List<Piece> = [] }

// Part of a sample message: fixed text, or a blank that each test fills in.
pub type Piece = text(Text) | id | payment | from | to | player(side: Text) | id_of(message: Text)

pub data Transition {
  line: Size,
  from: Text,
  to: Text,
  event: Event,
  needs: List<Need> = [],
  checks: List<Check> = [],
}

// A feature that's needed of the bank on one side, or with no side, of every bank in the test.
pub data Need { feature: Text, side: Text? }

pub type Event = send(Send) | timeout(side: Text, limit: Text) | action(side: Text, what: Text)

// `from` and `to` are sides. A dropped message is sent, and then discarded by the side it's for.
pub data Send {
  from: Text,
  to: Text,
  message: Text,
  is_duplicate: Bool = false,
  is_dropped: Bool = false,
} where from != to

// Something that a side has to confirm after a transition, for the test to pass.
pub data Check { side: Text, text: Text }

pub fn Scheme.bank(self, name: Str) -> read Bank {
  @banks.get(name) else panic("banks are declared")
}

pub fn Scheme.message(self, name: Str) -> read Message {
  @messages.get(name) else panic("messages are declared")
}

pub fn Need.applies_to(self, seat: Seat) -> Bool { @side is none or @side == seat.side }

// The scheme as a graph, with an edge for each transition, in the same order.
pub fn Scheme.flow(self) -> Flow {
  claim result.edges.size == @transitions.size

  var numbers = Map<Text, Size>()
  for number, state in @states { numbers[state] = number }
  Flow {
    start: number_of(numbers, @start),
    is_finish: @states.map(state => @finishes.has(state)),
    edges: @transitions.map(transition => Edge {
      from: number_of(numbers, transition.from),
      to: number_of(numbers, transition.to),
    }),
  }
}

fn number_of(numbers: Map<Text, Size>, state: Str) -> Size {
  numbers.get(state) else panic("states are declared")
}

// The event as a description words it.
pub fn Event.wording(self) -> Text {
  match self {
    :send(send) => {
      fate = if send.is_dropped { ", dropped" } else { "" }
      verb = if send.is_duplicate { "resends" } else { "sends" }
      "{send.from} {verb} {send.message} to {send.to}{fate}"
    }
    :timeout(side, limit) => "{side} times out after {limit}"
    :action(side, what) => "{side} does {what}"
  }
}

pub fn Transition.wording(self) -> Text { "{@from} -> {@to}: {@event.wording()}" }
