// Decides which tests each lineup of banks takes, and why it's spared the other transitions.
import ./scheme { Lineup, Need, Scheme, Seat, Transition, is_graph_of, walks_are_paths }
import ./walks { Flow, Walk }

// One lineup's tests. They're numbered through all the suites, so no two share a number.
pub data Suite { lineup: Lineup, first_number: Int, walks: List<Walk>, omissions: List<Omission> }

// A transition that's in none of a suite's tests, by its position in the scheme.
pub data Omission { transition: Size, reason: Reason }

pub type Reason =
  | unreachable
  | dead_end
  | lacks(bank: Text, feature: Text)
  | cut_off  // Every walk through it takes another transition, whose feature is lacking.

// One walk of a suite, spelled out. `purpose` words the transitions that no other walk there has.
pub data Test { name: Text, lineup: Lineup, steps: List<Transition>, purpose: List<Text> }

pub fn Suite.test_name(self, at: Size) -> Text { "T{(@first_number + at).zero_pad(3)}" }

pub fn Suite.each_test<E>(self, scheme: Scheme, handle: fn(Test) fails E) {
  unique = walks.unique_edges(@walks)
  for at, walk in @walks {
    own = Set.of(walk).keys().filter(index => unique.has(index))
    handle(Test {
      name: @test_name(at),
      lineup: copy @lineup,
      steps: walk.map(index => scheme.transitions[index]),
      purpose: own.map(index => scheme.transitions[index].wording()),
    })
  }
}

// The bank on a side, or none if the simulator plays it.
pub fn Test.bank(self, side: Str) -> Str? { @lineup.first_where(seat => seat.side == side)?.bank }

pub fn Test.player(self, side: Str) -> Str { @bank(side) else "the simulator" }

pub fn plan(scheme: Scheme) -> List<Suite> {
  claim are_all_lineups(scheme, result.map(suite => suite.lineup))
  claim every suite in result { is_sound(scheme, suite) }

  // No bank meets a feature that it lacks, at any step of any test.
  claim every suite in result {
    every walk in suite.walks {
      every index in walk {
        is_supported(scheme, suite.lineup, scheme.transitions[index])
      }
    }
  }

  flow = scheme.flow()
  var suites = List<Suite>(), next_number = 1
  for lineup in lineups(scheme) {
    suite = plan_suite(scheme, flow, lineup, next_number)
    next_number += suite.walks.size
    suites.push(suite)
  }

  suites
}

// Each bank alone on each side that it plays, and then the pairings.
fn lineups(scheme: Scheme) -> List<Lineup> {
  claim are_all_lineups(scheme, result)

  var alone = List<Lineup>()
  for name, bank in scheme.banks {
    for side in bank.sides { alone.push([Seat { side, bank: name }]) }
  }

  alone + scheme.pairings
}

fn plan_suite(scheme: Scheme, flow: Flow, lineup: Lineup, first_number: Int) -> Suite {
  require flow.edges.size == scheme.transitions.size
  proved require is_graph_of(scheme, flow)
  claim result.lineup == lineup
  claim is_sound(scheme, result)

  gaps = scheme.transitions.map(transition => missing_feature(scheme, lineup, transition))
  is_open = gaps.map(gap => gap is none)
  found = walks.cover(flow, is_open)
  prove every walk: Walk {
    walks.is_walk(flow, is_open, walk) == can_take(scheme, lineup, walk)
  } by {
    walks_are_paths(scheme, flow, is_open, walk)
  }

  Suite { lineup, first_number, omissions: omissions(flow, gaps, found), walks: found }
}

// The first feature that the transition needs of a bank that lacks it.
fn missing_feature(scheme: Scheme, lineup: Lineup, transition: Transition) -> Reason? {
  claim (result is none) == is_supported(scheme, lineup, transition)

  for need in transition.needs {
    for seat in lineup {
      if need.applies_to(seat) and not scheme.bank(seat.bank).features.has(need.feature) {
        return :lacks(seat.bank, need.feature)
      }
    }
  }

  none
}

// A fault in the scheme itself is the reason given first, since no feature would mend it.
fn omissions(flow: Flow, gaps: [Reason?], found: [Walk]) -> List<Omission> {
  require gaps.size == flow.edges.size
  claim lists_the_rest(flow.edges.size, found, result)

  covered = walks.edges_of(found)
  all_open = List.filled(flow.edges.size, true)
  is_reached = walks.reached(flow, all_open)
  can_finish = walks.finishing(flow, all_open)
  var omitted = List<Omission>()
  for index, edge in flow.edges {
    if covered.has(index) { continue }
    reason: Reason = if not is_reached[edge.from] {
      :unreachable
    } else if not can_finish[edge.to] {
      :dead_end
    } else {
      gaps[index] else :cut_off
    }

    omitted.push(Omission { transition: index, reason })
  }

  omitted
}

// What a plan has to be.

// Whether these are each bank alone on each side that it plays, each pairing, and nothing else.
spec fn are_all_lineups(scheme: Scheme, found: [Lineup]) -> Bool {
  (every name, bank in scheme.banks {
    every side in bank.sides { found.has([Seat { side, bank: name }]) }
  })
    and (every pairing in scheme.pairings { found.has(pairing) })
    and every lineup in found { scheme.pairings.has(lineup) or is_bank_alone(scheme, lineup) }
}

spec fn is_bank_alone(scheme: Scheme, lineup: Lineup) -> Bool {
  lineup is [seat] and scheme.banks.get(seat.bank) is some(bank) and bank.sides.has(seat.side)
}

// Whether each test can happen, no transition is missed that could be in one, and the rest are
// listed.
spec fn is_sound(scheme: Scheme, suite: Suite) -> Bool {
  (every walk in suite.walks { can_take(scheme, suite.lineup, walk) })
    and (every possible: Walk {
      if can_take(scheme, suite.lineup, possible) {
        every index in possible { suite.walks.any(walk => walk.has(index)) }
      }
    })
    and lists_the_rest(scheme.transitions.size, suite.walks, suite.omissions)
}

// Whether the walk leads from the described start to a described finish, with the banks' features.
spec fn can_take(scheme: Scheme, lineup: Lineup, walk: [Size]) -> Bool {
  scheme.is_path(walk)
    and every index in walk { is_supported(scheme, lineup, scheme.transitions[index]) }
}

spec fn is_supported(scheme: Scheme, lineup: Lineup, transition: Transition) -> Bool {
  every need in transition.needs {
    every seat in lineup {
      if need.side is none or need.side == seat.side { has_feature(scheme, seat, need) }
    }
  }
}

spec fn has_feature(scheme: Scheme, seat: Seat, need: Need) -> Bool {
  scheme.banks.get(seat.bank) is some(bank) and bank.features.has(need.feature)
}

// Whether each transition is either in a walk or listed, and never both.
spec fn lists_the_rest(count: Int, found: [Walk], omitted: [Omission]) -> Bool {
  every index in 0..count {
    omitted.any(omission => omission.transition == index) != found.any(walk => walk.has(index))
  }
}
