// Decides which tests each lineup of banks takes, and why it's spared the other transitions.
import ./scheme { Lineup, Need, Scheme, Seat, Transition, is_graph_of, walks_are_paths }
import ./walks { Flow, Walk }

// One lineup's tests. They're numbered through all the suites, so no two share a number.
pub data Suite { lineup: Lineup, first_number: Int, walks: List<Walk>, omissions: List<Omission> }

// A transition that's in none of a suite's tests, by its position in the scheme.
pub data Omission { transition: Size, reason: Reason }

pub type Reason =
  | unreachable
  | dead_end
  | lacks(bank: Text, feature: Text)
  | cut_off  // Every walk through it takes another transition, whose feature is lacking.

// One walk of a suite, spelled out. `purpose` words the transitions that no other walk there has.
pub data Test { name: Text, lineup: Lineup, steps: List<Transition>, purpose: List<Text> }

// Which of a round's scripts is meant: the one that a bank gets for its side of a test.
pub data ScriptId { test: Text, seat: Seat }

pub fn Suite.test_name(self, at: Size) -> Text { "T{(@first_number + at).zero_pad(3)}" }

// `unique` has the transitions that only one of the suite's walks takes.
pub fn Suite.test_at(self, at: Size, scheme: Scheme, unique: Set<Size>) -> Test {
  require at < @walks.size
  claim result.lineup == @lineup
  claim result.steps == @walks[at].map(index => scheme.transitions[index])
  claim if can_take(scheme, @lineup, @walks[at]) { result.can_happen(scheme) }

  walk = @walks[at]
  own = Set.of(walk).keys().filter(index => unique.has(index))
  Test {
    name: @test_name(at),
    lineup: copy @lineup,
    steps: walk.map(index => scheme.transitions[index]),
    purpose: own.map(index => scheme.transitions[index].wording()),
  }
}

// The bank on a side, or none if the simulator plays it.
pub fn Test.bank(self, side: Str) -> Str? { @lineup.first_where(seat => seat.side == side)?.bank }

pub fn Test.player(self, side: Str) -> Str { @bank(side) else "the simulator" }

pub fn plan(scheme: Scheme) -> List<Suite> {
  claim are_all_lineups(scheme, result.map(suite => suite.lineup))
  claim every suite in result { is_sound(scheme, suite) }
  claim every suite in result { has_true_reasons(scheme, suite.lineup, suite.omissions) }
  claim every suite in result { walks.are_all_needed(suite.walks) }

  // The tests are numbered from 1, with no gap and no number used twice.
  claim if result.first() is some(first) { first.first_number == 1 }
  claim every at in 1..result.size {
    result[at].first_number == result[at - 1].first_number + result[at - 1].walks.size
  }

  // No bank meets a feature that it lacks, at any step of any test.
  claim every suite in result {
    every walk in suite.walks {
      every index in walk {
        is_supported(scheme, suite.lineup, scheme.transitions[index])
      }
    }
  }

  flow = scheme.flow()
  var suites = List<Suite>(), next_number = 1
  for lineup in lineups(scheme) {
    invariant next_number
      == if suites.last() is some(last) { last.first_number + last.walks.size } else { 1 }

    suite = plan_suite(scheme, flow, lineup, next_number)
    next_number += suite.walks.size
    suites.push(suite)
  }

  suites
}

// Each bank alone on each side that it plays, and then the pairings.
fn lineups(scheme: Scheme) -> List<Lineup> {
  claim are_all_lineups(scheme, result)

  alone: List<Lineup> = scheme.seats().map(seat => [seat])
  alone + scheme.pairings
}

fn plan_suite(scheme: Scheme, flow: Flow, lineup: Lineup, first_number: Int) -> Suite {
  require flow.edges.size == scheme.transitions.size
  proved require is_graph_of(scheme, flow)
  claim result.lineup == lineup and result.first_number == first_number
  claim is_sound(scheme, result)
  claim has_true_reasons(scheme, lineup, result.omissions)
  claim walks.are_all_needed(result.walks)

  is_open =
    scheme.transitions.map(transition => missing_feature(scheme, lineup, transition) is none)
  found = walks.cover(flow, is_open)

  // What `cover` claims of the numbered graph is true of the described states.
  prove every walk: Walk {
    walks.is_walk(flow, is_open, walk) == can_take(scheme, lineup, walk)
  } by {
    walks_are_paths(scheme, flow, is_open, walk)  // Each state has one number.
  }

  Suite { lineup, first_number, omissions: omissions(scheme, flow, lineup, found), walks: found }
}

// The first feature that the transition needs of a bank that lacks it.
fn missing_feature(scheme: Scheme, lineup: Lineup, transition: Transition) -> Reason? {
  claim (result is none) == is_supported(scheme, lineup, transition)
  claim if result is some(reason) {
    reason is :lacks(bank, feature) and is_lacking(scheme, lineup, transition, bank, feature)
  }

  for need in transition.needs {
    for seat in lineup {
      if need.applies_to(seat) and not scheme.bank(seat.bank).features.has(need.feature) {
        return :lacks(seat.bank, need.feature)
      }
    }
  }

  none
}

fn omissions(scheme: Scheme, flow: Flow, lineup: Lineup, found: [Walk]) -> List<Omission> {
  proved require is_graph_of(scheme, flow)
  claim lists_the_rest(scheme.transitions.size, found, result)
  claim has_true_reasons(scheme, lineup, result)

  covered = walks.edges_of(found)
  faults = faults_of(scheme, flow)
  var omitted = List<Omission>()
  for index, transition in scheme.transitions {
    if covered.has(index) { continue }

    // A fault in the scheme itself is the reason given first, since no feature would mend it.
    reason: Reason = faults[index] else missing_feature(scheme, lineup, transition) else :cut_off
    omitted.push(Omission { transition: index, reason })
  }

  omitted
}

// For each transition, why it's on no path from start to finish, or none if it's on one.
fn faults_of(scheme: Scheme, flow: Flow) -> List<Reason?> {
  proved require is_graph_of(scheme, flow)
  claim result.size == scheme.transitions.size
  claim every index, fault in result {
    fault is none
      or (fault is some(:unreachable) and is_unreachable(scheme, index))
      or (fault is some(:dead_end) and is_dead_end(scheme, index))
  }

  all_open = List.filled(scheme.transitions.size, true)
  is_reached = walks.reached(flow, all_open)
  can_finish = walks.finishing(flow, all_open)
  prove every route: Walk {
    if scheme.leads_from(scheme.start, route) {
      every at in 0..route.size { is_reached[flow.edges[route[at]].from] }
    }
  } by {
    prove every at in 0..route.size { is_reached[flow.edges[route[at]].from] } by {
      walks.stays_reached(flow, all_open, is_reached, route, at)
    }
  }

  prove every state: Text, route: Walk {
    if scheme.leads_to_finish(state, route) { can_finish[flow.edges[route[0]].to] }
  } by {
    walks.stays_finishing(flow, all_open, can_finish, route, 0)
  }

  flow.edges.map(edge => {
    if not is_reached[edge.from] { return some(Reason.unreachable) }
    if can_finish[edge.to] { none } else { :dead_end }
  })
}

// What a plan has to be.

// Whether these are each bank alone on each side that it plays, each pairing, and nothing else.
spec fn are_all_lineups(scheme: Scheme, found: [Lineup]) -> Bool {
  (every name, bank in scheme.banks {
    every side in bank.sides { found.has([Seat { side, bank: name }]) }
  })
    and (every pairing in scheme.pairings { found.has(pairing) })
    and every lineup in found { scheme.pairings.has(lineup) or is_bank_alone(scheme, lineup) }
}

spec fn is_bank_alone(scheme: Scheme, lineup: Lineup) -> Bool {
  lineup is [seat] and scheme.banks.get(seat.bank) is some(bank) and bank.sides.has(seat.side)
}

// Whether each test can happen, no transition is missed that could be in one, and the rest are
// listed.
pub spec fn is_sound(scheme: Scheme, suite: Suite) -> Bool {
  (every walk in suite.walks { can_take(scheme, suite.lineup, walk) })
    and (every possible: Walk {
      if can_take(scheme, suite.lineup, possible) {
        every index in possible { suite.walks.any(walk => walk.has(index)) }
      }
    })
    and lists_the_rest(scheme.transitions.size, suite.walks, suite.omissions)
}

// Whether the walk leads from the described start to a described finish, with the banks' features.
spec fn can_take(scheme: Scheme, lineup: Lineup, walk: [Size]) -> Bool {
  scheme.leads_to_finish(scheme.start, walk)
    and every index in walk { is_supported(scheme, lineup, scheme.transitions[index]) }
}

// The same, of a test that has been spelled out.
pub spec fn Test.can_happen(self, scheme: Scheme) -> Bool {
  scheme.can_begin_with(@steps)
    and scheme.finishes.has(@steps[@steps.size - 1].to)
    and every step in @steps { is_supported(scheme, @lineup, step) }
}

spec fn is_supported(scheme: Scheme, lineup: Lineup, transition: Transition) -> Bool {
  every need in transition.needs {
    every seat in lineup {
      if need.side is none or need.side == seat.side { has_feature(scheme, seat, need) }
    }
  }
}

spec fn has_feature(scheme: Scheme, seat: Seat, need: Need) -> Bool {
  scheme.banks.get(seat.bank) is some(bank) and bank.features.has(need.feature)
}

// `cut_off` needs nothing more, since `is_sound` says that the banks can take no walk through it.
spec fn has_true_reasons(scheme: Scheme, lineup: Lineup, omitted: [Omission]) -> Bool {
  every omission in omitted {
    index = omission.transition
    index < scheme.transitions.size and match omission.reason {
      :unreachable => is_unreachable(scheme, index)
      :dead_end => is_dead_end(scheme, index)
      :lacks(bank, feature) => is_lacking(scheme, lineup, scheme.transitions[index], bank, feature)
      :cut_off => true
    }
  }
}

spec fn is_unreachable(scheme: Scheme, index: Int) -> Bool {
  every route: Walk {
    if scheme.leads_from(scheme.start, route) { not route.has(index) }
  }
}

// Whether no route that begins with this transition ends at a finish.
spec fn is_dead_end(scheme: Scheme, index: Int) -> Bool {
  every state: Text, route: Walk {
    if scheme.leads_to_finish(state, route) { route[0] != index }
  }
}

// Whether the bank is in the lineup, on a side where the transition needs a feature that it lacks.
spec fn is_lacking(
  scheme: Scheme,
  lineup: Lineup,
  transition: Transition,
  bank: Text,
  feature: Text,
) -> Bool {
  any need in transition.needs {
    any seat in lineup {
      seat.bank == bank
        and need.feature == feature
        and (need.side is none or need.side == seat.side)
        and not has_feature(scheme, seat, need)
    }
  }
}

// Whether each transition is either in a walk or listed, and never both.
spec fn lists_the_rest(count: Int, found: [Walk], omitted: [Omission]) -> Bool {
  every index in 0..count {
    omitted.any(omission => omission.transition == index) != found.any(walk => walk.has(index))
  }
}
