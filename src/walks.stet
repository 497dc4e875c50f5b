// Finds short walks through a graph that together take every edge. It knows nothing of payments.
import graph

pub data Edge { from: Size, to: Size }

// States are numbered from 0, and `is_finish` has a flag for each.
pub data Flow { start: Size, is_finish: List<Bool>, edges: List<Edge> }
  where start < is_finish.size,
    every edge in edges { edge.from < is_finish.size and edge.to < is_finish.size }

// The edges that lead from the start to a finish, in order, by their positions in `Flow.edges`.
pub type Walk = List<Size>

// An edge, and the state that it leads to, on the way to some goal.
data Hop { edge: Size, next: Size }

// All the shortest routes between each state and its nearest goal.
type Routes {
  distances: List<Int?>,
  hops: List<List<Hop>>,    // For each state, the hops that bring it one step nearer.
  first_fresh: List<Size>,  // For each state, how many of its first hops are known to be covered.
}

// `moves` are the edges, each turned to point the way that a route takes it.
fn Routes.new(state_count: Size, moves: [Edge], is_open: [Bool], goals: [Int]) -> Routes {
  open = indexes(moves.size).filter(edge => is_open[edge])
  backward = open.map(edge => (Int(moves[edge].to), Int(moves[edge].from)))
  network = graph.Network.from_edges(state_count, backward)
    else panic("a flow has fewer than 2^30 states and edges")

  // allow(slow-guard): checking the goals costs less than the search does.
  paths = network.shortest_paths(goals, List.filled(open.size, u32(1)))
  distances = List.filled_by(state_count, state => paths.cost(state))

  var hops = List.filled(state_count, List<Hop>())
  for edge in open {
    move = moves[edge]
    if distances[move.to] is some(rest) and distances[move.from] == rest + 1 {
      hops[move.from].push(Hop { edge, next: move.to })
    }
  }

  Routes { distances, hops, first_fresh: List.filled(state_count, 0) }
}

// `cover` already has the routes, so checking these flags is cheaper than calling `spread` as well.
fn Routes.has_route(self) -> List<Bool> { @distances.map(distance => distance is not none) }

fn routes_back_to_start(flow: Flow, is_open: [Bool]) -> Routes {
  moves = flow.edges.map(edge => Edge { from: edge.to, to: edge.from })
  Routes(flow.is_finish.size, moves, is_open, [flow.start])
}

fn routes_to_finish(flow: Flow, is_open: [Bool]) -> Routes {
  Routes(flow.is_finish.size, flow.edges, is_open, finishes_of(flow))
}

fn finishes_of(flow: Flow) -> List<Int> {
  claim every state, is_finish in flow.is_finish {
    if is_finish { result.has(state) }
  }

  indexes(flow.is_finish.size).filter(state => flow.is_finish[state]).map(state => Int(state))
}

// A flag for each state, which is set if open edges lead to it from the start.
pub fn reached(flow: Flow, is_open: [Bool]) -> List<Bool> {
  claim has_all_reached(flow, is_open, result)

  spread(flow, is_open, [flow.start], :forward)
}

// A flag for each state, which is set if open edges lead from it to a finish.
pub fn finishing(flow: Flow, is_open: [Bool]) -> List<Bool> {
  claim has_all_finishing(flow, is_open, result)

  spread(flow, is_open, finishes_of(flow), :backward)
}

type Direction = forward | backward

fn Edge.arrow(self, direction: Direction) -> (Int, Int) {
  match direction {
    :forward => (@from, @to)
    :backward => (@to, @from)
  }
}

// Flags the origins, and every state that open edges lead to from them in this direction.
// `Routes.has_route` gives the same flags, but nothing is proved of those. These are proved to
// leave no state out, so their callers need no check, and they cost less than finding routes.
fn spread(flow: Flow, is_open: [Bool], origins: [Int], direction: Direction) -> List<Bool> {
  require is_open.size == flow.edges.size
  claim result.size == flow.is_finish.size
  claim every origin in origins { result[origin] }
  claim every index, edge in flow.edges {
    arrow = edge.arrow(direction)
    if is_open[index] and result[arrow.0] { result[arrow.1] }
  }

  var arrows = List<(Int, Int)>()
  for index, edge in flow.edges {
    invariant every at, done in flow.edges[..index] {
      if is_open[at] { arrows.has(done.arrow(direction)) }
    }

    if is_open[index] { arrows.push(edge.arrow(direction)) }
  }

  state_count = flow.is_finish.size
  network = graph.Graph.from_edges(state_count, arrows)
    else panic("a flow has fewer than 2^30 states and edges")

  // allow(slow-guard): checking the origins costs less than the search does.
  found = network.reachable(origins)
  var flags = List.filled(state_count, false)
  for at, state in found {
    invariant every other, flag in flags { flag == found[..at].any(seen => Int(seen) == other) }

    flags[Int(state)] = true
  }

  flags
}

// The edges of a shortest route from the start to a state that's reached.
pub fn route_to(flow: Flow, is_open: [Bool], state: Size) -> List<Size> {
  var back = routes_back_to_start(flow, is_open), is_covered = List.filled(flow.edges.size, false)
  back.follow(state, edit is_covered).reversed()
}

// Returns a shortest route from a state that has one, and marks its edges as covered. Where there's
// a choice, it takes an edge that isn't covered yet, so that fewer walks are needed.
fn Routes.follow(edit self, from: Size, edit is_covered: [Bool]) -> List<Size> {
  var route = List<Size>(), state = from
  while @distances[state] != 0 {
    hops = @hops[state]
    edit fresh = @first_fresh[state]
    while fresh < hops.size and is_covered[hops[fresh].edge] { fresh += 1 }
    hop = if fresh < hops.size { hops[fresh] } else { hops[0] }
    is_covered[hop.edge] = true
    route.push(hop.edge)
    state = hop.next
  }

  route
}

fn indexes(count: Size) -> List<Size> { List.filled_by(count, index => index) }

// Returns walks that use only the open edges, and together take every edge that such a walk can.
// Each is a shortest walk through one of its edges, and has an edge that no other has. They're
// sorted, so those that follow the earliest edges come first.
pub fn cover(flow: Flow, is_open: [Bool]) -> List<Walk> {
  require is_open.size == flow.edges.size
  claim every walk in result { is_walk(flow, is_open, walk) }
  claim misses_nothing(flow, is_open, result)
  claim are_all_needed(result)

  var back = routes_back_to_start(flow, is_open), onward = routes_to_finish(flow, is_open)

  // The edges that need the longest walks go first, since those cover many others on the way.
  targets = indexes(flow.edges.size)
    .filter(edge => is_open[edge])
    .filter_map(edge => {
      before = try back.distances[flow.edges[edge].from]
      after = try onward.distances[flow.edges[edge].to]
      (-(before + after), edge)
    })
    .sorted()

  var walks = List<Walk>(), is_covered = List.filled(flow.edges.size, false)
  for (_, edge) in targets {
    if is_covered[edge] { continue }
    is_covered[edge] = true
    var walk = back.follow(flow.edges[edge].from, edit is_covered).reversed()
    walk.push(edge)
    walk.append(onward.follow(flow.edges[edge].to, edit is_covered))
    walks.push(walk)
  }

  kept = without_redundant(walks, flow.edges.size).sorted()
  if not kept.all(walk => check_walk(flow, is_open, walk)) { panic("a walk can't happen") }
  if not check_coverage(flow, is_open, kept, back.has_route(), onward.has_route()) {
    panic("the walks miss an edge")
  }

  kept
}

// Drops each walk whose edges are all in the walks that remain.
fn without_redundant(take walks: List<Walk>, edge_count: Size) -> List<Walk> {
  claim are_all_needed(result)

  spec given = walks
  var uses = List.filled(edge_count, 0)
  for walk in walks { count_uses(edit uses, walk, 1) }

  var kept = List<Walk>()
  for at, walk in take walks {
    invariant every edge, count in uses { count == takers(kept, edge) + takers(given[at..], edge) }
    invariant every done in kept {
      any edge in done { edge < edge_count and uses[edge] == 1 }
    }

    if walk.any(edge => uses[edge] == 1) {
      kept.push(walk)
    } else {
      count_uses(edit uses, walk, -1)
    }
  }

  kept
}

// An edge that the walk takes twice is counted once.
fn count_uses(edit uses: [Int], walk: Walk, change: Int) {
  claim every edge, count in uses {
    count == (old uses)[edge] + if walk.has(edge) { change } else { 0 }
  }

  edges = Set.of(walk)
  for edge in edges {
    invariant every other, count in uses {
      count == (old uses)[other] + if walk.has(other) and not _rest.has(other) { change } else { 0 }
    }

    uses[edge] += change
  }
}

// The edges that any of the walks takes.
pub fn edges_of(walks: [Walk]) -> Set<Size> {
  claim every edge in result { walks.any(walk => walk.has(edge)) }
  claim every walk in walks {
    every edge in walk { result.has(edge) }
  }

  var edges = Set<Size>()
  for walk in walks { edges.extend(walk) }
  edges
}

// The edges that only one of the walks takes.
pub fn unique_edges(walks: [Walk]) -> Set<Size> {
  var uses = Map<Size, Int>()
  for walk in walks {
    for edge in Set.of(walk) { uses.increment(edge) }
  }

  Set.of(uses.keys().filter(edge => uses.get(edge) == 1))
}

// What the walks have to be. The search above is checked against this on every call.

pub spec fn is_walk(flow: Flow, is_open: [Bool], walk: [Size]) -> Bool {
  walk.size > 0
    and is_open.size == flow.edges.size
    and (every edge in walk { edge < flow.edges.size and is_open[edge] })
    and flow.edges[walk[0]].from == flow.start
    and (every at in 1..walk.size { flow.edges[walk[at - 1]].to == flow.edges[walk[at]].from })
    and flow.is_finish[flow.edges[walk[walk.size - 1]].to]
}

// Whether `walks` take every edge of every walk that there could be.
pub spec fn misses_nothing(flow: Flow, is_open: [Bool], walks: [Walk]) -> Bool {
  every possible: Walk {
    if is_walk(flow, is_open, possible) {
      every edge in possible { walks.any(walk => walk.has(edge)) }
    }
  }
}

// Whether each walk takes an edge that no other does.
pub spec fn are_all_needed(walks: [Walk]) -> Bool {
  every walk in walks {
    any edge in walk { takers(walks, edge) == 1 }
  }
}

spec fn takers(walks: [Walk], edge: Int) -> Int { walks.count(walk => walk.has(edge)) }

// Whether the start is flagged, and no open edge leads out of the flagged states.
pub spec fn has_all_reached(flow: Flow, is_open: [Bool], is_reached: [Bool]) -> Bool {
  is_open.size >= flow.edges.size
    and is_reached.size == flow.is_finish.size
    and is_reached[flow.start]
    and every index, edge in flow.edges {
      if is_open[index] and is_reached[edge.from] { is_reached[edge.to] }
    }
}

// Whether each finish is flagged, and no open edge leads into the flagged states.
pub spec fn has_all_finishing(flow: Flow, is_open: [Bool], can_finish: [Bool]) -> Bool {
  is_open.size >= flow.edges.size
    and can_finish.size == flow.is_finish.size
    and (every state, is_finish in flow.is_finish {
      if is_finish { can_finish[state] }
    })
    and every index, edge in flow.edges {
      if is_open[index] and can_finish[edge.to] { can_finish[edge.from] }
    }
}

fn check_walk(flow: Flow, is_open: [Bool], walk: [Size]) -> Bool {
  require is_open.size == flow.edges.size
  claim result == is_walk(flow, is_open, walk)

  walk.size > 0
    and walk.all(edge => edge < flow.edges.size and is_open[edge])
    and flow.edges[walk[0]].from == flow.start
    and (every at in 1..walk.size { flow.edges[walk[at - 1]].to == flow.edges[walk[at]].from })
    and flow.is_finish[flow.edges[walk[walk.size - 1]].to]
}

// The flags aren't trusted. If no open edge leads out of the reached states, or into the states
// that can finish, then every walk stays inside both, and the edges there are all that need a walk.
fn check_coverage(
  flow: Flow,
  is_open: [Bool],
  walks: [Walk],
  is_reached: [Bool],
  can_finish: [Bool],
) -> Bool {
  require is_open.size == flow.edges.size
  require is_reached.size == flow.is_finish.size, can_finish.size == flow.is_finish.size
  claim if result { misses_nothing(flow, is_open, walks) }

  covered = edges_of(walks)
  is_complete = holds_every_walk(flow, is_open, is_reached, can_finish)
    and every index, edge in flow.edges {
      covered.has(index) or not (is_open[index] and is_reached[edge.from] and can_finish[edge.to])
    }

  if not is_complete { return false }

  prove every possible: Walk {
    if is_walk(flow, is_open, possible) {
      every at in 0..possible.size { covered.has(possible[at]) }
    }
  } by {
    prove every at in 0..possible.size { covered.has(possible[at]) } by {
      stays_reached(flow, is_open, is_reached, possible, at)
      stays_finishing(flow, is_open, can_finish, possible, at)
    }
  }

  true
}

fn holds_every_walk(flow: Flow, is_open: [Bool], is_reached: [Bool], can_finish: [Bool]) -> Bool {
  claim if result {
    has_all_reached(flow, is_open, is_reached) and has_all_finishing(flow, is_open, can_finish)
  }

  is_open.size == flow.edges.size
    and is_reached.size == flow.is_finish.size
    and can_finish.size == flow.is_finish.size
    and is_reached[flow.start]
    and (every state, is_finish in flow.is_finish { not is_finish or can_finish[state] })
    and every index, edge in flow.edges {
      not is_open[index]
        or ((not is_reached[edge.from] or is_reached[edge.to])
          and (not can_finish[edge.to] or can_finish[edge.from]))
    }
}

// Whether each of these edges begins where the one before ends.
spec fn is_route(flow: Flow, route: [Size]) -> Bool {
  (every edge in route { edge < flow.edges.size })
    and every at in 1..route.size { flow.edges[route[at - 1]].to == flow.edges[route[at]].from }
}

// As long as a route from the start takes open edges, it stays in the states that are reached.
pub proof fn stays_reached(
  flow: Flow,
  is_open: [Bool],
  is_reached: [Bool],
  route: [Size],
  at: Int,
) {
  require has_all_reached(flow, is_open, is_reached), is_route(flow, route), 0 <= at < route.size
  require flow.edges[route[0]].from == flow.start
  require every earlier in 0..at { is_open[route[earlier]] }
  claim is_reached[flow.edges[route[at]].from]

  if at > 0 { stays_reached(flow, is_open, is_reached, route, at - 1) }
}

// A route of open edges that ends at a finish stays in the states that can finish.
pub proof fn stays_finishing(
  flow: Flow,
  is_open: [Bool],
  can_finish: [Bool],
  route: [Size],
  at: Int,
) {
  require has_all_finishing(flow, is_open, can_finish), is_route(flow, route), 0 <= at < route.size
  require flow.is_finish[flow.edges[route[route.size - 1]].to]
  require every edge in route { is_open[edge] }
  claim can_finish[flow.edges[route[at]].to]
  decreases route.size - at

  if at + 1 < route.size { stays_finishing(flow, is_open, can_finish, route, at + 1) }
}
