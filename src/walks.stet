// Finds short walks through a graph that together take every edge. It knows nothing of payments.
import graph

pub data Edge { from: Size, to: Size }

// States are numbered from 0, and `is_finish` has a flag for each.
pub data Flow { start: Size, is_finish: List<Bool>, edges: List<Edge> }
  where start < is_finish.size,
    every edge in edges { edge.from < is_finish.size and edge.to < is_finish.size }

// The edges that lead from the start to a finish, in order, by their positions in `Flow.edges`.
pub type Walk = List<Size>

// An edge, and the state that it leads to, on the way to some goal.
data Hop { edge: Size, next: Size }

// All the shortest routes between each state and its nearest goal.
type Routes {
  distances: List<Int?>,
  hops: List<List<Hop>>,    // For each state, the hops that bring it one step nearer.
  first_fresh: List<Size>,  // For each state, how many of its first hops are known to be covered.
}

// `moves` are the edges, each turned to point the way that a route takes it.
fn Routes.new(state_count: Size, moves: [Edge], is_open: [Bool], goals: [Int]) -> Routes {
  open = indexes(moves.size).filter(edge => is_open[edge])
  backward = open.map(edge => (Int(moves[edge].to), Int(moves[edge].from)))
  network = graph.Network.from_edges(state_count, backward)
    else panic("a flow has fewer than 2^30 states and edges")
  paths = network.shortest_paths(goals, List.filled(open.size, u32(1)))
  distances = List.filled_by(state_count, state => paths.cost(state))

  var hops = List.filled(state_count, List<Hop>())
  for edge in open {
    move = moves[edge]
    if distances[move.to] is some(rest) and distances[move.from] == rest + 1 {
      hops[move.from].push(Hop { edge, next: move.to })
    }
  }

  Routes { distances, hops, first_fresh: List.filled(state_count, 0) }
}

fn routes_back_to_start(flow: Flow, is_open: [Bool]) -> Routes {
  moves = flow.edges.map(edge => Edge { from: edge.to, to: edge.from })
  Routes(flow.is_finish.size, moves, is_open, [flow.start])
}

fn routes_to_finish(flow: Flow, is_open: [Bool]) -> Routes {
  finishes = indexes(flow.is_finish.size).filter(state => flow.is_finish[state])
  Routes(flow.is_finish.size, flow.edges, is_open, finishes.map(state => Int(state)))
}

// Returns a shortest route from a state that has one, and marks its edges as covered. Where there's
// a choice, it takes an edge that isn't covered yet, so that fewer walks are needed.
fn Routes.follow(edit self, from: Size, edit is_covered: [Bool]) -> List<Size> {
  var route = List<Size>(), state = from
  while @distances[state] != 0 {
    hops = @hops[state]
    edit fresh = @first_fresh[state]
    while fresh < hops.size and is_covered[hops[fresh].edge] { fresh += 1 }
    hop = if fresh < hops.size { hops[fresh] } else { hops[0] }
    is_covered[hop.edge] = true
    route.push(hop.edge)
    state = hop.next
  }

  route
}

fn indexes(count: Size) -> List<Size> { List.filled_by(count, index => index) }

// Returns walks that use only the open edges, and together take every edge that such a walk can.
// Each is a shortest walk through one of its edges, and has an edge that no other has. They're
// sorted, so those that follow the earliest edges come first.
pub fn cover(flow: Flow, is_open: [Bool]) -> List<Walk> {
  require is_open.size == flow.edges.size

  var back = routes_back_to_start(flow, is_open), onward = routes_to_finish(flow, is_open)

  // The edges that need the longest walks go first, since those cover many others on the way.
  targets = indexes(flow.edges.size)
    .filter(edge => is_open[edge])
    .filter_map(edge => {
      before = try back.distances[flow.edges[edge].from]
      after = try onward.distances[flow.edges[edge].to]
      (-(before + after), edge)
    })
    .sorted()

  var walks = List<Walk>(), is_covered = List.filled(flow.edges.size, false)
  for (_, edge) in targets {
    if is_covered[edge] { continue }
    is_covered[edge] = true
    var walk = back.follow(flow.edges[edge].from, edit is_covered).reversed()
    walk.push(edge)
    walk.append(onward.follow(flow.edges[edge].to, edit is_covered))
    walks.push(walk)
  }

  without_redundant(walks, flow.edges.size).sorted()
}

// Drops each walk whose edges are all in the walks that remain.
fn without_redundant(take walks: List<Walk>, edge_count: Size) -> List<Walk> {
  var uses = List.filled(edge_count, 0)
  for walk in walks {
    for edge in Set.of(walk) { uses[edge] += 1 }
  }

  var kept = List<Walk>()
  for walk in take walks {
    if walk.any(edge => uses[edge] == 1) {
      kept.push(walk)
    } else {
      for edge in Set.of(walk) { uses[edge] -= 1 }
    }
  }

  kept
}
