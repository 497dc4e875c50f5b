fn flow_of(state_count: Size, finishes: [Size], edges: [(Size, Size)]) -> Flow {
  Flow {
    start: 0,
    is_finish: List.filled_by(state_count, state => finishes.has(state)),
    edges: edges.map(((from, to)) => Edge { from, to }),
  }
}

fn cover_all(flow: Flow) -> List<Walk> { cover(flow, List.filled(flow.edges.size, true)) }

test "each loop gets a short walk of its own" {
  expect cover_all(flow_of(3, [2], [(0, 1), (1, 2), (1, 1), (1, 0)])) == [[0, 2, 1], [0, 3, 0, 1]]
}

test "a walk may go on past a finish" {
  expect cover_all(flow_of(3, [1, 2], [(0, 1), (1, 2)])) == [[0, 1]]
}

test "choices of equal length share walks" {
  flow = flow_of(4, [3], [(0, 1), (0, 1), (1, 2), (1, 2), (2, 3), (2, 3)])
  expect cover_all(flow) == [[0, 2, 4], [1, 3, 5]]
}

test "dead ends, unreachable edges and closed edges are left out" {
  flow = flow_of(5, [1], [(0, 1), (0, 2), (3, 1), (0, 4), (4, 1)])
  expect cover(flow, [true, true, true, false, true]) == [[0]]
}

test "there's no walk of no steps" { expect cover_all(flow_of(1, [0], [])).is_empty() }

test "a walk that later ones make redundant is dropped" {
  expect without_redundant([[0, 1, 1], [0, 2], [3, 1]], 4) == [[0, 2], [3, 1]]

  // The search begins with [0, 2, 7], and then has to take each of those edges again.
  flow = flow_of(5, [4], [(0, 1), (2, 4), (1, 3), (0, 1), (0, 1), (1, 2), (2, 4), (3, 4)])
  expect cover_all(flow) == [[0, 5, 6], [3, 5, 1], [4, 2, 7]]
}

test "an edge that one walk repeats is still unique to it" {
  expect unique_edges([[0, 1, 1], [0, 2]]) == Set.of([1, 2])
}

test "the checks refuse wrong walks, missing walks and false flags" {
  flow = flow_of(3, [2], [(0, 1), (1, 2), (1, 1)])
  open = [true, true, true]
  expect check_walk(flow, open, [0, 2, 1])
  expect not check_walk(flow, [true, true, false], [0, 2, 1])
  broken: List<Walk> = [[], [1], [0], [0, 0, 1], [0, 3]]
  expect not broken.any(walk => check_walk(flow, open, walk))

  all = [true, true, true]
  expect check_coverage(flow, open, [[0, 2, 1]], all, all)
  expect not check_coverage(flow, open, [[0, 1]], all, all)
  expect not check_coverage(flow, open, [[0, 1]], [true, false, true], all)
  expect not check_coverage(flow, open, [[0, 1]], all, [true, false, true])
}

// With few states, generated edges often meet.
const few_states = 6
type State = Int where 0 <= it < few_states
data Arrow { from: State, to: State, is_closed: Bool }

// The length of the shortest walk that takes an edge, found by moving every possible walk one step
// at a time. A position is a state, and whether the edge has been taken.
fn shortest_through(arrows: [Arrow], finishes: [State], wanted: Int) -> Int? {
  var positions = Set.of([(0, false)])
  for length in 0..=2 * few_states {
    if finishes.any(finish => positions.has((finish, true))) { return length }
    var next = Set<(Int, Bool)>()
    for (state, has_taken) in positions {
      for edge, arrow in arrows {
        if arrow.from == state and not arrow.is_closed {
          next.add((arrow.to, has_taken or edge == wanted))
        }
      }
    }

    positions = next
  }

  none
}

test "walks are real, complete, shortest and needed" (arrows: List<Arrow>, finishes: List<State>) {
  ends = finishes.first_items(2)
  flow = Flow {
    start: 0,
    is_finish: List.filled_by(few_states, state => ends.any(end => end == state)),
    edges: arrows.map(arrow => Edge { from: arrow.from, to: arrow.to }),
  }

  walks = cover(flow, arrows.map(arrow => not arrow.is_closed))
  shortest = List.filled_by(arrows.size, edge => shortest_through(arrows, ends, edge))

  for edge, length in shortest {
    expect walks.any(walk => walk.has(edge)) == (length is not none)
  }

  for walk in walks {
    var state: State = 0
    for edge in walk {
      expect arrows[edge].from == state and not arrows[edge].is_closed
      state = arrows[edge].to
    }

    expect ends.has(state)
    expect walk.any(edge => shortest[edge] == walk.size)
    expect walk.any(edge => walks.count(other => other.has(edge)) == 1)
  }
}
