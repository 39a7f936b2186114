// Finds empty ground that areas surround.
import ./geometry { Segment }
import ./spans { Span, Spot }

// Takes all the shores, and returns those around an enclosed gap.
pub fn enclosing(shores: [Span]) -> Set<Span> { Set.of(rims(shores).join([])) }

// Closed loops that go clockwise around the enclosed gaps and nothing else. Where a rim turns at a
// crossing, its loop follows both edges to their ends, and joins those up. A zigzag's gaps have
// only crossed edges, and are left out, since each would need its own copy of the long one.
pub fn loops_around(shores: [Span]) -> List<Segment> {
  var loops = List<Segment>()
  for rim in rims(shores).filter(rim => rim.any(shore => shore.is_whole())) {
    for at, shore in rim {
      (edge, next) = (shore.segment, rim[(at + 1) % rim.size].segment)
      loops.push(edge)
      if edge.to != next.from { loops.push(Segment { from: edge.to, to: next.from }) }
    }
  }

  loops
}

// Keeping empty ground on the right leads clockwise around a gap, and counterclockwise around the
// map.
fn rims(shores: [Span]) -> List<List<Span>> {
  var leaving = Map<Spot, List<Span>>()
  for shore in shores { leaving.get_or_insert(shore.from, []).push(shore) }

  var visited = Set<Span>(), found = List<List<Span>>()
  for start in shores {
    var path = List<Span>(), next: Span? = start
    while next is some(shore) and visited.add(shore) {
      path.push(shore)
      next = sharpest_right(shore, leaving.get(shore.to) else [])
    }

    if next == start and is_clockwise(path.map(shore => shore.segment)) { found.push(path) }
  }

  found
}

// On the way round a loop, the heading makes one full turn, to the right if it's clockwise.
fn is_clockwise(path: [Segment]) -> Bool {
  var half_turns = 0
  for at, edge in path {
    next = path[(at + 1) % path.size]
    if (edge.from < edge.to) != (next.from < next.to) { half_turns += Int(edge.cross(next).sign()) }
  }

  half_turns < 0
}

// Where several rims touch, this keeps to the same piece of ground on the right.
pub fn sharpest_right(arriving: Span, choices: [Span]) -> Span? {
  var best = try choices.first()
  for choice in choices {
    (rank, best_rank) = (turn_rank(arriving, choice), turn_rank(arriving, best))
    if rank < best_rank or (rank == best_rank and turn_rank(best, choice) < 0) { best = choice }
  }

  best
}

// Right turns come first, then straight on, and then left turns.
fn turn_rank(arriving: Span, leaving: Span) -> Int {
  Int(arriving.segment.cross(leaving.segment).sign())
}
