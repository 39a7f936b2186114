// Finds empty ground that areas surround.
import ./box_tree { BoxTree }
import ./edges
import ./geometry { Point, Segment }
import ./spans { Span, Spot }

// The shores around enclosed gaps and around their islands. `ferries` joins a corner of each island
// to a corner of another shore of its gap.
pub data Enclosed { shores: Set<Span>, ferries: List<(Spot, Spot)> = [] }

// Takes all the shores.
pub fn enclosing(shores: [Span]) -> Enclosed {
  Circuits { rims, coasts } = circuits(shores)
  var enclosed = Enclosed { shores: Set.of(rims.join([])) }
  extents = BoxTree.new(rims.map(rim => geometry.extent(rim)))
  nearby = coasts.map(coast => (east_tip(coast), copy coast)).filter(((tip, _)) => {
    extents.any_near(Segment { from: tip, to: tip }.bounds(), extent => tip.x < extent.high.x)
  })

  if nearby.is_empty() { return enclosed }

  // Land is in a gap if the next shore to its east is. That may be another island's, so the search
  // goes from east to west.
  parts = Set.of(shores).keys().group_by(shore => shore.segment)
  segments = BoxTree.new(parts.keys())
  for (tip, coast) in reverse nearby.sorted_by(((tip, _)) => tip) {
    probe = Span.of(Segment { from: tip, to: Point { ..tip, x: tip.x + 1 } })
    east = edges.first_east_of(probe, segments) else continue
    across = edges.part_east_of(probe, parts[east])
    if not enclosed.shores.has(across) { continue }
    enclosed.shores.extend(coast)
    enclosed.ferries.push((probe.from, across.from))
  }

  enclosed
}

// It's a corner of an area, since a crossing never juts out.
fn east_tip(coast: [Span]) -> Point {
  (coast.map(shore => shore.from).max() else panic("a coast has shores")).floor()
}

// Closed loops that go clockwise around the enclosed gaps and nothing else. Where a rim turns at a
// crossing, its loop follows both edges to their ends, and joins those up. A zigzag's gaps have
// only crossed edges, and are left out, since each would need its own copy of the long one.
pub fn loops_around(shores: [Span]) -> List<Segment> {
  var loops = List<Segment>()
  for rim in circuits(shores).rims.filter(rim => rim.any(shore => shore.is_whole())) {
    for at, shore in rim {
      (edge, next) = (shore.segment, rim[(at + 1) % rim.size].segment)
      loops.push(edge)
      if edge.to != next.from { loops.push(Segment { from: edge.to, to: next.from }) }
    }
  }

  loops
}

// Keeping empty ground on the right leads clockwise around a gap's rim, and counterclockwise around
// the coast of a piece of land.
pub data Circuits { rims: List<List<Span>> = [], coasts: List<List<Span>> = [] }

pub fn circuits(shores: [Span]) -> Circuits {
  var leaving = Map<Spot, List<Span>>()
  for shore in shores { leaving.get_or_insert(shore.from, []).push(shore) }

  var visited = Set<Span>(), found = Circuits {}
  for start in shores {
    var path = List<Span>(), next: Span? = start
    while next is some(shore) and visited.add(shore) {
      path.push(shore)
      next = sharpest_right(shore, leaving.get(shore.to) else [])
    }

    if path.is_empty() or next != start { continue }
    if is_clockwise(path.map(shore => shore.segment)) {
      found.rims.push(path)
    } else {
      found.coasts.push(path)
    }
  }

  found
}

// On the way round a loop, the heading makes one full turn, to the right if it's clockwise.
fn is_clockwise(path: [Segment]) -> Bool {
  var half_turns = 0
  for at, edge in path {
    next = path[(at + 1) % path.size]
    if (edge.from < edge.to) != (next.from < next.to) { half_turns += Int(edge.cross(next).sign()) }
  }

  half_turns < 0
}

// Where several rims touch, this keeps to the same piece of ground on the right.
pub fn sharpest_right(arriving: Span, choices: [Span]) -> Span? {
  var best = try choices.first()
  for choice in choices {
    (rank, best_rank) = (turn_rank(arriving, choice), turn_rank(arriving, best))
    if rank < best_rank or (rank == best_rank and turn_rank(best, choice) < 0) { best = choice }
  }

  best
}

// Right turns come first, then straight on, and then left turns.
fn turn_rank(arriving: Span, leaving: Span) -> Int {
  Int(arriving.segment.cross(leaving.segment).sign())
}
