// Finds empty ground that areas surround.
import ./atlas { Stretch }
import ./box_tree { BoxTree }
import ./edges
import ./geometry { Point, Segment }
import ./spans { Span }

// Takes all the loose stretches, and returns those around an enclosed gap.
pub fn enclosing(loose: [Stretch]) -> Set<Segment> { Set.of(rims(loose).join([])) }

// Closed loops that go clockwise around the enclosed gaps and nothing else. Where a rim turns at a
// crossing, its loop follows both edges to their ends, and joins those up.
pub fn loops_around(loose: [Stretch]) -> List<Segment> {
  var loops = List<Segment>()
  for rim in rims(loose) {
    for at, edge in rim {
      loops.push(edge)
      next = rim[(at + 1) % rim.size]
      if edge.to != next.from { loops.push(Segment { from: edge.to, to: next.from }) }
    }
  }

  loops
}

// Keeping empty ground on the right leads clockwise around a gap, and counterclockwise around the
// map.
fn rims(loose: [Stretch]) -> List<List<Segment>> {
  // A bare edge overlaps nothing, so it has empty ground on its right, and nothing crosses it.
  var leaving = Map<Point, List<Span>>(), bare = List<Segment>(), others = List<Segment>()
  for Stretch { segment, overlapped, .. } in loose {
    leaving.get_or_insert(segment.from, []).push(Span.of(segment))
    if overlapped.is_empty() { bare.push(segment) } else { others.push(segment) }
  }

  overlapping = BoxTree.new(others)
  var visited = Set<Leg>(), found = List<List<Segment>>()
  for edge in bare {
    start = Leg { edge }
    var path = List<Segment>(), next: Leg? = start
    while next is some(leg) and visited.add(leg) {
      path.push(leg.edge)
      next = leg.next_crossing(overlapping)
        else sharpest_right(Span.of(leg.edge), leaving.get(leg.edge.to) else [])
          .map(on => Leg { edge: on.segment })
    }

    if next == start and is_clockwise(path) { found.push(path) }
  }

  found
}

// An edge of a path, which is joined either at its start or where another edge crosses it.
data Leg { edge: Segment, joined_from: Segment? = none }

// The empty ground ends where the edge first crosses into another area, so the path turns there.
fn Leg.next_crossing(self, overlapping: BoxTree<Segment>) -> Leg? {
  ahead = edges.meeting(@edge, overlapping).filter(other => {
    other.crosses(@edge)
      and @edge.cross(other) < 0
      and not (@joined_from is some(last) and not @edge.reaches_before(last, other))
  })

  var first = try ahead.first()
  for other in ahead {
    is_tied = not @edge.reaches_before(first, other)
    if @edge.reaches_before(other, first) or (is_tied and first.cross(other) < 0) { first = other }
  }

  Leg { edge: first, joined_from: @edge }
}

// On the way round a loop, the heading makes one full turn, to the right if it's clockwise.
fn is_clockwise(path: [Segment]) -> Bool {
  var half_turns = 0
  for at, edge in path {
    next = path[(at + 1) % path.size]
    if (edge.from < edge.to) != (next.from < next.to) { half_turns += Int(edge.cross(next).sign()) }
  }

  half_turns < 0
}

// Where several rims touch, this keeps to the same piece of ground on the right.
pub fn sharpest_right(arriving: Span, choices: [Span]) -> Span? {
  var best = try choices.first()
  for choice in choices {
    (rank, best_rank) = (turn_rank(arriving, choice), turn_rank(arriving, best))
    if rank < best_rank or (rank == best_rank and turn_rank(best, choice) < 0) { best = choice }
  }

  best
}

// Right turns come first, then straight on, and then left turns.
fn turn_rank(arriving: Span, leaving: Span) -> Int {
  Int(arriving.segment.cross(leaving.segment).sign())
}
