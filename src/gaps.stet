// Finds empty ground that areas surround.
import ./box_tree { BoxTree }
import ./edges
import ./geometry { Point, Segment }

// Takes edges that have empty ground on their right, and returns those around an enclosed gap.
// Following such edges leads clockwise around a gap, and counterclockwise around the map.
pub fn enclosing(bare: [Segment]) -> Set<Segment> {
  var leaving = Map<Point, List<Segment>>()
  for edge in bare { leaving.get_or_insert(edge.from, []).push(edge) }

  var visited = Set<Segment>(), found = Set<Segment>()
  for start in bare {
    var path = List<Segment>(), next: Segment? = start
    while next is some(edge) and not visited.has(edge) {
      visited.add(edge)
      path.push(edge)
      next = sharpest_right(edge, leaving.get(edge.to) else [])
    }

    // A path can also end at an overlap, where it's interrupted.
    is_loop = not path.is_empty() and next == start
    if is_loop and edges.winding_left_of(start, BoxTree.new(path)) <= 0 { found.extend(path) }
  }

  found
}

// Where several rims touch, this keeps to the same piece of ground on the right.
pub fn sharpest_right(arriving: Segment, choices: [Segment]) -> Segment? {
  var best = try choices.first()
  for choice in choices {
    (rank, best_rank) = (turn_rank(arriving, choice), turn_rank(arriving, best))
    if rank < best_rank or (rank == best_rank and best.cross(choice) < 0) { best = choice }
  }

  best
}

// Right turns come first, then straight on, and then left turns.
fn turn_rank(arriving: Segment, leaving: Segment) -> Int { arriving.side(leaving.to) }
