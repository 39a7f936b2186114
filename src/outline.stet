// The shape of one area.
import ./box_tree { BoxTree }
import ./edges
import ./geometry { Bounded, Bounds, Crossing, Point, Segment, max_coordinate }
import ./spans { Span }

part proofs/outline

// The corners may go either way round, and may start anywhere.
pub data Ring { corners: List<Point>, is_hole: Bool = false }

// Why some rings aren't the outline of an area.
pub type Defect =
  | too_few_corners
  | crosses_itself(Crossing)
  | retraces(Segment)
  | misplaced_ring(Point)

// Each edge has the area on its left. Outlines are equal if they have the same shape, however their
// rings were written.
pub type Outline { pub readonly edges: BoxTree<Segment> }

pub Outline is Bounded {
  fn bounds(self) -> Bounds { @edges.extent() else panic("an outline has edges") }
}

pub fn Outline.new(rings: [Ring]) -> Outline { Outline.of_true_corners(straightened(rings)) }

// `padded` is `ring` with one more point, at this position, on the edge between its two neighbors.
pub spec fn has_extra_point(padded: Ring, ring: Ring, at: Int) -> Bool {
  if at < 0 or at >= padded.corners.size or padded.corners.size < 2 { return false }
  (earlier, later) = (padded.corners[..at], padded.corners[at + 1..])
  padded.is_hole == ring.is_hole
    and ring.corners == earlier + later
    and closes(padded.corners[at], later + earlier)
}

// Whether the point is on the way from the last of these points back to the first.
spec fn closes(point: Point, points: [Point]) -> Bool {
  points.size > 0 and is_between(points[points.size - 1], point, points[0])
}

spec fn is_between(from: Point, point: Point, to: Point) -> Bool {
  opaque
  Segment { from, to }.has_between_ends(point)
}

// Each ring is the same, or has an extra point.
pub spec fn has_extra_points(padded: [Ring], rings: [Ring]) -> Bool {
  padded.size == rings.size and every n in 0..rings.size {
    padded[n] == rings[n]
      or any at in 0..padded[n].corners.size { has_extra_point(padded[n], rings[n], at) }
  }
}

// Extra points change neither the outline, nor whether there is one. Any number of them can be
// added or dropped by repeating this.
pub proof fn extra_points_keep_outline(padded: List<Ring>, rings: List<Ring>) {
  require has_extra_points(padded, rings)

  claim if Outline.new(rings) returns outline { Outline.new(padded) == outline }
  claim if Outline.new(padded) returns outline { Outline.new(rings) == outline }

  extra_points_keep_corners(padded, rings)
  prove straightened(padded) == straightened(rings)
}

fn straightened(rings: [Ring]) -> List<Ring> {
  claim result.size == rings.size
  claim every n in 0..rings.size {
    result[n].is_hole == rings[n].is_hole and result[n].corners == corners_of(rings[n].corners)
  }

  rings.map(ring => Ring { corners: true_corners(ring.corners), is_hole: ring.is_hole })
}

fn Outline.of_true_corners(rings: [Ring]) -> Outline {
  if rings.is_empty() { fail Defect.too_few_corners }
  loops = rings.map(ring => directed_edges(ring))
  all = BoxTree.new(loops.join([]))
  var pieces = List<Segment>(), starts = loops.map(ring => ring[0])
  for edge in all.items {
    met = edges.meeting(edge, all)
    parts = edges.cut(edge, met)
    check_contacts(edge, parts, met)

    // Any edge meets itself and the two beside it. If it meets more, the outline touches itself.
    if met.size > 3 { starts.extend(parts) }
    pieces.extend(parts)
  }

  // With no crossings, what's to the left of a ring can change only where something touches it.
  for start in starts {
    if edges.winding_left_of(start, all) != 1 { fail Defect.misplaced_ring(start.from) }
  }

  pieces.sort()
  Outline { edges: BoxTree.new(pieces) }
}

fn check_contacts(edge: Segment, parts: [Segment], met: [Segment]) {
  for other in met {
    if edge.crossing(other) is some(crossing) { fail Defect.crosses_itself(crossing) }
  }

  for part in parts {
    if met.count(other => other.covers(part) or other.covers(part.reversed())) > 1 {
      fail Defect.retraces(part)
    }
  }
}

fn directed_edges(ring: Ring) -> List<Segment> {
  corners = ring.corners
  if corners.size < 3 { fail Defect.too_few_corners }
  written = List.filled_by(corners.size, at => {
    Segment { from: corners[at], to: corners[(at + 1) % corners.size] }
  })

  is_clockwise = edges.winding_left_of(written[0], BoxTree.new(written)) <= 0
  if is_clockwise == ring.is_hole { written } else { written.map(edge => edge.reversed()) }
}

// Leaves out repeated points, and those along a straight edge.
fn true_corners(written: [Point]) -> List<Point> {
  claim result == corners_of(written)

  var points = copy written
  points.dedup()
  if points.size > 1 and points.first() == points.last() { _ = points.pop() }

  var corners = List<Point>()
  for at, point in points {
    invariant corners
      == if at == 0 {
        []
      } else {
        bends(points[points.size - 1], points[..at], points[at % points.size])
      }

    shortcut = Segment {
      from: points[(at - 1).floor_mod(points.size)],
      to: points[(at + 1) % points.size],
    }

    if not shortcut.has_between_ends(point) { corners.push(point) }
  }

  corners
}

// All the ground that isn't this area's, out to a ring that no file can reach.
pub fn Outline.complement(self) -> Outline {
  far = max_coordinate
  corners = [(-far, -far), (far, -far), (far, far), (-far, far)].map(((x, y)) => Point { x, y })
  pieces = directed_edges(Ring { corners }) catch _ { panic("it has four corners") }
  Outline { edges: BoxTree.new((pieces + @edges.items.map(edge => edge.reversed())).sorted()) }
}

// Whether this area covers any of the ground just to the left of another area's edge.
pub fn Outline.overlaps(self, edge: Segment) -> Bool {
  if not @bounds().meets(edge.bounds()) { return false }
  met = edges.meeting(edge, @edges)
  met.any(own => own.crosses(edge))
    or edges.cut(edge, met).any(part => edges.winding_left_of(part, @edges) != 0)
}

// The edges that have some length in common with the span, in its direction.
pub fn Outline.edges_along(self, span: Span) -> List<Span> {
  span.meeting(@edges).map(edge => Span.of(edge)).filter(edge => edge.runs_with(span))
}
