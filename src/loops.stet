// Closed loops, for asking many times what they go around.
import graph { UnionFind }
import ./box_tree { BoxTree }
import ./edges { Probe }
import ./geometry { Bounded, Bounds, Point, Segment }
import ./spans { Span }

// Closed loops that lie together, as one item of a tree.
pub type Figure { pub readonly segments: BoxTree<Segment> }

pub fn Figure.new(take segments: List<Segment>) -> Figure {
  Figure { segments: BoxTree.new(segments) }
}

pub Figure is Bounded {
  fn bounds(self) -> Bounds { @segments.extent() else panic("it has segments") }
}

// Each of the `knots` has the loops that are joined at their corners. There are none if there would
// be only one.
pub type Loops { pub readonly segments: BoxTree<Segment>, knots: BoxTree<Figure> }

pub fn Loops.new(take segments: List<Segment>) -> Loops {
  var joined = UnionFind.new(), first_at = Map<Point, Size>()
  for at, segment in segments {
    for end in [segment.from, segment.to] { _ = joined.union(at, first_at.get_or_insert(end, at)) }
  }

  var knots = edges.grouped(segments, joined.labels(segments.size))
  if knots.size == 1 { knots.clear() }
  Loops { knots: BoxTree.new(knots.map(own => Figure.new(own))), segments: BoxTree.new(segments) }
}

// How many times they go counterclockwise around the probe's spot. A way out from among thousands
// of islands would cross many, but only those around the spot can count.
pub fn Loops.winding_left_of<P: Probe>(self, probe: P) -> Int {
  if @knots.items.is_empty() { return edges.winding_left_of(probe, @segments) }
  var winding = 0
  @knots.each_near(probe.as_span().from.bounds(), knot => {
    winding += edges.winding_left_of(probe, knot.segments)
  })

  winding
}

// The parts of the span that have ground on their right which the loops go clockwise around. An
// edge may run on past that ground at both ends.
pub fn Loops.banks_of(self, span: Span) -> List<Span> {
  span.cut(span.meeting(@segments)).filter(part => @winding_left_of(part.reversed()) < 0)
}
