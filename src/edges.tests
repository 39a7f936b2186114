import ./sketch { Dot, point, scaled, segment }

fn loop_through(corners: [Point]) -> List<Segment> {
  List.filled_by(corners.size, at => {
    Segment { from: corners[at], to: corners[(at + 1) % corners.size] }
  })
}

test "a segment is cut in order, only where others end on it" {
  others = [segment(3, 1, 3, 9), segment(6, 2, 3, 1), segment(1, -1, 1, 5), segment(12, 4, 9, 3)]
  expect cut(segment(9, 3, 0, 0), others)
    == [segment(9, 3, 6, 2), segment(6, 2, 3, 1), segment(3, 1, 0, 0)]
}

test "opposite segments cancel, wherever their ends are" {
  expect net_of([segment(0, 0, 9, 3), segment(3, 1, 0, 0), segment(9, 3, 3, 1)]).is_empty()
  expect net_of([segment(0, 0, 9, 3), segment(6, 2, 3, 1)]).sorted()
    == [segment(0, 0, 3, 1), segment(6, 2, 9, 3)]
}

test "the latest of two equal segments is canceled" {
  edge = segment(0, 0, 1, 0)
  expect net([(edge, 1), (edge, 2), (edge.reversed(), 3)]) == [(edge, 1)]
}

test "the winding beside a probe is that of a real point close enough to it" (
  a: Dot,
  b: Dot,
  c: Dot,
  from: Dot,
  to: Dot,
) {
  if from == to { return }
  magnified = [a, b, c].map(dot => point(dot.x * 10_000, dot.y * 10_000))
  (dx, dy) = (to.x - from.x, to.y - from.y)
  spot = point(from.x * 10_000 + dx * 100 - dy, from.y * 10_000 + dy * 100 + dx)
  sides = loop_through(magnified).map(edge => edge.side(spot))
  expected = if sides.all(side => side == sides[0]) { sides[0] } else { 0 }

  triangle = BoxTree.new(loop_through([a.point(), b.point(), c.point()]))
  expect winding_left_of(Segment { from: from.point(), to: to.point() }, triangle) == expected
}

test "the winding around many triangles is the sum of their own" (
  triangles: [[Dot; 3]; 12],
  from: Dot,
  to: Dot,
) {
  if from == to { return }
  probe = Segment { from: from.point(), to: to.point() }
  loops = triangles.map(corners => loop_through(corners.map(dot => dot.point())))
  expect winding_left_of(probe, BoxTree.new(loops.join([])))
    == loops.sum(own => winding_left_of(probe, BoxTree.new(own)))
}

test "the first segment to the east is that of a real point close enough to the probe" (
  ends: [(Dot, Dot); 6],
  from: Dot,
  to: Dot,
) {
  if from == to { return }
  (dx, dy) = (F64(to.x - from.x), F64(to.y - from.y))
  (x, y) = (F64(from.x) + dx / 1e3 - dy / 1e6, F64(from.y) + dy / 1e3 + dx / 1e6)
  segments = ends.map(((a, b)) => Segment { from: a.point(), to: b.point() })
  nearest = segments.filter_map(edge => x_at(edge, y)).filter(passed => passed > x).min()

  found = first_east_of(Segment { from: from.point(), to: to.point() }, BoxTree.new(segments))
  expect (found is none) == (nearest is none)
  if found is some(edge) and nearest is some(expected) {
    expect x_at(edge, y) is some(passed) and (passed - expected).abs() < 1e-12
  }
}

test "a probe may start at a crossing" (triangles: [[Dot; 3]; 4], ends: [Dot; 4]) {
  (line, cutter) = (through(ends[0], ends[1]), through(ends[2], ends[3]))
  if not line.crosses(cutter) { return }
  probe = Span.of(line).cut([cutter])[1]
  loops = triangles.flat_map(corners => loop_through(corners.map(dot => dot.point())))

  // On a grid that's this much finer, the crossing is a whole-number point.
  scale = Int(line.cross(cutter).abs())
  start = scaled(line, scale).crossing(scaled(cutter, scale)) else panic("they cross")
  fine = Segment { from: start.nearest, to: scaled(line, scale).to }
  (tree, fine_tree) = (BoxTree.new(loops), BoxTree.new(loops.map(edge => scaled(edge, scale))))
  expect winding_left_of(probe, tree) == winding_left_of(fine, fine_tree)

  (found, expected) = (first_east_of(probe, tree), first_east_of(fine, fine_tree))
  expect (found is none) == (expected is none)
  if found is some(edge) and expected is some(other) {
    large = scaled(edge, scale)
    expect other.side(large.from) == 0 and other.side(large.to) == 0
    part = part_east_of(probe, Span.of(edge).cut(loops))
    expect is_above(part.from.y, probe) != is_above(part.to.y, probe)
  }
}

fn through(from: Dot, to: Dot) -> Segment { Segment { from: from.point(), to: to.point() } }

fn x_at(edge: Segment, y: F64) -> F64? {
  if (F64(edge.from.y) < y) == (F64(edge.to.y) < y) { return none }
  slope = F64(edge.to.x - edge.from.x) / F64(edge.to.y - edge.from.y)
  F64(edge.from.x) + slope * (y - F64(edge.from.y))
}

test "the nearer of two segments is found, however close they are" {
  far = max_coordinate
  (nearer, farther) = (segment(-far, -far, far - 1, far), segment(-far, -far, far, far))
  both = BoxTree.new(each([nearer, farther], [farther, nearer]))
  expect first_east_of(segment(-far, 1 - far, -far, 2 - far), both) == nearer
}

test "segments that touch or cross form a cluster" {
  labels = cluster_labels([
    segment(0, 0, 4, 4),
    segment(1, 0, 2, 0),
    segment(0, 4, 4, 0),
    segment(4, 0, 9, 0),
  ])
  expect labels[0] == labels[2] and labels[0] == labels[3] and labels[0] != labels[1]
}
