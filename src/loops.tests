import ./sketch { Dot }

test "loops go around a spot just as their segments do" (
  triangles: List<[Dot; 3]>,
  from: Dot,
  to: Dot,
) {
  if from == to { return }
  sides = triangles.flat_map(corners => {
    [0, 1, 2].map(at => Segment { from: corners[at].point(), to: corners[(at + 1) % 3].point() })
  })

  segments = edges.net_of(sides.filter(side => side.from != side.to))
  (loops, line) = (Loops.new(segments), Segment { from: from.point(), to: to.point() })
  for probe in Span.of(line).cut(segments) {
    expect loops.winding_left_of(probe) == edges.winding_left_of(probe, BoxTree.new(segments))
  }
}
