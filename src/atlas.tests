import ./geometry { Point }
import ./outline { Ring }
import ./sketch { Dot, polygon, rectangle, segment }

fn atlas_of(a: Outline, b: Outline) -> Atlas { Atlas.new(Map.of_pairs([("a", a), ("b", b)])) }

fn Atlas.segments(self) -> List<Segment> {
  @loose_stretches().map(stretch => stretch.segment).sorted()
}

fn Atlas.has_overlap(self) -> Bool {
  @loose_stretches().any(stretch => not stretch.overlapped.is_empty())
}

test "one long edge is the partner of two short ones" {
  var atlas = atlas_of(rectangle(0, 0, 10, 10), rectangle(10, 0, 20, 4))
  expect atlas.segments().has(segment(10, 4, 10, 10))
  _ = atlas.revise([("c", rectangle(10, 4, 20, 10))])
  expect atlas.segments().size == 7 and not atlas.has_overlap()
  expect not atlas.segments().any(part => part.from.x == 10 and part.to.x == 10)
}

test "a revision has only what changed" {
  var atlas = atlas_of(rectangle(0, 0, 10, 10), rectangle(10, 0, 20, 10))
  expect atlas.revise([("a", polygon([0, 0, 5, 0, 10, 0, 10, 10, 0, 10])), ("c", none)]).is_empty()
  [revision] = atlas.revise([("a", polygon([0, 0, 10, 0, 8, 5, 10, 10, 0, 10]))]) else panic("one")
  expect revision.gained.sorted() == [segment(8, 5, 10, 10), segment(10, 0, 8, 5)]
  expect revision.lost == [segment(10, 0, 10, 10)]
}

test "a copy of an area overlaps it, and so does an area inside it" {
  expect atlas_of(rectangle(0, 0, 9, 9), each(rectangle(0, 0, 9, 9), rectangle(3, 3, 6, 6)))
    .has_overlap()
}

test "a stretch's parts each overlap just the areas that cover them" {
  var atlas = atlas_of(polygon([0, 0, 99, 0, 99, 17, 0, 10]), rectangle(10, 8, 20, 30))
  _ = atlas.revise([("c", rectangle(15, 9, 40, 20))])
  parts = atlas.parts(atlas.stretch("a", segment(99, 17, 0, 10)))
  expect parts.map(part => part.overlapped.join("")) == ["", "c", "bc", "b", ""]
  expect shores_of(parts) == [parts[0].span, parts[4].span]
}

fn triangle(dots: [Dot; 3]) -> Outline? {
  Outline.new([Ring { corners: dots.map(dot => dot.point()) }]) catch _ { none }
}

fn turn(a: Dot, b: Dot, c: Dot) -> Int { (b.x - a.x) * (c.y - a.y) - (b.y - a.y) * (c.x - a.x) }

// Two triangles are apart just when a side of one has all of the other beyond it.
fn has_dividing_side(own: [Dot; 3], other: [Dot; 3]) -> Bool {
  [0, 1, 2].any(at => {
    (a, b, c) = (own[at], own[(at + 1) % 3], own[(at + 2) % 3])
    other.all(dot => turn(a, b, dot) * turn(a, b, c) <= 0)
  })
}

test "two triangles overlap unless a side divides them" (a: [Dot; 3], b: [Dot; 3]) {
  (some(first), some(second)) = (triangle(a), triangle(b)) else return
  is_apart = has_dividing_side(a, b) or has_dividing_side(b, a)
  expect atlas_of(first, second).has_overlap() == not is_apart
}

type Name = a | b | c

test "rechecking the neighbors gives what checking everything does" (
  saves: List<(Name, [Dot; 3])>,
) {
  var atlas = Atlas.new(Map())
  for (name, dots) in saves {
    _ = atlas.revise([(name.name, triangle(dots))])
    expect atlas.loose == Atlas.new(atlas.outlines).loose
  }
}

fn expect_true_contours(atlas: Atlas) {
  all = BoxTree.new(atlas.outlines.values().flat_map(outline => outline.edges.items))
  contours = BoxTree.new(atlas.contours())
  for probe in all.items + all.items.map(edge => edge.reversed()) {
    expect edges.winding_left_of(probe, contours) == edges.winding_left_of(probe, all)
  }
}

test "the contours count the areas that cover a spot" (shapes: [[Dot; 3]; 5]) {
  var atlas = Atlas.new(Map())
  for at, dots in shapes { _ = atlas.revise([("{at}", triangle(dots))]) }
  expect_true_contours(atlas)
}

test "the contours count copies of an area and of its neighbor" {
  var atlas = Atlas.new(Map())
  for at in 0..each(1..4) { _ = atlas.revise([("west {at}", rectangle(0, 0, 10, 10))]) }
  for at in 0..each(0..4) { _ = atlas.revise([("east {at}", rectangle(10, 3, 20, 12))]) }
  expect_true_contours(atlas)
}

test "an area draws each edge as it was written, whatever touches it" (
  corners: [Dot; 3],
  tip: Dot,
) {
  triangle = corners.map(dot => dot.point())
  touching = [tip.point(), Point { x: 9, y: 20 }, Point { x: 10, y: 20 }]
  outline = Outline.new([Ring { corners: triangle }, Ring { corners: touching }]) catch _ { return }
  atlas = Atlas.new(Map.of_pairs([("a", outline)]))
  for at, from in triangle {
    edge = Segment { from, to: triangle[(at + 1) % 3] }
    expect atlas.draws("a", Span.of(edge)) != atlas.draws("a", Span.of(edge.reversed()))
  }
}
