import big
import ./geometry { max_coordinate }
import ./sketch { Dot, point, scaled, segment, span }

fn through(ends: (Dot, Dot)) -> Segment { Segment { from: ends.0.point(), to: ends.1.point() } }

test "a span is cut in order, where others end on it or cross it" {
  others = [segment(7, 0, 7, 9), segment(3, 1, 3, 9), segment(6, 0, 6, 9), segment(7, 5, 7, 0)]
  parts = Span.of(segment(9, 3, 0, 0)).cut(others)
  expect parts.map(part => part.to.floor()) == [point(7, 2), point(6, 2), point(3, 1), point(0, 0)]
  expect parts.map(part => part.to.is_whole()) == [false, true, true, true]
  expect parts[1].bounds() == segment(6, 2, 7, 3).bounds()
  expect parts[1].cut(others) == [parts[1]]
}

test "a crossing is the same spot from either segment, either way round" (a: Segment, b: Segment) {
  if not a.crosses(b) { return }
  spot = Spot.of_crossing(a, b)
  expect Spot.of_crossing(b, a) == spot and Spot.of_crossing(a.reversed(), b) == spot
}

test "crossings are in the order in which a segment reaches them" (
  a: Segment,
  b: Segment,
  c: Segment,
) {
  if not (a.crosses(b) and a.crosses(c) and a.from < a.to) { return }
  ((part, whole), (other_part, other_whole)) = (a.fraction_to(b), a.fraction_to(c))
  is_earlier = wide(part).mul(wide(other_whole)).compare(wide(other_part).mul(wide(whole))) < 0
  expect (Spot.of_crossing(a, b) < Spot.of_crossing(a, c)) == is_earlier
}

fn wide(number: i128) -> big.Integer { big.Integer.from_i128(number) }

test "crossings are told apart however close they are" {
  far = max_coordinate
  diagonal = segment(-far, -far, far, far - 1)
  nearer = segment(-far + 1, far, far, -far)
  farther = segment(-far + 2, far - 1, far - 1, -far + 1)
  expect Span.of(diagonal).cut([nearer, farther]).size == 3
}

// Every crossing on the small grid is a whole-number point of one that's this much finer.
fn finer(part: Span, cutter: Segment) -> (Int, Segment) {
  scale = max(Int(part.segment.cross(cutter).abs()), 1)
  ends = [part.from, part.to].map(end => {
    if end.is_whole() {
      return scaled(Segment { from: end.floor(), to: end.floor() }, scale).from
    }

    crossing = scaled(part.segment, scale).crossing(scaled(cutter, scale)) else panic("they cross")
    crossing.nearest
  })

  (scale, Segment { from: ends[0], to: ends[1] })
}

test "a span behaves as a segment does on a finer grid" (lines: [(Dot, Dot); 3]) {
  if lines.any(ends => ends.0 == ends.1) { return }
  (whole, cutter, other) = (through(lines[0]), through(lines[1]), through(lines[2]))
  for part in Span.of(whole).cut([cutter]) {
    (scale, own) = finer(part, cutter)
    large = scaled(other, scale)
    expect part.starting_side(other) == large.side(own.from)
    expect part.meets(other) == own.meets(large)
    expect part.runs_with(Span.of(other)) == own.runs_against(large.reversed())
    expect part.covers(Span.of(other)) == own.covers(large)
    expect Span.of(other).covers(part) == large.covers(own)
  }
}

test "only spans that carry straight on are joined" {
  pieces = [span(3, 1, 0, 0), span(9, 3, 6, 2), span(6, 2, 3, 1), span(3, 1, 3, 5)]
  expect Set.of(joined(pieces)) == Set.of([span(3, 1, 3, 5), span(9, 3, 0, 0)])
  expect joined([span(0, 0, 1, 0), span(2, 0, 1, 0)]).size == 2
}

test "a span's parts cover it and join up again, unless one is missing" (lines: [(Dot, Dot); 5]) {
  if lines[0].0 == lines[0].1 { return }
  whole = Span.of(through(lines[0]))
  var parts = whole.cut(lines.map(ends => through(ends)))
  expect whole.is_covered(parts) and joined(parts) == [whole]
  expect whole.cut_along(parts) == parts
  _ = parts.remove(parts.size / 2)
  expect not whole.is_covered(parts) and joined(parts) != [whole]
}
