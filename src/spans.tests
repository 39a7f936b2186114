import big
import ./geometry { max_coordinate }
import ./sketch { Dot, point, scaled, segment }

fn through(ends: (Dot, Dot)) -> Segment { Segment { from: ends.0.point(), to: ends.1.point() } }

test "a span is cut in order, where others end on it or cross it" {
  others = [segment(7, 0, 7, 9), segment(3, 1, 3, 9), segment(6, 0, 6, 9), segment(7, 5, 7, 0)]
  parts = Span.of(segment(9, 3, 0, 0)).cut(others)
  expect parts.map(part => part.to.floor()) == [point(7, 2), point(6, 2), point(3, 1), point(0, 0)]
  expect parts.map(part => part.to.is_whole()) == [false, true, true, true]
  expect parts[1].bounds() == segment(6, 2, 7, 3).bounds()
  expect parts[1].cut(others) == [parts[1]]
}

test "a crossing is the same spot from either segment, either way round" (a: Segment, b: Segment) {
  if not a.crosses(b) { return }
  spot = Spot.of_crossing(a, b)
  expect Spot.of_crossing(b, a) == spot and Spot.of_crossing(a.reversed(), b) == spot
}

test "crossings are in the order in which a segment reaches them" (
  a: Segment,
  b: Segment,
  c: Segment,
) {
  if not (a.crosses(b) and a.crosses(c) and a.from < a.to) { return }
  ((part, whole), (other_part, other_whole)) = (a.fraction_to(b), a.fraction_to(c))
  is_earlier = wide(part).mul(wide(other_whole)).compare(wide(other_part).mul(wide(whole))) < 0
  expect (Spot.of_crossing(a, b) < Spot.of_crossing(a, c)) == is_earlier
}

fn wide(number: i128) -> big.Integer { big.Integer.from_i128(number) }

test "crossings are told apart however close they are" {
  far = max_coordinate
  diagonal = segment(-far, -far, far, far - 1)
  nearer = segment(-far + 1, far, far, -far)
  farther = segment(-far + 2, far - 1, far - 1, -far + 1)
  expect Span.of(diagonal).cut([nearer, farther]).size == 3
}

// Every crossing on the small grid is a whole-number point of one that's this much finer.
fn finer(span: Span, cutter: Segment) -> (Int, Segment) {
  scale = max(Int(span.segment.cross(cutter).abs()), 1)
  ends = [span.from, span.to].map(end => {
    if end.is_whole() {
      return scaled(Segment { from: end.floor(), to: end.floor() }, scale).from
    }

    crossing = scaled(span.segment, scale).crossing(scaled(cutter, scale)) else panic("they cross")
    crossing.nearest
  })

  (scale, Segment { from: ends[0], to: ends[1] })
}

test "a span behaves as a segment does on a finer grid" (lines: [(Dot, Dot); 3]) {
  if lines.any(ends => ends.0 == ends.1) { return }
  (whole, cutter, other) = (through(lines[0]), through(lines[1]), through(lines[2]))
  for span in Span.of(whole).cut([cutter]) {
    (scale, own) = finer(span, cutter)
    large = scaled(other, scale)
    expect span.starting_side(other) == large.side(own.from)
    expect span.meets(other) == own.meets(large)
    expect span.runs_with(Span.of(other)) == own.runs_against(large.reversed())
    expect span.covers(Span.of(other)) == own.covers(large)
    expect Span.of(other).covers(span) == large.covers(own)
  }
}
