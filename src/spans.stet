// Parts of segments. Their ends may be crossings, which can fall between whole-number points.
import ./box_tree { BoxTree }
import ./geometry { Bounded, Bounds, Coordinate, Point, Segment, max_coordinate }

// A crossing's coordinate is a fraction whose denominator is below 2^103, so two that differ do so
// by more than 2^-206. That makes 208 binary places enough to compare them exactly.
pub data Level { whole: Coordinate, places: (i128, i128) = (0, 0) }
  where places == (0, 0) or whole < max_coordinate

pub Level is Ordered

pub const places_in_half = 104
const half_of_places: i128 = 1 << places_in_half

// The level that's `part / whole` of the way from one coordinate to another.
fn Level.between(from: Coordinate, to: Coordinate, part: i128, whole: i128) -> Level {
  (offset, rest) = divide(part, to - from, whole)
  if rest == 0 { return Level { whole: from + Int(offset) } }
  (high, last) = divide(rest, half_of_places, whole)
  Level { whole: from + Int(offset), places: (high, divide(last, half_of_places, whole).0) }
}

// The quotient and the remainder of `part * factor / whole`.
fn divide(part: i128, factor: i128, whole: i128) -> (i128, i128) {
  quotient = factor.mul_div(part, whole, :floor) else panic("the fraction is from 0 to 1")

  // The products may not fit, but their difference does, so its low bits are all of it.
  (quotient, part *% factor -% quotient *% whole)
}

pub fn Level.is_whole(self) -> Bool { @places == (0, 0) }

pub fn Level.ceiling(self) -> Coordinate {
  if @is_whole() { @whole } else { @whole + 1 }
}

pub data Spot { x: Level, y: Level }
pub Spot is Ordered

pub fn Spot.of(point: Point) -> Spot {
  Spot { x: Level { whole: point.x }, y: Level { whole: point.y } }
}

// Where the segment passes from one side of the other's line to its other side.
pub fn Spot.of_crossing(segment: Segment, other: Segment) -> Spot {
  (part, whole) = segment.fraction_to(other)
  Spot {
    x: Level.between(segment.from.x, segment.to.x, part, whole),
    y: Level.between(segment.from.y, segment.to.y, part, whole),
  }
}

pub fn Spot.is_whole(self) -> Bool { @x.is_whole() and @y.is_whole() }
pub fn Spot.floor(self) -> Point { Point { x: @x.whole, y: @y.whole } }

pub fn Spot.bounds(self) -> Bounds {
  Bounds { low: @floor(), high: Point { x: @x.ceiling(), y: @y.ceiling() } }
}

// The part of a segment from one spot to a later one.
pub data Span { segment: Segment, from: Spot, to: Spot }

pub fn Span.of(segment: Segment) -> Span {
  Span { segment, from: Spot.of(segment.from), to: Spot.of(segment.to) }
}

pub Span is Bounded {
  fn bounds(self) -> Bounds { @from.bounds().union(@to.bounds()) }
}

pub fn Span.reversed(self) -> Span { Span { segment: @segment.reversed(), from: @to, to: @from } }
pub fn Span.is_whole(self) -> Bool { self == Span.of(@segment) }
fn Span.is_rising(self) -> Bool { @segment.from < @segment.to }

pub fn Span.ends_in_order(self) -> (Spot, Spot) {
  if @is_rising() { (@from, @to) } else { (@to, @from) }
}

// Whether a spot on the segment's line is on this part of it, or is one of its ends.
pub fn Span.has(self, spot: Spot) -> Bool {
  (first, last) = @ends_in_order()
  first <= spot <= last
}

// Which side of the edge's line the span starts on, as `Segment.side` gives it.
pub fn Span.starting_side(self, edge: Segment) -> Int {
  if @from.is_whole() { return edge.side(@from.floor()) }
  (before, after) = (edge.side(@segment.from), edge.side(@segment.to))
  if before * after >= 0 { return (before + after).sign() }
  crossing = Spot.of_crossing(@segment, edge)
  if @from == crossing { 0 } else if (@from < crossing) == @is_rising() { before } else { after }
}

// Whether the two have some length in common, in the same direction.
pub fn Span.runs_with(self, other: Span) -> Bool {
  (own, others) = (@ends_in_order(), other.ends_in_order())
  @segment.runs_against(other.segment.reversed()) and own.0 < others.1 and others.0 < own.1
}

// Whether all of `part` lies along this span, in the same direction.
pub fn Span.covers(self, part: Span) -> Bool {
  @bounds().meets(part.bounds()) and @runs_with(part) and @has(part.from) and @has(part.to)
}

// Whether the two have any point in common.
pub fn Span.meets(self, other: Segment) -> Bool {
  if not @segment.meets(other) { return false }
  if @segment.cross(other) != 0 {
    return @starting_side(other) * @reversed().starting_side(other) <= 0
  }

  (own, others) = (@ends_in_order(), Span.of(other).ends_in_order())
  own.0 <= others.1 and others.0 <= own.1
}

// The segments that have a point in common with this span.
pub fn Span.meeting(self, others: BoxTree<Segment>) -> List<Segment> {
  var found = List<Segment>()
  others.each_near(@bounds(), other => {
    if @meets(other) { found.push(other) }
  })

  found
}

// Cuts the span wherever one of `others` ends on it or crosses it. The parts are in order.
pub fn Span.cut(self, others: [Segment]) -> List<Span> {
  var stops = List<Spot>()
  for other in others {
    if @segment.crosses(other) { stops.push(Spot.of_crossing(@segment, other)) }
    for end in [other.from, other.to] {
      if @segment.has_between_ends(end) { stops.push(Spot.of(end)) }
    }
  }

  @cut_at(stops)
}

// Takes spots on the segment's line.
fn Span.cut_at(self, take stops: List<Spot>) -> List<Span> {
  if stops.is_empty() { return [self] }
  stops.retain(stop => @has(stop))
  stops.extend([@from, @to])
  stops.sort()
  stops.dedup()
  if not @is_rising() { stops.reverse() }
  List.filled_by(stops.size - 1, at => Span { ..self, from: stops[at], to: stops[at + 1] })
}

// Cuts the span wherever one of `others` that runs with it ends.
pub fn Span.cut_along(self, others: [Span]) -> List<Span> {
  var stops = List<Spot>()
  for other in others {
    if other != self and @runs_with(other) { stops.extend([other.from, other.to]) }
  }

  @cut_at(stops)
}

// Whether `others` run along all of the span between them, in its direction.
pub fn Span.is_covered(self, others: [Span]) -> Bool {
  (first, last) = @ends_in_order()
  var reached = first
  for (from, to) in others
      .filter(other => @runs_with(other))
      .map(other => other.ends_in_order())
      .sorted() {
    if from <= reached { reached = max(reached, to) }
  }

  reached >= last
}

// Joins spans that carry straight on from one another, and their segments too.
pub fn joined(spans: [Span]) -> List<Span> {
  var result = List<Span>(), reaching = Map<Spot, List<Int>>()
  for span in spans.sorted_by(span => span.ends_in_order()) {
    (first, last) = span.ends_in_order()
    earlier = (reaching.get(first) else []).first_where(at => {
      result[at].segment.cross(span.segment) == 0 and result[at].segment.dot(span.segment) > 0
    })

    at = earlier else result.size
    if at == result.size {
      result.push(span)
    } else if span.is_rising() {
      result[at] = result[at].followed_by(span)
    } else {
      result[at] = span.followed_by(result[at])
    }

    reaching.get_or_insert(last, []).push(at)
  }

  result
}

fn Span.followed_by(self, next: Span) -> Span {
  Span { segment: Segment { from: @segment.from, to: next.segment.to }, from: @from, to: next.to }
}
