// Exact geometry on whole-number points. Left and right are as on a map, with y pointing north.

// How far from 0 a file's numbers may be.
pub const max_written = 1_000_000_000_000_000

// This leaves room for a ring around any area. Within it, every product below fits in an i128.
pub const max_coordinate = max_written + 1

pub type Coordinate = Int where -max_coordinate <= it <= max_coordinate

pub data Point { x: Coordinate, y: Coordinate }
pub Point is Ordered

pub Point is Shown {
  fn text(self) -> Text { "({@x}, {@y})" }
}

// A straight piece of border. The area that it belongs to lies on its left.
pub data Segment { from: Point, to: Point }
pub Segment is Ordered

// An upright rectangle, including its rim.
pub data Bounds { low: Point, high: Point }

pub fn Bounds.meets(self, other: Bounds) -> Bool {
  @low.x <= other.high.x
    and other.low.x <= @high.x
    and @low.y <= other.high.y
    and other.low.y <= @high.y
}

pub spec fn Bounds.holds(self, inner: Bounds) -> Bool {
  @low.x <= inner.low.x
    and @low.y <= inner.low.y
    and inner.high.x <= @high.x
    and inner.high.y <= @high.y
}

pub fn Bounds.union(self, other: Bounds) -> Bounds {
  Bounds {
    low: Point { x: min(@low.x, other.low.x), y: min(@low.y, other.low.y) },
    high: Point { x: max(@high.x, other.high.x), y: max(@high.y, other.high.y) },
  }
}

// How far one has to be widened to meet the other.
pub fn Bounds.distance(self, other: Bounds) -> Int {
  across = max(@low.x - other.high.x, other.low.x - @high.x)
  max(0, max(across, max(@low.y - other.high.y, other.low.y - @high.y)))
}

pub trait Bounded { bounds(self) -> Bounds }

pub Bounds is Bounded {
  fn bounds(self) -> Bounds { self }
}

pub Segment is Bounded {
  fn bounds(self) -> Bounds {
    Bounds { low: @from, high: @from }.union(Bounds { low: @to, high: @to })
  }
}

// The smallest rectangle around all the items.
pub fn extent<T: Bounded>(items: [T]) -> Bounds {
  require not items.is_empty()
  claim every item in items { result.holds(item.bounds()) }

  var bounds = items[0].bounds()
  for item in items { bounds = bounds.union(item.bounds()) }
  bounds
}

pub fn Segment.reversed(self) -> Segment { Segment { from: @to, to: @from } }

pub fn Segment.ends_in_order(self) -> (Point, Point) {
  if @from < @to { (@from, @to) } else { (@to, @from) }
}

// Positive if `other` heads to the left of this segment's direction, and 0 if they're parallel.
pub fn Segment.cross(self, other: Segment) -> i128 {
  i128(@to.x - @from.x) * (other.to.y - other.from.y)
    - i128(@to.y - @from.y) * (other.to.x - other.from.x)
}

// Positive if the two directions differ by less than a right angle, and negative if by more.
pub fn Segment.dot(self, other: Segment) -> i128 {
  i128(@to.x - @from.x) * (other.to.x - other.from.x)
    + i128(@to.y - @from.y) * (other.to.y - other.from.y)
}

// 1 if the point is to the left of the segment's line, -1 if it's to the right, and 0 if it's on
// it.
pub fn Segment.side(self, point: Point) -> Int {
  claim never panics
  claim (result == 1) == (twice_area(@from, @to, point) > 0)
  claim (result == 0) == (twice_area(@from, @to, point) == 0)
  claim (result == -1) == (twice_area(@from, @to, point) < 0)

  product = @cross(Segment { from: @from, to: point })
  if product > 0 { 1 } else if product < 0 { -1 } else { 0 }
}

// The shoelace formula for a triangle, in unbounded numbers.
spec fn twice_area(a: Point, b: Point, c: Point) -> Int {
  a.x * b.y - b.x * a.y + b.x * c.y - c.x * b.y + c.x * a.y - a.x * c.y
}

// Whether the point is on the segment, or is one of its ends.
pub fn Segment.has(self, point: Point) -> Bool {
  @bounds().meets(Bounds { low: point, high: point }) and @side(point) == 0
}

pub fn Segment.has_between_ends(self, point: Point) -> Bool {
  point != @from and point != @to and @has(point)
}

// Whether each passes through the other. Touching doesn't count.
pub fn Segment.crosses(self, other: Segment) -> Bool {
  @side(other.from) * @side(other.to) < 0 and other.side(@from) * other.side(@to) < 0
}

// Whether the two have any point in common.
pub fn Segment.meets(self, other: Segment) -> Bool {
  @has(other.from) or @has(other.to) or other.has(@from) or other.has(@to) or @crosses(other)
}

// Whether all of `part` lies along this segment, in the same direction.
pub fn Segment.covers(self, part: Segment) -> Bool {
  @has(part.from) and @has(part.to) and @dot(part) > 0
}

// Whether the two share some length, in opposite directions, as partners do.
pub fn Segment.runs_against(self, other: Segment) -> Bool {
  (own, others) = (@ends_in_order(), other.ends_in_order())
  @side(other.from) == 0
    and @side(other.to) == 0
    and @dot(other) < 0
    and own.0 < others.1
    and others.0 < own.1
}

// Whether the two are like opposite banks of a channel: they run against each other, and each is on
// the other's outer side.
pub fn Segment.faces(self, other: Segment) -> Bool {
  @dot(other) < 0 and @has_on_right(other) and other.has_on_right(self)
}

fn Segment.has_on_right(self, other: Segment) -> Bool {
  @side(other.from) < 0 or @side(other.to) < 0
}

// Two segments may cross between whole-number points. Then `nearest` is rounded, for display only.
pub data Crossing { nearest: Point, is_exact: Bool }

pub fn Segment.crossing(self, other: Segment) -> Crossing? {
  if not @crosses(other) { return none }
  (part, whole) = @fraction_to(other)
  nearest = Point {
    x: between(@from.x, @to.x, part, whole),
    y: between(@from.y, @to.y, part, whole),
  }

  Crossing { nearest, is_exact: @has(nearest) and other.has(nearest) }
}

// How far along this segment another crosses it, as a part of a whole.
pub fn Segment.fraction_to(self, other: Segment) -> (i128, i128) {
  (Segment { from: @from, to: other.from }.cross(other).abs(), @cross(other).abs())
}

fn between(from: Coordinate, to: Coordinate, part: i128, whole: i128) -> Coordinate {
  offset = i128(to - from).mul_div(part, whole, :half_up) else panic("the fraction is from 0 to 1")
  from + Int(offset)
}

// An extra point along a straight edge leaves everything else on the same side of both halves.
pub proof fn extra_point_keeps_sides(edge: Segment, extra: Point, other: Point) {
  require edge.has_between_ends(extra)

  claim Segment { from: edge.from, to: extra }.side(other) == edge.side(other)
  claim Segment { from: extra, to: edge.to }.side(other) == edge.side(other)
}

// The two halves have just the points that the whole edge has.
pub proof fn extra_point_keeps_points(edge: Segment, extra: Point, other: Point) {
  require edge.has_between_ends(extra)

  claim edge.has(other)
    == (Segment { from: edge.from, to: extra }.has(other)
      or Segment { from: extra, to: edge.to }.has(other))
}
