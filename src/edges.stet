// Calculations on collections of segments.
import graph { UnionFind }
import ./box_tree { BoxTree }
import ./geometry { Bounds, Point, Segment, max_coordinate }
import ./spans { Level, Span, Spot }

// Cuts the segment wherever one of `others` ends on it. The pieces are in order.
pub fn cut(segment: Segment, others: [Segment]) -> List<Segment> {
  var stops = [segment.from, segment.to].sorted()
  for other in others {
    if segment.has_between_ends(other.from) { stops.push(other.from) }
    if segment.has_between_ends(other.to) { stops.push(other.to) }
  }

  stops.sort()
  stops.dedup()
  if segment.to < segment.from { stops.reverse() }
  List.filled_by(stops.size - 1, at => Segment { from: stops[at], to: stops[at + 1] })
}

pub fn reversed(segments: [Segment]) -> List<Segment> {
  segments.map(segment => segment.reversed())
}

// The segments that have a point in common with this one.
pub fn meeting(segment: Segment, others: BoxTree<Segment>) -> List<Segment> {
  var found = List<Segment>()
  others.each_near(segment.bounds(), other => {
    if other.meets(segment) { found.push(other) }
  })

  found
}

// Stands for the ground that's just past its start, and just to its left. That spot is closer to
// the probe than any real distance, so it's never on a line, and each tie is settled by the next
// value of a tuple.
pub trait Probe { as_span(self) -> Span }

pub Span is Probe {
  fn as_span(self) -> Span { self }
}

pub Segment is Probe {
  fn as_span(self) -> Span { Span.of(self) }
}

// How many times closed `loops` go counterclockwise around the probe's spot.
pub fn winding_left_of<P: Probe>(probe: P, loops: BoxTree<Segment>) -> Int {
  // Any way out gives the same count, but one that follows a wiggly border crosses most of it.
  span = probe.as_span()
  start = span.from.floor()
  eastward = Bounds { low: start, high: Point { x: max_coordinate, y: start.y } }
  northward = Bounds { low: start, high: Point { x: start.x, y: max_coordinate } }
  var winding = 0
  if loops.is_emptier(northward, eastward) {
    loops.each_near(northward, edge => { winding += passes_north(edge, span) })
  } else {
    loops.each_near(eastward, edge => { winding += passes_east(edge, span) })
  }

  winding
}

// Whether there's any ground that both sets of closed loops go counterclockwise around.
pub fn share_ground(one: BoxTree<Segment>, other: BoxTree<Segment>) -> Bool {
  // Such ground would be on the left of some part of a loop.
  (some(place), some(other_place)) = (one.extent(), other.extent()) else return false
  one.any_near(other_place, edge => has_shared_on_left(edge, one, other))
    or other.any_near(place, edge => has_shared_on_left(edge, one, other))
}

fn has_shared_on_left(edge: Segment, one: BoxTree<Segment>, other: BoxTree<Segment>) -> Bool {
  Span.of(edge).cut(meeting(edge, one) + meeting(edge, other)).any(part => {
    winding_left_of(part, one) > 0 and winding_left_of(part, other) > 0
  })
}

// Whether any of the segments has some length in common with one of the others, in its direction.
pub fn run_along(segments: [Segment], others: BoxTree<Segment>) -> Bool {
  segments.any(segment => {
    others.any_near(segment.bounds(), other => other.runs_against(segment.reversed()))
  })
}

// The first segment that's met on the way due east from the probe's spot. It's usually close by, so
// the search widens in steps.
pub fn first_east_of<P: Probe>(probe: P, segments: BoxTree<Segment>) -> Segment? {
  last_x = (try segments.extent()).high.x
  span = probe.as_span()
  start = span.from.floor()
  var reach = max((span.to.x.whole - start.x).abs(), 1)
  loop {
    end = Point { x: min(start.x + reach, max_coordinate), y: start.y }
    var first: Segment? = none
    segments.each_near(Bounds { low: start, high: end }, edge => {
      if passes_east(edge, span) != 0
          and not (first is some(other) and is_met_before(other, edge, span)) {
        first = edge
      }
    })

    if end.x >= last_x or (first is some(edge) and is_met_by(edge, end.x, span)) { return first }
    reach *= 8
  }
}

// Whether the way east from the probe's spot, which meets this edge, has met it by this x.
fn is_met_by(edge: Segment, x: Int, probe: Span) -> Bool {
  (west, east) = edge.ends_in_order()
  if east.x <= x or west.x >= x { return east.x <= x }
  meridian = Segment { from: Point { x, y: 0 }, to: Point { x, y: 1 } }
  is_above(Spot.of_crossing(edge, meridian).y, probe) == (west.y < east.y)
}

// Takes parts of a segment, in order, and returns the one that's due east of the probe's spot.
pub fn part_east_of(probe: Span, parts: [Span]) -> Span {
  parts[parts.partition_point(part => is_above(part.to.y, probe) != (part.from.y < part.to.y))]
}

fn is_above(level: Level, probe: Span) -> Bool {
  if level == probe.from.y { not is_lifted(probe.segment) } else { level > probe.from.y }
}

// Whether the probe's spot is north of its start.
fn is_lifted(probe: Segment) -> Bool { (probe.to.y, probe.to.x) > (probe.from.y, probe.from.x) }

// 1 if the edge passes due east of the probe's spot going north, -1 if going south, and
// otherwise 0.
fn passes_east(edge: Segment, probe: Span) -> Int {
  Segment { from, to } = probe.segment
  spot = (doubled(probe.from.y), to.y - from.y, to.x - from.x)
  passes(edge, probe, (2 * edge.from.y, 2 * edge.to.y), spot)
}

// The same, after a quarter turn clockwise.
fn passes_north(edge: Segment, probe: Span) -> Int {
  Segment { from, to } = probe.segment
  spot = (-doubled(probe.from.x), from.x - to.x, to.y - from.y)
  passes(edge, probe, (-2 * edge.from.x, -2 * edge.to.x), spot)
}

// Any level between two whole numbers gives the odd number between their doubles.
fn doubled(level: Level) -> Int { level.whole + level.ceiling() }

// Takes the heights of the edge's ends, and of the probe's spot.
fn passes(edge: Segment, probe: Span, ends: (Int, Int), spot: (Int, Int, Int)) -> Int {
  (starts_above, ends_above) = ((ends.0, 0, 0) > spot, (ends.1, 0, 0) > spot)
  if starts_above == ends_above { return 0 }
  leftness = (probe.starting_side(edge), edge.cross(probe.segment), edge.dot(probe.segment))
  if (leftness > (0, i128(0), i128(0))) == ends_above { (ends.1 - ends.0).sign() } else { 0 }
}

// Compares where two segments pass the level of the probe's spot, without rounding.
fn is_met_before(one: Segment, other: Segment, probe: Span) -> Bool {
  floor = Level { whole: probe.from.y.whole }
  (a, b) = (Passage.of(one, floor.whole), Passage.of(other, floor.whole))
  lift = if is_above(floor, probe) { -1 } else { 1 }
  is_before = (a.whole, a.rest * b.rise, a.run * b.rise * lift)
    < (b.whole, b.rest * a.rise, b.run * a.rise * lift)
  if probe.from.y == floor or not one.crosses(other) { return is_before }

  // They may change places between that whole level and the spot.
  crossing = Spot.of_crossing(one, other).y
  is_before != (crossing > floor and not is_above(crossing, probe))
}

// A segment passes some level at x = whole + rest / rise, and leans east by run / rise.
data Passage { whole: i128, rest: i128, run: i128, rise: i128 }

fn Passage.of(segment: Segment, y: Int) -> Passage {
  Segment { from, to } = if segment.from.y < segment.to.y { segment } else { segment.reversed() }
  (run, rise) = (i128(to.x - from.x), i128(to.y - from.y))
  scaled_x = rise * from.x + run * (y - from.y)
  Passage { whole: scaled_x.floor_div(rise), rest: scaled_x.floor_mod(rise), run, rise }
}

// Cancels out whatever runs along the same line in both directions, and returns the rest with its
// tags. Where there's a choice, the latest is canceled.
pub fn net<T: Copy + Owned>(take tagged: List<(Segment, T)>) -> List<(Segment, T)> {
  // Most segments have an exact opposite, which is much cheaper to find than a partial one.
  rest = without_opposites(tagged)
  all = BoxTree.new(rest.map(((segment, _)) => segment))
  without_opposites(rest.flat_map(((segment, tag)) => {
    cut(segment, meeting(segment, all)).map(piece => (piece, tag))
  }))
}

pub fn net_of(segments: [Segment]) -> List<Segment> {
  net(segments.map(segment => (segment, ()))).map(((segment, _)) => segment)
}

fn without_opposites<T: Copy + Owned>(take tagged: List<(Segment, T)>) -> List<(Segment, T)> {
  var left = Map<Segment, List<T>>()
  for (segment, tag) in take tagged {
    if edit left.get(segment.reversed()) is some(opposites) {
      _ = opposites.pop()
      if opposites.is_empty() { left.swap_remove(segment.reversed()) }
    } else {
      left.get_or_insert(segment, []).push(tag)
    }
  }

  var rest = List<(Segment, T)>()
  for segment, tags in left { rest.append(tags.map(tag => (segment, tag))) }
  rest
}

// Labels each segment, so that those which meet, directly or through others, have the same label.
// `links` has the positions of any more pairs that count as meeting.
pub fn cluster_labels(segments: [Segment], links: [(Int, Int)] = []) -> List<Size> {
  index = box_tree.index(segments)
  var clusters = UnionFind.new()
  for (one, other) in links { _ = clusters.union(one, other) }
  for at, segment in segments {
    index.each_near(segment.bounds(), other => {
      if other.position < at and segments[other.position].meets(segment) {
        _ = clusters.union(at, other.position)
      }
    })
  }

  clusters.labels(segments.size)
}

// The items that have each label.
pub fn grouped<T: Copy>(items: [T], labels: [Size]) -> List<List<T>> {
  var groups = Map<Size, List<T>>()
  for at, item in items { groups.get_or_insert(labels[at], []).push(item) }
  groups.values()
}
