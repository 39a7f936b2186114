// Calculations on collections of segments.
import graph { UnionFind }
import ./box_tree { BoxTree }
import ./geometry { Bounded, Bounds, Point, Segment, max_coordinate }

// Cuts the segment wherever one of `others` ends on it. The pieces are in order.
pub fn cut(segment: Segment, others: [Segment]) -> List<Segment> {
  var stops = [segment.from, segment.to].sorted()
  for other in others {
    if segment.has_between_ends(other.from) { stops.push(other.from) }
    if segment.has_between_ends(other.to) { stops.push(other.to) }
  }

  stops.sort()
  stops.dedup()
  if segment.to < segment.from { stops.reverse() }
  List.filled_by(stops.size - 1, at => Segment { from: stops[at], to: stops[at + 1] })
}

// The segments that have a point in common with this one.
pub fn meeting(segment: Segment, others: BoxTree<Segment>) -> List<Segment> {
  var found = List<Segment>()
  others.each_near(segment.bounds(), other => {
    if other.meets(segment) { found.push(other) }
  })

  found
}

// Whether `others` run along all of the segment between them, in its direction.
pub fn is_covered(segment: Segment, others: BoxTree<Segment>) -> Bool {
  cut(segment, meeting(segment, others))
    .all(part => { others.any_near(part.bounds(), other => other.covers(part)) })
}

// How many times closed `loops` go counterclockwise around the ground that's just past the start of
// `probe`, and just to its left. That spot is closer to the probe than any real distance, so it's
// never on a line, and each tie is settled by the next value of a tuple.
pub fn winding_left_of(probe: Segment, loops: BoxTree<Segment>) -> Int {
  // Any way out gives the same count, but one that follows a wiggly border crosses most of it.
  eastward = Bounds { low: probe.from, high: Point { x: max_coordinate, y: probe.from.y } }
  northward = Bounds { low: probe.from, high: Point { x: probe.from.x, y: max_coordinate } }
  var winding = 0
  if loops.is_emptier(northward, eastward) {
    loops.each_near(northward, edge => { winding += passes_east(turned(edge), turned(probe)) })
  } else {
    loops.each_near(eastward, edge => { winding += passes_east(edge, probe) })
  }

  winding
}

// A quarter turn clockwise, which takes north to east.
fn turned(segment: Segment) -> Segment {
  Segment {
    from: Point { x: segment.from.y, y: -segment.from.x },
    to: Point { x: segment.to.y, y: -segment.to.x },
  }
}

// The first segment that's met on the way due east from that same spot. It's usually close by, so
// the search widens in steps.
pub fn first_east_of(probe: Segment, segments: BoxTree<Segment>) -> Segment? {
  last_x = (try segments.extent()).high.x
  var reach = max((probe.to.x - probe.from.x).abs(), 1)
  loop {
    end = Point { x: min(probe.from.x + reach, max_coordinate), y: probe.from.y }
    var first: Segment? = none
    segments.each_near(Bounds { low: probe.from, high: end }, edge => {
      if passes_east(edge, probe) != 0
          and not (first is some(other) and is_met_before(other, edge, probe)) {
        first = edge
      }
    })

    if end.x >= last_x or (first is some(edge) and Passage.of(edge, end.y).whole < end.x) {
      return first
    }

    reach *= 8
  }
}

// 1 if the edge passes due east of the probe's spot going north, -1 if going south, and
// otherwise 0.
fn passes_east(edge: Segment, probe: Segment) -> Int {
  spot_y = (probe.from.y, probe.to.y - probe.from.y, probe.to.x - probe.from.x)
  starts_above = (edge.from.y, 0, 0) > spot_y
  ends_above = (edge.to.y, 0, 0) > spot_y
  if starts_above == ends_above { return 0 }
  is_left = (edge.side(probe.from), edge.cross(probe), edge.dot(probe)) > (0, i128(0), i128(0))
  if is_left == ends_above { (edge.to.y - edge.from.y).sign() } else { 0 }
}

// Compares where two segments pass the level of the probe's spot, without rounding.
fn is_met_before(one: Segment, other: Segment, probe: Segment) -> Bool {
  (a, b) = (Passage.of(one, probe.from.y), Passage.of(other, probe.from.y))
  lift = if (probe.to.y, probe.to.x) > (probe.from.y, probe.from.x) { 1 } else { -1 }
  (a.whole, a.rest * b.rise, a.run * b.rise * lift)
    < (b.whole, b.rest * a.rise, b.run * a.rise * lift)
}

// A segment passes some level at x = whole + rest / rise, and leans east by run / rise.
data Passage { whole: i128, rest: i128, run: i128, rise: i128 }

fn Passage.of(segment: Segment, y: Int) -> Passage {
  Segment { from, to } = if segment.from.y < segment.to.y { segment } else { segment.reversed() }
  (run, rise) = (i128(to.x - from.x), i128(to.y - from.y))
  scaled_x = rise * from.x + run * (y - from.y)
  Passage { whole: scaled_x.floor_div(rise), rest: scaled_x.floor_mod(rise), run, rise }
}

// Cancels out whatever runs along the same line in both directions, and returns the rest with its
// tags. Where there's a choice, the latest is canceled.
pub fn net<T: Copy + Owned>(take tagged: List<(Segment, T)>) -> List<(Segment, T)> {
  // Most segments have an exact opposite, which is much cheaper to find than a partial one.
  rest = without_opposites(tagged)
  all = BoxTree.new(rest.map(((segment, _)) => segment))
  without_opposites(rest.flat_map(((segment, tag)) => {
    cut(segment, meeting(segment, all)).map(piece => (piece, tag))
  }))
}

pub fn net_of(segments: [Segment]) -> List<Segment> {
  net(segments.map(segment => (segment, ()))).map(((segment, _)) => segment)
}

fn without_opposites<T: Copy + Owned>(take tagged: List<(Segment, T)>) -> List<(Segment, T)> {
  var left = Map<Segment, List<T>>()
  for (segment, tag) in take tagged {
    if edit left.get(segment.reversed()) is some(opposites) {
      _ = opposites.pop()
      if opposites.is_empty() { left.swap_remove(segment.reversed()) }
    } else {
      left.get_or_insert(segment, []).push(tag)
    }
  }

  var rest = List<(Segment, T)>()
  for segment, tags in left { rest.append(tags.map(tag => (segment, tag))) }
  rest
}

// Labels each segment, so that those which meet, directly or through others, have the same label.
// `links` has the positions of any more pairs that count as meeting.
pub fn cluster_labels(segments: [Segment], links: [(Int, Int)] = []) -> List<Size> {
  index = box_tree.index(segments)
  var clusters = UnionFind.new()
  for (one, other) in links { _ = clusters.union(one, other) }
  for at, segment in segments {
    index.each_near(segment.bounds(), other => {
      if other.position < at and segments[other.position].meets(segment) {
        _ = clusters.union(at, other.position)
      }
    })
  }

  clusters.labels(segments.size)
}

// Joins segments that carry straight on from one another.
pub fn joined(segments: [Segment]) -> List<Segment> {
  var result = List<Segment>(), reaching = Map<Point, List<Int>>()
  for segment in segments.sorted_by(segment => segment.ends_in_order()) {
    (first, last) = segment.ends_in_order()
    earlier = (reaching.get(first) else []).first_where(at => {
      result[at].cross(segment) == 0 and result[at].dot(segment) > 0
    })

    at = earlier else result.size
    if at == result.size {
      result.push(segment)
    } else if segment.to == last {
      result[at].to = last
    } else {
      result[at].from = last
    }

    reaching.get_or_insert(last, []).push(at)
  }

  result
}

// The smallest rectangle around the segments.
pub fn extent(segments: [Segment]) -> Bounds {
  require not segments.is_empty()

  var bounds = segments[0].bounds()
  for segment in segments { bounds = bounds.union(segment.bounds()) }
  bounds
}
