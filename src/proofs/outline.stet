part of outline

// The points where a path from `before` to `after` doesn't carry straight on.
spec fn bends(before: Point, points: [Point], after: Point) -> [Point] {
  last = points.last() else return []
  rest = points[..points.size - 1]
  bends(before, rest, last)
    + if is_between(rest.last() else before, last, after) { [] } else { [last] }
}

spec fn ring_bends(points: [Point]) -> [Point] {
  if points.size == 0 { [] } else { bends(points[points.size - 1], points, points[0]) }
}

spec fn unclosed(points: [Point]) -> [Point] {
  if points.size > 1 and points[0] == points[points.size - 1] {
    points[..points.size - 1]
  } else {
    points
  }
}

spec fn corners_of(written: [Point]) -> [Point] { ring_bends(unclosed(written.deduped())) }

// An extra point on an edge doesn't change whether either of its ends is a bend.
proof fn extra_point_keeps_ends(from: Point, extra: Point, to: Point, other: Point) {
  require is_between(from, extra, to)

  claim is_between(other, from, extra) == is_between(other, from, to)
  claim is_between(extra, to, other) == is_between(from, to, other)
  claim extra != from and extra != to and from != to

  edge = Segment { from, to }
  geometry.extra_point_keeps_sides(edge, extra, other)
}

proof fn bends_of_two(before: Point, left: [Point], right: [Point], after: Point) {
  claim bends(before, left + right, after)
    == bends(before, left, right.first() else after) + bends(left.last() else before, right, after)

  if right.last() is some(last) { bends_of_two(before, left, right[..right.size - 1], last) }
}

proof fn nearer_end_keeps_bends(before: Point, points: [Point], extra: Point, after: Point) {
  require points.size > 0 and is_between(points[points.size - 1], extra, after)

  claim bends(before, points, extra) == bends(before, points, after)

  rest = points[..points.size - 1]
  extra_point_keeps_ends(points[points.size - 1], extra, after, rest.last() else before)
}

proof fn nearer_start_keeps_bends(before: Point, extra: Point, points: [Point], after: Point) {
  require points.size > 0 and is_between(before, extra, points[0])

  claim bends(extra, points, after) == bends(before, points, after)

  if points.size == 1 {
    extra_point_keeps_ends(before, extra, points[0], after)
  } else {
    nearer_start_keeps_bends(before, extra, points[..points.size - 1], points[points.size - 1])
  }
}

proof fn extra_point_keeps_bends(left: [Point], extra: Point, right: [Point]) {
  require closes(extra, right + left)

  claim ring_bends(left + [extra] + right) == ring_bends(left + right)

  (padded, around) = (left + [extra] + right, right + left)
  (first, last) = (padded[0], padded[padded.size - 1])
  (from, to) = (around[around.size - 1], around[0])
  bends_of_two(last, left + [extra], right, first)
  bends_of_two(last, left, [extra], to)
  if left.size == 0 or right.size == 0 {
    nearer_end_keeps_bends(extra, around, extra, to)
  } else {
    nearer_end_keeps_bends(last, left, extra, to)
    nearer_start_keeps_bends(from, extra, right, first)
  }
}

proof fn deduped_keeps_ends(points: [Point]) {
  claim points.deduped().first() == points.first() and points.deduped().last() == points.last()
}

proof fn deduped_apart(left: [Point], right: [Point]) {
  require left.last() != right.first()

  claim (left + right).deduped() == left.deduped() + right.deduped()

  if right.size > 1 { deduped_apart(left, right[..right.size - 1]) }
}

proof fn extra_point_keeps_unclosed(left: [Point], extra: Point, right: [Point]) {
  require closes(extra, right + left)

  claim ring_bends(unclosed(left + [extra] + right)) == ring_bends(unclosed(left + right))

  kept = if right.size > 0 and left.first() == right.last() {
    right[..right.size - 1]
  } else {
    right
  }

  extra_point_keeps_bends(left, extra, kept)
}

proof fn extra_point_keeps_corners(left: [Point], extra: Point, right: [Point]) {
  require closes(extra, right + left)

  claim corners_of(left + [extra] + right) == corners_of(left + right)

  around = right + left
  extra_point_keeps_ends(around[around.size - 1], extra, around[0], extra)
  deduped_apart(left, [extra])
  deduped_keeps_ends(left)
  extra_point_keeps_unclosed(left.deduped(), extra, right.deduped())
}

proof fn extra_points_keep_corners(padded: [Ring], rings: [Ring]) {
  require has_extra_points(padded, rings)

  claim every n in 0..rings.size {
    padded[n].is_hole == rings[n].is_hole
      and corners_of(padded[n].corners) == corners_of(rings[n].corners)
  } by {
    points = padded[n].corners
    prove every at in 0..points.size {
      if has_extra_point(padded[n], rings[n], at) {
        corners_of(points) == corners_of(rings[n].corners)
      }
    } by {
      extra_point_keeps_corners(points[..at], points[at], points[at + 1..])
    }
  }
}
