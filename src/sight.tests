import random
import ./edges
import ./geometry { Segment }
import ./sketch { segment }

// The source and the targets are the west and east sides of a square of side 4. Fences run between
// the points inside it, and meet only at their ends.
fn random_fences(edit rng: random.Rng) -> List<Segment> {
  var fences = List<Segment>(), x = 2, y = 0
  for _ in 0..rng.below(12) {
    next_x = 1 + rng.below(3)
    next_y = (y + rng.below(5) - 2).clamp(0, 4)
    fence = segment(x, y, next_x, next_y)
    is_clear = fences.all(other => {
      not (other.crosses(fence)
          or other.runs_against(fence)
          or other.runs_against(fence.reversed()))
        and edges.cut(fence, [other]).size + edges.cut(other, [fence]).size == 2
    })

    if fence.from != fence.to and is_clear and rng.below(4) > 0 { fences.push(fence) }
    (x, y) = (next_x, next_y)
  }

  fences
}

// Lines through two of the points meet the sides at twelfths. So if any line is clear of the
// fences, one between thirty-sixths is.
fn has_clear_line(fences: [Segment], target_rows: [Int]) -> Bool {
  fine = fences.map(fence => sketch.scaled(fence, 36))
  for row in target_rows {
    for east in 36 * row + 1..36 * row + 36 {
      for west in 1..4 * 36 {
        if not fine.any(fence => fence.meets(segment(0, west, 4 * 36, east))) { return true }
      }
    }
  }

  false
}

test "a target is in sight just if a line to it is clear" (seed: u32) {
  var rng = random.new(seed)
  fences = random_fences(edit rng)
  lowest = rng.below(4)
  rows = [0, 1, 2, 3].filter(row => row == lowest or (row > lowest and rng.below(3) == 0))

  // The square is turned and stretched.
  (along, across) = (rng.below(7) - 3, [1, 2, 9_000_000_000_001][rng.below(3)])
  source = laid(segment(0, 0, 0, 4), along, across)
  targets = rows.map(row => laid(segment(4, row + 1, 4, row), along, across))
  walls = (fences + fences.map(fence => fence.reversed())).map(fence => laid(fence, along, across))
  rim = Rim.new(BoxTree.new(walls + targets + [source]))
  expect rim.has_facing(source, Rim.new(BoxTree.new(targets))) == has_clear_line(fences, rows)
}

fn laid(line: Segment, along: Int, across: Int) -> Span {
  Segment { from, to } = line
  sketch.span(
    along * from.x - across * from.y,
    across * from.x + along * from.y,
    along * to.x - across * to.y,
    across * to.x + along * to.y,
  )
}

test "a target in sight is faced only if it's more than a right angle from the source's heading" {
  (source, rise) = (sketch.span(0, 0, 0, 4), each(-1, 0, 1))
  target = sketch.span(2, 6, 9, 6 + rise)
  expect Rim.new(BoxTree.new([source, target])).has_facing(source, Rim.new(BoxTree.new([target])))
    == (rise < 0)
}
