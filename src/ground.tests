import random
import ./atlas { Atlas }
import ./geometry { Point }
import ./outline { Outline }
import ./sketch { polygon, rectangle, segment, span }

fn ground_of(outlines: [Outline], given_up: [List<Segment>] = []) -> Ground {
  var named = Map<Text, Outline>()
  for at, outline in outlines { named["{at}"] = outline }
  terrain = Terrain { contours: Atlas.new(named).contours(), given_up }
  Ground.new(terrain, [geometry.extent(terrain.contours)])
}

fn Ground.at(self, x: Int, y: Int) -> Patch? { @patch_left_of(span(x, y, x + 1, y)) }

test "an overlap may have only crossings for corners" {
  upright = each(rectangle(4, 0, 6, 10), polygon([3, 0, 6, 0, 7, 10, 4, 10]))
  ground = ground_of([rectangle(0, 4, 10, 6), upright])
  middle = ground.at(5, 5) else panic("it's in both")
  expect ground.at(1, 5) is none and ground.at(1, 1) is none
  expect ground.patches_beside(span(0, 4, 10, 4)).keys() == [middle]
}

test "overlaps along one edge are separate patches, wherever they cross it" {
  land = polygon([0, 0, 1000, 0, 1000, each(10, 17), 0, 10])
  ground = ground_of([land, rectangle(100, 8, 110, 30), rectangle(800, 8, 810, 30)])
  expect ground.at(105, 9) is some(first) and ground.at(805, 9) is some(second) and first != second
  expect ground.patches_beside(span(100, 8, 110, 8)).keys()
    == [ground.at(105, 9) else panic("it's in both")]
}

test "a channel is faulty only as far as ground was given up" {
  banks = [rectangle(0, 0, 8, 10), rectangle(10, 0, 20, 10)]
  expect ground_of(banks).at(9, 5) is none

  ground = ground_of(banks, [rectangle(8, 0, 10, 10).edges.items.map(edge => edge.reversed())])
  expect ground.at(9, 5) == :open_gap(0) and ground.at(9, 11) is none
  expect ground.patches_beside(span(8, 0, 8, 10)).keys() == [:open_gap(0)]
  expect ground.patches_beside(span(0, 0, 8, 0)).is_empty()
}

test "two overlaps share ground if one holds or crosses the other, and not if they touch" {
  (moved, count) = each(
    (rectangle(4, 4, 5, 5), 1),
    (rectangle(1, 1, 9, 9), 1),
    (rectangle(4, 1, 5, 9), 1),
    (rectangle(2, 6, 8, 9), 0),
    (polygon([5, 6, 6, 9, 4, 9]), 0),
  )
  whole = rectangle(0, 0, 10, 10)
  before = ground_of([whole, rectangle(2, 3, 8, 6)])
  expect before.shared_with(ground_of([whole, moved])).size == count
}

test "a survey reaches the rim around its place, and leaves other patches alone" {
  whole = ground_of([rectangle(0, 0, 30, 10), rectangle(1, 1, 9, 9), rectangle(21, 1, 29, 9)])
  ground =
    Ground.new(Terrain { contours: whole.contours.segments.items }, [segment(4, 4, 5, 5).bounds()])
  expect ground.at(4, 4) is not none and ground.surveyed.items.size == 4
}

const width = 7

// Each cell is in no area, in one or in two. The cells around the board's edge are in one.
fn random_counts(edit rng: random.Rng) -> List<Int> {
  List.filled_by(width * width, cell => {
    is_inner = 0 < cell % width < width - 1 and 0 < cell / width < width - 1
    if is_inner { rng.below(3) } else { 1 }
  })
}

// The board is slanted, and the cell is on the left of its base.
fn base_of(cell: Int) -> Span {
  (x, y) = (cell % width, cell / width)
  span(3 * x + y, x + 2 * y, 3 * x + y + 3, x + 2 * y + 1)
}

fn board(counts: [Int]) -> Ground {
  var outlines = List<Outline>()
  for cell, count in counts {
    Point { x, y } = base_of(cell).segment.from
    outlines.grow_by(count, polygon([x, y, x + 3, y + 1, x + 4, y + 3, x + 1, y + 2]))
  }

  ground_of(outlines)
}

fn flood(start: Int, counts: [Int]) -> Set<Int> {
  var reached = Set<Int>(), queue: List<Int> = [start]
  while queue.pop() is some(cell) {
    if counts[cell] != counts[start] or reached.has(cell) { continue }
    reached.add(cell)
    queue.extend([cell - 1, cell + 1, cell - width, cell + width])
  }

  reached
}

test "a patch is what a flood reaches" (seed: u32) {
  var rng = random.new(seed)
  counts = random_counts(edit rng)
  ground = board(counts)
  patches = List.filled_by(counts.size, cell => ground.patch_left_of(base_of(cell)))
  for cell, patch in patches {
    expect (patch is none) == (counts[cell] == 1)
    if patch is none { continue }
    reached = flood(cell, counts)
    for other in 0..counts.size { expect (patches[other] == patch) == reached.has(other) }
  }
}

test "patches share ground just when they share a cell" (seed: u32) {
  var rng = random.new(seed), expected = Set<(Patch, Patch)>()
  before = board(random_counts(edit rng))
  after = board(random_counts(edit rng))
  for cell in 0..width * width {
    probe = base_of(cell)
    if before.patch_left_of(probe) is some(was) and after.patch_left_of(probe) is some(now) {
      expected.add((was, now))
    }
  }

  expect before.shared_with(after) == expected
}
