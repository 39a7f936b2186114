import ./atlas { Atlas }
import ./outline { Outline }
import ./sketch { polygon, rectangle, segment }

fn rim_of(outlines: [Outline]) -> List<Segment> {
  var named = Map<Text, Outline>()
  for at, outline in outlines { named["{at}"] = outline }
  enclosing(Atlas.new(named).shores()).shores.map(shore => shore.segment).sorted()
}

test "a sliver between two areas is a gap, and a bay isn't" {
  west = rectangle(0, 0, 10, 10)
  expect rim_of([west, polygon([10, 0, 20, 0, 20, 10, 10, 10, 11, 5])])
    == [segment(10, 0, 10, 10), segment(10, 10, 11, 5), segment(11, 5, 10, 0)]
  expect rim_of([west, polygon([10, 0, 20, 0, 20, 10, 11, 10])]).is_empty()
}

test "a corner that only touches an edge closes a gap" {
  expect rim_of([rectangle(0, 0, 10, 10), polygon([10, 2, 20, 0, 20, 10, 10, 8, 15, 5])]).size == 3
}

test "a gap is found though an overlap lies along its rim" {
  around = [rectangle(0, 0, 10, 10), polygon([10, 0, 20, 0, 20, 10, 10, 10, 11, 5])]
  expect rim_of(around + [rectangle(8, 4, 10, 6)]).size == 5
}

test "an area that crosses both banks of a bay makes a gap of the inner part only" {
  bay = [rectangle(0, 0, 10, 20), polygon([10, 0, 20, 0, 20, 20, 15, 20, 14, 16, 13, 3])]
  rim = rim_of(bay + [polygon([8, 8, 17, 9, 17, 12, 8, 10])])
  expect rim
    == [segment(8, 8, 17, 9), segment(10, 0, 10, 20), segment(13, 3, 10, 0), segment(14, 16, 13, 3)]
}

test "a gap may have only crossings for corners" {
  zigzag = polygon([0, 30, 0, 7, 10, 13, 20, 7, 20, 30])
  expect rim_of([rectangle(-9, 0, 29, 11), zigzag])
    == [segment(0, 7, 10, 13), segment(10, 13, 20, 7), segment(29, 11, -9, 11)]
}

test "an island is in a gap though the shore to its east is crossed, or is another island's" {
  around = [
    polygon([0, 0, 50, 0, 50, 50, 40, 50, 43, 10, 10, 10, 10, 50, 0, 50]),
    rectangle(0, 50, 50, 60),
  ]
  bar = rectangle(35, each(12, 20, 35), 45, each(36, 41))
  rim = rim_of(around + [bar, rectangle(12, 30, 14, 32), rectangle(20, 29, 22, 35)])
  expect rim.has(segment(12, 30, 14, 30)) and rim.has(segment(20, 29, 22, 29))
}

test "land that's only near a gap isn't in it" {
  wedge = [
    polygon([0, 0, 50, 0, 50, 50, 45, 40, 45, 5, 10, 5]),
    polygon([0, 0, 10, 5, 45, 40, 50, 50]),
  ]
  expect rim_of(wedge + [rectangle(12, 30, 14, 32)]) == rim_of(wedge) and rim_of(wedge).size == 3
}

// Floods the board from outside, and counts the sides between full cells and empty dry ones.
fn dry_sides(full: Set<(Int, Int)>) -> Int {
  steps = [(1, 0), (-1, 0), (0, 1), (0, -1)]
  var wet = Set.of([(-1, -1)]), queue: List<(Int, Int)> = [(-1, -1)]
  while queue.pop() is some((x, y)) {
    for (dx, dy) in steps {
      cell = (x + dx, y + dy)
      if -1 <= cell.0 <= 4 and -1 <= cell.1 <= 4 and not full.has(cell) and not wet.has(cell) {
        wet.add(cell)
        queue.push(cell)
      }
    }
  }

  full.keys().sum(((x, y)) => {
    steps.count(((dx, dy)) => not full.has((x + dx, y + dy)) and not wet.has((x + dx, y + dy)))
  })
}

test "the gaps on a slanted board are the cells that a flood can't reach" (empty: u16, more: u16) {
  var full = Set<(Int, Int)>(), cells = List<Outline>()
  for at in 0..16 {
    if ((Int(empty & more) >> at) & 1) == 1 { continue }
    (x, y) = (at % 4, at / 4)
    full.add((x, y))
    (east, north) = (3 * x + y, x + 2 * y)
    cells.push(polygon([
      east,
      north,
      east + 3,
      north + 1,
      east + 4,
      north + 3,
      east + 1,
      north + 2,
    ]))
  }

  expect rim_of(cells).size == dry_sides(full)
}
