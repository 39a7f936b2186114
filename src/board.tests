// A model of a map, in which each area is a set of cells. It uses none of the program's geometry.
import ./checker { Reading }
import ./geometry { Point }
import ./outline { Outline, Ring }
import ./session { drawn, removed }
import ./spans { Span }

pub data Cell { x: Int, y: Int }

// A cell's side, from the corner (x, y) to (x + dx, y + dy).
pub data Side { x: Int, y: Int, dx: Int, dy: Int }

pub fn Side.reversed(self) -> Side { Side { x: @x + @dx, y: @y + @dy, dx: -@dx, dy: -@dy } }

pub fn Side.left(self) -> Cell {
  Cell { x: @x + min(@dx - @dy, 0), y: @y + min(@dx + @dy, 0) }
}

pub fn Side.right(self) -> Cell { @reversed().left() }
pub fn Side.borders(self, cells: Set<Cell>) -> Bool { cells.has(@left()) or cells.has(@right()) }

fn Cell.sides(self) -> [Side; 4] {
  [
    Side { x: @x, y: @y, dx: 1, dy: 0 },
    Side { x: @x + 1, y: @y, dx: 0, dy: 1 },
    Side { x: @x + 1, y: @y + 1, dx: -1, dy: 0 },
    Side { x: @x, y: @y + 1, dx: 0, dy: -1 },
  ]
}

pub fn block(west: Int, south: Int, east: Int, north: Int) -> Set<Cell> {
  var cells = Set<Cell>()
  for x in west..east {
    for y in south..north { cells.add(Cell { x, y }) }
  }

  cells
}

pub fn rim(cells: Set<Cell>) -> Set<Side> {
  Set.of(cells.keys().flat_map(cell => cell.sides().filter(side => not cells.has(side.right()))))
}

// The cells of `among` that can be reached from the start.
pub fn flood(start: Cell, among: Set<Cell>, past_corners: Bool = false) -> Set<Cell> {
  var reached = Set<Cell>(), queue: List<Cell> = [start]
  while queue.pop() is some(cell) {
    if not among.has(cell) or not reached.add(cell) { continue }
    queue.extend(
      if past_corners {
        block(cell.x - 1, cell.y - 1, cell.x + 2, cell.y + 2).keys()
      } else {
        cell.sides().map(side => side.right())
      }
    )
  }

  reached
}

// The slant makes every edge diagonal.
fn slanted(x: Int, y: Int) -> Point { Point { x: 3 * x + y, y: x + 2 * y } }

fn unslanted(point: Point) -> (Int, Int) {
  (x, y) = ((2 * point.x - point.y) / 5, (3 * point.y - point.x) / 5)
  expect slanted(x, y) == point
  (x, y)
}

pub fn sides_along(span: Span) -> List<Side> {
  expect span.from.is_whole() and span.to.is_whole()
  ((x, y), (end_x, end_y)) = (unslanted(span.from.floor()), unslanted(span.to.floor()))
  (dx, dy) = ((end_x - x).sign(), (end_y - y).sign())
  expect (dx == 0) != (dy == 0)
  List.filled_by((end_x - x + end_y - y).abs(), at => Side {
    x: x + at * dx,
    y: y + at * dy,
    dx,
    dy,
  })
}

// Goes round each ring of the rim, turning left wherever there's a choice.
pub fn outline_of(cells: Set<Cell>) -> Outline {
  sides = rim(cells)
  var rings = List<Ring>(), passed = Set<Side>()
  for start in sides {
    var side = start, corners = List<Point>(), enclosed = 0
    while passed.add(side) {
      corners.push(slanted(side.x, side.y))
      enclosed += side.x * side.dy
      turns = [(-side.dy, side.dx), (side.dx, side.dy), (side.dy, -side.dx)].map(((dx, dy)) => {
        Side { x: side.x + side.dx, y: side.y + side.dy, dx, dy }
      })

      side = turns.first_where(next => sides.has(next)) else panic("a rim is closed")
    }

    if not corners.is_empty() { rings.push(Ring { corners, is_hole: enclosed < 0 }) }
  }

  Outline.new(rings) catch _ { panic("any cells have an outline") }
}

// An area that has no cells has no file.
pub fn reading_of(path: Str, cells: Set<Cell>) -> Reading {
  if cells.is_empty() { removed(path) } else { drawn(path, outline_of(cells)) }
}

// Each cell of `land` should be in just one area.
pub data Board { land: Set<Cell>, areas: Map<Text, Set<Cell>> }

pub fn Board.owners(self, cell: Cell) -> List<Text> {
  @areas.filter_map((area, cells) => if cells.has(cell) { copy area } else { none })
}

pub fn Board.faulty(self) -> Set<Cell> { @land.filter(cell => @owners(cell).size != 1) }

// Each gap and each overlap.
pub fn Board.patches(self) -> List<Set<Cell>> {
  faulty = @faulty()
  empty = faulty.filter(cell => @owners(cell).is_empty())
  var patches = List<Set<Cell>>()
  for alike in [empty, faulty.difference(empty)] {
    for cell in alike {
      if not patches.any(patch => patch.has(cell)) { patches.push(flood(cell, alike)) }
    }
  }

  patches
}

pub fn Board.drawn_by(self, side: Side) -> Int {
  @areas.count((_, cells) => cells.has(side.left()) and not cells.has(side.right()))
}

pub fn Board.is_matched(self, side: Side) -> Bool {
  @drawn_by(side) == 1 and @drawn_by(side.reversed()) > 0
}

test "an outline has just the sides of its cells" (bits: u32) {
  cells = block(0, 0, 5, 5).filter(cell => ((Int(bits) >> (5 * cell.x + cell.y)) & 1) == 0)
  if cells.is_empty() { return }
  expect Set.of(outline_of(cells).edges.items.flat_map(edge => sides_along(Span.of(edge))))
    == rim(cells)
}
