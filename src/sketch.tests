// Short ways to write geometry in tests.
import ./geometry { Point, Segment }
import ./outline { Outline, Ring }
import ./spans { Span }

pub fn point(x: Int, y: Int) -> Point { Point { x, y } }

pub fn segment(from_x: Int, from_y: Int, to_x: Int, to_y: Int) -> Segment {
  Segment { from: point(from_x, from_y), to: point(to_x, to_y) }
}

pub fn span(from_x: Int, from_y: Int, to_x: Int, to_y: Int) -> Span {
  Span.of(segment(from_x, from_y, to_x, to_y))
}

pub fn scaled(line: Segment, scale: Int) -> Segment {
  segment(line.from.x * scale, line.from.y * scale, line.to.x * scale, line.to.y * scale)
}

// On so small a grid, generated shapes often touch and line up.
pub type Small = Int where 0 <= it <= 4
pub data Dot { x: Small, y: Small }

pub fn Dot.point(self) -> Point { point(@x, @y) }

// Takes x and y in turn.
pub fn ring(numbers: [Int]) -> Ring {
  Ring {
    corners: List.filled_by(numbers.size / 2, at => point(numbers[2 * at], numbers[2 * at + 1])),
  }
}

pub fn hole(numbers: [Int]) -> Ring { Ring { ..ring(numbers), is_hole: true } }

pub fn polygon(numbers: [Int]) -> Outline {
  Outline.new([ring(numbers)]) catch _ { panic("the test's polygon isn't valid") }
}

pub fn rectangle(west: Int, south: Int, east: Int, north: Int) -> Outline {
  polygon([west, south, east, south, east, north, west, north])
}
