// Short ways to write geometry in tests.
import ./geometry { Point, Segment }

pub fn point(x: Int, y: Int) -> Point { Point { x, y } }

pub fn segment(from_x: Int, from_y: Int, to_x: Int, to_y: Int) -> Segment {
  Segment { from: point(from_x, from_y), to: point(to_x, to_y) }
}

// On so small a grid, generated shapes often touch and line up.
pub type Small = Int where 0 <= it <= 4
pub data Dot { x: Small, y: Small }

pub fn Dot.point(self) -> Point { point(@x, @y) }
