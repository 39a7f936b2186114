// The format of an area's file: a corner on each line, and a word before each further ring.
import ./geometry { Coordinate, Point, max_written }
import ./outline { Defect, Outline, Ring }

// What there is under an area's name. Under a folder's, it's `listed` if it can be read.
pub type Content = drawn(Outline) | listed | unusable(Problem) | absent

pub type Problem =
  | missing  // though its parts are there
  | unreadable(Text)
  | not_a_corner(line_number: Int)
  | out_of_range(line_number: Int)
  | bad_shape(Defect)

// Editors' lock files and drafts begin with a dot, or have another ending.
pub fn is_area_name(name: Str) -> Bool { name.ends_with(".area") and not name.starts_with(".") }

pub fn parse(bytes: [u8]) -> Content {
  rings = parse_rings(bytes) catch problem { return :unusable(problem) }
  :drawn(Outline.new(rings) catch defect { return :unusable(:bad_shape(defect)) })
}

fn parse_rings(bytes: [u8]) -> List<Ring> {
  byte_order_mark: [u8; 3] = [0xef, 0xbb, 0xbf]
  var rings: List<Ring> = [Ring { corners: [] }], line_number = 0
  for written in (bytes.strip_prefix(byte_order_mark) else bytes).split('\n') {
    line_number += 1
    line = written.cut('#').0.trim()
    if line == "hole" or line == "island" {
      rings.push(Ring { corners: [], is_hole: line == "hole" })
    } else if not line.is_empty() {
      rings[rings.size - 1].corners.push(parse_corner(line, line_number))
    }
  }

  rings
}

fn parse_corner(line: [u8], line_number: Int) -> Point {
  words = if line.has(',') { line.split(',').list() } else { line.words().list() }
  [x, y] = words else fail Problem.not_a_corner(line_number)
  Point { x: parse_coordinate(x.trim(), line_number), y: parse_coordinate(y.trim(), line_number) }
}

fn parse_coordinate(word: [u8], line_number: Int) -> Coordinate {
  digits = word.strip_prefix("-") else word.strip_prefix("+") else word
  if digits.is_empty() or not digits.all(byte => byte.is_digit()) {
    fail Problem.not_a_corner(line_number)
  }

  number = word.to_int() else fail Problem.out_of_range(line_number)
  if number < -max_written or number > max_written { fail Problem.out_of_range(line_number) }
  number
}
