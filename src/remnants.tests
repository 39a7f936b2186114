// Cells only ever cross at whole-number points. These triangles cross anywhere.
import random
import ./checker { Reading }
import ./outline { Outline }
import ./session { Session, drawn }
import ./sketch { hole, ring }

// The x and y of each corner.
type Triangle = List<Int>

fn random_triangle(edit rng: random.Rng) -> Triangle {
  loop {
    corners = List.filled_by(6, _ => rng.below(9))
    if turn(corners, 0, F64(corners[4]), F64(corners[5])) != 0.0 { return corners }
  }
}

fn turn(corners: Triangle, side: Int, x: F64, y: F64) -> F64 {
  ends = List.filled_by(4, at => F64(corners[(2 * side + at) % 6]))
  (ends[2] - ends[0]) * (y - ends[1]) - (ends[3] - ends[1]) * (x - ends[0])
}

// The first triangle is a hole in a large area, and the others are areas.
fn area_count(triangles: [Triangle], spot: Int) -> Int {
  (x, y) = (F64(spot % 24) / 3.0 + 0.0137, F64(spot / 24) / 3.0 + 0.0009)
  holds =
    triangles.map(corners => [0, 1, 2].count(side => turn(corners, side, x, y) > 0.0) % 3 == 0)
  holds[1..].count(is_inside => is_inside) + if holds[0] { 0 } else { 1 }
}

fn file_of(at: Int, corners: Triangle, scale: Int) -> Reading {
  scaled = corners.map(number => number * scale)
  frame = [-1, -1, 9, -1, 9, 9, -1, 9].map(number => number * scale)
  outline = if at == 0 {
    Outline.new([ring(frame), hole(scaled)])
  } else {
    Outline.new([ring(scaled)])
  }

  drawn("{at}", outline)
}

fn follow_spots(seed: u32, scale: Int) {
  var rng = random.new(seed), faulty_since = Map<Int, Int>()
  var triangles = List.filled_by(2 + rng.below(2), _ => random_triangle(edit rng))
  files = List.filled_by(triangles.size, at => file_of(at, triangles[at], scale))
  var session = Session(files)
  for second in 0..8 {
    at = rng.below(triangles.size)
    triangles[at] = random_triangle(edit rng)
    session.save(1s * second, [file_of(at, triangles[at], scale)])
    for spot in 0..24 * 24 {
      if area_count(triangles, spot) == 1 {
        faulty_since.swap_remove(spot)
      } else {
        since = faulty_since.get_or_insert(spot, second)
        expect session.census.next_due() is some(due) and due <= session.start + 1s * since + 30s
      }
    }
  }
}

test "a warning is due within one wait of when any spot became faulty" (seed: u32, is_huge: Bool) {
  follow_spots(seed, if is_huge { 111_111_111_111_101 } else { 1 })
}
