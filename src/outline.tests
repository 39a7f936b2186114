import ./sketch { Dot, hole, point, polygon, rectangle, ring, segment }

const square = [0, 0, 10, 0, 10, 10, 0, 10]

test "extra points, the direction and the first corner change nothing" (
  dots: [Dot; 5],
  steps: [u8; 5],
  first: u8,
  is_reversed: Bool,
) {
  corners = dots.map(dot => point(dot.x * 4, dot.y * 4))
  var padded = List<Point>()
  for at in 0..5 {
    (here, next) = ((at + first) % 5, (at + first + 1) % 5)
    padded.push(corners[here])
    for step in 0..Int(steps[at]) % 6 {
      padded.push(
        point(
          corners[here].x + (dots[next].x - dots[here].x) * step,
          corners[here].y + (dots[next].y - dots[here].y) * step,
        )
      )
    }
  }

  if is_reversed { padded.reverse() }
  expect valid_outline(padded) == valid_outline(corners)
}

fn valid_outline(corners: [Point]) -> Outline? {
  Outline.new([Ring { corners }]) catch _ { none }
}

test "the area is to the left of each edge" {
  donut = Outline.new([ring([0, 0, 0, 9, 9, 9, 9, 0, 0, 0]), hole([3, 3, 6, 3, 6, 6, 3, 6])])
  expect donut.edges.items.size == 8
  expect donut.edges.items.has(segment(0, 0, 9, 0)) and donut.edges.items.has(segment(6, 3, 3, 3))
}

test "rings may touch at a point" {
  expect Outline.new([ring(square), ring([10, 5, 20, 0, 20, 10])]) succeeds
  expect Outline.new([ring(square), hole([0, 5, 5, 3, 5, 7])]) succeeds
}

test "what isn't an outline is refused" {
  expect Outline.new([]) fails :too_few_corners
  expect Outline.new([ring([0, 0, 5, 5, 9, 9])]) fails :too_few_corners
  expect Outline.new([ring([0, 0, 10, 10, 10, 0, 0, 10])]) fails :crosses_itself(_)
  expect Outline.new([ring([0, 0, 15, 0, 10, 0, 10, 10])]) fails :retraces(_)
  expect Outline.new([ring(square), hole([20, 0, 30, 0, 30, 9])]) fails :misplaced_ring(_)
  expect Outline.new([ring(square), ring([2, 2, 5, 2, 5, 5])]) fails :misplaced_ring(_)

  // This one passes through itself at a corner.
  expect Outline.new([ring([0, 0, 10, 0, 10, 4, 5, 0, 2, -4, 0, -4])]) fails :misplaced_ring(_)
}

test "an edge overlaps an area if the ground on its left does" {
  area = rectangle(0, 0, 10, 10)
  for edge in [
    segment(5, 5, 15, 5),
    segment(2, 2, 3, 3),
    segment(-5, -5, 15, 15),
    segment(5, 0, 15, 0),
  ] {
    expect area.overlaps(edge)
  }

  for edge in [
    segment(15, 0, 5, 0),
    segment(10, 5, 15, 5),
    segment(5, 15, 15, 5),
    segment(10, 0, 15, 0),
  ] {
    expect not area.overlaps(edge)
  }

  expect not polygon([0, 0, 10, 0, 0, 10]).overlaps(segment(8, 8, 9, 9))
}
