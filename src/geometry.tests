import ./sketch { point, segment }

test "one unit off a line is noticed at the largest coordinates" {
  far = max_coordinate
  diagonal = segment(-far, -far + 1, far, far)
  expect diagonal.side(point(far - 1, far - 1)) == -1
  expect diagonal.side(point(-far + 1, -far + 2)) == 1
  expect segment(-far, -far, far, far).has(point(far - 1, far - 1))
}

test "touching isn't crossing" {
  base = segment(0, 0, 10, 0)
  expect base.crosses(segment(5, -1, 5, 1))
  for other in [segment(5, 0, 5, 1), segment(10, 0, 11, 1), segment(5, 0, 15, 0)] {
    expect base.meets(other) and not base.crosses(other)
  }

  expect not base.meets(segment(11, 0, 15, 0))
}

test "a segment covers only its own parts, in its own direction" {
  slope = segment(0, 0, 9, 3)
  expect slope.covers(slope) and slope.covers(segment(3, 1, 6, 2))
  expect not slope.covers(segment(6, 2, 3, 1)) and not slope.covers(segment(6, 2, 12, 4))
}

test "partners share some length, in opposite directions" {
  slope = segment(0, 0, 9, 3)
  expect slope.runs_against(segment(12, 4, 6, 2)) and not slope.runs_against(slope)
  expect not slope.runs_against(segment(12, 4, 9, 3))
    and not slope.runs_against(segment(9, 4, 0, 1))
}

test "a crossing is exact, or says that it isn't" {
  rising = segment(0, 0, 10, 10)
  expect rising.crossing(segment(0, 10, 10, 0)) == Crossing { nearest: point(5, 5), is_exact: true }
  expect rising.crossing(segment(0, 4, 8, 0)) == Crossing { nearest: point(3, 3), is_exact: false }
  expect rising.crossing(segment(1, 0, 11, 10)) is none
}

test "a crossing is within both segments' bounds" (a: Segment, b: Segment) {
  if a.crossing(b) is some(Crossing { nearest, .. }) {
    spot = Bounds { low: nearest, high: nearest }
    expect a.bounds().meets(spot) and b.bounds().meets(spot)
  }
}

test "segments face each other only in opposite directions, across their outer sides" {
  bank = segment(0, 0, 0, 10)
  expect bank.faces(segment(2, 10, 2, 0)) and bank.faces(segment(0, 10, 5, 0))
  expect not bank.faces(segment(-2, 10, -2, 0))
  expect not bank.faces(segment(2, 0, 2, 10))
  expect bank.faces(segment(2, 20, 2, 10))
  expect not bank.faces(segment(10, 10, 0, 10))
}
