import ./sketch { Dot }

fn place(dot: Dot, scale: Int) -> Bounds {
  point = Point { x: (dot.x - 2) * scale, y: (dot.y - 2) * scale }
  Bounds { low: point, high: point }
}

test "the pairs are those that taking the nearest of all, in turn, gives" (
  from: [Dot; 4],
  to: [Dot; 3],
  is_huge: Bool,
) {
  scale = if is_huge { max_coordinate / 2 } else { 3 }
  (sources, targets) = (from.map(dot => place(dot, scale)), to.map(dot => place(dot, scale)))
  var pairs = List<(Int, Int, Int)>(), expected = Map<Int, Int>()
  for source, one in from {
    for target, other in to {
      steps = max((one.x - other.x).abs(), (one.y - other.y).abs())
      if source != target { pairs.push((steps, source, target)) }
    }
  }

  while pairs.min() is some((_, source, target)) {
    expected[target] = source
    pairs.retain(pair => pair.1 != source and pair.2 != target)
  }

  expect pair_up(sources, targets, (source, target) => source != target) == expected
}
