import ./sketch { rectangle, span }

fn gap(area: Str, x: Int, from_y: Int, to_y: Int) -> Flaw {
  Flaw { area, kind: :borders_gap, span: span(x, from_y, x, to_y) }
}

// Fault 1 is a channel between a and b, and a has just drawn back from it.
fn after(flaws: [Flaw], atlas: Atlas = Atlas.new(Map())) -> Lineage {
  var open = Map<Int, List<Flaw>>()
  open[1] = [gap("a", 8, 0, 10), gap("b", 10, 10, 0)]
  var drawn = Atlas.new(Map())
  _ = drawn.revise([("a", rectangle(0, 0, 8, 10))])
  trace(open, [Finding { flaws }], [], atlas, drawn.revise([("a", rectangle(0, 0, 6, 10))]))
}

test "a fault continues in what replaces a part of it" {
  lineage = after([gap("b", 9, 10, 0), gap("a", 8, 4, 10), gap("a", 8, 0, 4)])
  expect lineage.continued[1] == [gap("a", 8, 0, 10), gap("b", 9, 10, 0)]
  expect lineage.opened.is_empty()
}

test "new flaws beside an untouched fault are another fault" {
  lineage = after([gap("a", 8, 0, 10), gap("b", 10, 10, 0), gap("b", 10, 20, 10)])
  expect lineage.continued[1].size == 2
  expect lineage.opened == [Finding { flaws: [gap("b", 10, 20, 10)] }]
}

test "a fault that's redrawn whole continues, unless it found a partner" {
  moved = [gap("a", 6, 0, 10), gap("b", 7, 10, 0)]
  expect after(moved).continued[1] == moved

  var atlas = Atlas.new(Map())
  _ = atlas.revise([("a", rectangle(0, 0, 8, 10)), ("b", rectangle(8, 0, 20, 10))])
  expect after(moved, atlas).continued.is_empty()
}

test "a fault between other areas doesn't continue one that's gone" {
  expect after([gap("b", 20, 0, 10), gap("c", 21, 10, 0)]).continued.is_empty()
}
