import ./outline { Outline }
import ./sketch { polygon, rectangle, span }

// Two squares, a and b, that share the line x = 10. They're inspected with no census, so that
// a test sees the findings before they're made into faults.
type Squares { atlas: Atlas, history: History, now: MonotonicTime }

fn Squares.new() -> Squares {
  outlines: Map<Text, Outline> =
    Map.of_pairs([("a", rectangle(0, 0, 10, 10)), ("b", rectangle(10, 0, 20, 10))])
  (atlas, now) = (Atlas.new(outlines), Clock.monotonic())
  Squares { history: History.new(atlas, 30s, now), atlas, now }
}

// Returns the flaws of each finding.
fn Squares.save(edit self, area: Str, outline: Outline?) -> List<List<Flaw>> {
  @now += 1s
  revisions = @atlas.revise([(area, outline)])
  inspect(edit @history, @atlas, revisions, [], @now)
    .map(finding => finding.flaws.sorted_by(flaw => flaw.area[..]))
}

test "an edge loses its partner, until the matching edit" {
  var squares = Squares.new()
  [flaws] = squares.save("a", rectangle(0, 0, 8, 10)) else panic("one finding")
  expect flaws == [
    Flaw { area: "a", kind: :borders_gap, span: span(8, 0, 8, 10) },
    Flaw { area: "b", kind: :lost_partner("a"), span: span(10, 10, 10, 0) },
  ]
  expect squares.save("b", rectangle(8, 0, 20, 10)).is_empty() and squares.history.shifts.is_empty()
}

test "a second half that falls short leaves a gap, though both edges are new" {
  var squares = Squares.new()
  _ = squares.save("a", rectangle(0, 0, 8, 10))
  squares.now += 1h
  [flaws] = squares.save("b", each(rectangle(9, 0, 20, 10), polygon([9, 0, 20, 0, 20, 10, 8, 10])))
    else panic("one finding")
  expect flaws.map(flaw => flaw.area) == ["a", "b"] and flaws.all(flaw => flaw.kind is :borders_gap)
}

test "an overlap is flagged on both sides" {
  var squares = Squares.new()
  [flaws] =
    squares.save("a", polygon([0, 0, 10, 0, 12, 5, 10, 10, 0, 10])) else panic("one finding")
  expect flaws.map(flaw => flaw.kind) == [:overlaps("b"), :overlaps("b"), :overlaps("a")]
}

test "the outer edge can be redrawn in one file, and areas added to it" {
  var squares = Squares.new()
  expect squares.save("a", rectangle(-5, 0, 10, 10)).is_empty()
  expect squares.save("a", polygon([0, 0, 10, 0, 10, 10, 0, 10, 8, 5])).is_empty()
  expect squares.save("c", rectangle(20, 3, 30, 20)).is_empty()
  expect squares.save("island", rectangle(-9, 0, -8, 10)).is_empty()
}

test "the end of a border can move along the outer edge, or off it" {
  (x, y) = (each(8, 10, 12), each(8, 10, 12))
  var squares = Squares.new()
  _ = squares.save("a", polygon([0, 0, 10, 0, x, y, 0, 10]))
  expect squares.save("b", polygon([10, 0, 20, 0, 20, 10, x, y])).is_empty()
}

test "an area that's removed leaves its neighbor without a partner, however new it was" {
  var squares = Squares.new()
  _ = squares.save("c", rectangle(20, 0, 30, 10))
  [flaws] = squares.save("c", none) else panic("one finding")
  expect flaws == [Flaw { area: "b", kind: :lost_partner("c"), span: span(20, 0, 20, 10) }]
}

test "a split at the outer edge mustn't leave a sliver" {
  var squares = Squares.new()
  expect squares.save("a", rectangle(5, 0, 10, 10)).is_empty()
  expect squares.save("c", rectangle(0, 0, 4, 10)).size == 1
  expect squares.save("c", rectangle(0, 0, 5, 10)).is_empty()
}

test "ground that was given up long ago is outside the map" {
  var squares = Squares.new()
  _ = squares.save("a", rectangle(5, 0, 10, 10))
  squares.now += 30s
  expect squares.save("c", rectangle(0, 0, 4, 10)).is_empty()
}

test "a new area mustn't enclose empty ground" {
  var squares = Squares.new()
  [flaws] = squares.save("c", polygon([0, 10, 10, 11, 20, 10, 10, 20])) else panic("one finding")
  expect flaws.size == 4 and flaws.all(flaw => flaw.kind is :borders_gap)
}
