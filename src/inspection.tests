import ./outline { Outline }
import ./sketch { polygon, rectangle, span }

// Two squares, a and b, that share the line x = 10.
type Desk { atlas: Atlas, inspector: Inspector, now: MonotonicTime }

fn Desk.new() -> Desk {
  squares: Map<Text, Outline> =
    Map.of_pairs([("a", rectangle(0, 0, 10, 10)), ("b", rectangle(10, 0, 20, 10))])
  (atlas, now) = (Atlas.new(squares), Clock.monotonic())
  Desk { inspector: Inspector.new(atlas, 30s, now), atlas, now }
}

// Returns the flaws of each finding.
fn Desk.save(edit self, area: Str, outline: Outline?) -> List<List<Flaw>> {
  @now += 1s
  revisions = @atlas.revise([(area, outline)])
  @inspector.inspect(@atlas, revisions, [], @now)
    .map(finding => finding.flaws.sorted_by(flaw => flaw.area[..]))
}

test "an edge loses its partner, until the matching edit" {
  var desk = Desk.new()
  [flaws] = desk.save("a", rectangle(0, 0, 8, 10)) else panic("one finding")
  expect flaws == [
    Flaw { area: "a", kind: :borders_gap, span: span(8, 0, 8, 10) },
    Flaw { area: "b", kind: :lost_partner("a"), span: span(10, 10, 10, 0) },
  ]
  expect desk.save("b", rectangle(8, 0, 20, 10)).is_empty() and desk.inspector.shifts.is_empty()
}

test "a second half that falls short leaves a gap, though both edges are new" {
  var desk = Desk.new()
  _ = desk.save("a", rectangle(0, 0, 8, 10))
  desk.now += 1h
  [flaws] = desk.save("b", each(rectangle(9, 0, 20, 10), polygon([9, 0, 20, 0, 20, 10, 8, 10])))
    else panic("one finding")
  expect flaws.map(flaw => flaw.area) == ["a", "b"] and flaws.all(flaw => flaw.kind is :borders_gap)
}

test "an overlap is flagged on both sides" {
  var desk = Desk.new()
  [flaws] = desk.save("a", polygon([0, 0, 10, 0, 12, 5, 10, 10, 0, 10])) else panic("one finding")
  expect flaws.map(flaw => flaw.kind) == [:overlaps("b"), :overlaps("b"), :overlaps("a")]
}

test "the outer edge can be redrawn in one file, and areas added to it" {
  var desk = Desk.new()
  expect desk.save("a", rectangle(-5, 0, 10, 10)).is_empty()
  expect desk.save("a", polygon([0, 0, 10, 0, 10, 10, 0, 10, 8, 5])).is_empty()
  expect desk.save("c", rectangle(20, 3, 30, 20)).is_empty()
  expect desk.save("island", rectangle(-9, 0, -8, 10)).is_empty()
}

test "the end of a border can move along the outer edge, or off it" {
  (x, y) = (each(8, 10, 12), each(8, 10, 12))
  var desk = Desk.new()
  _ = desk.save("a", polygon([0, 0, 10, 0, x, y, 0, 10]))
  expect desk.save("b", polygon([10, 0, 20, 0, 20, 10, x, y])).is_empty()
}

test "an area that's removed leaves its neighbor without a partner, however new it was" {
  var desk = Desk.new()
  _ = desk.save("c", rectangle(20, 0, 30, 10))
  [flaws] = desk.save("c", none) else panic("one finding")
  expect flaws == [Flaw { area: "b", kind: :lost_partner("c"), span: span(20, 0, 20, 10) }]
}

test "a split at the outer edge mustn't leave a sliver" {
  var desk = Desk.new()
  expect desk.save("a", rectangle(5, 0, 10, 10)).is_empty()
  expect desk.save("c", rectangle(0, 0, 4, 10)).size == 1
  expect desk.save("c", rectangle(0, 0, 5, 10)).is_empty()
}

test "ground that was given up long ago is outside the map" {
  var desk = Desk.new()
  _ = desk.save("a", rectangle(5, 0, 10, 10))
  desk.now += 30s
  expect desk.save("c", rectangle(0, 0, 4, 10)).is_empty()
}

test "a new area mustn't enclose empty ground" {
  var desk = Desk.new()
  [flaws] = desk.save("c", polygon([0, 10, 10, 11, 20, 10, 10, 20])) else panic("one finding")
  expect flaws.size == 4 and flaws.all(flaw => flaw.kind is :borders_gap)
}
