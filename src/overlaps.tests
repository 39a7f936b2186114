// Areas that stray across one long, straight outer edge, and what's printed about them.
import ./area_file { Content }
import ./checker { Checker, Notice, Reading }
import ./outline { Outline }
import ./report
import ./sketch { polygon, rectangle, ring }

fn readings(areas: [(Str, Outline)]) -> List<Reading> {
  areas.map(((area, outline)) => {
    Reading { area, content: Content.drawn(outline), time: Moment.epoch() }
  })
}

// A checker with a wait of 2 s. Each notice is printed after its time, in milliseconds.
type Watch { checker: Checker, start: MonotonicTime, printed: Text = "" }

fn Watch.of(areas: [(Str, Outline)]) -> Watch {
  start = Clock.monotonic()
  Watch { checker: Checker.new(readings(areas), 2s, start), start }
}

fn Watch.print(edit self, time: MonotonicTime, notices: [Notice]) {
  for notice in notices {
    text = report.text(notice, @checker.atlas).replace(" at 1970-01-01T00:00:00.000Z", "")
    @printed.add("{(time - @start).ms()}: {text}")
  }
}

fn Watch.wait_until(edit self, ms: Int) {
  while @checker.ledger.next_due() is some(due) and due <= @start + 1ms * ms {
    @print(due, @checker.warn(due))
  }
}

fn Watch.save(edit self, ms: Int, areas: [(Str, Outline)]) {
  @wait_until(ms)
  now = @start + 1ms * ms
  @print(now, @checker.apply(readings(areas), now))
}

fn Watch.finish(edit self) -> Text {
  @wait_until(100_000)
  @printed.trim_end()
}

// Leaves out the edges.
fn Watch.summary(edit self) -> Text {
  lines = @finish().replace("borders don't meet in ", "").lines().map(line => copy line.trim())
  lines.filter(line => not line.contains(" from ")).join("; ")
}

const up = 20
const low = 8

fn long() -> Outline { rectangle(0, 0, 1000, 10) }
fn sloping() -> Outline { polygon([0, 0, 1000, 0, 1000, 17, 0, 10]) }

// Takes the west side and the bottom of each small rectangle.
fn small(places: [(Int, Int)]) -> Outline {
  rings = places.map(((x, y)) => ring([x, y, x + 10, y, x + 10, 30, x, 30]))
  Outline.new(rings) catch _ { panic("the rectangles are apart") }
}

fn a(bottom: Int) -> (Str, Outline) { ("a", small([(100, bottom)])) }
fn b(bottom: Int) -> (Str, Outline) { ("b", small([(800, bottom)])) }
fn both(first: Int, second: Int) -> (Str, Outline) { ("a", small([(100, first), (800, second)])) }

fn Watch.new() -> Watch { Watch.of([("l", long()), a(up), b(up)]) }

const first_warning = """
  2000: fault 1: borders don't meet in a, l
    a from (100, 8) to (110, 8) overlaps l
    a from (100, 8) to (100, 20) crosses l at (100, 10)
    a from (110, 8) to (110, 20) crosses l at (110, 10)
    l from (0, 10) to (1000, 10) crosses a at (100, 10) and at (110, 10)
    opened by save 1: a changed
  """

const second_warning = """
  3200: fault 2: borders don't meet in b, l
    b from (800, 8) to (810, 8) overlaps l
    b from (800, 8) to (800, 20) crosses l at (800, 10)
    b from (810, 8) to (810, 20) crosses l at (810, 10)
    l from (0, 10) to (1000, 10) crosses b at (800, 10) and at (810, 10)
    opened by save 2: b changed
  """

test "two overlaps on one edge raise no warning if each is repaired in time" {
  var watch = Watch.of([("l", each(long(), sloping())), a(up), b(up)])
  for (ms, area) in [(0, a(low)), (1200, b(low)), (1600, a(up)), (2800, b(up))] {
    watch.save(ms, [area])
  }

  expect watch.finish() == ""
}

test "nor do two overlaps of the same two areas" {
  var watch = Watch.of([("l", each(long(), sloping())), both(up, up)])
  watch.save(0, [both(low, up)])
  watch.save(1200, [both(low, low)])
  watch.save(1600, [both(up, low)])
  watch.save(2800, [both(up, up)])
  expect watch.finish() == ""
}

test "the overlap that's left has its own wait and its own save" {
  var watch = Watch.new()
  for (ms, area) in [(0, a(low)), (1200, b(low)), (1600, a(up))] { watch.save(ms, [area]) }
  expect watch.finish() == second_warning
}

test "two overlaps that last get a warning each" {
  var watch = Watch.new()
  watch.save(0, [a(low)])
  watch.save(1200, [b(low)])
  expect watch.finish() == "{first_warning}\n{second_warning}"
}

test "an overlap keeps its wait when it's widened" {
  var watch = Watch.new()
  watch.save(0, [a(low)])
  watch.save(1200, [("a", rectangle(105, 7, 300, 30))])
  expect watch.summary()
    == "2000: fault 1: a, l; opened by save 1: a changed; changed by save 2: a changed"
  expect watch.printed.contains("crosses a at (105, 10) and at (300, 10)\n")
}
