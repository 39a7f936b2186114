import ./sketch { polygon, rectangle }

// A checker with a wait of 30 s, and a short record of what it has reported.
type Session { checker: Checker, start: MonotonicTime, log: List<Text> = [] }

fn reading(area: Str, take content: Content) -> Reading {
  Reading { area, content, time: Moment.epoch() }
}

fn Session.of(areas: [(Str, Outline)]) -> Session {
  start = Clock.monotonic()
  files = areas.map(((area, outline)) => reading(area, :drawn(outline)))
  Session { checker: Checker.new(files, 30s, start), start }
}

// Two squares that share the line x = 10.
fn Session.new() -> Session { Session.of([("a", west(10)), ("b", east(10))]) }

fn west(border: Int) -> Outline { rectangle(0, 0, border, 10) }
fn east(border: Int) -> Outline { rectangle(border, 0, 20, 10) }

fn numbers(saves: [Save]) -> List<Int> { saves.map(save => save.number) }

fn Session.record(edit self, second: Int, notices: [Notice]) {
  for notice in notices {
    @log.push(match notice {
      :warning(id, fault) => "{second}: fault {id} by {numbers(fault.opened_by)}"
      :repaired(id, saves) => "{second}: repaired {id} by {numbers(saves)}"
    })
  }
}

fn Session.wait_until(edit self, second: Int) {
  while @checker.ledger.next_due() is some(due) and due <= @start + 1s * second {
    @record((due - @start).seconds(), @checker.warn(due))
  }
}

fn Session.apply(edit self, second: Int, take readings: List<Reading>) {
  @wait_until(second)
  @record(second, @checker.apply(readings, @start + 1s * second))
}

fn Session.save(edit self, second: Int, area: Str, outline: Outline) {
  @apply(second, [reading(area, :drawn(outline))])
}

fn Session.finish(edit self) -> Text {
  @wait_until(100_000)
  @log.join(", ")
}

test "a matching edit raises no warning if it's in time" {
  (border, second) = (each(8, 12), each(29, 31))
  var session = Session.new()
  session.save(0, "a", west(border))
  session.save(second, "b", east(border))
  expect session.finish()
    == if second < 30 { "" } else { "30: fault 1 by [1], 31: repaired 1 by [2]" }
}

test "saves that keep reshaping a fault don't put off its warning" {
  var session = Session.new()
  session.save(0, "a", west(8))
  session.save(10, "b", east(each(9, 11, 7, 3)))
  session.save(20, "a", west(each(2, 5, 12)))
  session.apply(29, [reading("a", :drawn(west(each(14, 18)))), reading("b", :drawn(east(16)))])
  expect session.finish() == "30: fault 1 by [1]"
}

test "an area that hops about inside another stays one fault" {
  var session = Session.new()
  session.save(0, "c", rectangle(1, 1, 2, 2))
  session.save(20, "c", rectangle(5, 5, 6, 6))
  expect session.finish() == "30: fault 1 by [1]"
}

test "two faults on one border have their own waits, even if they touch" {
  var session = Session.new()
  session.save(0, "a", polygon([0, 0, 10, 0, 8, 2, 10, 5, 10, 10, 0, 10]))
  session.save(20, "a", polygon([0, 0, 10, 0, 8, 2, 10, 5, 8, 7, 10, 10, 0, 10]))
  session.save(25, "b", polygon([20, 0, 10, 0, 8, 2, 10, 5, 10, 10, 20, 10]))
  expect session.finish() == "50: fault 2 by [2]"
}

test "a save that repairs one fault and opens the next starts a new wait" {
  var session = Session.new()
  session.save(0, "a", polygon([0, 0, 10, 0, 8, 2, 10, 5, 10, 10, 0, 10]))
  session.save(20, "b", polygon([20, 0, 10, 0, 8, 2, 10, 5, 12, 7, 10, 10, 20, 10]))
  expect session.finish() == "50: fault 2 by [2]"
}

test "a fault that's repaired and made again starts a new wait" {
  var session = Session.new()
  for second, border in [8, 10, 8] { session.save(second * 10, "a", west(border)) }
  expect session.finish() == "50: fault 2 by [3]"
}

test "of saves made together, those that opened a fault are named" {
  var session = Session.new()
  session.apply(0, [
    reading("a", :drawn(west(8))),
    reading("far", :drawn(rectangle(50, 0, 60, 10))),
    reading("b", :drawn(east(9))),
  ])
  expect session.finish() == "30: fault 1 by [1, 3]"
}

test "a fault keeps its wait when a file is renamed" {
  var session = Session.new()
  session.save(0, "a", west(8))
  session.apply(20, [reading("b", :absent), reading("c", :drawn(east(10)))])
  expect session.finish() == "30: fault 1 by [1]"
}

test "a fault at the start is reported, and again only if it changes" {
  var session = Session.of([("a", west(12)), ("b", east(10))])
  session.save(40, "a", rectangle(-5, 0, 12, 10))
  session.save(100, "a", west(11))
  session.save(200, "b", east(11))
  expect session.finish() == "30: fault 1 by [], 130: fault 1 by [], 200: repaired 1 by [3]"
}

test "an unusable file is a fault of its own, and its last outline stands in for it" {
  var session = Session.new()
  session.apply(0, [reading("a", :unusable(:not_a_corner(1)))])
  session.apply(20, [reading("a", :unusable(:not_a_corner(2)))])
  session.save(40, "a", west(10))
  expect session.finish() == "30: fault 1 by [1], 40: repaired 1 by [3]"
}
