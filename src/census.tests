import ./area_file { Content }
import ./outline { Outline }
import ./report
import ./sketch { rectangle }

fn reading(path: Str, take content: Content) -> Reading {
  Reading { area: path, content, time: Moment.epoch() }
}

fn drawn(path: Str, outline: Outline) -> Reading { reading(path, :drawn(outline)) }
fn strip(path: Str, west: Int, east: Int) -> Reading { drawn(path, rectangle(west, 0, east, 10)) }
fn listed(path: Str) -> Reading { reading(path, :listed) }

// A census with a wait of 30 s. Each notice is printed after its time, in seconds.
type Desk { census: Census, start: MonotonicTime, printed: Text = "" }

fn Desk.of(take readings: List<Reading>) -> Desk {
  start = Clock.monotonic()
  Desk { census: Census.new(readings, 30s, start), start }
}

// Two tracts of two blocks each, in a row.
fn Desk.new() -> Desk {
  Desk.of([
    strip("t1.area", 0, 20),
    strip("t2.area", 20, 40),
    listed("t1/"),
    strip("t1/a.area", 0, 10),
    strip("t1/b.area", 10, 20),
    listed("t2/"),
    strip("t2/c.area", 20, 30),
    strip("t2/d.area", 30, 40),
  ])
}

fn Desk.print(edit self, time: MonotonicTime, notices: [Notice]) {
  for notice in notices {
    text = report.text(notice, @census).replace(" at 1970-01-01T00:00:00.000Z", "")
    @printed.add("{(time - @start).seconds()}: {text}")
  }
}

fn Desk.wait_until(edit self, second: Int) {
  while @census.next_due() is some(due) and due <= @start + 1s * second {
    @print(due, @census.warn(due))
  }
}

fn Desk.save(edit self, second: Int, take readings: List<Reading>) {
  @wait_until(second)
  now = @start + 1s * second
  @print(now, @census.apply(readings, now))
}

fn Desk.finish(edit self) -> Text {
  @wait_until(100_000)
  @printed.trim_end()
}

// What's printed, without the edges.
fn Desk.summary(edit self) -> Text {
  @finish().lines().filter(line => not line.contains(" from (")).join("\n")
}

test "areas are compared only within a folder, and are named by their paths" {
  var desk = Desk.new()
  expect desk.census.files().size == 6 and desk.census.fault_count() == 0
  desk.save(0, [strip("t2/d.area", 30, 35), strip("t2/e.area", 35, 40)])
  desk.save(1, [reading("t1/a.area", :unusable(:not_a_corner(1)))])
  expect desk.finish() == """
    0: split: t2/d.area into t2/d.area, t2/e.area
      by save 1: t2/d.area changed
      by save 2: t2/e.area created
    31: fault 1: t1/a.area can't be used: line 1 isn't two whole numbers
      opened by save 3: t1/a.area changed
    """
}

test "saves and faults each have one numbering, whatever their folders" {
  var desk = Desk.new()
  desk.save(0, [strip("t2/c.area", 20, 31), strip("t1.area", 0, 20), strip("t1/a.area", 0, 11)])
  desk.save(1, [strip("t1/a.area", 0, 10)])
  desk.save(2, [strip("t1/b.area", 9, 20)])
  expect desk.summary() == """
    30: fault 2: borders don't meet in t2/c.area, t2/d.area
      opened by save 1: t2/c.area changed
    32: fault 3: borders don't meet in t1/a.area, t1/b.area
      opened by save 4: t1/b.area changed
    """
}
