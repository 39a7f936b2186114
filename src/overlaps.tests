// Areas that stray across one long, straight outer edge, and what's printed about them.
import random
import ./checker { Reading }
import ./geometry { Segment }
import ./outline { Outline, Ring }
import ./session { Entry, Session, drawn }
import ./sketch { point, polygon, rectangle, ring }

fn watching(take areas: List<Reading>) -> Session { Session(areas, wait: 2s) }

// The summary, cut short and joined into one line.
fn Session.in_one_line(edit self) -> Text {
  @summary().replace("borders don't meet in ", "").replace("\n  ", "; ").replace("\n", "; ")
}

const up = 20
const low = 8

fn long() -> Outline { rectangle(0, 0, 1000, 10) }
fn sloping() -> Outline { polygon([0, 0, 1000, 0, 1000, 17, 0, 10]) }

// Takes the west side and the bottom of each small rectangle.
fn small(places: [(Int, Int)]) -> Outline {
  rings = places.map(((x, y)) => ring([x, y, x + 10, y, x + 10, 30, x, 30]))
  Outline.new(rings) catch _ { panic("the rectangles are apart") }
}

fn a(bottom: Int) -> Reading { drawn("a", small([(100, bottom)])) }
fn b(bottom: Int) -> Reading { drawn("b", small([(800, bottom)])) }
fn both(first: Int, second: Int) -> Reading { drawn("a", small([(100, first), (800, second)])) }

fn both_up() -> Session { watching([drawn("l", long()), a(up), b(up)]) }

const first_warning = """
  2: fault 1: borders don't meet in a, l
    a from (100, 8) to (110, 8) overlaps l
    a from (100, 8) to (100, 20) crosses l at (100, 10)
    a from (110, 8) to (110, 20) crosses l at (110, 10)
    l from (0, 10) to (1000, 10) crosses a at (100, 10) and at (110, 10)
    opened by save 1: a changed
  """

const second_warning = """
  3.2: fault 2: borders don't meet in b, l
    b from (800, 8) to (810, 8) overlaps l
    b from (800, 8) to (800, 20) crosses l at (800, 10)
    b from (810, 8) to (810, 20) crosses l at (810, 10)
    l from (0, 10) to (1000, 10) crosses b at (800, 10) and at (810, 10)
    opened by save 2: b changed
  """

test "two overlaps on one edge raise no warning if each is repaired in time" {
  var session = watching([drawn("l", each(long(), sloping())), a(up), b(up)])
  for (time, area) in [(0s, a(low)), (1.2s, b(low)), (1.6s, a(up)), (2.8s, b(up))] {
    session.save(time, [area])
  }

  expect session.finish() == ""
}

test "two overlaps of the same two areas raise no warning if each is repaired in time" {
  var session = watching([drawn("l", each(long(), sloping())), both(up, up)])
  session.save(0s, [both(low, up)])
  session.save(1.2s, [both(low, low)])
  session.save(1.6s, [both(up, low)])
  session.save(2.8s, [both(up, up)])
  expect session.finish() == ""
}

test "of two overlaps on one edge, the one that's left has its own wait and its own save" {
  var session = both_up()
  for (time, area) in [(0s, a(low)), (1.2s, b(low)), (1.6s, a(up))] { session.save(time, [area]) }
  expect session.finish() == second_warning
}

test "two overlaps that last get a warning each" {
  var session = both_up()
  session.save(0s, [a(low)])
  session.save(1.2s, [b(low)])
  expect session.finish() == "{first_warning}\n{second_warning}"
}

test "an overlap keeps its wait when it's widened" {
  var session = both_up()
  session.save(0s, [a(low)])
  session.save(1.2s, [drawn("a", rectangle(105, 7, 300, 30))])
  expect session.in_one_line()
    == "2: fault 1: a, l; opened by save 1: a changed; changed by save 2: a changed"
  expect session.printed().contains("crosses a at (105, 10) and at (300, 10)\n")
}

test "an overlap keeps its wait when it's moved along the edge, or onto a younger one" {
  var session = watching([drawn("l", each(long(), sloping())), a(up), b(up)])
  session.save(0s, [a(low)])
  session.save(0.6s, [b(low)])
  session.save(1.2s, [drawn("a", small([(each(110, 500, 790, 795), low)]))])
  expect session.in_one_line().starts_with("2: fault 1: a, ")
}

test "an overlapping tooth keeps its wait when it's moved along its ring" {
  var session = watching([drawn("l", long()), drawn("a", rectangle(0, 20, 900, 30))])
  for (time, x) in [(0s, 100), (1.2s, 800)] {
    tooth = [x, 20, x, 8, x + 10, 8, x + 10, 20]
    session.save(time, [drawn("a", polygon(tooth + [900, 20, 900, 30, 0, 30, 0, 20]))])
  }

  expect session.in_one_line()
    == "2: fault 1: a, l; opened by save 1: a changed; changed by save 2: a changed"
}

test "a save that puts one island back and lowers another starts a new wait" {
  var session = watching([drawn("l", long()), both(up, up)])
  session.save(0s, [both(low, up)])
  session.save(1.2s, [both(up, low)])
  expect session.in_one_line() == "3.2: fault 2: a, l; opened by save 2: a changed"
}

test "a save that puts one island back and moves the other keeps the other's wait" {
  var session = watching([drawn("l", long()), both(up, up)])
  session.save(0s, [both(low, up)])
  session.save(1.2s, [both(low, low)])
  session.save(1.6s, [drawn("a", small([(100, up), (each(805, 120), low)]))])
  expect session.in_one_line()
    == "3.2: fault 2: a, l; opened by save 2: a changed; changed by save 3: a changed"
}

test "an overlap isn't changed by what's done elsewhere on its edge" {
  notched = polygon([0, 0, 1000, 0, 1000, 10, 810, 10, 810, 8, 800, 8, 800, 10, 0, 10])
  touching = polygon([800, 10, 805, 8, 810, 10, 805, 30])
  var session = both_up()
  session.save(0s, [a(low)])
  time = each(1.2s, 5s)
  session.save(time, [each(b(low), drawn("b", touching))])
  session.save(time + 100ms, each([drawn("l", notched), b(low)], [b(10)]))
  expect session.in_one_line() == "2: fault 1: a, l; opened by save 1: a changed"
}

// Two teeth that cross the edge, and enclose a gap between them.
fn arch(x: Int, bottom: Int) -> Outline {
  polygon([x, bottom, x + 3, bottom, x + 5, 25, x + 7, bottom, x + 10, bottom, x + 10, 30, x, 30])
}

test "an overlap has its own wait beside any other fault on its edge" {
  (sound, faulty) = each((small([(100, 10)]), small([(100, 12)])), (arch(100, up), arch(100, low)))
  var session = watching([drawn("l", long()), drawn("a", sound), b(up)])
  if each(true, false) {
    for (time, area) in [(0s, drawn("a", faulty)), (1.2s, b(low)), (1.6s, drawn("a", sound))] {
      session.save(time, [area])
    }

    expect session.in_one_line() == "3.2: fault 2: b, l; opened by save 2: b changed"
  } else {
    for (time, area) in [(0s, b(low)), (1.2s, drawn("a", faulty)), (1.6s, b(up))] {
      session.save(time, [area])
    }

    expect session.in_one_line() == "3.2: fault 2: a, l; opened by save 2: a changed"
  }
}

test "a chain of overlaps and gaps is one fault, and two chains are two" {
  zigzag = polygon([800, 30, 800, 7, 810, 19, 820, 7, 830, 19, 840, 7, 840, 30])
  var session =
    watching([drawn("l", each(long(), sloping())), drawn("a", arch(100, low)), drawn("b", zigzag)])
  expect session.in_one_line()
    == "2: fault 1: b, l; already there at the start; "
      + "2: fault 2: a, l; already there at the start"
}

test "overlaps lie apart however little is between them" {
  // All four crossings are between x = 5 and x = 6.
  var session = watching([drawn("l", polygon([0, 0, 1000, 0, 1000, 11, 0, 10]))])
  session.save(0s, [drawn("a", polygon([6, 8, 5, 11, 4, 13]))])
  session.save(1.2s, [drawn("b", polygon([6, 10, 5, 20, 5, 30]))])
  expect session.in_one_line()
    == "2: fault 1: a, l; opened by save 1: a created; "
      + "3.2: fault 2: b, l; opened by save 2: b created"
}

// The model: small rectangles stand far apart along the top edge of l. Each is an overlap of its
// own while its bottom is below that edge, and nothing else is a fault while l stays put.
data Stray { area: Text, west: Int, east: Int, bottom: Int }

// The top edge of l runs from (0, top) to (1000, top + rise). `axes` then turns, mirrors, slants
// or magnifies the whole map.
data Shore { top: Int, rise: Int, axes: [Int; 4], strays: List<Stray> }

fn Shore.ring(self, numbers: [Int]) -> Ring {
  [xx, xy, yx, yy] = @axes
  Ring {
    corners: ring(numbers).corners.map(at => point(xx * at.x + xy * at.y, yx * at.x + yy * at.y)),
  }
}

fn Shore.land(self) -> Ring { @ring([1000, @top + @rise, 0, @top, 0, 0, 1000, 0]) }

fn Shore.stray_ring(self, stray: Stray) -> Ring {
  Stray { west, east, bottom, .. } = stray
  @ring([west, 50, west, bottom, east, bottom, east, 50])
}

fn Shore.outlines(self) -> Map<Text, Outline> {
  var rings = Map<Text, List<Ring>>()
  rings["l"] = [@land()]
  for stray in @strays { rings.get_or_insert(stray.area, []).push(@stray_ring(stray)) }
  var outlines = Map<Text, Outline>()
  for area, own in rings {
    outlines[area] = Outline.new(own) catch _ { panic("the rectangles are apart") }
  }

  outlines
}

// The ways in which a warning may give each of the two crossings, or none if there's no overlap.
// One that's just halfway between two points is near either.
fn Shore.crossings(self, stray: Stray) -> List<Set<Text>>? {
  (land, own) = (@land().corners, @stray_ring(stray).corners)
  top = Segment { from: land[0], to: land[1] }
  sides = [0, 2].map(at => Segment { from: own[at], to: own[at + 1] })
  if not sides[0].crosses(top) { return none }
  sides.map(side => {
    pairs = [(side, top), (side.reversed(), top), (top, side), (top.reversed(), side)]
    Set.of(pairs.filter_map(((one, other)) => one.crossing(other)).map(crossing => {
      "{if crossing.is_exact { "at" } else { "near" }} {crossing.nearest}"
    }))
  })
}

fn Shore.has_crossings(self, stray: Stray, places: Set<Text>) -> Bool {
  @crossings(stray) is some([one, other])
    and places.has_any(one)
    and places.has_any(other)
    and one.union(other).has_all(places)
}

fn crossings_in(warning: Str) -> Set<Text> {
  var places = Set<Text>()
  for word in ["at", "near"] {
    for at, rest in warning.split_text(" {word} (") {
      if at > 0 { places.add("{word} ({rest.cut(')').0})") }
    }
  }

  places
}

// `shape` is the overlap's crossings and its rectangle, as its latest warning gave them.
data Expected { due: Duration, opened_by: Set<Text>, shape: (Set<Text>, Stray)? = none }

fn random_axes(edit rng: random.Rng) -> [Int; 4] {
  scale = [1, 1, 100_000_000_003][rng.below(3)]
  loop {
    var axes = [0; 4]
    for edit factor in axes { factor = (rng.below(5) - 2) * scale }
    if i128(axes[0]) * axes[3] != i128(axes[1]) * axes[2] { return axes }
  }
}

// A rectangle is raised or lowered. One that overlaps may instead be widened, narrowed or moved.
fn Shore.redraw(edit self, at: Int, edit rng: random.Rng) {
  is_astray = @crossings(@strays[at]) is not none
  edit stray = @strays[at]
  if is_astray and rng.below(2) == 0 {
    stray.west = 100 + 200 * at + rng.below(30)
    stray.east = stray.west + 2 + rng.below(12)
  } else {
    stray.bottom = [7, 8, 20, 40][rng.below(4)]
  }
}

fn compare_with_strays(seed: u32) {
  var rng = random.new(seed), strays = List<Stray>()
  for at in 0..4 {
    area = ["a", "a", "b", "c"][rng.below(4)]
    bottom = [8, 20, 20, 40][rng.below(4)]
    strays.push(Stray { area, west: 110 + 200 * at, east: 120 + 200 * at, bottom })
  }

  rise = [0, 0, 3, 7][rng.below(4)]
  var shore = Shore { top: 10, rise, axes: random_axes(edit rng), strays }
  var session = watching(shore.outlines().map((area, outline) => drawn(area, outline)))
  var expected = Map<Int, Expected>(), save_count = 0
  for at, stray in strays {
    if shore.crossings(stray) is not none { expected[at] = Expected { due: 2s, opened_by: Set() } }
  }

  for _ in 0..10 {
    before = copy shore
    for at in Set.of(List.filled_by(1 + rng.below(3), _ => rng.below(4))) {
      shore.redraw(at, edit rng)
    }

    if rng.below(6) == 0 {
      shore.top = if shore.top == 11 { 25 } else { shore.top + 1 }
    }

    (old_outlines, outlines) = (before.outlines(), shore.outlines())
    saved = outlines.keys().filter(area => outlines[area] != old_outlines[area])
    for at, stray in shore.strays {
      if shore.crossings(stray) is none {
        expected.swap_remove(at)
      } else if not expected.has(at) {
        var opened_by = Set<Text>()
        for position, area in saved {
          is_cause = if area == "l" {
            true
          } else {
            area == stray.area and stray != before.strays[at]
          }

          if is_cause {
            opened_by.add("  opened by save {save_count + position + 1}: {area} changed")
          }
        }

        expected[at] = Expected { due: session.now + 2s, opened_by }
      }
    }

    save_count += saved.size
    session.save(session.now, saved.map(area => drawn(area, outlines[area])))

    // Once l's top has been redrawn too, ground that a rectangle leaves bare may be a gap.
    if shore.top != 10 and session.has_gap() { return }
    expect session.faults().size == expected.size
    _ = session.take_log()
    session.wait(100ms * (1 + rng.below(15)))
    check_warnings(session.take_log(), shore, edit expected)
    for _, own in expected { expect (own.shape is not none) == (own.due <= session.now) }
  }
}

fn Session.has_gap(self) -> Bool { @flaws().any(flaw => flaw.kind is :borders_gap) }

// Each warning is about one overlap, and an overlap's first comes just when it's due.
fn check_warnings(log: [Entry], shore: Shore, edit expected: Map<Int, Expected>) {
  for Entry { time, text: warning, .. } in log {
    places = crossings_in(warning)
    at = shore.strays.find_where(stray => shore.has_crossings(stray, places))
      else panic("no overlap has the crossings in {warning}")
    expect warning.contains("meet in {shore.strays[at].area}, l\n")

    edit own = expected[at]
    named =
      Set.of(warning.lines().filter(line => line.contains("opened by")).map(line => copy line))
    expect own.opened_by.has_all(named) and named.is_empty() == own.opened_by.is_empty()
    expect warning.contains("has changed") == (own.shape is not none)
    if own.shape is none { expect time == own.due }
    expect own.shape != (places, shore.strays[at])
    own.shape = (places, shore.strays[at])
  }
}

test "each overlap along an edge has its own wait, saves and crossings" (seed: u32) {
  compare_with_strays(seed)
}

test "two rectangles that each give up ground don't face each other along their tops" {
  compare_with_strays(4261411847)

  var session = watching([drawn("l", long()), a(low), b(low)])
  session.save(0s, [
    drawn("l", rectangle(0, 0, 1000, 11)),
    drawn("a", rectangle(100, low, 105, 30)),
    drawn("b", rectangle(805, low, 810, 30)),
  ])
  expect not session.has_gap()
}

test "an overlap from the start is lifted clear of an outer edge, unless that's been redrawn too" {
  top = each(10, 11)
  var session = watching([drawn("l", long()), a(low)])
  session.save(0s, [drawn("l", rectangle(0, 0, 1000, top))])
  session.save(1s, [a(up)])
  expect session.has_gap() == (top == 11) and (session.finish() == "") == (top == 10)
}
