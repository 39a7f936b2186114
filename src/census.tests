import ./area_file { Content }
import ./geometry { max_written }
import ./outline { Outline, Ring }
import ./session { Session, drawn, reading, removed }
import ./sketch { Dot, hole, polygon, rectangle, ring }

fn strip(path: Str, west: Int, east: Int) -> Reading { drawn(path, rectangle(west, 0, east, 10)) }
fn listed(path: Str) -> Reading { reading(path, :listed) }
fn renamed(from: Str, to: Str) -> Reading { Reading { ..listed(to), renamed_from: from } }

const denied: Content = :unusable(:unreadable("permission denied"))

// Two tracts of two blocks each, in a row.
fn tracts() -> Session {
  Session([
    strip("t1.area", 0, 20),
    strip("t2.area", 20, 40),
    listed("t1/"),
    strip("t1/a.area", 0, 10),
    strip("t1/b.area", 10, 20),
    listed("t2/"),
    strip("t2/c.area", 20, 30),
    strip("t2/d.area", 30, 40),
  ])
}

test "areas are compared only within a folder, and are named by their paths" {
  var session = tracts()
  expect session.census.files().size == 6 and session.census.fault_count() == 0
  session.save(0s, [strip("t2/d.area", 30, 35), strip("t2/e.area", 35, 40)])
  session.save(1s, [reading("t1/a.area", :unusable(:not_a_corner(1)))])
  expect session.finish() == """
    0: split: t2/d.area into t2/d.area, t2/e.area
      by save 1: t2/d.area changed
      by save 2: t2/e.area created
    31: fault 1: t1/a.area can't be used: line 1 isn't two whole numbers
      opened by save 3: t1/a.area changed
    """
}

test "saves and faults each have one numbering, whatever their folders" {
  var session = tracts()
  session.save(0s, [strip("t2/c.area", 20, 31), strip("t1.area", 0, 20), strip("t1/a.area", 0, 11)])
  session.save(1s, [strip("t1/a.area", 0, 10)])
  session.save(2s, [strip("t1/b.area", 9, 20)])
  expect session.summary() == """
    30: fault 2: borders don't meet in t2/c.area, t2/d.area
      opened by save 1: t2/c.area changed
    32: fault 3: borders don't meet in t1/a.area, t1/b.area
      opened by save 4: t1/b.area changed
    """
}

test "a border that's moved between two tracts and not their blocks is a fault in each" {
  var session = tracts()
  session.save(0s, [strip("t1.area", 0, 18)])
  session.save(5s, [strip("t2.area", 18, 40)])
  session.save(40s, [strip("t1/b.area", 10, 18), strip("t2.area", 20, 40)])
  session.save(45s, [strip("t1.area", 0, 20), strip("t1/b.area", 10, 20)])
  expect session.finish() == """
    30: fault 2: borders don't meet in t1.area, t1/b.area
      t1.area from (18, 0) to (18, 10) has no part along it
      t1/b.area from (18, 0) to (20, 0) lies outside t1.area
      t1/b.area from (20, 0) to (20, 10) lies outside t1.area
      t1/b.area from (18, 10) to (20, 10) lies outside t1.area
      opened by save 1: t1.area changed
    35: fault 3: borders don't meet in t2.area, t2/c.area
      t2.area from (18, 0) to (18, 10) has no part along it
      t2.area from (18, 10) to (20, 10) has no part along it
      t2.area from (18, 0) to (20, 0) has no part along it
      t2/c.area from (20, 0) to (20, 10) has lost its partner in t2.area
      opened by save 2: t2.area changed
    40: fault 2 is repaired
      by save 3: t1/b.area changed
    40: fault 3 is repaired
      by save 4: t2.area changed
    """
}

test "an edge that crosses the outline is given as any crossing is" {
  var session = tracts()
  session.save(0s, [drawn("t1/a.area", polygon([0, 0, 10, 0, 10, 10, 0, 10, 2, 6, -2, 4]))])
  expect session.finish() == """
    30: fault 1: borders don't meet in t1.area, t1/a.area
      t1.area from (0, 0) to (0, 10) crosses t1/a.area at (0, 5)
      t1/a.area from (-2, 4) to (0, 0) lies outside t1.area
      t1/a.area from (0, 10) to (2, 6) borders a gap
      t1/a.area from (-2, 4) to (2, 6) crosses t1.area at (0, 5)
      opened by save 1: t1/a.area changed
    """
}

test "an outline that a part follows isn't given, though another lies against it outside" {
  var session = tracts()
  session.save(0s, [strip("t2/b.area", 10, 20)])
  expect session.finish().starts_with("30: fault 1: borders don't meet in t2.area, t2/b.area\n")
  expect session.printed().count("lies outside t2.area") == 4
    and session.printed().count(" from ") == 4
}

test "a side of the outline is given once, however many parts cover it" {
  var session = tracts()
  session.save(0s, [
    drawn("t1/a.area", polygon([0, 0, 10, 0, 10, 10, 0, 12])),
    drawn("t1/b.area", polygon([10, 0, 20, 0, 20, 10, 18, 12, 10, 10])),
  ])
  expect session.finish().contains("t1.area from (0, 10) to (20, 10) has no part along it")
  expect session.printed().count("has no part along it") == 1
}

test "the border between two parts crosses an outline that's drawn back over it" {
  var session = tracts()
  session.save(0s, [drawn("t1.area", rectangle(0, 0, 20, 8))])
  expect session.finish().contains("t1.area from (0, 8) to (20, 8) crosses t1/a.area at (10, 8)")
  expect session.printed().count("lies outside t1.area") == 4
}

test "parts have to cover an area's islands, and leave its holes" {
  (mainland, lake) = (ring([0, 0, 9, 0, 9, 9, 0, 9]), hole([3, 3, 6, 3, 3, 6]))
  islet = ring([20, 0, 22, 0, 20, 2])
  (rings, count): (List<Ring>, Int) = each(
    ([mainland, lake, islet], 0),
    ([mainland, lake], 1),
    ([mainland, islet], 1),
    ([mainland], 2),
  )
  var session = Session([
    drawn("t.area", Outline.new([mainland, lake, islet])),
    drawn("lake.area", polygon([3, 3, 6, 3, 3, 6])),
    listed("t/"),
    drawn("t/a.area", Outline.new(rings)),
  ])
  expect session.finish().count("already there at the start") == count
  expect session.printed().count("has no part along it") == 3 * count
}

test "an area may reach the limit of the coordinates, and one unit off is a fault" {
  (far, short) = (max_written, each(0, 1))
  var session = Session([drawn("t.area", rectangle(-far, -far, far, far)), listed("t/")])
  session.save(0s, [drawn("t/a.area", rectangle(-far, -far, far - short, far))])
  expect session.finish().count(" from ") == 4 * short
}

test "parts are held to the last usable outline" {
  var session = tracts()
  session.save(0s, [reading("t1.area", :unusable(:not_a_corner(1)))])
  session.save(1s, [strip("t1/a.area", 1, 10)])
  session.save(2s, [strip("t1.area", 0, 20)])
  expect session.summary() == """
    31: fault 2: borders don't meet in t1.area, t1/a.area
      opened by save 2: t1/a.area changed
    """
}

test "parts have an outer edge until their area has an outline, and then each fault has its own wait" {
  var session = Session([
    reading("t.area", :unusable(:not_a_corner(1))),
    listed("t/"),
    strip("t/a.area", 0, 20),
  ])
  session.save(0s, [strip("t/a.area", 1, 19)])
  session.save(10s, [strip("t.area", 0, 20)])
  session.save(20s, [strip("t/a.area", 1, 20)])
  session.save(25s, [strip("t/a.area", 1, 21)])
  expect session.summary() == """
    40: fault 2: borders don't meet in t.area, t/a.area
      opened by save 2: t.area changed
    55: fault 4: borders don't meet in t.area, t/a.area
      opened by save 4: t/a.area changed
    """
}

test "a split among parts gets its note, and a change to their area is no regrouping" {
  var session = tracts()
  session.save(0s, [strip("t2/d.area", 30, 35)])
  session.save(10s, [strip("t2/e.area", 35, 40)])
  session.save(50s, [removed("t2/e.area")])
  session.save(60s, [strip("t2.area", 20, 35)])
  expect session.finish().lines()[0] == "10: split: t2/d.area into t2/d.area, t2/e.area"
  expect session.printed().lines().size == 3
}

test "an empty folder leaves its area a gap, until it's filled or removed" {
  var session = tracts()
  session.save(0s, [strip("t3.area", 40, 50), listed("t3/")])
  ending = each(strip("t3/e.area", 40, 50), removed("t3/"))
  session.save(40s, [ending])
  expect session.summary() == """
    30: fault 1: borders don't meet in t3.area
      opened by save 1: t3.area created
      opened by save 2: t3/ created
    40: fault 1 is repaired
      by save 3: {ending.path} {if ending.content is :absent { "removed" } else { "created" }}
    """
  expect session.printed().count("has no part along it") == 4
}

test "removing a folder ends the faults below it too" {
  var session = tracts()
  session.save(0s, [listed("t1/a/"), strip("t1/a/x.area", 0, 9)])
  session.save(20s, [strip("t1/b.area", 10, 19)])
  session.save(40s, [removed("t1/")])
  expect session.summary() == """
    30: fault 1: borders don't meet in t1/a.area, t1/a/x.area
      opened by save 1: t1/a/ created
      opened by save 2: t1/a/x.area created
    40: fault 1 is repaired
      by save 4: t1/ removed
    """
  expect session.census.files().size == 4 and session.census.fault_count() == 0
}

test "a folder needs its area's file once there's an area file anywhere in it" {
  var session = Session([listed("x/"), listed("x/y/")])
  session.save(50s, [strip("x/y/a.area", 0, 10)])
  session.save(90s, [reading("x.area", :unusable(:not_a_corner(1)))])
  session.save(100s, [removed("x/y/"), strip("x.area", 0, 10), strip("x/y.area", 0, 10)])
  expect session.finish() == """
    80: fault 1: x/ has no x.area
      opened by save 1: x/y/a.area created
    80: fault 2: x/y/ has no x/y.area
      opened by save 1: x/y/a.area created
    90: fault 1 is repaired
      by save 2: x.area created
    100: fault 2 is repaired
      by save 3: x/y/ removed
    """
}

test "parts are held to the outline of a file that's missing, until none is left" {
  var session = Session([strip("t.area", 0, 20), listed("t/"), strip("t/a.area", 0, 20)])
  session.save(0s, [removed("t.area")])
  session.save(10s, [strip("t/a.area", 0, 19)])
  session.save(45s, [removed("t/a.area")])
  expect session.summary() == """
    30: fault 1: t/ has no t.area
      opened by save 1: t.area removed
    40: fault 2: borders don't meet in t.area, t/a.area
      opened by save 2: t/a.area changed
    45: fault 2 is repaired
      by save 3: t/a.area removed
    45: fault 1 is repaired
      by save 3: t/a.area removed
    """
}

test "an empty folder's gap is repaired by the save that parts it from its file" {
  var session = Session([strip("t.area", 0, 20), listed("t/")])
  (ending, save) = each((removed("t.area"), "t.area removed"), (renamed("t/", "u/"), "u/ created"))
  session.save(40s, [strip("other.area", 50, 60), ending])
  expect session.summary().lines()[2..] == ["40: fault 1 is repaired", "  by save 2: {save}"]
  expect session.census.fault_count() == 0
}

test "an empty folder that's renamed together with its file keeps its gap's wait" {
  var session = Session([strip("t.area", 0, 20), listed("t/")])
  session.save(20s, [removed("t.area"), strip("u.area", 0, 20), renamed("t/", "u/")])
  expect session.finish().contains("30: fault 1: borders don't meet in u.area\n")
}

test "an abandoned folder opens no gap, and is held to nothing until its file is back" {
  var session = Session([strip("t.area", 0, 20), listed("t/"), strip("t/a.area", 0, 20)])
  session.save(0s, [removed("t/a.area"), removed("t.area")])
  session.save(1s, [strip("t/b.area", 0, 5)])
  session.save(50s, [strip("t.area", 0, 20)])
  expect session.summary() == """
    31: fault 1: t/ has no t.area
      opened by save 3: t/b.area created
    50: fault 1 is repaired
      by save 4: t.area created
    80: fault 2: borders don't meet in t.area, t/b.area
      opened by save 4: t.area created
    """
}

test "a folder keeps its gap while it may have an area file, however deep" {
  (inner, ending, kind): (Reading, Reading, Str) = each(
    (strip("t/x/a.area", 0, 5), removed("t/x/a.area"), "removed"),
    (strip("t/x/a.area", 0, 5), removed("t/x/"), "removed"),
    (reading("t/a.area", denied), removed("t/a.area"), "removed"),
    (reading("t/", denied), listed("t/"), "changed"),
    (reading("t/x/", denied), listed("t/x/"), "changed"),
  )
  var session = Session([strip("t.area", 0, 20), listed("t/"), listed("t/x/")])
  session.save(10s, [inner, removed("t.area")])
  session.save(50s, [strip("other.area", 50, 60), ending])
  expect session.summary().starts_with("30: fault 1: borders don't meet in t.area\n")
  expect session.printed().contains("50: fault 1 is repaired\n  by save 4: {ending.path} {kind}\n")
  expect session.census.fault_count() == 0
}

// Each step saves or removes any of these, in folders that stay.
test "a folder has an outline once its file has, until there's no file in or beside it" (
  steps: [(u8, u8); 10],
) {
  paths: List<Text> = ["t.area", "t/a.area", "t/b.area", "t/a/x.area", "t/a/y.area"]
  folders: List<Text> = ["t/", "t/a/"]
  var session = Session(folders.map(path => listed(path))), files = Map<Text, Reading>()
  var held = Set<Text>()
  for second, (touched, kinds) in steps {
    var saved = List<Reading>()
    for at, path in paths {
      if ((touched >> at) & 1) == 0 { continue }
      file = match (kinds >> at) & 7 {
        0 | 1 => strip(path, at, 10)
        2 => reading(path, denied)
        else => removed(path)
      }

      if file.content is :absent { files.swap_remove(path) } else { files[path] = file }
      saved.push(file)
    }

    session.save(20s * second, saved)
    for folder in folders {
      (own, checker) = (files.get(names.area_of(folder)), session.census.checkers[folder])
      if own?.content is some(:drawn(_)) { held.add(folder) }
      if own is none and not files.any((path, _) => path.starts_with(folder)) {
        held.swap_remove(folder)
        expect checker.ledger.faults.is_empty()
      }

      expect (checker.atlas.outline(names.frame) is not none) == held.has(folder)
    }
  }

  // Each warning's fault is still open, or has been repaired by some save.
  printed = session.finish()
  warned = printed.count(": fault ") - printed.count(" has changed") - printed.count(" is repaired")
  expect warned - printed.count(" is repaired\n  by save") == session.census.fault_count()
}

test "what a folder held stands in for it while it can't be read" {
  var session = tracts()
  session.save(0s, [reading("t1/", denied)])
  session.save(10s, [strip("t1.area", 1, 20)])
  session.save(50s, [listed("t1/"), strip("t1/a.area", 1, 10)])
  expect session.summary() == """
    30: fault 1: t1/ can't be used: permission denied
      opened by save 1: t1/ changed
    40: fault 2: borders don't meet in t1.area, t1/a.area
      opened by save 2: t1.area changed
    50: fault 1 is repaired
      by save 3: t1/ changed
    50: fault 2 is repaired
      by save 4: t1/a.area changed
    """
}

test "a folder that has never been read isn't taken for empty" {
  var session = Session([strip("t.area", 0, 20), reading("t/", denied)])
  session.save(10s, [strip("t.area", 0, 21)])
  session.save(50s, [listed("t/")])
  expect session.summary() == """
    30: fault 1: t/ can't be used: permission denied
      already there at the start
    50: fault 1 is repaired
      by save 2: t/ changed
    80: fault 2: borders don't meet in t.area
      opened by save 2: t/ changed
    """
}

test "a renamed folder keeps its faults and its stand-in outline, whichever is renamed first" {
  var session = tracts()
  session.save(0s, [drawn("t1/b.area", rectangle(10, 0, 20, 9))])
  steps: List<List<Reading>> = [
    [removed("t1.area"), strip("t9.area", 0, 20)],
    [renamed("t1/", "t9/")],
  ]
  first = each(0, 1)
  session.save(10s, steps[first])
  session.save(20s, steps[1 - first])
  expect session.summary().lines()[3..] == [
    "30: fault 1: borders don't meet in t9.area, t9/a.area, t9/b.area",
    "  opened by save 1: t1/b.area changed",
    "  changed by save {4 - 2 * first}: t9/ created",
  ]
  expect session.printed().count(" from ") == 4 and session.printed().count("renamed: ") == 1
}

test "a renaming changes every kind of fault below it, and puts off none" {
  var session = Session([listed("x/"), reading("x/y/", denied), reading("x/a.area", denied)])
  session.save(20s, [renamed("x/", "w/")])
  session.save(40s, [renamed("w/", "v/")])
  session.save(50s, [renamed("v/", "u/")])
  expect session.finish().lines().filter(line => not line.starts_with(" ")) == [
    "30: fault 1: w/a.area can't be used: permission denied",
    "30: fault 2: w/y/ can't be used: permission denied",
    "30: fault 3: w/ has no w.area",
    "70: fault 1 has changed: u/a.area can't be used: permission denied",
    "70: fault 2 has changed: u/y/ can't be used: permission denied",
    "70: fault 3 has changed: u/ has no u.area",
  ]
}

test "a folder that's renamed and renamed back isn't warned about again" {
  var session = Session([listed("x/"), strip("x/a.area", 0, 10)])
  session.save(40s, [renamed("x/", "w/")])
  session.save(50s, [renamed("w/", "x/")])
  expect session.finish().count("fault") == 1
}

test "folders may trade names, and one may be removed from another that's renamed" {
  var session = tracts()
  session.save(0s, [listed("t1/a/"), strip("t2/d.area", 30, 39)])
  session.save(40s, [
    strip("t1.area", 20, 40),
    strip("t2.area", 0, 20),
    renamed("t1/", "t2/"),
    renamed("t2/", "t1/"),
    Reading { ..removed("t2/a/"), renamed_from: "t1/a/" },
  ])
  expect session.summary().lines()[4..] == [
    "40: fault 1 is repaired",
    "  by save 7: t2/a/ removed",
    "70: fault 2 has changed: borders don't meet in t1.area, t1/d.area",
    "  opened by save 2: t2/d.area changed",
    "  changed by save 6: t1/ created",
  ]
}

type Triangle = [Dot; 3]

fn twice_area(t: Triangle) -> Int {
  (t[1].x - t[0].x) * (t[2].y - t[0].y) - (t[1].y - t[0].y) * (t[2].x - t[0].x)
}

// Counts the steps from one whole-number point to the next, counterclockwise around the triangle.
fn add_steps(edit steps: Map<(Int, Int, Int, Int), Int>, corners: Triangle, weight: Int) {
  turn = twice_area(corners).sign() * weight
  for at, from in corners {
    to = corners[(at + 1) % 3]
    count = (to.x - from.x).gcd(to.y - from.y)
    for step in 0..count {
      (dx, dy) = ((to.x - from.x) / count, (to.y - from.y) / count)
      (x, y) = (from.x + step * dx, from.y + step * dy)
      steps.get_or_insert((x, y, dx, dy), 0) += turn
      steps.get_or_insert((x + dx, y + dy, -dx, -dy), 0) -= turn
    }
  }
}

// Parts cover a whole exactly once just when their edges add up to its edges.
fn fill(parts: [Triangle], whole: Triangle) -> Bool {
  var steps = Map<(Int, Int, Int, Int), Int>()
  add_steps(edit steps, whole, -1)
  for part in parts { add_steps(edit steps, part, 1) }
  steps.all((_, count) => count == 0)
}

fn triangle(path: Str, corners: Triangle, scale: Int) -> Reading {
  if twice_area(corners) == 0 { return removed(path) }
  drawn(path, polygon(corners.flat_map(dot => copy [(dot.x - 2) * scale, (dot.y - 2) * scale][..])))
}

// Each step has new corners for the whole and a hub for its three parts, and saves any of the four.
test "no fault is open just when the parts fill their area, before and after a restart" (
  steps: [(Triangle, Dot, u8); 6],
  is_huge: Bool,
) {
  scale = if is_huge { max_written / 2 } else { 1 }
  paths: List<Text> = ["t/a.area", "t/b.area", "t/c.area", "t.area"]
  var whole: Triangle = [Dot { x: 0, y: 0 }, Dot { x: 4, y: 0 }, Dot { x: 0, y: 4 }]
  var files = [whole; 4]
  var session = Session(List.filled_by(4, at => triangle(paths[at], files[at], scale)))
  for second, (corners, hub, choice) in steps {
    if twice_area(corners) != 0 and choice % 3 == 0 { whole = corners }
    var saved = List<Reading>()
    for at in 0..4 {
      if choice >= 128 and ((choice >> at) & 1) == 0 { continue }
      files[at] = if at == 3 { whole } else { [whole[at], whole[(at + 1) % 3], hub] }
      saved.push(triangle(paths[at], files[at], scale))
    }

    session.save(20s * second, saved)
    restarted = Session(List.filled_by(4, at => triangle(paths[at], files[at], scale)))
    is_filled = fill(files[..3], files[3])
    expect session.faults("t/").is_empty() == is_filled
    expect (restarted.census.fault_count() == 0) == is_filled
  }

  _ = session.finish()
}
