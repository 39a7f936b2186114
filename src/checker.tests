import random
import ./session { Session, drawn, flaws_of, reading, removed }
import ./sketch { hole, polygon, rectangle, ring }

// Two squares that share the line x = 10.
fn two_squares() -> Session { Session([drawn("a", west(10)), drawn("b", east(10))]) }

fn west(border: Int) -> Outline { rectangle(0, 0, border, 10) }
fn east(border: Int) -> Outline { rectangle(border, 0, 20, 10) }

// The border between a and b is 100 long, and may bend to these values of x at y = 10, 50 and 90.
fn bent(area: Str, bends: [Int; 3]) -> Reading {
  far_side = if area == "a" { 0 } else { 20 }
  var corners: List<Int> = [far_side, 100, far_side, 0, 10, 0]
  for at, x in bends {
    corners.extend([10, 40 * at + 5, x, 40 * at + 10, 10, 40 * at + 15])
  }

  drawn(area, polygon(corners + [10, 100]))
}

fn long_border() -> Session {
  Session([drawn("a", rectangle(0, 0, 10, 100)), drawn("b", rectangle(10, 0, 20, 100))])
}

// Squares of side 10, named by their column and row. The inner one is "11".
fn grid() -> Session {
  squares = List.filled_by(9, at => "{at % 3}{at / 3}")
  Session(List.filled_by(9, at => {
    (x, y) = (at % 3 * 10, at / 3 * 10)
    drawn(squares[at], rectangle(x, y, x + 10, y + 10))
  }))
}

fn square(low: Int, high: Int) -> List<Int> { [low, low, high, low, high, high, low, high] }

// Takes where the border is in each row. The slant makes most edges diagonal.
fn staircase(far_side: Int, borders: [Int]) -> Outline {
  var corners: List<(Int, Int)> = [(far_side, borders.size), (far_side, 0)]
  for row, x in borders { corners.extend([(x, row), (x, row + 1)]) }
  polygon(corners.flat_map(((x, y)) => copy [3 * x + y, x + 2 * y][..]))
}

// a can grow east along b's outer edge, and c is in its way if it goes too far.
fn ledge() -> Session {
  Session([
    drawn("a", west(10)),
    drawn("b", rectangle(0, 10, 30, 20)),
    drawn("c", rectangle(20, 0, 30, 5)),
  ])
}

fn numbers(saves: [Save]) -> List<Int> { saves.map(save => save.number) }

// Lets every wait run out, and gives each notice in a few words, after its time in seconds.
fn Session.in_brief(edit self) -> Text {
  _ = @finish()
  @log.map(entry => "{entry.time.float_seconds()}: {in_brief(entry.notice)}").join(", ")
}

fn in_brief(notice: Notice) -> Text {
  match notice {
    :warning(id, fault) => "fault {id} by {numbers(fault.opened_by)}"
    :repaired(id, saves) => "repaired {id} by {numbers(saves)}"
    :regrouped(found) => "{found.before.join("+")} is {found.after.join("+")}"
  }
}

// When a fault keeps its wait, and when a new one begins

test "a matching edit raises no warning if it's in time" {
  (border, time) = (each(8, 12), each(29s, 31s))
  var session = two_squares()
  session.save(0s, [drawn("a", west(border))])
  session.save(time, [drawn("b", east(border))])
  expect session.in_brief()
    == if time < 30s { "" } else { "30: fault 1 by [1], 31: repaired 1 by [2]" }
}

test "saves that keep reshaping a fault don't put off its warning" {
  var session = two_squares()
  session.save(0s, [drawn("a", west(8))])
  session.save(10s, [drawn("b", east(each(9, 11, 7, 3)))])
  session.save(20s, [drawn("a", west(each(2, 5, 12)))])
  session.save(29s, [drawn("a", west(each(14, 18))), drawn("b", east(16))])
  expect session.in_brief() == "30: fault 1 by [1]"
}

test "an area that hops about inside another stays one fault" {
  var session = two_squares()
  session.save(0s, [drawn("c", rectangle(1, 1, 2, 2))])
  session.save(20s, [drawn("c", rectangle(5, 5, 6, 6))])
  expect session.in_brief() == "30: fault 1 by [1]"
}

test "two faults on one border have their own waits, even if they touch" {
  var session = two_squares()
  session.save(0s, [drawn("a", polygon([0, 0, 10, 0, 8, 2, 10, 5, 10, 10, 0, 10]))])
  session.save(20s, [drawn("a", polygon([0, 0, 10, 0, 8, 2, 10, 5, 8, 7, 10, 10, 0, 10]))])
  session.save(25s, [drawn("b", polygon([20, 0, 10, 0, 8, 2, 10, 5, 10, 10, 20, 10]))])
  expect session.in_brief() == "50: fault 2 by [2]"
}

test "a save that repairs one fault and opens the next starts a new wait" {
  var session = two_squares()
  session.save(0s, [drawn("a", polygon([0, 0, 10, 0, 8, 2, 10, 5, 10, 10, 0, 10]))])
  session.save(20s, [drawn("b", polygon([20, 0, 10, 0, 8, 2, 10, 5, 12, 7, 10, 10, 20, 10]))])
  expect session.in_brief() == "50: fault 2 by [2]"
}

test "a save that repairs one fault and opens the next starts a new wait, though a hole touches the edge" {
  village = [10, 2, 14, 1, 14, 3]
  around = Outline.new([ring([10, 0, 20, 0, 20, 10, 10, 10]), hole(village)])
  var session =
    Session([drawn("a", west(10)), drawn("b", around), drawn("village", polygon(village))])
  session.save(0s, [drawn("a", polygon([0, 0, 10, 0, 8, 2, 10, 5, 10, 10, 0, 10]))])
  session.save(20s, [drawn("a", polygon([0, 0, 10, 0, 10, 5, 8, 7, 10, 10, 0, 10]))])
  expect session.in_brief() == "50: fault 2 by [2]"
}

test "two saves at once start a new wait, if one repairs a fault and the other opens the next" {
  var session = two_squares()
  session.save(0s, [drawn("a", polygon([0, 0, 10, 0, 8, 2, 10, 5, 10, 10, 0, 10]))])
  session.save(20s, [
    drawn("b", polygon([20, 0, 10, 0, 8, 2, 10, 5, 10, 10, 20, 10])),
    drawn("a", polygon([0, 0, 10, 0, 8, 2, 10, 5, 8, 7, 10, 10, 0, 10])),
  ])
  expect session.in_brief() == "50: fault 2 by [3]"
}

test "two saves that repair a fault together, and open another far along the border, start a new wait" {
  var session = long_border()
  session.save(0s, [bent("a", [8, 10, 10])])
  session.save(29s, [bent("a", [9, 10, 8]), bent("b", [9, 10, 10])])
  expect session.in_brief() == "59: fault 2 by [2]"
}

test "a fault that's repaired and made again starts a new wait" {
  var session = two_squares()
  for step, border in [8, 10, 8] { session.save(10s * step, [drawn("a", west(border))]) }
  expect session.in_brief() == "50: fault 2 by [3]"
}

test "places far apart on one border each have their own wait" (seed: u32) {
  var rng = random.new(seed), session = long_border(), bends = [[10; 3], [10; 3]]
  var due: [MonotonicTime?; 3] = [none; 3]
  for second in 0..12 {
    time = 1s * second
    sides: List<Int> = if rng.below(2) == 0 { [0, 1] } else { [rng.below(2)] }
    for side in sides {
      for place in 0..3 {
        if rng.below(2) == 0 { bends[side][place] = 8 + rng.below(4) }
      }
    }

    session.save(time, sides.map(side => bent(["a", "b"][side], bends[side])))
    for place in 0..3 {
      is_faulty = bends[0][place] != bends[1][place]
      due[place] = if is_faulty { due[place] else session.start + time + 30s } else { none }
    }

    var found: [MonotonicTime?; 3] = [none; 3]
    for _, fault in session.faults() {
      for flaw in flaws_of(fault) { found[flaw.span.segment.from.y / 40] = fault.due }
    }

    expect found == due and session.faults().size == due.count(deadline => deadline is not none)
  }
}

test "a fault keeps its wait when a file is renamed" {
  var session = two_squares()
  session.save(0s, [drawn("a", west(8))])
  session.save(20s, [removed("b"), drawn("c", east(10))])
  expect session.in_brief() == "20: b is c, 30: fault 1 by [1]"
}

test "a gap that both files turn into an overlap at once keeps its wait" {
  var session = Session([drawn("a", staircase(0, [3; 5])), drawn("b", staircase(6, [3; 5]))])
  session.save(0s, [drawn("b", staircase(6, [3, 5, 3, 3, 3]))])
  session.save(24s, [
    drawn("a", staircase(0, [3, 5, 1, 3, 2])),
    drawn("b", staircase(6, [3, 2, 3, 3, 2])),
  ])
  expect session.in_brief() == "30: fault 1 by [1]"
}

test "a fault that moves up against a younger one keeps its own wait" {
  whole = [3; 5]
  var session = Session([drawn("a", staircase(0, whole)), drawn("b", staircase(6, whole))])
  session.save(0s, [drawn("b", staircase(6, [3, 2, 4, 3, 3]))])
  session.save(15s, [drawn("a", staircase(0, [4, 1, 4, 3, 3]))])
  session.save(20s, [
    drawn("a", staircase(0, [3, 2, 4, 3, 3])),
    drawn("b", staircase(6, [3, 4, 4, 3, 3])),
  ])
  expect session.in_brief().starts_with("30: fault 1 by [1]")
}

// Faults that keep their ground, though their edges change

test "a gap keeps its wait when its rim is mended and its middle is left" {
  (area, low) = each(("11", 10), ("00", 0), ("22", 20))
  var session = grid()
  session.save(0s, [removed(area)])
  session.save(20s, [
    drawn(area, Outline.new([ring(square(low, low + 10)), hole(square(low + 4, low + 6))])),
  ])
  expect session.in_brief() == "30: fault 1 by [1]"
}

test "an overlap keeps its wait when it's drawn back to an island" {
  var session = grid()
  session.save(0s, [drawn("01", rectangle(0, 10, each(18, 20), 20))])
  session.save(20s, [
    drawn("01", Outline.new([ring([0, 10, 10, 10, 10, 20, 0, 20]), ring(square(14, 16))])),
  ])
  expect session.in_brief() == "30: fault 1 by [1]"
}

test "a gap's middle keeps its wait if it's fenced off before the rim is mended" {
  var session = grid()
  session.save(0s, [removed("11")])
  session.save(10s, [drawn("fence", Outline.new([ring(square(12, 18)), hole(square(14, 16))]))])
  session.save(20s, [drawn("11", Outline.new([ring(square(10, 20)), hole(square(12, 18))]))])
  expect session.in_brief() == "30: fault 1 by [1]"
}

test "a gap isn't repaired by a younger one that swallows it" {
  var session = grid()
  session.save(0s, [drawn("11", Outline.new([ring(square(10, 20)), hole(square(14, 16))]))])
  session.save(10s, [drawn("11", Outline.new([ring(square(12, 18)), hole(square(14, 16))]))])
  session.save(20s, [removed("11")])
  session.save(25s, [drawn("far", rectangle(50, 0, 60, 10))])
  session.save(50s, [drawn("11", rectangle(10, 10, 20, 20))])
  expect session.in_brief()
    == "30: fault 1 by [1], 40: fault 2 by [2], 50: repaired 1 by [5], 50: repaired 2 by [5]"
}

test "what's left of two gaps that were joined keeps the older wait" {
  var session = grid()
  session.save(0s, [drawn("11", rectangle(13, 10, 20, 20))])
  session.save(10s, [drawn("11", rectangle(13, 10, 17, 20))])
  session.save(15s, [removed("11")])
  session.save(20s, [drawn("11", Outline.new([ring(square(10, 20)), hole(square(11, 12))]))])
  expect session.in_brief() == "30: fault 1 by [1]"
}

test "a hole in ground that was sound is a new fault, even inside a repaired one" {
  var session = grid()
  session.save(0s, [drawn("11", rectangle(12, 12, 18, 18))])
  session.save(20s, [drawn("11", Outline.new([ring(square(10, 20)), hole(square(14, 16))]))])
  expect session.in_brief() == "50: fault 2 by [2]"
}

test "a gap all round a village is one fault, which gives both of its banks" {
  tract = Outline.new([ring(square(0, 30)), hole(square(10, 20))])
  var session = Session([drawn("tract", tract), drawn("village", polygon(square(10, 20)))])
  if each(true, false) {
    session.save(0s, [drawn("village", polygon(square(11, 19)))])
  } else {
    session.save(0s, [drawn("tract", Outline.new([ring(square(0, 30)), hole(square(9, 21))]))])
  }

  expect session.in_brief() == "30: fault 1 by [1]"
  expect session.faults()[1].trouble is :border(flaws) and flaws.size == 8
}

test "a gap is repaired on its own, though its edges run on into an overlap" {
  var session = two_squares()
  session.save(0s, [drawn("a", polygon([0, 0, 10, 0, 10, 5, 8, 5, 10, 7, 10, 10, 0, 10]))])
  session.save(10s, [drawn("a", polygon([0, 0, 10, 0, 10, 3, 12, 5, 8, 5, 10, 7, 10, 10, 0, 10]))])
  session.save(20s, [drawn("a", polygon([0, 0, 10, 0, 10, 3, 12, 5, 10, 5, 10, 10, 0, 10]))])
  expect session.in_brief() == "40: fault 2 by [2]"
}

// The saves that a fault names

test "of saves made together, those that opened a fault are named" {
  var session = two_squares()
  session.save(0s, [
    drawn("a", west(8)),
    drawn("far", rectangle(50, 0, 60, 10)),
    drawn("b", east(9)),
  ])
  expect session.in_brief() == "30: fault 1 by [1, 3]"
}

test "a save is named if it took overlapped ground, though it redrew only another's old edges" {
  var session = two_squares()
  session.save(0s, [drawn("b", rectangle(14, 4, 16, 6)), drawn("c", east(10))])
  expect session.in_brief() == "30: fault 1 by [1, 2]"
}

// Faults at the start, and unusable files

test "a fault at the start is reported, and again only if it changes" {
  var session = Session([drawn("a", west(12)), drawn("b", east(10))])
  session.save(40s, [drawn("a", rectangle(-5, 0, 12, 10))])
  session.save(100s, [drawn("a", west(11))])
  session.save(200s, [drawn("b", east(11))])
  expect session.in_brief() == "30: fault 1 by [], 130: fault 1 by [], 200: repaired 1 by [3]"
}

test "an overlap at the start isn't repaired by backing off too far" {
  var session = Session([drawn("a", west(12)), drawn("b", east(10))])
  session.save(10s, [drawn("a", west(8))])
  session.save(40s, [drawn("b", east(8))])
  expect session.in_brief() == "30: fault 1 by [], 40: repaired 1 by [2]"
}

test "a gap at the start isn't repaired by opening it to the outside" {
  lid = rectangle(0, 10, 20, 12)
  var session = Session([
    drawn("a", west(9)),
    drawn("b", polygon([9, 0, 20, 0, 20, 10, 10, 10])),
    drawn("lid", lid),
  ])
  session.save(20s, [removed("lid")])
  session.save(each(21s, 40s), [drawn("lid", lid)])
  expect session.in_brief().starts_with("30: fault 1 by []")
}

test "an unusable file is a fault of its own, and its last outline stands in for it" {
  var session = two_squares()
  session.save(0s, [reading("a", :unusable(:not_a_corner(1)))])
  session.save(20s, [reading("a", :unusable(:not_a_corner(2)))])
  session.save(40s, [drawn("a", west(10))])
  expect session.in_brief() == "30: fault 1 by [1], 40: repaired 1 by [3]"
}

// Splits, mergers and renamings

test "the saves of a split are paired up, in any order" {
  halves = [drawn("b", rectangle(10, 0, 20, 4)), drawn("c", rectangle(10, 4, 20, 10))]
  first = each(0, 1)
  var session = two_squares()
  session.save(0s, [halves[first]])
  session.save(29s, [halves[1 - first]])
  expect session.in_brief() == "29: b is b+c"
}

test "a split may begin with a copy of the file" {
  var session = two_squares()
  session.save(0s, [drawn("c", east(10))])
  session.save(5s, [drawn("b", rectangle(10, 0, 15, 10))])
  session.save(9s, [drawn("c", east(15))])
  expect session.in_brief() == "9: b is b+c"
}

test "the saves of a merger are paired up, in any order" {
  saves = [drawn("a", west(20)), removed("b")]
  first = each(0, 1)
  var session = two_squares()
  session.save(0s, [saves[first]])
  session.save(29s, [saves[1 - first]])
  expect session.in_brief() == "29: a+b is a"
}

test "a split that's finished late is warned about first" {
  var session = two_squares()
  session.save(0s, [drawn("b", rectangle(10, 0, 20, 4))])
  session.save(100s, [drawn("c", rectangle(10, 4, 20, 10))])
  expect session.in_brief() == "30: fault 1 by [1], 100: b is b+c, 100: repaired 1 by [2]"
}

test "a split is paired up though the area was drawn just before" {
  var session = two_squares()
  session.save(0s, [drawn("c", rectangle(20, 0, 40, 10))])
  session.save(5s, [drawn("c", rectangle(20, 0, 30, 10))])
  session.save(10s, [drawn("d", rectangle(30, 0, 40, 10))])
  expect session.in_brief() == "10: c is c+d"
}

test "removing an area that was just drawn and renamed is no renaming" {
  var session = two_squares()
  islet = rectangle(50, 0, 60, 10)
  session.save(0s, [drawn("c", islet)])
  session.save(5s, [removed("c"), drawn("d", islet)])
  session.save(10s, [removed("d")])
  expect session.in_brief() == "5: c is d"
}

test "a split whose halves don't meet is a fault" {
  var session = two_squares()
  session.save(0s, [drawn("b", rectangle(10, 0, 20, 4))])
  session.save(20s, [drawn("c", rectangle(10, each(3, 5), 20, 10))])
  expect session.in_brief() == "30: fault 1 by [1]"
}

// The outer edge

test "a removal is a fault though its neighbor is renamed at the same time" {
  var session = two_squares()
  session.save(0s, [removed("a"), removed("b"), drawn("c", east(10))])
  expect session.in_brief() == "30: fault 1 by [1, 3]"
}

test "a removal is a fault though a copy of its neighbor has just been removed" {
  var session = Session([drawn("a", west(10)), drawn("b", east(10)), drawn("copy", east(10))])
  session.save(0s, [removed("copy")])
  session.save(10s, [removed("a")])
  expect session.in_brief() == "40: fault 2 by [2]"
}

test "an edge that never had a partner can't lose one" {
  var session = Session([drawn("a", west(10))])
  session.save(0s, [drawn("a", east(10))])
  expect session.in_brief() == ""
}

test "a short, slanted notch between two areas is a gap" {
  whole = [3; 5]
  var session = Session([drawn("a", staircase(0, whole)), drawn("b", staircase(6, whole))])
  session.save(0s, [drawn("a", staircase(0, [3, 3, 3, 3, 1]))])
  session.save(9s, [drawn("b", staircase(6, [3, 3, 3, 3, 4]))])
  expect session.in_brief() == "30: fault 1 by [1]"
}

test "a coast that's trimmed in both files is no gap, though each has an inlet" {
  var session = two_squares()
  session.save(0s, [drawn("a", polygon([0, 0, 10, 0, 10, 8, 4, 8, 3, 2, 2, 8, 0, 8]))])
  session.save(9s, [drawn("b", polygon([10, 0, 20, 0, 20, 8, 18, 8, 17, 2, 16, 8, 10, 8]))])
  expect session.in_brief() == ""
}

test "a gap isn't repaired by moving one area off all of its ground" {
  saves = [drawn("a", west(9)), drawn("b", rectangle(25, 0, 35, 10))]
  first = each(0, 1)
  var session = two_squares()
  session.save(0s, [saves[first]])
  session.save(each(10s, 40s), [saves[1 - first]])
  session.save(50s, [drawn("b", east(9))])
  expect session.in_brief() == "30: fault 1 by [1], 50: repaired 1 by [3]"
}

test "a gap isn't repaired by renaming an area that was moved off all of its ground" {
  var session = two_squares()
  far = rectangle(25, 0, 35, 10)
  session.save(0s, [drawn("a", west(9)), drawn("b", far)])
  session.save(10s, [removed("b"), drawn("c", far)])
  expect session.in_brief() == "10: b is c, 30: fault 1 by [1]"
}

test "a short border may be trimmed away, if its areas are still joined by another" {
  var session = Session([
    drawn("a", polygon([0, 0, 10, 8, 10, 10, 0, 10])),
    drawn("b", polygon([20, 0, 20, 10, 10, 10, 10, 8])),
    drawn("c", polygon([0, 0, 20, 0, 10, 8])),
  ])
  session.save(0s, [drawn("a", polygon([0, 0, 5, 4, 0, 6]))])
  session.save(10s, [drawn("b", polygon([20, 0, 20, 6, 15, 4]))])
  session.save(20s, [drawn("c", polygon([0, 0, 20, 0, 15, 4, 5, 4]))])
  expect session.in_brief() == ""
}

// Undoing

test "a save with no fault can be undone only within the wait" {
  time = each(29s, 30s)
  var session = ledge()
  session.save(0s, [drawn("a", west(14))])
  session.save(time, [drawn("a", west(10))])
  expect session.in_brief() == if time < 30s { "" } else { "60: fault 1 by [2]" }
}

test "giving back only some of the ground is no undoing, until the rest follows" {
  var session = ledge()
  session.save(0s, [drawn("a", west(14))])
  session.save(10s, [drawn("a", west(12))])
  is_finished = each(true, false)
  if is_finished { session.save(20s, [drawn("a", west(10))]) }
  expect session.in_brief() == if is_finished { "" } else { "40: fault 1 by [2]" }
}

test "a mistake can be undone though another change in the same save is kept" {
  var session = ledge()
  session.save(0s, [drawn("a", rectangle(-5, 0, 22, 10))])
  session.save(40s, [drawn("a", rectangle(-5, 0, 10, 10))])
  expect session.in_brief() == "30: fault 1 by [1], 40: repaired 1 by [2]"
}

test "an area's older fault doesn't let it undo a later save at any time" {
  var session = ledge()
  spike = [0, 10, 0, 0, 10, 0, 10, 10, 4, 10, 3, 12, 2, 10]
  session.save(0s, [drawn("a", polygon(spike))])
  session.save(10s, [drawn("a", polygon([0, 10, 0, 0, 14, 0, 14, 10, 4, 10, 3, 12, 2, 10]))])
  session.save(50s, [drawn("a", polygon(spike))])
  expect session.in_brief() == "30: fault 1 by [1], 80: fault 2 by [3]"
}

test "a new area's overlap can be repaired by drawing it well back" {
  var session = Session([drawn("a", west(10)), drawn("b", rectangle(1000, 0, 1010, 10))])
  session.save(0s, [drawn("c", rectangle(10, 0, 1001, 10))])
  session.save(10s, [drawn("c", rectangle(10, 0, 101, 10))])
  expect session.in_brief() == ""
}
