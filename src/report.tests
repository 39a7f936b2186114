import ./area_file
import ./checker { Reading }
import ./session { reading, removed }
import ./sketch { Dot, Small }

fn parsed(area: Str, corners: Str) -> Reading {
  reading(area, area_file.parse(corners.replace(";", "\n")))
}

// What's printed when a file beside the square b is saved, and the wait runs out.
fn after_saving(area: Str, corners: Str) -> Text {
  now = Clock.monotonic()
  files = [parsed("a", "0 0;10 0;10 10;0 10"), parsed("b", "10 0;20 0;20 10;10 10")]
  var census = Census.new(files, 1s, now)
  _ = census.apply([parsed(area, corners)], now)
  census.warn(now + 1s).map(notice => text(notice, census)).join("")
}

test "a warning gives the edges, where they cross, and the save" {
  expect after_saving("a", "0 0;10 0;8 2;12 4;9 9;10 10;0 10") == """
    fault 1: borders don't meet in a, b
      a from (8, 2) to (12, 4) crosses b at (10, 3)
      a from (9, 9) to (10, 10) borders a gap
      a from (8, 2) to (10, 0) borders a gap
      a from (9, 9) to (12, 4) crosses b near (10, 7)
      b from (10, 0) to (10, 10) crosses a at (10, 3) and near (10, 7)
      opened by save 1: a changed at 1970-01-01T00:00:00.000Z

    """
}

test "a warning gives the islands of a gap that's made by enclosing the outside" {
  now = Clock.monotonic()
  bay = parsed("u", "0 0;30 0;30 30;20 30;20 10;10 10;10 30;0 30")
  var census = Census.new([parsed("v", "14 14;16 14;16 16;14 16"), bay], 1s, now)
  _ = census.apply([parsed("lid", "0 30;30 30;30 40;0 40")], now)
  expect census.warn(now + 1s).map(notice => text(notice, census)).join("") == """
    fault 1: borders don't meet in lid, u, v
      lid from (10, 30) to (20, 30) borders a gap
      u from (10, 10) to (10, 30) borders a gap
      u from (10, 10) to (20, 10) borders a gap
      u from (20, 10) to (20, 30) borders a gap
      v from (14, 14) to (16, 14) borders a gap
      v from (14, 14) to (14, 16) borders a gap
      v from (16, 14) to (16, 16) borders a gap
      v from (14, 16) to (16, 16) borders a gap
      opened by save 1: lid created at 1970-01-01T00:00:00.000Z

    """
}

test "a heading names only the areas that its lines do" {
  now = Clock.monotonic()
  files = [parsed("a", "0 0;10 0;10 10;0 10"), parsed("b", "10 0;20 0;20 10;10 10")]
  var census = Census.new(files, 1s, now)
  _ = census.apply([removed("a"), parsed("c", "5 4;12 4;12 6")], now)
  [notice] = census.warn(now + 1s) else panic("there's one fault")
  expect text(notice, census).starts_with("fault 1: borders don't meet in b, c\n")
}

test "each problem with a file is explained" {
  (corners, message) = each(
    ("0 0;x", "line 2 isn't two whole numbers"),
    ("0 2000000000000000", "line 1 has a number more than 1,000,000,000,000,000 from 0"),
    ("0 0;1 1", "a ring needs at least three corners"),
    ("0 0;4 4;4 0;0 4", "it crosses itself at (2, 2)"),
    ("0 0;6 0;4 0;0 4", "it runs along itself from (4, 0) to (6, 0)"),
    (
      "0 0;1 0;0 1;hole;5 5;5 6;6 5",
      "it covers ground twice, or has a hole outside itself, at (5, 5)",
    ),
  )
  expect after_saving("a", corners).starts_with("fault 1: a can't be used: {message}\n")
}

test "a file's name can't start a line" { expect after_saving("x\nfault 9", "").lines().size == 2 }

// Shapes that cross anywhere, on a small grid or at the limit of the coordinates.
test "any saves of triangles can be checked and reported" (
  saves: [([Dot; 3], Small); 10],
  is_huge: Bool,
) {
  scale = if is_huge { max_written / 2 } else { 1 }
  var now = Clock.monotonic(), census = Census.new([], 2s, Clock.monotonic())
  for (dots, area) in saves {
    corners = dots.map(dot => "{(dot.x - 2) * scale} {(dot.y - 2) * scale}").join(";")
    now += 1s
    for notice in census.apply([parsed("{area}", corners)], now) + census.warn(now) {
      expect text(notice, census).contains("by save")
    }
  }
}
