// Gaps that open onto the outside, and undoing a save at the map's edge.
import io
import server/scenarios { HostProcess, read_file, remove_file, wait, write_file }
import ./machine {
  Area, box, east, expect_after, expect_no_more, headings, inside, move, notices, save_strip, strip,
  untimed, west, west_and_east, with_watcher,
}

test "a border that comes apart is a gap, though one area is lengthened past both its ends"
    with scenarios {
  with_watcher(west_and_east, "--wait 2s --todo todo.txt", watcher => {
    write_file("map/w.area", box(0, -1, 9, 11))
    wait(1s)
    write_file("map/e.area", east(11))
    wait(1s)
    expect watcher.stdout() == ""
    wait(400ms)
    expect untimed(watcher) == """
      fault 1: borders don't meet in e.area, w.area
        e.area from (11, 0) to (11, 10) borders a gap
        w.area from (9, -1) to (9, 11) borders a gap
        opened by save 1: w.area changed
        changed by save 2: e.area changed
      """

    wait(1.6s)
    write_file("map/w.area", box(0, -1, 11, 11))
    wait(1m)
    expect untimed(watcher).ends_with("fault 1 is repaired\n  by save 3: w.area changed")
    expect notices(watcher).size == 2 and read_file("todo.txt") == ""
  })
}

test "a gap isn't repaired by a save that widens it, and lengthens one area past both its ends"
    with scenarios {
  with_watcher(west_and_east, "--wait 2s --todo todo.txt", watcher => {
    write_file("map/e.area", east(11))
    wait(3s)
    write_file("map/w.area", box(0, -1, 9, 11))
    wait(2s)
    [first] = notices(watcher) else panic("there's one warning")
    expect read_file("todo.txt") == first and first.starts_with("fault 1: ")
    wait(400ms)
    [_, changed] = notices(watcher) else panic("there are two warnings")
    expect read_file("todo.txt") == changed and changed.starts_with("fault 1 has changed: ")
  })
}

test "a slip of one unit is a gap, though both ends of the border move out to sea" with scenarios {
  x = each(110, 111)
  areas: List<Area> = [("w", box(0, 0, 100, 100)), ("e", box(100, 0, 200, 100))]
  with_watcher(areas, "--wait 2s --todo todo.txt", watcher => {
    write_file("map/w.area", "0 0\n90 -5\n110 105\n0 100\n")
    wait(1s)
    write_file("map/e.area", "90 -5\n200 0\n200 100\n{x} 105\n")
    wait(1.4s)
    expect headings(watcher)
      == if x == 110 { "" } else { "fault 1: borders don't meet in e.area, w.area" }
    expect_no_more(watcher)
  })
}

test "lifting an overlap clear of a long, untouched outer edge is a repair" with scenarios {
  areas: List<Area> = [("l", strip(0, 1000)), ("a", box(100, 8, 110, 30))]
  with_watcher(areas, "--wait 2s --todo todo.txt", watcher => {
    expect_after(watcher, 1s, """
      fault 1: borders don't meet in a.area, l.area
        a.area from (100, 8) to (110, 8) overlaps l.area
        a.area from (100, 8) to (100, 30) crosses l.area at (100, 10)
        a.area from (110, 8) to (110, 30) crosses l.area at (110, 10)
        l.area from (0, 10) to (1000, 10) crosses a.area at (100, 10) and at (110, 10)
        already there at the start
      """)
    wait(900ms)
    write_file("map/a.area", box(100, 20, 110, 30))
    expect_after(watcher, 200ms, "fault 1 is repaired\n  by save 1: a.area changed")
    expect_no_more(watcher)
    expect read_file("todo.txt") == ""
  })
}

// n.area is new. It meets a.area exactly, and overlaps b.area.
fn with_new_area(scene: fn(HostProcess)) {
  areas: List<Area> = [("a", west(10)), ("b", box(1000, 0, 1010, 10))]
  with_watcher(areas, "--wait 2s --todo todo.txt", watcher => {
    save_strip("n", 10, 1001)
    scene(watcher)
  })
}

test "a new area's typo is warned about, though the area is at fault elsewhere" with scenarios {
  with_new_area(watcher => {
    wait(3s)
    write_file("map/n.area", "10 0\n1001 0\n1001 10\n11 10\n")
    wait(2s)
    expect headings(watcher) == "fault 1: borders don't meet in b.area, n.area"
    wait(400ms)
    expect untimed(watcher).ends_with("""
      fault 2: borders don't meet in a.area, n.area
        a.area from (10, 0) to (10, 10) has lost its partner in n.area
        n.area from (10, 0) to (11, 10) borders a gap
        opened by save 2: n.area changed
      """)

    wait(600ms)
    save_strip("b", 1001, 1010)
    wait(1s)
    [_, typo, repair] = notices(watcher) else panic("there are three notices")
    expect repair.starts_with("fault 1 is repaired") and read_file("todo.txt") == typo
    expect_no_more(watcher)
  })
}

test "a new area can be taken away again while it's at fault, even under another name"
    with scenarios {
  with_new_area(watcher => {
    wait(500ms)
    name = each("n.area", "m.area")
    if name != "n.area" { move("n.area", name) }
    wait(500ms)
    io.remove(inside(name), durable: false)
    wait(1m)
    expect not watcher.stdout().contains("fault")
  })
}

test "removing a sound new area is a fault, even within the wait" with scenarios {
  with_watcher(west_and_east, "--wait 2s --todo todo.txt", watcher => {
    save_strip("n", 20, 30)
    wait(1s)
    remove_file("map/n.area")
    expect_after(watcher, 2.2s, """
      fault 1: borders don't meet in e.area, n.area
        e.area from (20, 0) to (20, 10) has lost its partner in n.area
        opened by save 2: n.area removed
      """)
    expect_no_more(watcher)
  })
}

test "opening a repaired gap again is a fault, even within the wait" with scenarios {
  with_watcher(west_and_east, "--wait 2s --todo todo.txt", watcher => {
    for (name, text) in [("w", west(8)), ("e", east(8)), ("e", east(10))] {
      wait(500ms)
      write_file("map/{name}.area", text)
    }

    expect_after(watcher, 2.2s, """
      fault 2: borders don't meet in e.area, w.area
        e.area from (10, 0) to (10, 10) borders a gap
        w.area from (8, 0) to (8, 10) has lost its partner in e.area
        opened by save 3: e.area changed
      """)
    expect_no_more(watcher)
  })
}

test "sliding an area along its neighbors and back leaves no fault" with scenarios {
  areas: List<Area> = [("w", west(10)), ("n", box(0, 10, 10, 20)), ("ne", box(10, 10, 20, 20))]
  with_watcher(areas, "--wait 2s --todo todo.txt", watcher => {
    save_strip("w", 2, 12)
    pause = each(1s, 3s)
    wait(pause)
    save_strip("w", 0, 10)
    wait(1m)
    late = "fault 1: borders don't meet in n.area, w.area; fault 1 is repaired"
    expect headings(watcher) == if pause < 2s { "" } else { late }
    expect pause < 2s or untimed(watcher).ends_with("\n  by save 2: w.area changed")
    expect read_file("todo.txt") == ""
  })
}
