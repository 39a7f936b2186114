// With --parts, the areas in a folder have to fill the area of its name.
import server/scenarios { read_file, remove_file, start_command, wait, write_file }
import ./machine {
  Area, expect_after, expect_no_more, headings, move, save_strip, start_watcher, strip, tracts,
  typing_error, with_map, with_watcher,
}

test "without --parts, folders are ignored" with scenarios {
  with_map(tracts, () => {
    watcher = start_watcher("--wait 2s", area_count: 2)
    save_strip("t1", 0, 18)
    wait(500ms)
    save_strip("t2", 18, 40)
    save_strip("t3/e", 0, 5)
    wait(1m)
    expect watcher.stdout() == ""
  })
}

test "a border that's moved at every level in time raises no warning" with scenarios {
  with_watcher(tracts, "--parts --wait 2s", watcher => {
    for (name, west, east) in [("t1", 0, 18), ("t2", 18, 40), ("t1/b", 10, 18), ("t2/c", 18, 30)] {
      save_strip(name, west, east)
      wait(500ms)
    }

    wait(1m)
    expect watcher.stdout() == ""
  })
}

test "blocks that are forgotten are warned about in each tract" with scenarios {
  with_watcher(tracts, "--parts --wait 2s", watcher => {
    save_strip("t1", 0, 18)
    wait(500ms)
    save_strip("t2", 18, 40)
    expect_after(watcher, 1.7s, """
      fault 2: borders don't meet in t1.area, t1/b.area
        t1.area from (18, 0) to (18, 10) has no part along it
        t1/b.area from (18, 0) to (20, 0) lies outside t1.area
        t1/b.area from (20, 0) to (20, 10) lies outside t1.area
        t1/b.area from (18, 10) to (20, 10) lies outside t1.area
        opened by save 1: t1.area changed
      """)
    expect_after(watcher, 400ms, """
      fault 3: borders don't meet in t2.area, t2/c.area
        t2.area from (18, 0) to (18, 10) has no part along it
        t2.area from (18, 10) to (20, 10) has no part along it
        t2.area from (18, 0) to (20, 0) has no part along it
        t2/c.area from (20, 0) to (20, 10) has lost its partner in t2.area
        opened by save 2: t2.area changed
      """)
    expect_no_more(watcher)
  })
}

test "a block that's slid along its tract leaves a gap, and lies outside, until it's put back"
    with scenarios {
  areas: List<Area> = [("t1", strip(0, 20)), ("t1/a", strip(0, 10)), ("t1/b", strip(10, 20))]
  with_watcher(areas, "--parts --wait 2s --todo todo.txt", watcher => {
    save_strip("t1/b", 12, 22)
    expect_after(watcher, 2.2s, """
      fault 1: borders don't meet in t1.area, t1/a.area, t1/b.area
        t1.area from (10, 10) to (12, 10) has no part along it
        t1.area from (10, 0) to (12, 0) has no part along it
        t1/a.area from (10, 0) to (10, 10) has lost its partner in t1/b.area
        t1/b.area from (12, 0) to (12, 10) borders a gap
        opened by save 1: t1/b.area changed
      fault 2: borders don't meet in t1.area, t1/b.area
        t1.area from (20, 0) to (20, 10) has no part along it
        t1/b.area from (20, 0) to (22, 0) lies outside t1.area
        t1/b.area from (22, 0) to (22, 10) lies outside t1.area
        t1/b.area from (20, 10) to (22, 10) lies outside t1.area
        opened by save 1: t1/b.area changed
      """)
    wait(700ms)
    save_strip("t1/b", 10, 20)
    expect_after(watcher, 200ms, """
      fault 1 is repaired
        by save 2: t1/b.area changed
      fault 2 is repaired
        by save 2: t1/b.area changed
      """)
    expect_no_more(watcher)
  })
}

test "a gap between parts is found at the start, though it reaches the outline" with scenarios {
  with_map(tracts, () => {
    save_strip("t1/a", 0, 9)
    watcher = start_command("map --parts --wait 2s")
    expect_after(watcher, 2s, """
      fault 1: borders don't meet in t1.area, t1/a.area, t1/b.area
        t1.area from (9, 10) to (10, 10) has no part along it
        t1.area from (9, 0) to (10, 0) has no part along it
        t1/a.area from (9, 0) to (9, 10) borders a gap
        t1/b.area from (10, 0) to (10, 10) borders a gap
        already there at the start
      """)
    expect_no_more(watcher)
  })
}

test "a block at the map's edge may be removed, if its tract follows in time" with scenarios {
  with_watcher(tracts, "--parts --wait 2s", watcher => {
    remove_file("map/t2/d.area")
    wait(1s)
    if each(true, false) {
      save_strip("t2", 20, 30)
      wait(1m)
      expect watcher.stdout() == ""
      return
    }

    expect_after(watcher, 1.2s, """
      fault 1: borders don't meet in t2.area, t2/c.area, t2/d.area
        t2.area from (30, 10) to (40, 10) has no part along it
        t2.area from (30, 0) to (40, 0) has no part along it
        t2.area from (40, 0) to (40, 10) has no part along it
        t2/c.area from (30, 0) to (30, 10) has lost its partner in t2/d.area
        opened by save 1: t2/d.area removed
      """)
    wait(700ms)
    save_strip("t2", 20, 30)
    expect_after(watcher, 200ms, "fault 1 is repaired\n  by save 2: t2.area changed")
    expect_no_more(watcher)
  })
}

test "a block may be moved to the next tract" with scenarios {
  with_watcher(tracts, "--parts --wait 2s", watcher => {
    move("t1/b.area", "t2/b.area")
    wait(500ms)
    save_strip("t1", 0, 10)
    wait(500ms)
    save_strip("t2", 10, 40)
    wait(1m)
    expect watcher.stdout() == ""
  })
}

test "a merger may leave an empty folder behind" with scenarios {
  with_watcher(tracts, "--parts --wait 2s --todo todo.txt", watcher => {
    save_strip("t1", 0, 40)
    wait(300ms)
    remove_file("map/t2.area")
    for block in ["c", "d"] {
      wait(300ms)
      move("t2/{block}.area", "t1/{block}.area")
    }

    expect scenarios.consistently(1m, () => read_file("todo.txt") == "")
    expect headings(watcher) == "merged: t1.area, t2.area into t1.area"
  })
}

test "parts are held to an unusable file's last outline" with scenarios {
  with_watcher(tracts, "--parts --wait 2s", watcher => {
    write_file("map/t1.area", "oops")
    wait(1s)
    save_strip("t1/a", -1, 10)
    expect_after(
      watcher,
      1.2s,
      "fault 1: t1.area {typing_error}\n  opened by save 1: t1.area changed",
    )
    expect_after(watcher, 900ms, """
      fault 2: borders don't meet in t1.area, t1/a.area
        t1.area from (0, 0) to (0, 10) has no part along it
        t1/a.area from (-1, 0) to (0, 0) lies outside t1.area
        t1/a.area from (-1, 0) to (-1, 10) lies outside t1.area
        t1/a.area from (-1, 10) to (0, 10) lies outside t1.area
        opened by save 2: t1/a.area changed
      """)
    expect_no_more(watcher)
  })
}
