// What's printed about a map with no parts, and when.
import server/scenarios { remove_file, wait, write_file }
import ./machine {
  Area, box, east, expect_after, expect_no_more, first_warning, headings, notices, save_strip,
  squares, untimed, west, west_and_east, with_watcher,
}

test "a lasting fault is reported with its coordinates and its save, and so is its repair"
    with scenarios {
  with_watcher(squares, "", watcher => {
    write_file("map/a.area", west(8))
    wait(30s)
    expect watcher.stdout() == ""
    wait(300ms)
    expect watcher.stdout().starts_with("""
      fault 1: borders don't meet in a.area, b.area
        a.area from (8, 0) to (8, 10) borders a gap
        b.area from (10, 0) to (10, 10) has lost its partner in a.area
        opened by save 1: a.area changed at 2027-03-01T09:00:01
      """)

    write_file("map/b.area", east(8))
    wait(1s)
    expect watcher.stdout().contains("fault 1 is repaired\n  by save 2: b.area changed at ")
  })
}

test "a gap that shrinks is warned about on time, and again after it changes" with scenarios {
  with_watcher(squares, "", watcher => {
    remove_file("map/a.area")
    wait(20s)
    write_file("map/a.area", west(10) + "hole\n4 4\n6 4\n4 6\n")
    wait(10.5s)
    expect untimed(watcher) == """
      fault 1: borders don't meet in a.area
        a.area from (4, 4) to (4, 6) borders a gap
        a.area from (4, 6) to (6, 4) borders a gap
        a.area from (4, 4) to (6, 4) borders a gap
        opened by save 1: a.area removed
        changed by save 2: a.area created
      """

    write_file("map/a.area", west(10) + "hole\n4 4\n5 4\n4 6\n")
    wait(30s)
    expect not watcher.stdout().contains("has changed")
    wait(300ms)
    expect untimed(watcher).ends_with("""
      fault 1 has changed: borders don't meet in a.area
        a.area from (4, 4) to (4, 6) borders a gap
        a.area from (4, 6) to (5, 4) borders a gap
        a.area from (4, 4) to (5, 4) borders a gap
        opened by save 1: a.area removed
        changed by save 3: a.area changed
      """)
  })
}

test "a fault that's changed and changed back isn't warned about again" with scenarios {
  with_watcher(west_and_east, "--wait 2s --todo todo.txt", watcher => {
    save_strip("w", 0, 8)
    expect_after(watcher, 2.2s, """
      fault 1: borders don't meet in e.area, w.area
        e.area from (10, 0) to (10, 10) has lost its partner in w.area
        w.area from (8, 0) to (8, 10) borders a gap
        opened by save 1: w.area changed
      """)
    wait(700ms)
    save_strip("w", 0, 7)
    wait(1s)
    save_strip("w", 0, 8)
    wait(3s)
    expect notices(watcher).size == 1
    save_strip("e", 8, 20)
    expect_after(watcher, 200ms, "fault 1 is repaired\n  by save 4: e.area changed")
    expect_no_more(watcher)
  })
}

test "a tooth that's moved along a shared border is a new fault, with a new wait" with scenarios {
  areas: List<Area> = [("w", box(0, 0, 10, 100)), ("e", box(10, 0, 20, 100))]
  with_watcher(areas, "--wait 2s --todo todo.txt", watcher => {
    write_file("map/w.area", "0 0\n10 0\n10 10\n12 10\n12 12\n10 12\n10 100\n0 100\n")
    wait(1.5s)
    write_file("map/w.area", "0 0\n10 0\n10 20\n12 20\n12 22\n10 22\n10 100\n0 100\n")
    expect_after(watcher, 2.2s, """
      fault 2: borders don't meet in e.area, w.area
        e.area from (10, 20) to (10, 22) overlaps w.area
        w.area from (10, 20) to (12, 20) overlaps e.area
        w.area from (12, 20) to (12, 22) overlaps e.area
        w.area from (10, 22) to (12, 22) overlaps e.area
        opened by save 2: w.area changed
      """)
    expect_no_more(watcher)
  })
}

test "a map may be drawn in an empty folder, and an overlap repaired by a removal" with scenarios {
  with_watcher([], "--wait 2s --todo todo.txt", watcher => {
    save_strip("w", 0, 10)
    wait(500ms)
    save_strip("e", 9, 20)
    expect_after(watcher, 2.2s, """
      fault 1: borders don't meet in e.area, w.area
        e.area from (9, 0) to (10, 0) overlaps w.area
        e.area from (9, 0) to (9, 10) overlaps w.area
        e.area from (9, 10) to (10, 10) overlaps w.area
        w.area from (9, 0) to (10, 0) overlaps e.area
        w.area from (10, 0) to (10, 10) overlaps e.area
        w.area from (9, 10) to (10, 10) overlaps e.area
        opened by save 2: e.area created
      """)
    wait(200ms)
    remove_file("map/e.area")
    expect_after(watcher, 200ms, "fault 1 is repaired\n  by save 3: e.area removed")
    expect_no_more(watcher)
  })
}

test "a repair at the last moment raises no warning" with scenarios {
  with_watcher(squares, "", watcher => {
    write_file("map/a.area", west(12))
    wait(each(0s, 1s, 29s, 30.1s))
    write_file("map/b.area", east(12))
    wait(5m)
    expect watcher.stdout() == ""
  })
}

test "a removed area and an unusable file are faults" with scenarios {
  with_watcher(squares, "", watcher => {
    remove_file("map/a.area")
    wait(1s)
    write_file("map/b.area", "ten 0")
    wait(1m)
    expect headings(watcher)
      == "{first_warning}; fault 2: b.area can't be used: line 1 isn't two whole numbers"
    expect watcher.stdout().contains("opened by save 1: a.area removed at ")
  })
}

test "extra points and other files change nothing" with scenarios {
  with_watcher(squares, "", watcher => {
    write_file("map/a.area", "10 10\n10 7\n10 3\n10 0\n0 0\n0 10\n")
    for name in ["notes.txt", ".#a.area", "a.area~", "old/a.area"] {
      write_file("map/{name}", west(15))
    }

    wait(5m)
    expect watcher.stdout() == ""
  })
}

test "extra points along a fault change neither its wait nor its warning" with scenarios {
  with_watcher(squares, "", watcher => {
    write_file("map/a.area", west(8))
    wait(20s)
    write_file("map/a.area", "0 0\n8 0\n8 4\n8 10\n0 10\n")
    wait(10.3s)
    warning = watcher.stdout()
    expect warning.contains("a.area from (8, 0) to (8, 10) ") and not warning.contains("save 2")

    write_file("map/b.area", "10 7\n" + east(10))
    wait(5m)
    expect watcher.stdout() == warning
  })
}

test "a split, a merger and a renaming are each named, with no warning" with scenarios {
  with_watcher(squares, "", watcher => {
    write_file("map/b.area", "10 0\n15 0\n15 10\n10 10\n")
    write_file("map/c.area", east(15))
    wait(5s)
    remove_file("map/b.area")
    wait(5s)
    write_file("map/a.area", west(15))
    wait(5s)
    write_file("map/d.area", east(15))
    remove_file("map/c.area")
    wait(5m)
    expect headings(watcher)
      == "split: b.area into b.area, c.area; merged: a.area, b.area into a.area; "
        + "renamed: c.area into d.area"
  })
}

test "two neighbors that are split at once share one note" with scenarios {
  with_watcher(west_and_east, "--wait 2s --todo todo.txt", watcher => {
    write_file("map/w.area", box(0, 0, 10, 4))
    write_file("map/w2.area", box(0, 4, 10, 10))
    write_file("map/e.area", box(10, 0, 20, 6))
    write_file("map/e2.area", box(10, 6, 20, 10))
    expect_after(watcher, 200ms, """
      regrouped: e.area, w.area into e.area, e2.area, w.area, w2.area
        by save 1: w.area changed
        by save 2: w2.area created
        by save 3: e.area changed
        by save 4: e2.area created
      """)
    expect_no_more(watcher)
  })
}
