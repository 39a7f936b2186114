// These tests run the real main on a simulated machine. test/watch.sh uses the real one.
import file_details
import io
import random
import system
import server/scenarios {
  HostProcess, read_file, remove_file, run_command, start_command, wait, write_file,
}
import ./scenes/machine {
  Area, box, east, expect_after, expect_no_more, headings, inside, make_folder, move, notices,
  save_strip, squares, start_watcher, strip, tracts, typing_error, untimed, west, with_map,
  with_watcher,
}

const first_warning = "fault 1: borders don't meet in a.area, b.area"

test "a lasting fault is reported with its coordinates and its save, and so is its repair"
    with scenarios {
  with_watcher(squares, "", watcher => {
    write_file("map/a.area", west(8))
    wait(30s)
    expect watcher.stdout() == ""
    wait(300ms)
    expect watcher.stdout().starts_with("""
      fault 1: borders don't meet in a.area, b.area
        a.area from (8, 0) to (8, 10) borders a gap
        b.area from (10, 0) to (10, 10) has lost its partner in a.area
        opened by save 1: a.area changed at 2027-03-01T09:00:01
      """)

    write_file("map/b.area", east(8))
    wait(1s)
    expect watcher.stdout().contains("fault 1 is repaired\n  by save 2: b.area changed at ")
  })
}

test "a gap that shrinks is warned about on time, and again after it changes" with scenarios {
  with_watcher(squares, "", watcher => {
    remove_file("map/a.area")
    wait(20s)
    write_file("map/a.area", west(10) + "hole\n4 4\n6 4\n4 6\n")
    wait(10.5s)
    expect untimed(watcher) == """
      fault 1: borders don't meet in a.area
        a.area from (4, 4) to (4, 6) borders a gap
        a.area from (4, 6) to (6, 4) borders a gap
        a.area from (4, 4) to (6, 4) borders a gap
        opened by save 1: a.area removed
        changed by save 2: a.area created
      """

    write_file("map/a.area", west(10) + "hole\n4 4\n5 4\n4 6\n")
    wait(30s)
    expect not watcher.stdout().contains("has changed")
    wait(300ms)
    expect untimed(watcher).ends_with("""
      fault 1 has changed: borders don't meet in a.area
        a.area from (4, 4) to (4, 6) borders a gap
        a.area from (4, 6) to (5, 4) borders a gap
        a.area from (4, 4) to (5, 4) borders a gap
        opened by save 1: a.area removed
        changed by save 3: a.area changed
      """)
  })
}

test "a repair at the last moment raises no warning" with scenarios {
  with_watcher(squares, "", watcher => {
    write_file("map/a.area", west(12))
    wait(each(0s, 1s, 29s, 30.1s))
    write_file("map/b.area", east(12))
    wait(5m)
    expect watcher.stdout() == ""
  })
}

test "a repair in time counts, though it's behind a flood of other files' events" with scenarios {
  with_watcher(squares, "", watcher => {
    write_file("map/a.area", west(8))
    wait(29.5s)
    watcher.signal(:stop)
    for count in 0..3000 { write_file("map/noise{count % 2}", "") }
    write_file("map/b.area", east(8))
    wait(2s)
    watcher.signal(:cont)
    wait(1m)
    expect watcher.stdout() == ""
  })
}

test "saves that never pause don't hold back a warning" with scenarios {
  with_watcher(squares, "", watcher => {
    for count in 0..206 {
      write_file("map/a.area", west(5 + count % 3))
      remove_file("map/other{count}.area")
      wait(150ms)
    }

    expect headings(watcher) == first_warning
  })
}

test "a file that's briefly missing during a save doesn't restart the wait" with scenarios {
  with_watcher(squares, "", watcher => {
    inside = "1 1\n2 1\n1 2\n"
    write_file("map/c.area", inside)
    wait(each(20s, 30.15s))
    remove_file("map/c.area")
    wait(100ms)
    write_file("map/c.area", inside)
    wait(11s)
    expect headings(watcher) == "fault 1: borders don't meet in a.area, c.area"
    expect not watcher.stdout().contains("save 2")
  })
}

// An area that's sound, apart from its islet in a.area.
const mainland = "30 0\n40 0\n40 10\n30 10\n"
const islet = "island\n1 1\n2 1\n1 2\n"

// Rewrites the file in place, and pauses when this many bytes are written.
fn write_slowly(path: Path, text: Str, bytes: Int, pause: Duration) {
  file = io.open_to_write(path, durable: false)
  file.resize(0)
  file.add(text[..bytes])
  wait(pause)
  file.add(text[bytes..])
  file.close()
}

test "a file that's half written doesn't restart the wait" with scenarios {
  with_watcher(squares, "", watcher => {
    write_file("map/c.area", mainland + islet)
    wait(20s)
    write_file("map/c.area", mainland + islet)
    wait(50ms)
    write_slowly("map/c.area", mainland + islet, mainland.size, 1s)
    wait(10s)
    expect headings(watcher) == "fault 1: borders don't meet in a.area, c.area"
  })
}

test "saving the same text changes nothing, however the saves are paced" (seed: u32)
    with scenarios {
  with_watcher(squares, "", watcher => {
    var rng = random.new(seed)
    text = mainland + islet
    write_file("map/c.area", text)
    wait(1s)
    warning_due = Clock.monotonic() + 30s
    while Clock.monotonic() < warning_due {
      pauses = [1ms, 100ms, 300ms, 3s]
      if rng.below(4) == 0 { io.remove("map/c.area", durable: false) }
      write_slowly("map/c.area", text, rng.below(text.size + 1), pauses[rng.below(4)])
      wait(pauses[rng.below(4)])
    }

    expect headings(watcher) == "fault 1: borders don't meet in a.area, c.area"
    wait(1m)
    expect untimed(watcher).ends_with("opened by save 1: c.area created")
    expect watcher.stdout().count("fault") == 1
  })
}

test "a file that's linked into place before it's closed is read" with scenarios {
  with_watcher(squares, "", watcher => {
    file = io.create_new("draft", replacing: none)
    file.add(mainland + islet)
    file_details.make_hard_link("draft", "map/c.area")
    wait(50ms)
    file.close()
    wait(31s)
    expect headings(watcher) == "fault 1: borders don't meet in a.area, c.area"
  })
}

test "extra points and other files change nothing" with scenarios {
  with_watcher(squares, "", watcher => {
    write_file("map/a.area", "10 10\n10 7\n10 3\n10 0\n0 0\n0 10\n")
    for name in ["notes.txt", ".#a.area", "a.area~", "old/a.area"] {
      write_file("map/{name}", west(15))
    }

    wait(5m)
    expect watcher.stdout() == ""
  })
}

test "extra points along a fault change neither its wait nor its warning" with scenarios {
  with_watcher(squares, "", watcher => {
    write_file("map/a.area", west(8))
    wait(20s)
    write_file("map/a.area", "0 0\n8 0\n8 4\n8 10\n0 10\n")
    wait(10.3s)
    warning = watcher.stdout()
    expect warning.contains("a.area from (8, 0) to (8, 10) ") and not warning.contains("save 2")

    write_file("map/b.area", "10 7\n" + east(10))
    wait(5m)
    expect watcher.stdout() == warning
  })
}

test "a removed area and an unusable file are faults" with scenarios {
  with_watcher(squares, "", watcher => {
    remove_file("map/a.area")
    wait(1s)
    write_file("map/b.area", "ten 0")
    wait(1m)
    expect headings(watcher)
      == "{first_warning}; fault 2: b.area can't be used: line 1 isn't two whole numbers"
    expect watcher.stdout().contains("opened by save 1: a.area removed at ")
  })
}

test "an unusable file keeps its fault and its outline under a new name" with scenarios {
  with_watcher(squares, "", watcher => {
    write_file("map/a.area", "oops")
    wait(18s)
    move("a.area", "x.area")
    wait(12s)
    expect headings(watcher) == "renamed: a.area into x.area"
    wait(300ms)
    expect untimed(watcher).ends_with("""
      fault 1: x.area {typing_error}
        opened by save 1: a.area changed
        changed by save 3: x.area created
      """)

    wait(30s)
    write_file("map/x.area", west(10))
    wait(5m)
    expect headings(watcher)
      == "renamed: a.area into x.area; fault 1: x.area {typing_error}; fault 1 is repaired"
  })
}

test "renaming an unusable file after its warning changes its fault" with scenarios {
  with_watcher(squares, "", watcher => {
    write_file("map/a.area", "oops")
    wait(40s)
    move("a.area", "x.area")
    wait(30s)
    expect headings(watcher) == "fault 1: a.area {typing_error}; renamed: a.area into x.area"
    wait(5m)
    expect untimed(watcher).ends_with("""
      fault 1 has changed: x.area {typing_error}
        opened by save 1: a.area changed
        changed by save 3: x.area created
      """)
  })
}

test "a draft that takes an unusable file's place is a save of that file" with scenarios {
  with_watcher(squares, "", watcher => {
    write_file("map/a.area", "oops")
    wait(20s)
    write_file("map/draft.area", "oops again")
    if each(true, false) { remove_file("map/a.area") }
    move("draft.area", "a.area")
    wait(10.3s)
    expect headings(watcher) == "fault 1: a.area {typing_error}"
    wait(5m)
    expect watcher.stdout().count("fault") == 1
  })
}

test "a new file under an unusable file's old name is another fault" with scenarios {
  with_watcher(squares, "", watcher => {
    write_file("map/a.area", "oops")
    wait(20s)
    move("a.area", "x.area")
    write_file("map/a.area", "oops")
    wait(10.3s)
    expect headings(watcher) == "renamed: a.area into x.area; fault 1: x.area {typing_error}"
    wait(5m)
    expect headings(watcher).ends_with("x.area {typing_error}; fault 2: a.area {typing_error}")
  })
}

// Four squares in a row are renamed and saved again at any pace, often to a name that another has
// just given up. The first two are unusable from the start, and the third is spoiled on the way.
fn shuffle_names(seed: u32) {
  var rng = random.new(seed), names = List.filled_by(6, at => "{at}.area")
  row = List.filled_by(4, x => "{x} 0\n{x + 1} 0\n{x + 1} 1\n{x} 1\n")
  with_map([], () => {
    for at, square in row { write_file("map/{at}.area", square) }
    watcher = start_command("map")
    var texts = copy row, spoiled = List<MonotonicTime>()
    wait(1s)
    for step in 0..24 {
      if step is 0 | 1 | 12 {
        texts[spoiled.size] = "oops"
        write_file("map/{names[spoiled.size]}", "oops")
        spoiled.push(Clock.monotonic())
      }

      file = rng.below(4)
      if step < 2 {
        wait(1s)
      } else if rng.below(4) == 0 {
        write_file("map/{names[file]}", texts[file])
      } else {
        free = 4 + rng.below(2)
        move(names[file], names[free])
        names.swap(file, free)
      }

      wait([0ms, 0ms, 30ms, 110ms, 190ms, 700ms][rng.below(6)])
    }

    for at, time in spoiled[..2] {
      wait(time + 30s - Clock.monotonic())
      expect watcher.stdout().count("fault") == at
      wait(300ms)
      expect untimed(watcher).contains("""
        fault {at + 1}: {names[at]} {typing_error}
          opened by save {at + 1}: {at}.area changed
        """)
    }

    // The third is read once its renamings let it be.
    wait(spoiled[2] + 32s - Clock.monotonic())
    expect watcher.stdout().contains(": {names[2]} {typing_error}")
    for at, square in row { write_file("map/{names[at]}", square) }
    wait(5m)
    expect watcher.stdout().count("fault") == 6 and watcher.stdout().count("is repaired") == 3
  })
}

test "no renamings put off an unusable file's warning, or open another fault" (seed: u32)
    with scenarios {
  shuffle_names(seed)
}

test "files may trade names just as they're read" with scenarios {
  shuffle_names(each(2000, 7144, 2152372445))
}

test "a split, a merger and a renaming are each named, with no warning" with scenarios {
  with_watcher(squares, "", watcher => {
    write_file("map/b.area", "10 0\n15 0\n15 10\n10 10\n")
    write_file("map/c.area", east(15))
    wait(5s)
    remove_file("map/b.area")
    wait(5s)
    write_file("map/a.area", west(15))
    wait(5s)
    write_file("map/d.area", east(15))
    remove_file("map/c.area")
    wait(5m)
    expect headings(watcher)
      == "split: b.area into b.area, c.area; merged: a.area, b.area into a.area; "
        + "renamed: c.area into d.area"
  })
}

test "stopping says how many faults are open" with scenarios {
  with_watcher(squares, "", watcher => {
    write_file("map/a.area", west(8))
    wait(1s)
    watcher.signal(:term)
    expect watcher.wait_for_exit(1s) == 143
    expect watcher.stderr().ends_with("stopped with 1 fault still open\n")
  })
}

test "a wrong command line is refused" with scenarios {
  with_map([], () => {
    expect run_command("nowhere").exit_code == 1
    expect run_command("").exit_code == 2 and run_command("map --wait=-1s").exit_code == 2
  })
}

test "a border that's moved at every level in time raises no warning" with scenarios {
  with_watcher(tracts, "--parts --wait 2s", watcher => {
    for (name, west, east) in [("t1", 0, 18), ("t2", 18, 40), ("t1/b", 10, 18), ("t2/c", 18, 30)] {
      save_strip(name, west, east)
      wait(500ms)
    }

    wait(1m)
    expect watcher.stdout() == ""
  })
}

test "blocks that are forgotten are warned about in each tract" with scenarios {
  with_watcher(tracts, "--parts --wait 2s", watcher => {
    save_strip("t1", 0, 18)
    wait(500ms)
    save_strip("t2", 18, 40)
    expect_after(watcher, 1.7s, """
      fault 2: borders don't meet in t1.area, t1/b.area
        t1.area from (18, 0) to (18, 10) has no part along it
        t1/b.area from (18, 0) to (20, 0) lies outside t1.area
        t1/b.area from (20, 0) to (20, 10) lies outside t1.area
        t1/b.area from (18, 10) to (20, 10) lies outside t1.area
        opened by save 1: t1.area changed
      """)
    expect_after(watcher, 400ms, """
      fault 3: borders don't meet in t2.area, t2/c.area
        t2.area from (18, 0) to (18, 10) has no part along it
        t2.area from (18, 10) to (20, 10) has no part along it
        t2.area from (18, 0) to (20, 0) has no part along it
        t2/c.area from (20, 0) to (20, 10) has lost its partner in t2.area
        opened by save 2: t2.area changed
      """)
    expect_no_more(watcher)
  })
}

test "without the option, folders are ignored" with scenarios {
  with_map(tracts, () => {
    watcher = start_watcher("--wait 2s", area_count: 2)
    save_strip("t1", 0, 18)
    wait(500ms)
    save_strip("t2", 18, 40)
    save_strip("t3/e", 0, 5)
    wait(1m)
    expect watcher.stdout() == ""
  })
}

test "a gap between parts is found at the start, though it reaches the outline" with scenarios {
  with_map(tracts, () => {
    save_strip("t1/a", 0, 9)
    watcher = start_command("map --parts --wait 2s")
    expect_after(watcher, 2s, """
      fault 1: borders don't meet in t1.area, t1/a.area, t1/b.area
        t1.area from (9, 10) to (10, 10) has no part along it
        t1.area from (9, 0) to (10, 0) has no part along it
        t1/a.area from (9, 0) to (9, 10) borders a gap
        t1/b.area from (10, 0) to (10, 10) borders a gap
        already there at the start
      """)
    expect_no_more(watcher)
  })
}

test "a block at the map's edge may be removed, if its tract follows in time" with scenarios {
  with_watcher(tracts, "--parts --wait 2s", watcher => {
    remove_file("map/t2/d.area")
    wait(1s)
    if each(true, false) {
      save_strip("t2", 20, 30)
      wait(1m)
      expect watcher.stdout() == ""
      return
    }

    expect_after(watcher, 1.2s, """
      fault 1: borders don't meet in t2.area, t2/c.area, t2/d.area
        t2.area from (30, 10) to (40, 10) has no part along it
        t2.area from (30, 0) to (40, 0) has no part along it
        t2.area from (40, 0) to (40, 10) has no part along it
        t2/c.area from (30, 0) to (30, 10) has lost its partner in t2/d.area
        opened by save 1: t2/d.area removed
      """)
    wait(700ms)
    save_strip("t2", 20, 30)
    expect_after(watcher, 200ms, "fault 1 is repaired\n  by save 2: t2.area changed")
    expect_no_more(watcher)
  })
}

test "a block may be moved to the next tract" with scenarios {
  with_watcher(tracts, "--parts --wait 2s", watcher => {
    move("t1/b.area", "t2/b.area")
    wait(500ms)
    save_strip("t1", 0, 10)
    wait(500ms)
    save_strip("t2", 10, 40)
    wait(1m)
    expect watcher.stdout() == ""
  })
}

test "a merger may leave an empty folder behind" with scenarios {
  with_watcher(tracts, "--parts --wait 2s --todo todo.txt", watcher => {
    save_strip("t1", 0, 40)
    wait(300ms)
    remove_file("map/t2.area")
    for block in ["c", "d"] {
      wait(300ms)
      move("t2/{block}.area", "t1/{block}.area")
    }

    expect scenarios.consistently(1m, () => read_file("todo.txt") == "")
    expect headings(watcher) == "merged: t1.area, t2.area into t1.area"
  })
}

test "parts are held to an unusable file's last outline" with scenarios {
  with_watcher(tracts, "--parts --wait 2s", watcher => {
    write_file("map/t1.area", "oops")
    wait(1s)
    save_strip("t1/a", -1, 10)
    expect_after(
      watcher,
      1.2s,
      "fault 1: t1.area {typing_error}\n  opened by save 1: t1.area changed",
    )
    expect_after(watcher, 900ms, """
      fault 2: borders don't meet in t1.area, t1/a.area
        t1.area from (0, 0) to (0, 10) has no part along it
        t1/a.area from (-1, 0) to (0, 0) lies outside t1.area
        t1/a.area from (-1, 0) to (-1, 10) lies outside t1.area
        t1/a.area from (-1, 10) to (0, 10) lies outside t1.area
        opened by save 2: t1/a.area changed
      """)
    expect_no_more(watcher)
  })
}

test "a new folder is watched, and its parts have to leave their area's hole" with scenarios {
  with_map([], () => {
    around = box(0, 0, 30, 30) + "hole\n" + box(10, 10, 20, 20)
    for name in ["county", "county/t"] { write_file("map/{name}.area", around) }
    write_file("map/city.area", box(10, 10, 20, 20))
    watcher = start_command("map --parts --wait 2s")
    wait(1s)
    make_folder("county/t")
    write_file("map/county/t/a.area", box(0, 0, 30, 30))
    expect_after(watcher, 2.2s, """
      fault 1: borders don't meet in county/t.area
        county/t.area from (10, 10) to (20, 10) has no part along it
        county/t.area from (10, 10) to (10, 20) has no part along it
        county/t.area from (20, 10) to (20, 20) has no part along it
        county/t.area from (10, 20) to (20, 20) has no part along it
        opened by save 1: county/t/ created
        opened by save 2: county/t/a.area created
      """)
    wait(700ms)
    write_file("map/county/t/a.area", around)
    expect_after(watcher, 200ms, "fault 1 is repaired\n  by save 3: county/t/a.area changed")
    expect_no_more(watcher)
  })
}

test "removing a folder ends its faults, however it goes" with scenarios {
  with_watcher(tracts, "--parts --wait 2s", watcher => {
    save_strip("t1/a", 1, 10)
    wait(3s)
    if each(true, false) { io.remove_tree("map/t1", durable: false) } else { move("t1", ".t1") }
    wait(1s)
    expect untimed(watcher).ends_with("fault 1 is repaired\n  by save 2: t1/ removed")
    expect_no_more(watcher)
  })
}

test "a folder that's replaced at once keeps its faults' waits" with scenarios {
  with_watcher(tracts, "--parts --wait 2s", watcher => {
    save_strip("t1/a", 1, 10)
    wait(1s)
    io.remove_tree("map/t1", durable: false)
    wait(100ms)
    save_strip("t1/a", 1, 10)
    save_strip("t1/b", 10, 20)
    wait(1.2s)
    expect untimed(watcher).ends_with("opened by save 1: t1/a.area changed")
    expect_no_more(watcher)
  })
}

test "a folder that's moved into another is removed and created" with scenarios {
  with_watcher(tracts, "--parts --wait 2s", watcher => {
    save_strip("t1/a", 1, 10)
    wait(1s)
    move("t1", "t2/x")
    expect_after(
      watcher,
      2.2s,
      "fault 2: t2/x/ has no t2/x.area\n  opened by save 3: t2/x/ created",
    )
    expect_no_more(watcher)
  })
}

test "dotted names, links to folders and folders with no areas are ignored" with scenarios {
  with_watcher(tracts, "--parts --wait 2s", watcher => {
    save_strip(".old/a", 0, 5)
    save_strip("t1/.old/a", 0, 5)
    save_strip("t1/.a", 0, 5)
    write_file("map/docs/more/notes.txt", "")
    file_details.make_symlink("t1", "map/t3")
    file_details.make_symlink("../t2", "map/t1/a")
    wait(1m)
    expect watcher.stdout() == ""
  })
}

test "a folder that can't be read is a fault, and its saves are found once it can" with scenarios {
  with_watcher(tracts, "--parts --wait 2s", watcher => {
    save_strip("t1/a", 1, 10)
    file_details.chmod("map/t1", 0)
    expect_after(watcher, 2.2s, """
      fault 1: t1/ can't be used: access is denied
        opened by save 1: t1/ changed
      """)
    expect_no_more(watcher)
    file_details.chmod("map/t1", 0x1ed)
    expect_after(watcher, 200ms, "fault 1 is repaired\n  by save 2: t1/ changed")
    wait(2s)
    expect untimed(watcher).ends_with("opened by save 3: t1/a.area changed")
  })
}

fn gap_in(tract: Str) -> Text {
  """
    fault 1: borders don't meet in {tract}.area, {tract}/a.area, {tract}/b.area
      {tract}.area from (10, 10) to (20, 10) has no part along it
      {tract}.area from (20, 9) to (20, 10) has no part along it
      {tract}/a.area from (10, 9) to (10, 10) has lost its partner in {tract}/b.area
      {tract}/b.area from (10, 9) to (20, 9) borders a gap
      opened by save 1: t1/b.area changed
    """
}

test "a tract's file and its folder are renamed without putting off a warning" with scenarios {
  with_watcher(tracts, "--parts --wait 2s", watcher => {
    write_file("map/t1/b.area", box(10, 0, 20, 9))
    wait(600ms)
    move("t1.area", "t9.area")
    wait(600ms)
    expect headings(watcher) == "renamed: t1.area into t9.area"
    if each(true, false) {
      move("t1", "t9")
      expect_after(watcher, 1s, gap_in("t9") + "\n  changed by save 4: t9/ created")
    } else {
      expect_after(watcher, 1s, gap_in("t1"))
      expect_after(
        watcher,
        500ms,
        "fault 2: t1/ has no t1.area\n  opened by save 2: t1.area removed",
      )
    }

    expect_no_more(watcher)
  })
}

test "an unusable file keeps its fault when it's renamed as its folder is" with scenarios {
  with_watcher(tracts, "--parts --wait 2s", watcher => {
    write_file("map/t1/a.area", "oops")
    wait(1s)
    pause = each(1ms, 150ms, 300ms)
    for (from, to) in [("t1/a.area", "t1/x.area"), ("t1", "t9"), ("t9/x.area", "t9/y.area")] {
      move(from, to)
      wait(pause)
    }

    wait(1.3s - pause * 3)
    expect untimed(watcher).contains("fault 1: t9/y.area {typing_error}\n  opened by save 1: ")
  })
}

test "a folder that can't be read keeps its fault and what it held under a new name"
    with scenarios {
  with_watcher(tracts, "--parts --wait 2s", watcher => {
    file_details.chmod("map/t1", 0)
    wait(1s)
    move("t1.area", "t9.area")
    move("t1", "t9")
    wait(1.3s)
    expect headings(watcher)
      == "renamed: t1.area into t9.area; fault 1: t9/ can't be used: access is denied"
    expect_no_more(watcher)
  })
}

test "a folder that's moved onto an empty one is a save of that one" with scenarios {
  with_watcher(tracts, "--parts --wait 2s", watcher => {
    move("t1.area", "t9.area")
    make_folder("t9")
    wait(1s)
    remove_file("map/t1/b.area")
    move("t1", "t9")
    wait(1.3s)
    expect headings(watcher).ends_with("fault 1: borders don't meet in t9.area, t9/a.area")
    expect_no_more(watcher)
  })
}

// A county has two tracts, each with a gap. All three are renamed at any pace, file and folder in
// either order, often to a name that another has just given up. Their blocks are saved meanwhile.
fn shuffle_folders(seed: u32) {
  var rng = random.new(seed), names: List<Text> = ["c", "p", "q", "r", "s"]
  with_map([], () => {
    for (name, west, east) in [("c", 0, 40), ("c/p", 0, 20), ("c/q", 20, 40)] {
      save_strip(name, west, east)
    }

    save_strip("c/p/a", 0, 20)
    save_strip("c/q/a", 20, 40)
    watcher = start_command("map --parts")
    wait(1s)
    save_strip("c/p/a", 0, 19)
    save_strip("c/q/a", 20, 39)
    due = Clock.monotonic() + 30.2s
    wait(300ms)
    pauses = [0ms, 0ms, 30ms, 110ms, 190ms, 700ms]
    for _ in 0..12 {
      which = rng.below(3)
      if which > 0 and rng.below(3) == 0 {
        save_strip("{names[0]}/{names[which]}/a", 20 * which - 20, 20 * which - 1 - rng.below(3))
      } else {
        (above, free) = (if which == 0 { "" } else { names[0] + "/" }, 3 + rng.below(2))
        for ending in if rng.below(2) == 0 { ["", ".area"] } else { [".area", ""] } {
          move(above + names[which] + ending, above + names[free] + ending)
          wait(pauses[rng.below(6)])
        }

        names.swap(which, free)
      }
    }

    wait(due - 100ms - Clock.monotonic())
    expect not watcher.stdout().contains("fault")
    wait(200ms)
    for tract in 1..=2 {
      path = "{names[0]}/{names[tract]}"
      expect headings(watcher)
        .contains("fault {tract}: borders don't meet in {path}.area, {path}/a.area")
      expect watcher.stdout()
        .contains("opened by save {tract}: c/{["p", "q"][tract - 1]}/a.area changed")
      save_strip("{path}/a", 20 * tract - 20, 20 * tract)
    }

    wait(5m)
    expect watcher.stdout().count("fault") == 4 and watcher.stdout().count("is repaired") == 2
    expect not watcher.stdout().contains("/a.area into")
  })
}

test "no renamings of folders put off a warning, or bring another" (seed: u32) with scenarios {
  shuffle_folders(seed)
}

// Two pairs of squares, far apart.
const pairs: List<Area> = [
  ("w", west(10)),
  ("e", east(10)),
  ("p", box(0, 100, 10, 110)),
  ("q", box(10, 100, 20, 110)),
]

fn start_with_todo(todo: Str) -> HostProcess {
  watcher = start_watcher("--wait 2s --todo {todo}", pairs.size)
  expect read_file(todo) == ""
  watcher
}

// Opens fault 1, and fault 2 a second later. The scene begins then, at 1 s.
fn with_two_faults(scene: fn(HostProcess), todo: Str = "todo.txt") {
  with_map(pairs, () => {
    io.make_folders("out", durable: false)
    watcher = start_with_todo(todo)
    save_strip("w", 0, 8)
    wait(1s)
    write_file("map/p.area", box(0, 100, 8, 110))
    scene(watcher)
  })
}

test "a fault that's repaired in time is never in the to-do file" with scenarios {
  with_map(pairs, () => {
    _ = start_with_todo("todo.txt")
    save_strip("w", 0, 8)
    expect scenarios.consistently(1s, () => read_file("todo.txt") == "")
    save_strip("e", 8, 20)
    expect scenarios.consistently(5s, () => read_file("todo.txt") == "")
  })
}

test "the to-do file has each fault from its warning to its repair, wherever it's kept"
    with scenarios {
  todo = each("todo.txt", "map/todo.txt")
  with_two_faults(todo: todo, scene: watcher => {
    wait(700ms)
    expect read_file(todo) == ""
    wait(1s)
    [first] = notices(watcher) else panic("there's one warning")
    expect read_file(todo) == first and first.starts_with("fault 1: ") and first.count("\n") == 4
    wait(1s)
    [_, second] = notices(watcher) else panic("there are two warnings")
    expect read_file(todo) == first + second and second.count("\n") == 4
    wait(300ms)
    save_strip("e", 8, 20)
    wait(700ms)
    expect read_file(todo) == second
    wait(300ms)
    write_file("map/q.area", box(8, 100, 20, 110))
    wait(700ms)
    expect read_file(todo) == ""
    expect_no_more(watcher)
    expect untimed(watcher).lines().filter(line => line.contains(" save ")) == [
      "  opened by save 1: w.area changed",
      "  opened by save 2: p.area changed",
      "  by save 3: e.area changed",
      "  by save 4: q.area changed",
    ]
  })
}

test "a fault that changes keeps its place in the to-do file, and its text until it's warned about"
    with scenarios {
  with_two_faults(watcher => {
    wait(3s)
    save_strip("w", 0, 7)
    wait(1s)
    expect read_file("todo.txt") == watcher.stdout()
    wait(1.7s)
    [_, second, changed] = notices(watcher) else panic("there are three warnings")
    expect changed.starts_with("fault 1 has changed") and changed.count("\n") == 5
    expect read_file("todo.txt") == changed + second
  })
}

test "the to-do file stays when the watcher stops, and is emptied when it starts" with scenarios {
  with_two_faults(watcher => {
    wait(1.7s)
    watcher.signal(:term)
    expect watcher.wait_for_exit(1s) == 143
    expect watcher.stderr().ends_with("stopped with 2 faults still open\n")
    expect read_file("todo.txt") == watcher.stdout() and watcher.stdout().count("\n") == 4

    expect run_command("mistyped --todo todo.txt").exit_code == 1
    expect read_file("todo.txt") == watcher.stdout()
    for (name, text) in pairs { write_file("map/{name}.area", text) }
    _ = start_with_todo("todo.txt")
  })
}

test "a to-do file that can't be written at the start is refused" with scenarios {
  with_map(pairs, () => {
    todo = each("out/todo.txt", "map")
    result = run_command("map --wait 2s --todo {todo}")
    expect result.exit_code == 1 and result.stdout == ""
    expect result.stderr.contains(todo) and not result.stderr.contains("watching")
    expect run_command("map --todo").exit_code == 2
  })
}

test "a to-do file that can't be written later is tried again at the next warning" with scenarios {
  with_two_faults(todo: "out/todo.txt", scene: watcher => {
    wait(500ms)
    io.remove_tree("out", durable: false)
    wait(600ms)
    expect watcher.stdout() == "" and not watcher.stderr().contains("out/todo.txt")
    wait(200ms)
    expect notices(watcher).size == 1 and watcher.stderr().contains("out/todo.txt")
    wait(400ms)
    io.make_folders("out", durable: false)
    wait(400ms)
    expect notices(watcher).size == 1 and read_file("out/todo.txt") is none
    wait(200ms)
    expect notices(watcher).size == 2 and read_file("out/todo.txt") == watcher.stdout()
    expect watcher.stderr().count("out/todo.txt") == 1
  })
}

test "the to-do file agrees with what's printed, though a signal comes as it's updated"
    with scenarios {
  with_two_faults(watcher => {
    scenarios.set_disk_fault(:slow(100ms), optional: true)
    wait(1.1s + 50ms * each(0..8))
    seen = read_file("todo.txt") else panic("it's always there")
    watcher.signal(:term)
    expect watcher.wait_for_exit(1s) == 143
    expect read_file("todo.txt") == watcher.stdout() and watcher.stdout().starts_with(seen)
  })
}

test "a warning or a repair that can't be printed is taken out of the to-do file" with scenarios {
  with_two_faults(watcher => {
    wait(1.5s)
    watcher.close_output()
    if each(true, false) { save_strip("e", 8, 20) }
    expect watcher.wait_for_exit(2s) == 1
    expect notices(watcher).size == 1 and read_file("todo.txt") == watcher.stdout()
  })
}

test "a full disk leaves a whole list in the to-do file, and holds back no warning" with scenarios {
  with_two_faults(watcher => {
    wait(1.5s)
    scenarios.set_disk_fault(:full)
    wait(800ms)
    [first, second] = notices(watcher) else panic("there are two warnings")
    expect read_file("todo.txt") == first and watcher.stderr().contains("todo.txt")
    scenarios.set_disk_fault(:ok)
    save_strip("e", 8, 20)
    wait(300ms)
    expect read_file("todo.txt") == second
  })
}

test "the to-do file never takes an area's place" with scenarios {
  with_map(tracts, () => {
    file_details.make_symlink("map/t1.area", "link")
    file_details.make_symlink("link", "chain")
    file_details.make_symlink("map/new.area", "dangling")
    file_details.make_symlink("map/t1", "tract")
    todo =
      each("map/t1.area", "map/new.area", "map/t1/../t1.area", "tract/a.area", "chain", "dangling")
    result = run_command("map --parts --todo {todo}")
    expect result.exit_code == 1 and result.stderr.contains(todo)
    expect result.stderr.contains("is an area's file") and read_file("map/new.area") is none
    expect read_file("map/t1.area") == box(0, 0, 20, 10)
    expect read_file("map/t1/a.area") == box(0, 0, 10, 10)
  })
}

test "a link to an area that takes the to-do file's place isn't written through" with scenarios {
  with_two_faults(todo: "out/todo.txt", scene: watcher => {
    remove_file("out/todo.txt")
    file_details.make_symlink("../map/e.area", "out/todo.txt")
    wait(3s)
    expect notices(watcher).size == 2 and watcher.stderr().count("is an area's file") == 2
    expect read_file("map/e.area") == box(10, 0, 20, 10)
  })
}

test "an emptied folder's gap leaves the to-do file when its area is merged away" with scenarios {
  with_watcher(tracts, "--parts --wait 2s --todo todo.txt", watcher => {
    remove_file("map/t2/c.area")
    remove_file("map/t2/d.area")
    wait(2.7s)
    expect read_file("todo.txt") == watcher.stdout() and watcher.stdout().starts_with("fault 1: ")
    expect watcher.stdout().count("t2.area from ") == 4
    expect watcher.stdout().count("has no part along it") == 4
    wait(300ms)
    save_strip("t1", 0, 40)
    save_strip("t1/b", 10, 40)
    remove_file("map/t2.area")
    wait(1s)
    expect untimed(watcher).ends_with("""
      merged: t1.area, t2.area into t1.area
        by save 3: t1.area changed
        by save 5: t2.area removed
      fault 1 is repaired
        by save 5: t2.area removed
      """)
    expect read_file("todo.txt") == ""
    expect_no_more(watcher)
  })
}

// The latest of these notices about each fault, unless that's its repair.
fn still_to_do(printed: [Text]) -> Text {
  List
    .filled_by(100, at => at + 1)
    .filter_map(id => copy printed.last_where(notice => {
      notice.starts_with("fault {id}:") or notice.starts_with("fault {id} ")
    }))
    .filter(notice => not notice.contains(" is repaired\n"))
    .join("")
}

// Two watchers see the same edits, and only one has the option. Files are redrawn, spoiled, removed
// and renamed, and a folder goes to and fro.
test "the to-do file follows what's printed, and changes none of it" (seed: u32) with scenarios {
  var rng = random.new(seed)
  todo = ["todo.txt", "map/todo.txt", "map/t1/todo.txt"][rng.below(3)]
  with_watcher(tracts, "--parts --wait 2s --todo {todo}", watcher => {
    plain = start_command("map --parts --wait 2s")
    wait(1s)
    var tract = "t2"
    for _ in 0..16 {
      (name, west, east) = [
        (copy "t1", 0, 20),
        (copy "t2", 20, 40),
        (copy "t1/a", 0, 10),
        (copy "t1/b", 10, 20),
        ("{tract}/c", 20, 30),
        ("{tract}/d", 30, 40),
      ][rng.below(6)]
      match rng.below(8) {
        0 => write_file("map/{name}.area", "oops")
        1 | 2 => io.remove(inside("{name}.area"), durable: false)
        3 => {
          other = if tract == "t2" { "t3" } else { "t2" }
          move(tract, other)
          tract = other
        }
        else => save_strip(name, west, east + rng.below(3) - 1)
      }

      wait([730ms, 1730ms, 2930ms][rng.below(3)])
      expect read_file(todo) == still_to_do(notices(watcher))
      expect untimed(watcher) == untimed(plain)
    }
  })
}

test "a border that comes apart is a gap, though one area is lengthened past both its ends"
    with scenarios {
  with_watcher([("w", west(10)), ("e", east(10))], "--wait 2s --todo todo.txt", watcher => {
    write_file("map/w.area", box(0, -1, 9, 11))
    wait(1s)
    write_file("map/e.area", east(11))
    wait(1s)
    expect watcher.stdout() == ""
    wait(400ms)
    expect untimed(watcher) == """
      fault 1: borders don't meet in e.area, w.area
        e.area from (11, 0) to (11, 10) borders a gap
        w.area from (9, -1) to (9, 11) borders a gap
        opened by save 1: w.area changed
        changed by save 2: e.area changed
      """

    wait(1.6s)
    write_file("map/w.area", box(0, -1, 11, 11))
    wait(1m)
    expect untimed(watcher).ends_with("fault 1 is repaired\n  by save 3: w.area changed")
    expect notices(watcher).size == 2 and read_file("todo.txt") == ""
  })
}

test "such a gap isn't repaired by the save that widens it" with scenarios {
  with_watcher([("w", west(10)), ("e", east(10))], "--wait 2s --todo todo.txt", watcher => {
    write_file("map/e.area", east(11))
    wait(3s)
    write_file("map/w.area", box(0, -1, 9, 11))
    wait(2s)
    [first] = notices(watcher) else panic("there's one warning")
    expect read_file("todo.txt") == first and first.starts_with("fault 1: ")
    wait(400ms)
    [_, changed] = notices(watcher) else panic("there are two warnings")
    expect read_file("todo.txt") == changed and changed.starts_with("fault 1 has changed: ")
  })
}

test "a slip of one unit is a gap, though both ends of the border move out to sea" with scenarios {
  x = each(110, 111)
  with_watcher(
    [("w", box(0, 0, 100, 100)), ("e", box(100, 0, 200, 100))],
    "--wait 2s --todo todo.txt",
    watcher => {
      write_file("map/w.area", "0 0\n90 -5\n110 105\n0 100\n")
      wait(1s)
      write_file("map/e.area", "90 -5\n200 0\n200 100\n{x} 105\n")
      wait(1.4s)
      expect headings(watcher)
        == if x == 110 { "" } else { "fault 1: borders don't meet in e.area, w.area" }
      expect_no_more(watcher)
    },
  )
}

// n.area is new. It meets a.area exactly, and overlaps b.area.
fn with_new_area(scene: fn(HostProcess)) {
  with_watcher(
    [("a", west(10)), ("b", box(1000, 0, 1010, 10))],
    "--wait 2s --todo todo.txt",
    watcher => {
      save_strip("n", 10, 1001)
      scene(watcher)
    },
  )
}

test "a new area's typo is warned about, though the area is at fault elsewhere" with scenarios {
  with_new_area(watcher => {
    wait(3s)
    write_file("map/n.area", "10 0\n1001 0\n1001 10\n11 10\n")
    wait(2s)
    expect headings(watcher) == "fault 1: borders don't meet in b.area, n.area"
    wait(400ms)
    expect untimed(watcher).ends_with("""
      fault 2: borders don't meet in a.area, n.area
        a.area from (10, 0) to (10, 10) has lost its partner in n.area
        n.area from (10, 0) to (11, 10) borders a gap
        opened by save 2: n.area changed
      """)

    wait(600ms)
    save_strip("b", 1001, 1010)
    wait(1s)
    [_, typo, repair] = notices(watcher) else panic("there are three notices")
    expect repair.starts_with("fault 1 is repaired") and read_file("todo.txt") == typo
    expect_no_more(watcher)
  })
}

test "a new area can be taken away again while it's at fault, even under another name"
    with scenarios {
  with_new_area(watcher => {
    wait(500ms)
    name = each("n.area", "m.area")
    if name != "n.area" { move("n.area", name) }
    wait(500ms)
    io.remove(inside(name), durable: false)
    wait(1m)
    expect not watcher.stdout().contains("fault")
  })
}

test "sliding an area along its neighbors and back leaves no fault" with scenarios {
  areas: List<Area> = [("w", west(10)), ("n", box(0, 10, 10, 20)), ("ne", box(10, 10, 20, 20))]
  with_watcher(areas, "--wait 2s --todo todo.txt", watcher => {
    save_strip("w", 2, 12)
    pause = each(1s, 3s)
    wait(pause)
    save_strip("w", 0, 10)
    wait(1m)
    late = "fault 1: borders don't meet in n.area, w.area; fault 1 is repaired"
    expect headings(watcher) == if pause < 2s { "" } else { late }
    expect pause < 2s or untimed(watcher).ends_with("\n  by save 2: w.area changed")
    expect read_file("todo.txt") == ""
  })
}

test "a to-do file that's named like an area is refused wherever it is" with scenarios {
  with_map([], () => {
    write_file("map/w.area", west(10))
    write_file("master/x.area", box(20, 0, 30, 10))
    file_details.make_symlink("../master/x.area", "map/x.area")
    file_details.make_symlink("master/x.area", "list")
    todo = each("map/x.area", "master/x.area", "master/new.area", "list")
    watcher = start_command("map --wait 2s --todo {todo}")
    wait(1s)
    expect read_file("master/x.area") == box(20, 0, 30, 10) and read_file("master/new.area") is none
    expect watcher.wait_for_exit(1s) == 1 and watcher.stderr().contains(todo)

    other = start_command("map --wait 2s --todo master/x.area.txt")
    wait(3s)
    expect read_file("master/x.area.txt") == other.stdout()
      and other.stdout().starts_with("fault 1")
  })
}

// The to-do file leads by up to three links, from folder to folder, to a file that may be missing.
test "the watcher changes no file that's named like an area, or that such a name leads to" (
  seed: u32,
) with scenarios {
  var rng = random.new(seed), chain = List<Text>()
  for at in 0..1 + rng.below(4) {
    folder = ["map", "map/t1", "master", "backup"][rng.below(4)]
    (start, ending) =
      (["", "", "."][rng.below(3)], ["", ".txt", ".area.txt", ".area"][rng.below(4)])
    chain.push("{folder}/{start}list{at}{ending}")
  }

  (last, outline) = (chain[chain.size - 1], if rng.below(3) > 0 { east(10) } else { none })
  with_map([], () => {
    for folder in ["map", "map/t1", "master", "backup"] { write_file("{folder}/w.area", west(10)) }
    if outline is some(text) { write_file(last, text) }
    for at in 1..chain.size {
      up = "../".repeat(chain[at - 1].count("/"))
      file_details.make_symlink(system.any_path(up + chain[at]), system.any_path(chain[at - 1]))
    }

    watcher = start_command("map --todo {chain[0]}")
    wait(1s)

    // The program's limits hide the name of a third link.
    if (chain.first_items(2) + [last]).any(path => path.ends_with(".area")) {
      expect read_file(last) == outline
      expect watcher.wait_for_exit(1s) == 1 and watcher.stderr().contains(chain[0])
    } else {
      expect read_file(last) == "" and watcher.stderr().starts_with("watching")
    }
  })
}
