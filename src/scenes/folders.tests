// With --parts, folders are followed as they're made, renamed, moved and removed.
import file_details
import io
import random
import server/scenarios { remove_file, start_command, wait, write_file }
import ./machine {
  box, expect_after, expect_no_more, headings, make_folder, move, save_strip, tracts, typing_error,
  untimed, with_map, with_watcher,
}

test "a new folder is watched, and its parts have to leave their area's hole" with scenarios {
  with_map([], () => {
    around = box(0, 0, 30, 30) + "hole\n" + box(10, 10, 20, 20)
    for name in ["county", "county/t"] { write_file("map/{name}.area", around) }
    write_file("map/city.area", box(10, 10, 20, 20))
    watcher = start_command("map --parts --wait 2s")
    wait(1s)
    make_folder("county/t")
    write_file("map/county/t/a.area", box(0, 0, 30, 30))
    expect_after(watcher, 2.2s, """
      fault 1: borders don't meet in county/t.area
        county/t.area from (10, 10) to (20, 10) has no part along it
        county/t.area from (10, 10) to (10, 20) has no part along it
        county/t.area from (20, 10) to (20, 20) has no part along it
        county/t.area from (10, 20) to (20, 20) has no part along it
        opened by save 1: county/t/ created
        opened by save 2: county/t/a.area created
      """)
    wait(700ms)
    write_file("map/county/t/a.area", around)
    expect_after(watcher, 200ms, "fault 1 is repaired\n  by save 3: county/t/a.area changed")
    expect_no_more(watcher)
  })
}

test "dotted names, links to folders and folders with no areas are ignored" with scenarios {
  with_watcher(tracts, "--parts --wait 2s", watcher => {
    save_strip(".old/a", 0, 5)
    save_strip("t1/.old/a", 0, 5)
    save_strip("t1/.a", 0, 5)
    write_file("map/docs/more/notes.txt", "")
    file_details.make_symlink("t1", "map/t3")
    file_details.make_symlink("../t2", "map/t1/a")
    wait(1m)
    expect watcher.stdout() == ""
  })
}

test "a folder that can't be read is a fault, and its saves are found once it can" with scenarios {
  with_watcher(tracts, "--parts --wait 2s", watcher => {
    save_strip("t1/a", 1, 10)
    file_details.chmod("map/t1", 0)
    expect_after(watcher, 2.2s, """
      fault 1: t1/ can't be used: access is denied
        opened by save 1: t1/ changed
      """)
    expect_no_more(watcher)
    file_details.chmod("map/t1", 0x1ed)
    expect_after(watcher, 200ms, "fault 1 is repaired\n  by save 2: t1/ changed")
    wait(2s)
    expect untimed(watcher).ends_with("opened by save 3: t1/a.area changed")
  })
}

test "removing a folder ends its faults, however it goes" with scenarios {
  with_watcher(tracts, "--parts --wait 2s", watcher => {
    save_strip("t1/a", 1, 10)
    wait(3s)
    if each(true, false) { io.remove_tree("map/t1", durable: false) } else { move("t1", ".t1") }
    wait(1s)
    expect untimed(watcher).ends_with("fault 1 is repaired\n  by save 2: t1/ removed")
    expect_no_more(watcher)
  })
}

test "a folder that's replaced at once keeps its faults' waits" with scenarios {
  with_watcher(tracts, "--parts --wait 2s", watcher => {
    save_strip("t1/a", 1, 10)
    wait(1s)
    io.remove_tree("map/t1", durable: false)
    wait(100ms)
    save_strip("t1/a", 1, 10)
    save_strip("t1/b", 10, 20)
    wait(1.2s)
    expect untimed(watcher).ends_with("opened by save 1: t1/a.area changed")
    expect_no_more(watcher)
  })
}

test "a folder that's moved into another is removed and created" with scenarios {
  with_watcher(tracts, "--parts --wait 2s", watcher => {
    save_strip("t1/a", 1, 10)
    wait(1s)
    move("t1", "t2/x")
    expect_after(
      watcher,
      2.2s,
      "fault 2: t2/x/ has no t2/x.area\n  opened by save 3: t2/x/ created",
    )
    expect_no_more(watcher)
  })
}

test "a folder that's moved onto an empty one is a save of that one" with scenarios {
  with_watcher(tracts, "--parts --wait 2s", watcher => {
    move("t1.area", "t9.area")
    make_folder("t9")
    wait(1s)
    remove_file("map/t1/b.area")
    move("t1", "t9")
    wait(1.3s)
    expect headings(watcher).ends_with("fault 1: borders don't meet in t9.area, t9/a.area")
    expect_no_more(watcher)
  })
}

fn gap_in(tract: Str) -> Text {
  """
    fault 1: borders don't meet in {tract}.area, {tract}/a.area, {tract}/b.area
      {tract}.area from (10, 10) to (20, 10) has no part along it
      {tract}.area from (20, 9) to (20, 10) has no part along it
      {tract}/a.area from (10, 9) to (10, 10) has lost its partner in {tract}/b.area
      {tract}/b.area from (10, 9) to (20, 9) borders a gap
      opened by save 1: t1/b.area changed
    """
}

test "a tract's file and its folder are renamed without putting off a warning" with scenarios {
  with_watcher(tracts, "--parts --wait 2s", watcher => {
    write_file("map/t1/b.area", box(10, 0, 20, 9))
    wait(600ms)
    move("t1.area", "t9.area")
    wait(600ms)
    expect headings(watcher) == "renamed: t1.area into t9.area"
    if each(true, false) {
      move("t1", "t9")
      expect_after(watcher, 1s, gap_in("t9") + "\n  changed by save 4: t9/ created")
    } else {
      expect_after(watcher, 1s, gap_in("t1"))
      expect_after(
        watcher,
        500ms,
        "fault 2: t1/ has no t1.area\n  opened by save 2: t1.area removed",
      )
    }

    expect_no_more(watcher)
  })
}

test "an unusable file keeps its fault when it's renamed as its folder is" with scenarios {
  with_watcher(tracts, "--parts --wait 2s", watcher => {
    write_file("map/t1/a.area", "oops")
    wait(1s)
    pause = each(1ms, 150ms, 300ms)
    for (from, to) in [("t1/a.area", "t1/x.area"), ("t1", "t9"), ("t9/x.area", "t9/y.area")] {
      move(from, to)
      wait(pause)
    }

    wait(1.3s - pause * 3)
    expect untimed(watcher).contains("fault 1: t9/y.area {typing_error}\n  opened by save 1: ")
  })
}

test "a folder that can't be read keeps its fault and what it held under a new name"
    with scenarios {
  with_watcher(tracts, "--parts --wait 2s", watcher => {
    file_details.chmod("map/t1", 0)
    wait(1s)
    move("t1.area", "t9.area")
    move("t1", "t9")
    wait(1.3s)
    expect headings(watcher)
      == "renamed: t1.area into t9.area; fault 1: t9/ can't be used: access is denied"
    expect_no_more(watcher)
  })
}

// A county has two tracts, each with a gap. All three are renamed at any pace, file and folder in
// either order, often to a name that another has just given up. Their blocks are saved meanwhile.
fn shuffle_folders(seed: u32) {
  var rng = random.new(seed), names: List<Text> = ["c", "p", "q", "r", "s"]
  with_map([], () => {
    for (name, west, east) in [("c", 0, 40), ("c/p", 0, 20), ("c/q", 20, 40)] {
      save_strip(name, west, east)
    }

    save_strip("c/p/a", 0, 20)
    save_strip("c/q/a", 20, 40)
    watcher = start_command("map --parts")
    wait(1s)
    save_strip("c/p/a", 0, 19)
    save_strip("c/q/a", 20, 39)
    due = Clock.monotonic() + 30.2s
    wait(300ms)
    pauses = [0ms, 0ms, 30ms, 110ms, 190ms, 700ms]
    for _ in 0..12 {
      which = rng.below(3)
      if which > 0 and rng.below(3) == 0 {
        save_strip("{names[0]}/{names[which]}/a", 20 * which - 20, 20 * which - 1 - rng.below(3))
      } else {
        (above, free) = (if which == 0 { "" } else { names[0] + "/" }, 3 + rng.below(2))
        for ending in if rng.below(2) == 0 { ["", ".area"] } else { [".area", ""] } {
          move(above + names[which] + ending, above + names[free] + ending)
          wait(pauses[rng.below(6)])
        }

        names.swap(which, free)
      }
    }

    wait(due - 100ms - Clock.monotonic())
    expect not watcher.stdout().contains("fault")
    wait(200ms)
    for tract in 1..=2 {
      path = "{names[0]}/{names[tract]}"
      expect headings(watcher)
        .contains("fault {tract}: borders don't meet in {path}.area, {path}/a.area")
      expect watcher.stdout()
        .contains("opened by save {tract}: c/{["p", "q"][tract - 1]}/a.area changed")
      save_strip("{path}/a", 20 * tract - 20, 20 * tract)
    }

    wait(5m)
    expect watcher.stdout().count("fault") == 4 and watcher.stdout().count("is repaired") == 2
    expect not watcher.stdout().contains("/a.area into")
  })
}

test "no renamings of folders put off a warning, or bring another" (seed: u32) with scenarios {
  shuffle_folders(seed)
}
