// Unusable files that are renamed.
import random
import server/scenarios { remove_file, start_command, wait, write_file }
import ./machine { headings, move, squares, typing_error, untimed, west, with_map, with_watcher }

test "an unusable file keeps its fault and its outline under a new name" with scenarios {
  with_watcher(squares, "", watcher => {
    write_file("map/a.area", "oops")
    wait(18s)
    move("a.area", "x.area")
    wait(12s)
    expect headings(watcher) == "renamed: a.area into x.area"
    wait(300ms)
    expect untimed(watcher).ends_with("""
      fault 1: x.area {typing_error}
        opened by save 1: a.area changed
        changed by save 3: x.area created
      """)

    wait(30s)
    write_file("map/x.area", west(10))
    wait(5m)
    expect headings(watcher)
      == "renamed: a.area into x.area; fault 1: x.area {typing_error}; fault 1 is repaired"
  })
}

test "renaming an unusable file after its warning changes its fault" with scenarios {
  with_watcher(squares, "", watcher => {
    write_file("map/a.area", "oops")
    wait(40s)
    move("a.area", "x.area")
    wait(30s)
    expect headings(watcher) == "fault 1: a.area {typing_error}; renamed: a.area into x.area"
    wait(5m)
    expect untimed(watcher).ends_with("""
      fault 1 has changed: x.area {typing_error}
        opened by save 1: a.area changed
        changed by save 3: x.area created
      """)
  })
}

test "a draft that takes an unusable file's place is a save of that file" with scenarios {
  with_watcher(squares, "", watcher => {
    write_file("map/a.area", "oops")
    wait(20s)
    write_file("map/draft.area", "oops again")
    if each(true, false) { remove_file("map/a.area") }
    move("draft.area", "a.area")
    wait(10.3s)
    expect headings(watcher) == "fault 1: a.area {typing_error}"
    wait(5m)
    expect watcher.stdout().count("fault") == 1
  })
}

test "a new file under an unusable file's old name is another fault" with scenarios {
  with_watcher(squares, "", watcher => {
    write_file("map/a.area", "oops")
    wait(20s)
    move("a.area", "x.area")
    write_file("map/a.area", "oops")
    wait(10.3s)
    expect headings(watcher) == "renamed: a.area into x.area; fault 1: x.area {typing_error}"
    wait(5m)
    expect headings(watcher).ends_with("x.area {typing_error}; fault 2: a.area {typing_error}")
  })
}

// Four squares in a row are renamed and saved again at any pace, often to a name that another has
// just given up. The first two are unusable from the start, and the third is spoiled on the way.
fn shuffle_names(seed: u32) {
  var rng = random.new(seed), names = List.filled_by(6, at => "{at}.area")
  row = List.filled_by(4, x => "{x} 0\n{x + 1} 0\n{x + 1} 1\n{x} 1\n")
  with_map([], () => {
    for at, square in row { write_file("map/{at}.area", square) }
    watcher = start_command("map")
    var texts = copy row, spoiled = List<MonotonicTime>()
    wait(1s)
    for step in 0..24 {
      if step is 0 | 1 | 12 {
        texts[spoiled.size] = "oops"
        write_file("map/{names[spoiled.size]}", "oops")
        spoiled.push(Clock.monotonic())
      }

      file = rng.below(4)
      if step < 2 {
        wait(1s)
      } else if rng.below(4) == 0 {
        write_file("map/{names[file]}", texts[file])
      } else {
        free = 4 + rng.below(2)
        move(names[file], names[free])
        names.swap(file, free)
      }

      wait([0ms, 0ms, 30ms, 110ms, 190ms, 700ms][rng.below(6)])
    }

    for at, time in spoiled[..2] {
      wait(time + 30s - Clock.monotonic())
      expect watcher.stdout().count("fault") == at
      wait(300ms)
      expect untimed(watcher).contains("""
        fault {at + 1}: {names[at]} {typing_error}
          opened by save {at + 1}: {at}.area changed
        """)
    }

    // The third is read once its renamings let it be.
    wait(spoiled[2] + 32s - Clock.monotonic())
    expect watcher.stdout().contains(": {names[2]} {typing_error}")
    for at, square in row { write_file("map/{names[at]}", square) }
    wait(5m)
    expect watcher.stdout().count("fault") == 6 and watcher.stdout().count("is repaired") == 3
  })
}

test "no renamings put off an unusable file's warning, or open another fault" (seed: u32)
    with scenarios {
  shuffle_names(seed)
}

test "files may trade names just as they're read" with scenarios {
  shuffle_names(each(2000, 7144, 2152372445))
}
