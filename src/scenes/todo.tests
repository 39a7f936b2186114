// With --todo, a file has the warnings of the faults that aren't yet repaired.
import file_details
import io
import random
import system
import server/scenarios {
  HostProcess, read_file, remove_file, run_command, start_command, wait, write_file,
}
import ./machine {
  Area, box, east, expect_no_more, inside, move, notices, save_strip, start_watcher, tracts,
  untimed, west, with_map, with_watcher,
}

// Two pairs of squares, far apart.
const pairs: List<Area> = [
  ("w", west(10)),
  ("e", east(10)),
  ("p", box(0, 100, 10, 110)),
  ("q", box(10, 100, 20, 110)),
]

fn start_with_todo(todo: Str) -> HostProcess {
  watcher = start_watcher("--wait 2s --todo {todo}", pairs.size)
  expect read_file(todo) == ""
  watcher
}

// Opens fault 1, and fault 2 a second later. The scene begins then, at 1 s.
fn with_two_faults(scene: fn(HostProcess), todo: Str = "todo.txt") {
  with_map(pairs, () => {
    io.make_folders("out", durable: false)
    watcher = start_with_todo(todo)
    save_strip("w", 0, 8)
    wait(1s)
    write_file("map/p.area", box(0, 100, 8, 110))
    scene(watcher)
  })
}

test "a fault that's repaired in time is never in the to-do file" with scenarios {
  with_map(pairs, () => {
    _ = start_with_todo("todo.txt")
    save_strip("w", 0, 8)
    expect scenarios.consistently(1s, () => read_file("todo.txt") == "")
    save_strip("e", 8, 20)
    expect scenarios.consistently(5s, () => read_file("todo.txt") == "")
  })
}

test "the to-do file has each fault from its warning to its repair, wherever it's kept"
    with scenarios {
  todo = each("todo.txt", "map/todo.txt")
  with_two_faults(todo: todo, scene: watcher => {
    wait(700ms)
    expect read_file(todo) == ""
    wait(1s)
    [first] = notices(watcher) else panic("there's one warning")
    expect read_file(todo) == first and first.starts_with("fault 1: ") and first.count("\n") == 4
    wait(1s)
    [_, second] = notices(watcher) else panic("there are two warnings")
    expect read_file(todo) == first + second and second.count("\n") == 4
    wait(300ms)
    save_strip("e", 8, 20)
    wait(700ms)
    expect read_file(todo) == second
    wait(300ms)
    write_file("map/q.area", box(8, 100, 20, 110))
    wait(700ms)
    expect read_file(todo) == ""
    expect_no_more(watcher)
    expect untimed(watcher).lines().filter(line => line.contains(" save ")) == [
      "  opened by save 1: w.area changed",
      "  opened by save 2: p.area changed",
      "  by save 3: e.area changed",
      "  by save 4: q.area changed",
    ]
  })
}

test "a fault that changes keeps its place in the to-do file, and its text until it's warned about"
    with scenarios {
  with_two_faults(watcher => {
    wait(3s)
    save_strip("w", 0, 7)
    wait(1s)
    expect read_file("todo.txt") == watcher.stdout()
    wait(1.7s)
    [_, second, changed] = notices(watcher) else panic("there are three warnings")
    expect changed.starts_with("fault 1 has changed") and changed.count("\n") == 5
    expect read_file("todo.txt") == changed + second
  })
}

test "an emptied folder's gap leaves the to-do file when its area is merged away" with scenarios {
  with_watcher(tracts, "--parts --wait 2s --todo todo.txt", watcher => {
    remove_file("map/t2/c.area")
    remove_file("map/t2/d.area")
    wait(2.7s)
    expect read_file("todo.txt") == watcher.stdout() and watcher.stdout().starts_with("fault 1: ")
    expect watcher.stdout().count("t2.area from ") == 4
    expect watcher.stdout().count("has no part along it") == 4
    wait(300ms)
    save_strip("t1", 0, 40)
    save_strip("t1/b", 10, 40)
    remove_file("map/t2.area")
    wait(1s)
    expect untimed(watcher).ends_with("""
      merged: t1.area, t2.area into t1.area
        by save 3: t1.area changed
        by save 5: t2.area removed
      fault 1 is repaired
        by save 5: t2.area removed
      """)
    expect read_file("todo.txt") == ""
    expect_no_more(watcher)
  })
}

// The latest of these notices about each fault, unless that's its repair.
fn still_to_do(printed: [Text]) -> Text {
  List
    .filled_by(100, at => at + 1)
    .filter_map(id => copy printed.last_where(notice => {
      notice.starts_with("fault {id}:") or notice.starts_with("fault {id} ")
    }))
    .filter(notice => not notice.contains(" is repaired\n"))
    .join("")
}

// Two watchers see the same edits, and only one has the option. Files are redrawn, spoiled, removed
// and renamed, and a folder goes to and fro.
test "the to-do file follows what's printed, and changes none of it" (seed: u32) with scenarios {
  var rng = random.new(seed)
  todo = ["todo.txt", "map/todo.txt", "map/t1/todo.txt"][rng.below(3)]
  with_watcher(tracts, "--parts --wait 2s --todo {todo}", watcher => {
    plain = start_command("map --parts --wait 2s")
    wait(1s)
    var tract = "t2"
    for _ in 0..16 {
      (name, west, east) = [
        (copy "t1", 0, 20),
        (copy "t2", 20, 40),
        (copy "t1/a", 0, 10),
        (copy "t1/b", 10, 20),
        ("{tract}/c", 20, 30),
        ("{tract}/d", 30, 40),
      ][rng.below(6)]
      match rng.below(8) {
        0 => write_file("map/{name}.area", "oops")
        1 | 2 => io.remove(inside("{name}.area"), durable: false)
        3 => {
          other = if tract == "t2" { "t3" } else { "t2" }
          move(tract, other)
          tract = other
        }
        else => save_strip(name, west, east + rng.below(3) - 1)
      }

      wait([730ms, 1730ms, 2930ms][rng.below(3)])
      expect read_file(todo) == still_to_do(notices(watcher))
      expect untimed(watcher) == untimed(plain)
    }
  })
}

test "the to-do file stays when the watcher stops, and is emptied when it starts" with scenarios {
  with_two_faults(watcher => {
    wait(1.7s)
    watcher.signal(:term)
    expect watcher.wait_for_exit(1s) == 143
    expect watcher.stderr().ends_with("stopped with 2 faults still open\n")
    expect read_file("todo.txt") == watcher.stdout() and watcher.stdout().count("\n") == 4

    expect run_command("mistyped --todo todo.txt").exit_code == 1
    expect read_file("todo.txt") == watcher.stdout()
    for (name, text) in pairs { write_file("map/{name}.area", text) }
    _ = start_with_todo("todo.txt")
  })
}

test "the to-do file agrees with what's printed, though a signal comes as it's updated"
    with scenarios {
  with_two_faults(watcher => {
    scenarios.set_disk_fault(:slow(100ms), optional: true)
    wait(1.1s + 50ms * each(0..8))
    seen = read_file("todo.txt") else panic("it's always there")
    watcher.signal(:term)
    expect watcher.wait_for_exit(1s) == 143
    expect read_file("todo.txt") == watcher.stdout() and watcher.stdout().starts_with(seen)
  })
}

test "a warning or a repair that can't be printed is taken out of the to-do file" with scenarios {
  with_two_faults(watcher => {
    wait(1.5s)
    watcher.close_output()
    if each(true, false) { save_strip("e", 8, 20) }
    expect watcher.wait_for_exit(2s) == 1
    expect notices(watcher).size == 1 and read_file("todo.txt") == watcher.stdout()
  })
}

test "a to-do file that can't be written at the start is refused" with scenarios {
  with_map(pairs, () => {
    todo = each("out/todo.txt", "map")
    result = run_command("map --wait 2s --todo {todo}")
    expect result.exit_code == 1 and result.stdout == ""
    expect result.stderr.contains(todo) and not result.stderr.contains("watching")
    expect run_command("map --todo").exit_code == 2
  })
}

test "a to-do file that can't be written later is tried again at the next warning" with scenarios {
  with_two_faults(todo: "out/todo.txt", scene: watcher => {
    wait(500ms)
    io.remove_tree("out", durable: false)
    wait(600ms)
    expect watcher.stdout() == "" and not watcher.stderr().contains("out/todo.txt")
    wait(200ms)
    expect notices(watcher).size == 1 and watcher.stderr().contains("out/todo.txt")
    wait(400ms)
    io.make_folders("out", durable: false)
    wait(400ms)
    expect notices(watcher).size == 1 and read_file("out/todo.txt") is none
    wait(200ms)
    expect notices(watcher).size == 2 and read_file("out/todo.txt") == watcher.stdout()
    expect watcher.stderr().count("out/todo.txt") == 1
  })
}

test "a full disk leaves a whole list in the to-do file, and holds back no warning" with scenarios {
  with_two_faults(watcher => {
    wait(1.5s)
    scenarios.set_disk_fault(:full)
    wait(800ms)
    [first, second] = notices(watcher) else panic("there are two warnings")
    expect read_file("todo.txt") == first and watcher.stderr().contains("todo.txt")
    scenarios.set_disk_fault(:ok)
    save_strip("e", 8, 20)
    wait(300ms)
    expect read_file("todo.txt") == second
  })
}

test "a link to an area that takes the to-do file's place isn't written through" with scenarios {
  with_two_faults(todo: "out/todo.txt", scene: watcher => {
    remove_file("out/todo.txt")
    file_details.make_symlink("../map/e.area", "out/todo.txt")
    wait(3s)
    expect notices(watcher).size == 2 and watcher.stderr().count("is an area's file") == 2
    expect read_file("map/e.area") == box(10, 0, 20, 10)
  })
}

test "the to-do file never takes an area's place" with scenarios {
  with_map(tracts, () => {
    file_details.make_symlink("map/t1.area", "link")
    file_details.make_symlink("link", "chain")
    file_details.make_symlink("map/new.area", "dangling")
    file_details.make_symlink("map/t1", "tract")
    todo =
      each("map/t1.area", "map/new.area", "map/t1/../t1.area", "tract/a.area", "chain", "dangling")
    result = run_command("map --parts --todo {todo}")
    expect result.exit_code == 1 and result.stderr.contains(todo)
    expect result.stderr.contains("is an area's file") and read_file("map/new.area") is none
    expect read_file("map/t1.area") == box(0, 0, 20, 10)
    expect read_file("map/t1/a.area") == box(0, 0, 10, 10)
  })
}

test "a to-do file that's named like an area is refused wherever it is" with scenarios {
  with_map([], () => {
    write_file("map/w.area", west(10))
    write_file("master/x.area", box(20, 0, 30, 10))
    file_details.make_symlink("../master/x.area", "map/x.area")
    file_details.make_symlink("master/x.area", "list")
    todo = each("map/x.area", "master/x.area", "master/new.area", "list")
    watcher = start_command("map --wait 2s --todo {todo}")
    wait(1s)
    expect read_file("master/x.area") == box(20, 0, 30, 10) and read_file("master/new.area") is none
    expect watcher.wait_for_exit(1s) == 1 and watcher.stderr().contains(todo)

    other = start_command("map --wait 2s --todo master/x.area.txt")
    wait(3s)
    expect read_file("master/x.area.txt") == other.stdout()
      and other.stdout().starts_with("fault 1")
  })
}

// The to-do file leads by up to three links, from folder to folder, to a file that may be missing.
test "the watcher changes no file that's named like an area, or that such a name leads to" (
  seed: u32,
) with scenarios {
  var rng = random.new(seed), chain = List<Text>()
  for at in 0..1 + rng.below(4) {
    folder = ["map", "map/t1", "master", "backup"][rng.below(4)]
    (start, ending) =
      (["", "", "."][rng.below(3)], ["", ".txt", ".area.txt", ".area"][rng.below(4)])
    chain.push("{folder}/{start}list{at}{ending}")
  }

  (last, outline) = (chain[chain.size - 1], if rng.below(3) > 0 { east(10) } else { none })
  with_map([], () => {
    for folder in ["map", "map/t1", "master", "backup"] { write_file("{folder}/w.area", west(10)) }
    if outline is some(text) { write_file(last, text) }
    for at in 1..chain.size {
      up = "../".repeat(chain[at - 1].count("/"))
      file_details.make_symlink(system.any_path(up + chain[at]), system.any_path(chain[at - 1]))
    }

    watcher = start_command("map --todo {chain[0]}")
    wait(1s)

    // The program's limits hide the name of a third link.
    if (chain.first_items(2) + [last]).any(path => path.ends_with(".area")) {
      expect read_file(last) == outline
      expect watcher.wait_for_exit(1s) == 1 and watcher.stderr().contains(chain[0])
    } else {
      expect read_file(last) == "" and watcher.stderr().starts_with("watching")
    }
  })
}
