// Helpers for the tests in this folder, which run the real main on a simulated machine. The map is
// the folder `map`. The scripts in test/ use the real machine.
import io
import server/scenarios { HostProcess, start_command, wait, write_file }
import /src/main

// The text of a rectangle's file.
pub fn box(west: Int, south: Int, east: Int, north: Int) -> Text {
  "{west} {south}\n{east} {south}\n{east} {north}\n{west} {north}\n"
}

pub fn strip(west: Int, east: Int) -> Text { box(west, 0, east, 10) }

// Two strips that meet when they're given the same border.
pub fn west(border: Int) -> Text { strip(0, border) }
pub fn east(border: Int) -> Text { strip(border, 20) }

// An area's path in the map, without its ending, and the text of its file.
pub type Area = (Text, Text)

// Two squares that share the line x = 10, under two pairs of names.
pub const squares: List<Area> = [("a", west(10)), ("b", east(10))]
pub const west_and_east: List<Area> = [("w", west(10)), ("e", east(10))]

// Two tracts of two blocks each, in a row.
pub const tracts: List<Area> = [
  ("t1", strip(0, 20)),
  ("t2", strip(20, 40)),
  ("t1/a", strip(0, 10)),
  ("t1/b", strip(10, 20)),
  ("t2/c", strip(20, 30)),
  ("t2/d", strip(30, 40)),
]

// Runs the scene on a machine that has these areas, and no watcher yet.
pub fn with_map(areas: [Area], scene: fn()) {
  paths = areas.map(((name, _)) => "map/{name}.area")
  files = List.filled_by(areas.size, at => (paths[at][..], areas[at].1.bytes))
  scenarios.run(main.main, autostart: false, files: files, () => {
    io.make_folders("map", durable: false)
    scene()
  })
}

// Returns 1 s after the start. The wait is 30 s, unless the options give another.
pub fn start_watcher(options: Str, area_count: Int) -> HostProcess {
  watcher = start_command("map {options}")
  wait(1s)
  expect watcher.stderr().starts_with("watching {area_count} areas")
  watcher
}

// The scene begins 1 s after a watcher has started on these areas.
pub fn with_watcher(areas: [Area], options: Str, scene: fn(HostProcess)) {
  with_map(areas, () => scene(start_watcher(options, areas.size)))
}

pub fn save_strip(name: Str, west: Int, east: Int) {
  write_file("map/{name}.area", strip(west, east))
}

// These three take paths in the map.
pub fn move(from: Str, to: Str) { io.rename(inside(from), inside(to), durable: false) }
pub fn make_folder(path: Str) { io.make_folders(inside(path), durable: false) }

pub fn inside(path: Str, top: Path = "map") -> Path {
  top.inside(path) else panic("it is a plain path")
}

// The heading when the two squares have come apart.
pub const first_warning = "fault 1: borders don't meet in a.area, b.area"

// What's said of a file that has a word on its first line.
pub const typing_error = "can't be used: line 1 isn't two whole numbers"

// Each notice that's been printed, with the lines below its heading.
pub fn notices(watcher: HostProcess) -> List<Text> {
  var found = List<Text>()
  for line in watcher.stdout().lines() {
    if not line.starts_with(" ") { found.push("") }
    found[found.size - 1].add("{line}\n")
  }

  found
}

pub fn headings(watcher: HostProcess) -> Text {
  watcher.stdout().lines().filter(line => not line.starts_with(" ")).join("; ")
}

// All that's been printed, without the times of the saves.
pub fn untimed(watcher: HostProcess) -> Text {
  watcher.stdout().lines().map(line => line.cut_text(" at 2027").0).join("\n")
}

// Waits until 0.1 s after a notice is due, and checks that it came in the last 0.2 s.
pub fn expect_after(watcher: HostProcess, due: Duration, notice: Str) {
  before = untimed(watcher)
  wait(due - 100ms)
  expect untimed(watcher) == before
  wait(200ms)
  expect untimed(watcher).strip_prefix(before)?.trim() == notice
}

pub fn expect_no_more(watcher: HostProcess) {
  before = watcher.stdout()
  wait(1m)
  expect watcher.stdout() == before
}
