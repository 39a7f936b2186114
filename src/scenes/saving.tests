// Noticing saves, however quickly or slowly they're made.
import file_details
import io
import random
import server/scenarios { remove_file, wait, write_file }
import ./machine { east, first_warning, headings, squares, untimed, west, with_watcher }

test "a repair in time counts, though it's behind a flood of other files' events" with scenarios {
  with_watcher(squares, "", watcher => {
    write_file("map/a.area", west(8))
    wait(29.5s)
    watcher.signal(:stop)
    for count in 0..3000 { write_file("map/noise{count % 2}", "") }
    write_file("map/b.area", east(8))
    wait(2s)
    watcher.signal(:cont)
    wait(1m)
    expect watcher.stdout() == ""
  })
}

test "saves that never pause don't hold back a warning" with scenarios {
  with_watcher(squares, "", watcher => {
    for count in 0..206 {
      write_file("map/a.area", west(5 + count % 3))
      remove_file("map/other{count}.area")
      wait(150ms)
    }

    expect headings(watcher) == first_warning
  })
}

test "a file that's briefly missing during a save doesn't restart the wait" with scenarios {
  with_watcher(squares, "", watcher => {
    inside = "1 1\n2 1\n1 2\n"
    write_file("map/c.area", inside)
    wait(each(20s, 30.15s))
    remove_file("map/c.area")
    wait(100ms)
    write_file("map/c.area", inside)
    wait(11s)
    expect headings(watcher) == "fault 1: borders don't meet in a.area, c.area"
    expect not watcher.stdout().contains("save 2")
  })
}

// An area that's sound, apart from its islet in a.area.
const mainland = "30 0\n40 0\n40 10\n30 10\n"
const islet = "island\n1 1\n2 1\n1 2\n"

// Rewrites the file in place, and pauses when this many bytes are written.
fn write_slowly(path: Path, text: Str, bytes: Int, pause: Duration) {
  file = io.open_to_write(path, durable: false)
  file.resize(0)
  file.add(text[..bytes])
  wait(pause)
  file.add(text[bytes..])
  file.close()
}

test "a file that's half written doesn't restart the wait" with scenarios {
  with_watcher(squares, "", watcher => {
    write_file("map/c.area", mainland + islet)
    wait(20s)
    write_file("map/c.area", mainland + islet)
    wait(50ms)
    write_slowly("map/c.area", mainland + islet, mainland.size, 1s)
    wait(10s)
    expect headings(watcher) == "fault 1: borders don't meet in a.area, c.area"
  })
}

test "saving the same text changes nothing, however the saves are paced" (seed: u32)
    with scenarios {
  with_watcher(squares, "", watcher => {
    var rng = random.new(seed)
    text = mainland + islet
    write_file("map/c.area", text)
    wait(1s)
    warning_due = Clock.monotonic() + 30s
    while Clock.monotonic() < warning_due {
      pauses = [1ms, 100ms, 300ms, 3s]
      if rng.below(4) == 0 { io.remove("map/c.area", durable: false) }
      write_slowly("map/c.area", text, rng.below(text.size + 1), pauses[rng.below(4)])
      wait(pauses[rng.below(4)])
    }

    expect headings(watcher) == "fault 1: borders don't meet in a.area, c.area"
    wait(1m)
    expect untimed(watcher).ends_with("opened by save 1: c.area created")
    expect watcher.stdout().count("fault") == 1
  })
}

test "a file that's linked into place before it's closed is read" with scenarios {
  with_watcher(squares, "", watcher => {
    file = io.create_new("draft", replacing: none)
    file.add(mainland + islet)
    file_details.make_hard_link("draft", "map/c.area")
    wait(50ms)
    file.close()
    wait(31s)
    expect headings(watcher) == "fault 1: borders don't meet in a.area, c.area"
  })
}
