// Starting and stopping. The other tests that run main are in scenes/, by their subjects.
import server/scenarios { read_file, run_command, wait, write_file }
import ./scenes/machine { squares, west, west_and_east, with_map, with_watcher }

test "stopping says how many faults are open" with scenarios {
  with_watcher(squares, "", watcher => {
    write_file("map/a.area", west(8))
    wait(1s)
    watcher.signal(:term)
    expect watcher.wait_for_exit(1s) == 143
    expect watcher.stderr().ends_with("stopped with 1 fault still open\n")
  })
}

test "a hangup ends the watcher by that signal, and leaves the to-do file" with scenarios {
  with_watcher(west_and_east, "--wait 2s --todo todo.txt", watcher => {
    write_file("map/w.area", west(8))
    wait(3s)
    watcher.signal(:hup)
    expect watcher.wait_for_exit(1s) == 129
    expect watcher.stderr().ends_with("stopped with 1 fault still open\n")
    expect watcher.stdout().starts_with("fault 1: ") and watcher.stdout().count("\n") == 4
    expect read_file("todo.txt") == watcher.stdout()
  })
}

test "a wrong command line is refused" with scenarios {
  with_map([], () => {
    expect run_command("nowhere").exit_code == 1
    expect run_command("").exit_code == 2 and run_command("map --wait=-1s").exit_code == 2
  })
}
