// Starting and stopping. The other tests that run main are in scenes/, by their subjects.
import server/scenarios { run_command, wait, write_file }
import ./scenes/machine { squares, west, with_map, with_watcher }

test "stopping says how many faults are open" with scenarios {
  with_watcher(squares, "", watcher => {
    write_file("map/a.area", west(8))
    wait(1s)
    watcher.signal(:term)
    expect watcher.wait_for_exit(1s) == 143
    expect watcher.stderr().ends_with("stopped with 1 fault still open\n")
  })
}

test "a wrong command line is refused" with scenarios {
  with_map([], () => {
    expect run_command("nowhere").exit_code == 1
    expect run_command("").exit_code == 2 and run_command("map --wait=-1s").exit_code == 2
  })
}
