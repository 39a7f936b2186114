#!/usr/bin/env python3
# Has the built program, $PROGRAM, keep thousands of faults in a to-do file, which is read all the
# while. It prints how long each stage took. Their count can be given as an argument.
import os, re, signal, subprocess, sys, threading
from harness import Watcher, save_shore, save_strays

COUNT = int(sys.argv[1]) if len(sys.argv) > 1 else 3000
TODO = "map/todo.txt"


def still_to_do(output):
    """A warning ends with a save or with the start. One that's cut short doesn't count."""
    latest = {}
    for notice in re.findall(r"^fault .*\n(?:  .*\n)*", output, re.MULTILINE):
        number = int(re.match(r"fault (\d+)", notice)[1])
        if " is repaired\n" in notice:
            del latest[number]
        elif notice.endswith(("Z\n", "at the start\n")):
            latest[number] = notice
    return "".join(latest[number] for number in sorted(latest))


def new_watcher(stdout=None):
    return Watcher("map", "--wait", "1s", "--todo", TODO, stdout=stdout)


def expect_start():
    watcher.wait_for_start()
    assert watcher.err.read_text().startswith("watching 2 areas")


def keep_reading():
    while watcher.process.returncode is None:
        seen.add(open(TODO).read())


os.mkdir("map")
save_shore(COUNT)
save_strays(COUNT, 0, 8)
seen, lists = set(), {""}
with new_watcher() as watcher:
    expect_start()
    reader = threading.Thread(target=keep_reading)
    reader.start()
    for text, stage, next_save in [
        (": borders", "listing them", (20, 7)),
        ("has changed", "replacing them", (20, 30)),
        ("is repaired", "taking them out", None),
    ]:
        watcher.wait_for(text, count=COUNT, stage=stage)
        lists.add(open(TODO).read())
        assert open(TODO).read() == still_to_do(watcher.output())
        if next_save:
            save_strays(COUNT, *next_save)
reader.join()
assert len(lists) == 3 and seen <= lists

# The reader of a pipe stops reading, and the watcher is stopped before it's printed them all.
save_strays(COUNT, 0, 8)
with new_watcher(subprocess.PIPE) as watcher:
    expect_start()
    watcher.wait_for(": borders", count=COUNT, file=TODO, stage="listing them for a full pipe")
    watcher.process.terminate()
    assert watcher.process.wait(60) == -signal.SIGTERM
    printed = still_to_do(watcher.process.stdout.read())
    assert 0 < printed.count(": borders") < COUNT and open(TODO).read() == printed

# The option changes nothing on standard output.
command = [os.environ["PROGRAM"], "map", "--wait", "0s", "--todo", "/dev/stdout"]
refused = subprocess.run(command, capture_output=True, text=True, timeout=60)
assert refused.returncode == 1 and refused.stdout == "" and "/dev/stdout" in refused.stderr
