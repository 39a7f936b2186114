#!/usr/bin/env python3
# Has the built program, $PROGRAM, keep thousands of faults in a to-do file, which is read all the
# while. It prints how long each stage took. Their count can be given as an argument.
import os, re, signal, subprocess, sys, threading, time

COUNT = int(sys.argv[1]) if len(sys.argv) > 1 else 3000
TODO = "map/todo.txt"


def save(name, *rings):
    with open(f"map/{name}.area", "w") as file:
        file.write("island\n".join("".join(f"{x} {y}\n" for x, y in ring) for ring in rings))


def save_islands(shift, bottom):
    wests = range(10 + shift, 100 * COUNT, 100)
    save("a", *([(x, bottom), (x + 10, bottom), (x + 10, 50), (x, 50)] for x in wests))


def still_to_do(output):
    """A warning ends with a save or with the start. One that's cut short doesn't count."""
    latest = {}
    for notice in re.findall(r"^fault .*\n(?:  .*\n)*", output, re.MULTILINE):
        number = int(re.match(r"fault (\d+)", notice)[1])
        if " is repaired\n" in notice:
            del latest[number]
        elif notice.endswith(("Z\n", "at the start\n")):
            latest[number] = notice
    return "".join(latest[number] for number in sorted(latest))


def start(stdout):
    command = [os.environ["PROGRAM"], "map", "--wait", "1s", "--todo", TODO]
    watcher = subprocess.Popen(command, stdout=stdout, stderr=subprocess.PIPE, text=True)
    assert watcher.stderr.readline().startswith("watching 2 areas")
    return watcher


def wait_for(path, text, stage):
    started = time.monotonic()
    while open(path).read().count(text) < COUNT:
        assert time.monotonic() < started + 120 and watcher.poll() is None, f"too few {text!r}"
        time.sleep(0.02)
    print(f"{stage}: {time.monotonic() - started:.2f} s", flush=True)


def keep_reading():
    while watcher.poll() is None:
        seen.add(open(TODO).read())


os.mkdir("map")
save("l", [(0, 0), (100 * COUNT, 0), (100 * COUNT, 17), (0, 10)])
save_islands(0, 8)
watcher, seen, lists = start(open("out", "w")), set(), {""}
try:
    reader = threading.Thread(target=keep_reading)
    reader.start()
    for text, stage, next_save in [
        (": borders", "listing them", (20, 7)),
        ("has changed", "replacing them", (20, 30)),
        ("is repaired", "taking them out", None),
    ]:
        wait_for("out", text, stage)
        lists.add(open(TODO).read())
        assert open(TODO).read() == still_to_do(open("out").read())
        if next_save:
            save_islands(*next_save)
finally:
    watcher.kill()
reader.join()
assert len(lists) == 3 and seen <= lists

# The reader of a pipe stops reading, and the watcher is stopped before it's printed them all.
save_islands(0, 8)
watcher = start(subprocess.PIPE)
try:
    wait_for(TODO, ": borders", "listing them for a full pipe")
    watcher.terminate()
    assert watcher.wait(60) == -signal.SIGTERM
    printed = still_to_do(watcher.stdout.read())
    assert 0 < printed.count(": borders") < COUNT and open(TODO).read() == printed
finally:
    watcher.kill()

# The option changes nothing on standard output.
command = [os.environ["PROGRAM"], "map", "--wait", "0s", "--todo", "/dev/stdout"]
refused = subprocess.run(command, capture_output=True, text=True, timeout=60)
assert refused.returncode == 1 and refused.stdout == "" and "/dev/stdout" in refused.stderr
