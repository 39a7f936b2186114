#!/usr/bin/env python3
# Thousands of islands stray across one sloping edge, and the built program, $PROGRAM, has to keep
# them apart. It prints how long each stage took. Their count can be given as an argument.
import os, re, subprocess, sys, time

COUNT = int(sys.argv[1]) if len(sys.argv) > 1 else 3000
LENGTH = 100 * COUNT


def save(name, *rings):
    with open(f"map/{name}.area", "w") as file:
        file.write("island\n".join("".join(f"{x} {y}\n" for x, y in ring) for ring in rings))


def save_islands(shift, bottom):
    wests = range(10 + shift, LENGTH, 100)
    save("a", *([(x, bottom), (x + 10, bottom), (x + 10, 50), (x, 50)] for x in wests))


def wait_for(heading, stage):
    """Each fault has to get this heading, and there may be no others."""
    started = time.monotonic()
    while len(re.findall(heading, open("out").read())) < COUNT:
        assert time.monotonic() < started + 120 and watcher.poll() is None, f"too few {heading!r}"
        time.sleep(0.05)
    print(f"{stage}: {time.monotonic() - started:.2f} s", flush=True)
    assert sorted(map(int, re.findall(heading, open("out").read()))) == list(range(1, COUNT + 1))


os.mkdir("map")
save("l", [(0, 0), (LENGTH, 0), (LENGTH, 17), (0, 10)])
save_islands(0, 8)
command = [os.environ["PROGRAM"], "map", "--wait", "0s"]
watcher = subprocess.Popen(command, stdout=open("out", "w"), stderr=open("err", "w"))
try:
    wait_for(r"fault (\d+): ", "finding them")
    save_islands(20, 7)
    wait_for(r"fault (\d+) has changed", "moving them all")
    save_islands(20, 30)
    wait_for(r"fault (\d+) is repaired", "putting them back")
    crossings = re.findall(r"l\.area from .* crosses (.*)", open("out").read())
    assert len(crossings) == 2 * COUNT and all(line.count("(") == 2 for line in crossings)
finally:
    watcher.kill()
