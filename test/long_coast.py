#!/usr/bin/env python3
# A long check makes every warning late. This has the built program, $PROGRAM, check a long coast
# that's trimmed in two files at once, and times the warning for a third.
import os, subprocess, time


def trim(name, corners, before, after):
    """`before` and `after` give the coast's height at each corner."""
    os.mkdir(name)

    def save(height):
        for area, first in ("w", 0), ("e", corners):
            coast = [(10 * at, height(at)) for at in range(first, first + corners + 1)]
            ring = [(coast[0][0], 0), *coast, (coast[-1][0], 0)]
            with open(f"{name}/{area}.area", "w") as file:
                file.write("".join("%d %d\n" % corner for corner in ring))

    def wait_for(text, seconds):
        limit = time.monotonic() + seconds
        while text not in open(output.name).read():
            assert time.monotonic() < limit and watcher.poll() is None, f"{name}: no {text!r}"
            time.sleep(0.02)

    save(before)
    output = open(f"{name}.out", "w")
    command = [os.environ["PROGRAM"], name, "--wait", "2s", "--todo", f"{name}.txt"]
    watcher = subprocess.Popen(command, stdout=output, stderr=output)
    try:
        wait_for("watching", 60)
        save(after)
        with open(f"{name}/x.area", "w") as file:
            file.write("oops")
        wait_for("x.area can't be used", 6)
    finally:
        watcher.kill()


def teeth(at):
    return 10000 + 50 * (at % 2)


trim("toothed", 2000, teeth, lambda at: teeth(at) - 5)
