#!/usr/bin/env python3
# A long check makes every warning late. This has the built program, $PROGRAM, check long coasts that
# are trimmed in two files at once. A third file's warning has to come on time, and the processor
# time has to grow about as the coast does, whatever its shape.
import os, random
from harness import Watcher, save, write


def trim(name, corners, before, after, lay=lambda x, y: (x, y)):
    """`before` and `after` give the coast's height at each corner. Returns the processor time."""
    os.mkdir(name)

    def save_both(height):
        for area, first in ("w", 0), ("e", corners):
            coast = [(10 * at, height(at)) for at in range(first, first + corners + 1)]
            ring = [(coast[0][0], 0), *coast, (coast[-1][0], 0)]
            save(f"{name}/{area}", [lay(*corner) for corner in ring])

    save_both(before)
    with Watcher(name, "--wait", "2s", "--todo", f"{name}.txt") as watcher:
        watcher.wait_for_start(seconds=60)
        save_both(after)
        write(f"{name}/x.area", "oops")
        watcher.wait_for("x.area can't be used", seconds=6 * corners / 2000)
    return watcher.processor_seconds


def teeth(at):
    return 10000 + 50 * (at % 2)


def toothed(name, corners):
    return trim(name, corners, teeth, lambda at: teeth(at) - 5)


def slanting(name, corners):
    """The areas meet at the tip of a tooth, and lines that just clear the tips run on for ever."""
    cut = lambda at: teeth(at + 1) - 100
    return trim(name, corners, lambda at: teeth(at + 1), cut, lambda x, y: (3 * x - y, x + 3 * y))


def rough(name, corners):
    """The new coast keeps crossing the old one."""
    rng = random.Random(1)
    heights = [10000 + rng.randint(0, 50) for _ in range(2 * corners + 2)]
    return trim(name, corners, heights.__getitem__, lambda at: heights[at + 1] - 20)


def bays(name, corners):
    """All the edges of each area's new bay are in sight of one another."""
    depth = lambda at: 5 + at % corners * (corners - at % corners)
    lay = lambda x, y: (x * corners // 30, y)
    return trim(name, corners, lambda _: corners**2, lambda at: corners**2 - depth(at), lay)


for shape in toothed, slanting, rough, bays:
    short, long = (shape(f"{shape.__name__}{corners}", corners) for corners in (2000, 16000))
    print(f"{shape.__name__}: {short:.2f} s, and {long:.2f} s for 8 times the corners", flush=True)
    assert long < 24 * short
