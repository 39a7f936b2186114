#!/usr/bin/env python3
# A long check makes every warning late. This has the built program, $PROGRAM, check edits to a long,
# wiggly border, laid in several directions. The processor time mustn't depend much on which.
import math, os, random
from harness import Watcher, save

CORNERS, STEP = 6000, 10
LENGTH = CORNERS * STEP


def seconds_for(lay):
    """`lay` turns a distance along the border and one across it into a point."""
    top = lay.__name__
    os.mkdir(top)
    rng = random.Random(1)
    border = [(at * STEP, rng.randint(-50, 50)) for at in range(CORNERS + 1)]

    def save_side(name, back, shift=0):
        corners = [(along, across + shift) for along, across in border]
        corners += [(along, back) for along in range(LENGTH, -1, -LENGTH // 50)]
        save(f"{top}/{name}", [lay(*corner) for corner in corners])

    save_side("a", -1000)
    save_side("b", 1000)
    with Watcher(top, "--wait", "0s") as watcher:
        watcher.wait_for_start()
        for number, shift in enumerate([-1, -2, 1], 1):
            save_side("a", -1000, shift)
            watcher.wait_for(f"by save {number}")
        save_side("b", 1000, 1)
        watcher.wait_for("is repaired")
    return watcher.processor_seconds


def north_south(along, across):
    return across, along


def east_west(along, across):
    return along, across


def west_east(along, across):
    return -along, -across


def diagonal(along, across):
    return along - across, along + across


def arch(along, across):
    """Runs every way in turn."""
    radius = LENGTH / 5
    return (radius + across) * math.cos(along / radius), (radius + across) * math.sin(along / radius)


usual, slow = seconds_for(north_south), []
for lay in east_west, west_east, diagonal, arch:
    seconds = seconds_for(lay)
    print(f"{lay.__name__}: {seconds:.2f} s, against {usual:.2f} s", flush=True)
    if seconds > 6 * usual:
        slow.append(lay.__name__)
assert not slow, f"these borders took over six times as long: {slow}"
