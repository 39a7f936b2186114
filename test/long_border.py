#!/usr/bin/env python3
# A long check makes every warning late. This has the built program, $PROGRAM, check edits to a long,
# wiggly border, laid in several directions. The processor time mustn't depend much on which.
import math, os, random, subprocess, time

CORNERS, STEP = 6000, 10
LENGTH = CORNERS * STEP


def seconds_for(lay):
    """`lay` turns a distance along the border and one across it into a point."""
    top = lay.__name__
    os.mkdir(top)
    rng = random.Random(1)
    border = [(at * STEP, rng.randint(-50, 50)) for at in range(CORNERS + 1)]

    def save(name, back, shift=0):
        corners = [(along, across + shift) for along, across in border]
        corners += [(along, back) for along in range(LENGTH, -1, -LENGTH // 50)]
        with open(f"{top}/{name}.area", "w") as file:
            file.write("".join("%d %d\n" % lay(*corner) for corner in corners))

    def wait_for(text):
        limit = time.monotonic() + 120
        while text not in open(output.name).read():
            assert time.monotonic() < limit and watcher.poll() is None, f"{top}: no {text!r}"
            time.sleep(0.02)

    save("a", -1000)
    save("b", 1000)
    output = open(f"{top}.out", "w")
    command = [os.environ["PROGRAM"], top, "--wait", "0s"]
    watcher = subprocess.Popen(command, stdout=output, stderr=output)
    try:
        wait_for("watching")
        for number, shift in enumerate([-1, -2, 1], 1):
            save("a", -1000, shift)
            wait_for(f"by save {number}")
        save("b", 1000, 1)
        wait_for("is repaired")
    finally:
        watcher.kill()
    usage = os.wait4(watcher.pid, 0)[2]
    return usage.ru_utime + usage.ru_stime


def north_south(along, across):
    return across, along


def east_west(along, across):
    return along, across


def west_east(along, across):
    return -along, -across


def diagonal(along, across):
    return along - across, along + across


def arch(along, across):
    """Runs every way in turn."""
    radius = LENGTH / 5
    return (radius + across) * math.cos(along / radius), (radius + across) * math.sin(along / radius)


usual, slow = seconds_for(north_south), []
for lay in east_west, west_east, diagonal, arch:
    seconds = seconds_for(lay)
    print(f"{lay.__name__}: {seconds:.2f} s, against {usual:.2f} s", flush=True)
    if seconds > 6 * usual:
        slow.append(lay.__name__)
assert not slow, f"these borders took over six times as long: {slow}"
