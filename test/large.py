#!/usr/bin/env python3
# Runs the built program, $PROGRAM, on a county-sized map: a grid of wiggly blocks, with one huge
# area around them. It prints how long each stage took. The grid's width can be given as an argument.
import os, sys
from harness import Watcher, save

WIDTH = int(sys.argv[1]) if len(sys.argv) > 1 else 100
STEPS, SIZE = 8, 1000


def side(x, y, dx, dy):
    """The points along one side of a block, from the corner (x, y), without the last."""
    points = []
    for step in range(STEPS):
        px, py = x * SIZE + dx * step * SIZE // STEPS, y * SIZE + dy * step * SIZE // STEPS
        wiggle = hash((px, py)) % 61 - 30 if step else 0
        points.append((px + wiggle * abs(dy), py + wiggle * abs(dx)))
    return points


def ring(x, y, width):
    points = []
    for dx, dy in (1, 0), (0, 1), (-1, 0), (0, -1):
        for _ in range(width):
            points += side(x, y, dx, dy)
            x, y = x + dx, y + dy
    return points


def shifted(points, shift):
    return [(x + shift, y) for x, y in points]


def save_all(shift):
    inner = shifted(ring(0, 0, WIDTH), shift)
    save("map/around", shifted(ring(-1, -1, WIDTH + 2), shift), holes=[inner])
    for x in range(WIDTH):
        for y in range(WIDTH):
            save(f"map/{x}-{y}", shifted(ring(x, y, 1), shift))


os.mkdir("map")
save_all(0)
with Watcher("map", "--wait", "1s") as watcher:
    watcher.wait_for_start(f"watching {WIDTH * WIDTH + 1:,} areas", stage="start")

    block = ring(0, 5, 1)
    x, y = block[-3]
    save("map/0-5", block[:-3] + [(x + 1, y)] + block[-2:])
    stage = "a corner that's one unit off, with a wait of 1 s"
    watcher.wait_for("opened by save 1: 0-5.area", stage=stage)
    headings = watcher.headings()
    assert headings == ["fault 1: borders don't meet in 0-5.area, around.area"], headings
    save("map/0-5", block)
    watcher.wait_for("fault 1 is repaired", stage="its repair")

    # A gap's rim is mended and its middle is left, which is still the same fault.
    os.remove("map/3-3.area")
    watcher.wait_for("3-3.area removed", stage="a removed block")
    save("map/3-3", ring(3, 3, 1), holes=[[(3400, 3400), (3600, 3400), (3500, 3600)]])
    watcher.wait_for("fault 2 has changed", stage="its return with a hole")
    save("map/3-3", ring(3, 3, 1))
    watcher.wait_for("fault 2 is repaired", stage="its repair")

    # Every file changes, and then one more fault shows that the watcher has caught up.
    save_all(7)
    os.remove("map/9-9.area")
    watcher.wait_for("9-9.area removed", stage="moving the whole map")
    save("map/9-9", shifted(ring(9, 9, 1), 7))
    watcher.wait_for("9-9.area created", stage="its repair")
    watcher.process.terminate()
    watcher.process.wait()
    assert "still open" not in watcher.err.read_text()
