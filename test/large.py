#!/usr/bin/env python3
# Runs the built program, $PROGRAM, on a county-sized map: a grid of wiggly blocks, with one huge
# area around them. It prints how long each stage took. The grid's width can be given as an argument.
import os, subprocess, sys, time

WIDTH = int(sys.argv[1]) if len(sys.argv) > 1 else 100
STEPS, SIZE = 8, 1000


def side(x, y, dx, dy):
    """The points along one side of a block, from the corner (x, y), without the last."""
    points = []
    for step in range(STEPS):
        px, py = x * SIZE + dx * step * SIZE // STEPS, y * SIZE + dy * step * SIZE // STEPS
        wiggle = hash((px, py)) % 61 - 30 if step else 0
        points.append((px + wiggle * abs(dy), py + wiggle * abs(dx)))
    return points


def ring(x, y, width):
    points = []
    for dx, dy in (1, 0), (0, 1), (-1, 0), (0, -1):
        for _ in range(width):
            points += side(x, y, dx, dy)
            x, y = x + dx, y + dy
    return points


def save(name, *rings, shift=0):
    with open(f"map/{name}.area", "w") as file:
        file.write("hole\n".join("".join(f"{x + shift} {y}\n" for x, y in r) for r in rings))


def save_all(shift):
    save("around", ring(-1, -1, WIDTH + 2), ring(0, 0, WIDTH), shift=shift)
    for x in range(WIDTH):
        for y in range(WIDTH):
            save(f"{x}-{y}", ring(x, y, 1), shift=shift)


def wait_for(path, text, stage):
    started = time.monotonic()
    while text not in open(path).read():
        assert time.monotonic() < started + 120 and watcher.poll() is None, f"no {text!r}"
        time.sleep(0.02)
    print(f"{stage}: {time.monotonic() - started:.2f} s", flush=True)


os.mkdir("map")
save_all(0)
command = [os.environ["PROGRAM"], "map", "--wait", "1s"]
watcher = subprocess.Popen(command, stdout=open("out", "w"), stderr=open("err", "w"))
try:
    wait_for("err", f"watching {WIDTH * WIDTH + 1:,} areas", "start")

    block = ring(0, 5, 1)
    x, y = block[-3]
    save("0-5", block[:-3] + [(x + 1, y)] + block[-2:])
    wait_for("out", "opened by save 1: 0-5.area", "a corner that's one unit off, with a wait of 1 s")
    headings = [line for line in open("out") if not line.startswith(" ")]
    assert headings == ["fault 1: borders don't meet in 0-5.area, around.area\n"], headings
    save("0-5", block)
    wait_for("out", "fault 1 is repaired", "its repair")

    # A gap's rim is mended and its middle is left, which is still the same fault.
    os.remove("map/3-3.area")
    wait_for("out", "3-3.area removed", "a removed block")
    save("3-3", ring(3, 3, 1), [(3400, 3400), (3600, 3400), (3500, 3600)])
    wait_for("out", "fault 2 has changed", "its return with a hole")
    save("3-3", ring(3, 3, 1))
    wait_for("out", "fault 2 is repaired", "its repair")

    # Every file changes, and then one more fault shows that the watcher has caught up.
    save_all(7)
    os.remove("map/9-9.area")
    wait_for("out", "9-9.area removed", "moving the whole map")
    save("9-9", ring(9, 9, 1), shift=7)
    wait_for("out", "9-9.area created", "its repair")
    watcher.terminate()
    watcher.wait()
    assert "still open" not in open("err").read()
finally:
    watcher.kill()
