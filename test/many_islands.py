#!/usr/bin/env python3
# A long check makes every warning late. This has the built program, $PROGRAM, check a second wrong
# try at thousands of islands in a sea. Another file's warning has to come on time, and the processor
# time has to grow about as the islands do, whichever side is moved and however they're filed.
import os, subprocess, time


def retry(name, side, holes_by=1, islands_by=0, in_one_file=False):
    """The sea's holes are moved by 1, and then the holes and the islands are put this far out. Returns
    the processor time."""
    os.mkdir(name)
    places = [(100 * i + 30, 100 * j + 30) for i in range(side) for j in range(side)]

    def square(x, y, size):
        return f"{x} {y}\n{x + size} {y}\n{x + size} {y + size}\n{x} {y + size}\n"

    def save(area, text):
        with open(f"{name}/{area}.area", "w") as file:
            file.write(text)

    def save_sea(by):
        holes = (square(x + by, y + by, 30) for x, y in places)
        save("sea", "hole\n".join([square(0, 0, 100 * side), *holes]))

    def save_islands(by):
        if in_one_file:
            return save("islands", "island\n".join(square(x + by, y + by, 30) for x, y in places))
        for x, y in places:
            save(f"i{x}_{y}", square(x + by, y + by, 30))

    def wait_for(text, count, seconds):
        limit = time.monotonic() + seconds
        while open(output.name).read().count(text) < count:
            assert time.monotonic() < limit and watcher.poll() is None, f"{name}: no {text!r}"
            time.sleep(0.05)

    save_sea(0)
    save_islands(0)
    output = open(f"{name}.out", "w")
    command = [os.environ["PROGRAM"], name, "--wait", "2s", "--todo", f"{name}.txt"]
    watcher = subprocess.Popen(command, stdout=output, stderr=output)
    try:
        wait_for("watching", 1, 60)
        save_sea(1)
        wait_for("borders don't meet", len(places), 60)
        save_islands(islands_by)
        save_sea(holes_by)
        save("x", "oops")
        wait_for("x.area can't be used", 1, 6)
    finally:
        watcher.kill()
    usage = os.wait4(watcher.pid, 0)[2]
    return usage.ru_utime + usage.ru_stime


for name, moves in [
    ("islands", dict(islands_by=2)),
    ("holes", dict(holes_by=2)),
    ("both", dict(holes_by=3, islands_by=2, in_one_file=True)),
]:
    few, many = (retry(f"{name}{side}", side, **moves) for side in (25, 70))
    print(f"{name}: {few:.2f} s, and {many:.2f} s for about 8 times as many", flush=True)
    assert many < 20 * few
