#!/usr/bin/env python3
# A long check makes every warning late. This has the built program, $PROGRAM, check a second wrong
# try at thousands of islands in a sea. Another file's warning has to come on time, and the processor
# time has to grow about as the islands do, whichever side is moved and however they're filed.
import os
from harness import Watcher, area_text, rectangle, write


def retry(name, side, holes_by=1, islands_by=0, in_one_file=False):
    """The sea's holes are moved by 1, and then the holes and the islands are put this far out. Returns
    the processor time."""
    os.mkdir(name)
    places = [(100 * i + 30, 100 * j + 30) for i in range(side) for j in range(side)]

    def islands(by):
        return [rectangle(x + by, y + by, x + by + 30, y + by + 30) for x, y in places]

    def sea_file(by):
        return {"sea": area_text(rectangle(0, 0, 100 * side, 100 * side), holes=islands(by))}

    def island_files(by):
        if in_one_file:
            return {"islands": area_text(*islands(by))}
        return {f"i{x}_{y}": area_text(island) for (x, y), island in zip(places, islands(by))}

    # The texts are made first, since saves that take over 0.2 s in all are split between two checks.
    def save_together(files):
        for area, text in files.items():
            write(f"{name}/{area}.area", text)

    save_together(sea_file(0) | island_files(0))
    with Watcher(name, "--wait", "2s", "--todo", f"{name}.txt") as watcher:
        watcher.wait_for_start(seconds=60)
        save_together(sea_file(1))
        watcher.wait_for("borders don't meet", count=len(places), seconds=60)
        save_together(island_files(islands_by) | sea_file(holes_by) | {"x": "oops"})
        watcher.wait_for("x.area can't be used", seconds=6)
    return watcher.processor_seconds


for name, moves in [
    ("islands", dict(islands_by=2)),
    ("holes", dict(holes_by=2)),
    ("both", dict(holes_by=3, islands_by=2, in_one_file=True)),
]:
    few, many = (retry(f"{name}{side}", side, **moves) for side in (25, 70))
    print(f"{name}: {few:.2f} s, and {many:.2f} s for about 8 times as many", flush=True)
    assert many < 20 * few
