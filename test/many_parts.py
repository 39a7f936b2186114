#!/usr/bin/env python3
# Runs the built program, $PROGRAM, on a county of 1,000 tracts of 100 blocks each. It prints how
# long each warning took, with a wait of 2 s.
import os, signal, time
from harness import Watcher, rectangle, save

COLUMNS, ROWS, WAIT = 40, 25, 2


def save_box(name, *sides):
    save(f"map/{name}", rectangle(*sides))


# A warning mustn't be early. The time that it may be late allows for a slow, busy machine.
def expect_warning(text, saved, stage):
    watcher.wait_for(text)
    took = time.monotonic() - saved
    print(f"{stage}: {took:.2f} s", flush=True)
    assert WAIT <= took < WAIT + 10


def fault_headings():
    return [line for line in watcher.headings() if line.startswith("fault")]


os.makedirs("map/county")
save_box("county", 0, 0, 100 * COLUMNS, 100 * ROWS)
for column in range(COLUMNS):
    for row in range(ROWS):
        tract, x, y = f"county/{column}-{row}", 100 * column, 100 * row
        save_box(tract, x, y, x + 100, y + 100)
        os.mkdir(f"map/{tract}")
        for block in range(100):
            west, south = x + block % 10 * 10, y + block // 10 * 10
            save_box(f"{tract}/{block}", west, south, west + 10, south + 10)

with Watcher("map", "--parts", "--wait", f"{WAIT}s") as watcher:
    watcher.wait_for_start("watching 101,001 areas", stage="start")

    saved = time.monotonic()
    save_box("county/0-0/0", 1, 0, 10, 10)
    expect_warning("opened by save 1: county/0-0/0.area", saved, "a block that's drawn back")
    save_box("county/0-0/0", 0, 0, 10, 10)
    watcher.wait_for("fault 1 is repaired")

    saved = time.monotonic()
    save_box("county", 0, 0, 100 * COLUMNS + 1, 100 * ROWS)
    expect_warning("opened by save 3: county.area", saved, "the county's edge")
    save_box("county", 0, 0, 100 * COLUMNS, 100 * ROWS)
    watcher.wait_for("fault 2 is repaired")

    saved = time.monotonic()
    os.remove("map/county/5-5/0.area")
    time.sleep(1)
    os.rename("map/county", "map/shire")
    os.rename("map/county.area", "map/shire.area")
    expect_warning("fault 3: borders don't meet in shire/5-5.area", saved, "a renamed county")
    save_box("shire/5-5/0", 500, 500, 510, 510)
    watcher.wait_for("fault 3 is repaired")
    assert len(fault_headings()) == 6, fault_headings()

    # A folder keeps its fault even if the report of its renaming is lost in a flood of events.
    save_box("shire/1-0/0", 101, 0, 110, 10)
    watcher.wait_for("fault 4: borders don't meet in shire/1-0.area")
    watcher.process.send_signal(signal.SIGSTOP)
    for count in range(int(open("/proc/sys/fs/inotify/max_queued_events").read())):
        open(f"map/noise{count % 2}", "w").close()
    os.rename("map/shire/1-0", "map/shire/new")
    os.rename("map/shire/1-0.area", "map/shire/new.area")
    watcher.process.send_signal(signal.SIGCONT)
    watcher.wait_for("fault 4 has changed: borders don't meet in shire/new.area")
    assert len(fault_headings()) == 8, fault_headings()
