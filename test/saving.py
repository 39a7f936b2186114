#!/usr/bin/env python3
# However a file comes to hold a new outline, the built program, $PROGRAM, has to notice. Each way of
# saving has a watcher of its own, and first opens a fault and then repairs it.
import ctypes, mmap, os, time
from concurrent.futures import ThreadPoolExecutor
from harness import Watcher, area_text, rectangle, write

libc = ctypes.CDLL(None)
AT_FDCWD, RENAME_EXCHANGE = -100, 2


def strip(west, east):
    return area_text(rectangle(west, 0, east, 10))


def in_place(top, text):
    write(f"{top}/now/map/a.area", text)


def renamed_over(top, text):
    write(f"{top}/draft", text)
    os.rename(f"{top}/draft", f"{top}/now/map/a.area")


def linked_before_closing(top, text):
    with open(f"{top}/draft", "wb", buffering=0) as file:
        file.write(text.encode())
        os.remove(f"{top}/now/map/a.area")
        time.sleep(0.5)
        os.link(f"{top}/draft", f"{top}/now/map/a.area")
        time.sleep(0.5)
    os.remove(f"{top}/draft")


def through_another_name(top, text):
    write(f"{top}/twin", text)


def left_open(top, text):
    os.write(os.open(f"{top}/now/map/a.area", os.O_WRONLY | os.O_TRUNC), text.encode())


def while_another_has_it_open(top, text):
    os.open(f"{top}/now/map/a.area", os.O_WRONLY)
    in_place(top, text)


def through_a_mapping(top, text):
    with open(f"{top}/now/map/a.area", "r+b") as file, mmap.mmap(file.fileno(), 0) as mapped:
        mapped[:] = text.encode()


def in_a_fresh_checkout(top, text):
    os.makedirs(f"{top}/next/map")
    write(f"{top}/next/map/a.area", text)
    write(f"{top}/next/map/b.area", strip(20, 30))
    fresh, current = f"{top}/next".encode(), f"{top}/now".encode()
    assert libc.renameat2(AT_FDCWD, fresh, AT_FDCWD, current, RENAME_EXCHANGE) == 0
    os.rename(fresh, f"{top}/before{time.monotonic()}")


def notices(save):
    top = save.__name__
    os.makedirs(f"{top}/now/map")
    write(f"{top}/now/map/a.area", strip(10, 20))
    write(f"{top}/now/map/b.area", strip(20, 30))
    os.link(f"{top}/now/map/a.area", f"{top}/twin")
    with Watcher(f"{top}/now/map", "--wait", "1s") as watcher:

        def prints(text):
            return watcher.wait_until(lambda: text in watcher.output(), 30)

        watcher.wait_for_start(seconds=30)
        save(top, strip(10, 18))
        if not prints("a.area from (18, 0) to (18, 10) borders a gap"):
            return False
        save(top, strip(10, 20))
        return prints("is repaired")


ways = [
    in_place,
    renamed_over,
    linked_before_closing,
    through_another_name,
    left_open,
    while_another_has_it_open,
    through_a_mapping,
    in_a_fresh_checkout,
]
with ThreadPoolExecutor(len(ways)) as pool:
    missed = [save.__name__ for save, is_seen in zip(ways, pool.map(notices, ways)) if not is_seen]
assert not missed, f"these saves went unnoticed: {missed}"
