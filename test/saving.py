#!/usr/bin/env python3
# However a file comes to hold a new outline, the built program, $PROGRAM, has to notice. Each way of
# saving has a watcher of its own, and first opens a fault and then repairs it.
import ctypes, mmap, os, subprocess, time
from concurrent.futures import ThreadPoolExecutor

libc = ctypes.CDLL(None)
AT_FDCWD, RENAME_EXCHANGE = -100, 2


def strip(west, east):
    return f"{west} 0\n{east} 0\n{east} 10\n{west} 10\n".encode()


def write(path, text):
    with open(path, "wb") as file:
        file.write(text)


def in_place(top, text):
    write(f"{top}/now/map/a.area", text)


def renamed_over(top, text):
    write(f"{top}/draft", text)
    os.rename(f"{top}/draft", f"{top}/now/map/a.area")


def linked_before_closing(top, text):
    with open(f"{top}/draft", "wb", buffering=0) as file:
        file.write(text)
        os.remove(f"{top}/now/map/a.area")
        time.sleep(0.5)
        os.link(f"{top}/draft", f"{top}/now/map/a.area")
        time.sleep(0.5)
    os.remove(f"{top}/draft")


def through_another_name(top, text):
    write(f"{top}/twin", text)


def left_open(top, text):
    os.write(os.open(f"{top}/now/map/a.area", os.O_WRONLY | os.O_TRUNC), text)


def while_another_has_it_open(top, text):
    os.open(f"{top}/now/map/a.area", os.O_WRONLY)
    in_place(top, text)


def through_a_mapping(top, text):
    with open(f"{top}/now/map/a.area", "r+b") as file, mmap.mmap(file.fileno(), 0) as mapped:
        mapped[:] = text


def in_a_fresh_checkout(top, text):
    os.makedirs(f"{top}/next/map")
    write(f"{top}/next/map/a.area", text)
    write(f"{top}/next/map/b.area", strip(20, 30))
    fresh, current = f"{top}/next".encode(), f"{top}/now".encode()
    assert libc.renameat2(AT_FDCWD, fresh, AT_FDCWD, current, RENAME_EXCHANGE) == 0
    os.rename(fresh, f"{top}/before{time.monotonic()}")


def notices(save):
    top = save.__name__
    os.makedirs(f"{top}/now/map")
    write(f"{top}/now/map/a.area", strip(10, 20))
    write(f"{top}/now/map/b.area", strip(20, 30))
    os.link(f"{top}/now/map/a.area", f"{top}/twin")
    output = open(f"{top}/out", "w")
    command = [os.environ["PROGRAM"], f"{top}/now/map", "--wait", "1s"]
    watcher = subprocess.Popen(command, stdout=output, stderr=output)

    def prints(text):
        limit = time.monotonic() + 30
        while text not in open(output.name).read() and time.monotonic() < limit:
            time.sleep(0.05)
        return text in open(output.name).read()

    try:
        assert prints("watching")
        save(top, strip(10, 18))
        if not prints("a.area from (18, 0) to (18, 10) borders a gap"):
            return False
        save(top, strip(10, 20))
        return prints("is repaired")
    finally:
        watcher.kill()


ways = [
    in_place,
    renamed_over,
    linked_before_closing,
    through_another_name,
    left_open,
    while_another_has_it_open,
    through_a_mapping,
    in_a_fresh_checkout,
]
with ThreadPoolExecutor(len(ways)) as pool:
    missed = [save.__name__ for save, is_seen in zip(ways, pool.map(notices, ways)) if not is_seen]
assert not missed, f"these saves went unnoticed: {missed}"
