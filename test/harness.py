# What the Python scripts here share: saving areas, and running the built program, $PROGRAM.
import os, subprocess, time
from pathlib import Path


def rectangle(west, south, east, north):
    return [(west, south), (east, south), (east, north), (west, north)]


def area_text(*rings, holes=()):
    """Each ring after the first is an island."""

    def lines(ring):
        return "".join("%d %d\n" % corner for corner in ring)

    return "island\n".join(map(lines, rings)) + "".join("hole\n" + lines(ring) for ring in holes)


def write(path, text):
    with open(path, "w") as file:
        file.write(text)


def save(path, *rings, holes=()):
    """Takes the area's path without its ending."""
    write(f"{path}.area", area_text(*rings, holes=holes))


def save_shore(count):
    """An area with one long, sloping edge, which has room for this many islands."""
    save("map/l", [(0, 0), (100 * count, 0), (100 * count, 17), (0, 10)])


def save_strays(count, shift, bottom):
    """One area of islands along that shore. Each overlaps it if the bottom is below 10."""
    wests = range(10 + shift, 100 * count, 100)
    save("map/a", *(rectangle(west, bottom, west + 10, 50) for west in wests))


class Watcher:
    """Watches a folder for as long as a `with` block lasts. It prints to the files `out` and `err`,
    which are named for the folder, unless `stdout` is given. Afterwards it has `processor_seconds`."""

    def __init__(self, folder, *options, stdout=None):
        name = str(folder).replace("/", "-")
        self.out, self.err = Path(f"{name}.out"), Path(f"{name}.err")
        with self.out.open("w") as out, self.err.open("w") as err:
            command = [os.environ["PROGRAM"], folder, *options]
            self.process = subprocess.Popen(command, stdout=stdout or out, stderr=err, text=True)

    def __enter__(self):
        return self

    def __exit__(self, *_):
        self.process.kill()
        if self.process.returncode is None:
            _, self.process.returncode, usage = os.wait4(self.process.pid, 0)
            self.processor_seconds = usage.ru_utime + usage.ru_stime

    def is_running(self):
        return self.process.poll() is None

    def output(self):
        return self.out.read_text()

    def headings(self):
        return [line for line in self.output().splitlines() if not line.startswith(" ")]

    def wait_until(self, is_done, seconds):
        """Returns whether it was done in time. The watcher mustn't stop meanwhile."""
        limit = time.monotonic() + seconds
        while not is_done():
            assert self.is_running(), f"the watcher stopped: {self.err.read_text()[-500:]}"
            if time.monotonic() >= limit:
                return False
            time.sleep(0.02)
        return True

    def wait_for(self, text, count=1, file=None, seconds=120, stage=None):
        """Waits until the output, or another file, has the text this many times. If the stage has a
        name, this prints how long it took."""
        started, path = time.monotonic(), Path(file or self.out)
        is_found = self.wait_until(lambda: path.read_text().count(text) >= count, seconds)
        assert is_found, f"{path} didn't have {count} of {text!r} within {seconds} s"
        if stage:
            print(f"{stage}: {time.monotonic() - started:.2f} s", flush=True)

    def wait_for_start(self, text="watching", **options):
        self.wait_for(text, file=self.err, **options)
