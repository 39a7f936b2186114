#!/usr/bin/env python3
# Makes, moves and removes files and folders at random under the built program, $PROGRAM, at times
# while it's stopped. It has to end up knowing just what's there. The number of runs can be given as
# an argument.
import random, re, shutil, signal, sys, time
from concurrent.futures import ThreadPoolExecutor
from pathlib import Path
from harness import Watcher, area_text, rectangle, write

RUNS = int(sys.argv[1]) if len(sys.argv) > 1 else 8
SQUARE = area_text(rectangle(0, 0, 10, 10))


def disturb(top, rng):
    folders = [top] + sorted(path for path in top.rglob("*") if path.is_dir())
    files = sorted(top.rglob("*.area"))
    folder, name = rng.choice(folders), rng.choice(["a", "b", "c", ".d"])
    kind = rng.randrange(10)
    try:
        if kind < 3:
            write(folder / f"{name}.area", rng.choice([SQUARE, "oops"]))
        elif kind < 5:
            (folder / name).mkdir()
        elif kind < 8 and folder != top:
            folder.rename((folder.parent if kind < 7 else rng.choice(folders)) / name)
        elif kind == 8 and files:
            file = rng.choice(files)
            file.rename(rng.choice([file.parent, folder]) / f"{name}.area")
        elif folder != top and rng.randrange(2):
            shutil.rmtree(folder)
        elif files:
            rng.choice(files).unlink()
    except OSError:
        pass  # The name is taken, or a folder would be inside itself.


# The faults that need no geometry, as the files give them.
def expected(top):
    paths = [path.relative_to(top) for path in top.rglob("*.area")]
    files = [path for path in paths if not any(part.startswith(".") for part in path.parts)]
    unusable = {f"{path} can't be used" for path in files if (top / path).read_text() == "oops"}
    folders = {folder for path in files for folder in path.parents if folder.parts}
    return unusable | {f"{f}/ has no {f}.area" for f in folders if not (top / f"{f}.area").exists()}


def reported(output):
    faults = {}
    for number, rest in re.findall(r"^fault (\d+)(?: has changed)?:? (.*)$", output, re.M):
        faults[number] = rest.split(":")[0]
    return {text for text in faults.values() if " has no " in text or text.endswith("be used")}


def run(seed):
    rng, top = random.Random(seed), Path(f"map{seed}")
    top.mkdir()
    with Watcher(top, "--parts", "--wait", "300ms") as watcher:
        for _ in range(4):
            for _ in range(40):
                disturb(top, rng)
                if rng.randrange(8) == 0:
                    watcher.process.send_signal(rng.choice([signal.SIGSTOP, signal.SIGCONT]))
                time.sleep(rng.choice([0, 0, 0, 0.001, 0.02, 0.2]))

            # This is less than the time between two looks at all the files.
            watcher.process.send_signal(signal.SIGCONT)
            time.sleep(1)
            watcher.wait_until(lambda: reported(watcher.output()) == expected(top), 6)
            assert watcher.is_running(), (seed, watcher.err.read_text()[-500:])
            wrong = reported(watcher.output()) ^ expected(top)
            assert not wrong, (seed, wrong)


with ThreadPoolExecutor(8) as pool:
    list(pool.map(run, range(RUNS)))
