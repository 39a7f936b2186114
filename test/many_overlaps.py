#!/usr/bin/env python3
# Thousands of islands stray across one sloping edge, and the built program, $PROGRAM, has to keep
# them apart. It prints how long each stage took. Their count can be given as an argument.
import os, re, sys
from harness import Watcher, save_shore, save_strays

COUNT = int(sys.argv[1]) if len(sys.argv) > 1 else 3000


def expect_of_each(words, stage):
    """Each fault has to get a heading with these words after its number, and there may be no others."""
    watcher.wait_for(words, count=COUNT, stage=stage)
    numbers = re.findall(rf"fault (\d+){words}", watcher.output())
    assert sorted(map(int, numbers)) == list(range(1, COUNT + 1))


os.mkdir("map")
save_shore(COUNT)
save_strays(COUNT, 0, 8)
with Watcher("map", "--wait", "0s") as watcher:
    expect_of_each(": ", "finding them")
    save_strays(COUNT, 20, 7)
    expect_of_each(" has changed", "moving them all")
    save_strays(COUNT, 20, 30)
    expect_of_each(" is repaired", "putting them back")
    crossings = re.findall(r"l\.area from .* crosses (.*)", watcher.output())
    assert len(crossings) == 2 * COUNT and all(line.count("(") == 2 for line in crossings)
