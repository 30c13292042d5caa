#!/usr/bin/env python3
"""Checks and times each command on 2,000 animals with five sightings each: sightings.py PROGRAM

The first animal gets 300 more. It takes a few minutes, and 300 MB in a temporary folder."""
import collections
import os
import shutil
import statistics
import subprocess
import sys
import tempfile
import time

ANIMALS, DAYS, MORE = 2000, 5, 300

program = os.path.abspath(sys.argv[1])
folder = tempfile.TemporaryDirectory()
os.chdir(folder.name)
seconds = collections.defaultdict(list)


def run(command, *arguments):
    start = time.perf_counter()
    done = subprocess.run([program, command, *map(str, arguments)], capture_output=True, text=True)
    seconds[command].append(time.perf_counter() - start)
    assert done.returncode == 0, (command, done.stderr)

    # Each record here is undated, and its animal has five that are dated.
    assert "latest" in done.stderr if command == "record" else done.stderr == "", done.stderr
    return done.stdout.splitlines()


# Each day's pictures are added as new animals and then merged, which is quicker than recording.
names = [f"shell-{animal:04}" for animal in range(1, ANIMALS + 1)]
for day in range(1, DAYS + 1):
    run("invent", "day", "--animals", ANIMALS, "--sighting", day)
    for name in names:
        os.rename(f"day/{name}.pgm", f"day/{name}-{day}.pgm")
    run("add", "site", *[f"day/{name}-{day}.pgm" for name in names], "--date", f"2026-05-0{day}")
    shutil.rmtree("day")

rows = []
for i, name in enumerate(names):
    numbers = range(i + 1, DAYS * ANIMALS + 1, ANIMALS)
    run("move", "site", name, *numbers, "--new")
    rows += [f"{n}\t2026-05-0{day}\t{name}\t{name}-{day}.pgm" for day, n in enumerate(numbers, 1)]

for i in range(MORE):
    run("invent", i, "--animals", 1, "--sighting", 100 + i)
    run("record", "site", names[0], f"{i}/{names[0]}.pgm")
    rows.insert(i, f"{DAYS * ANIMALS + 1 + i}\t-\t{names[0]}\t{names[0]}.pgm")

assert run("history", "site")[1:] == rows
assert run("list", "site") == names
run("invent", "day", "--animals", 100, "--sighting", DAYS + 1)
for name in names[:100]:
    verdict, _, best, *_ = run("identify", "site", f"day/{name}.pgm")
    assert verdict == "1 known animal looks close (distance 55 or less), of 2,000 in the catalog."
    assert best.endswith(f"close  {name}"), best

for command in ["identify", "record", "move", "history", "list"]:
    print(f"{command}: {1000 * statistics.median(seconds[command]):.0f} ms")
