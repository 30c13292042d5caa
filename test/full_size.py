#!/usr/bin/env python3
"""Tries the built program, $PROGRAM, on a catalog of 2,000 animals, in an empty folder.

An argument sets how many repeat sightings, and how many strangers, are looked up."""
import os
import subprocess
import sys
import time

ANIMALS = 2000
LOOKUPS = int(sys.argv[1]) if len(sys.argv) > 1 else 60


def run(*arguments, exit_code=0):
    command = [os.environ["PROGRAM"], *map(str, arguments)]
    done = subprocess.run(command, capture_output=True, text=True)
    assert done.returncode == exit_code, (arguments[:3], done.returncode, done.stdout, done.stderr)
    return done.stdout.splitlines()


def name(animal):
    return f"shell-{animal:04}"


def identify(picture, own_name):
    """Checks that only the animal itself looks close, or none does. Returns the best distance."""
    verdict, _, best, *_ = run("identify", "site", picture, exit_code=0 if own_name else 1)
    _, distance, looks, found = best.split()
    if own_name:
        assert verdict.startswith("1 known") and (looks, found) == ("close", own_name), (picture, best)
    else:
        assert verdict.startswith("No known") and looks == "far", (picture, best)
    return float(distance)


def enlarge(source, target):
    """Makes a 16-bit picture of 25 megapixels, with a margin on each side like a camera's."""
    pixels = open(source, "rb").read()[-320 * 320:]
    with open(target, "wb") as file:
        file.write(b"P5 5628 4480 65535\n")
        for y in range(320):
            row = pixels[320 * y:320 * (y + 1)]
            row = row[:1] * 41 + row + row[-1:] * 41
            file.write(b"".join(bytes([pixel]) * 28 for pixel in row) * 14)


run("invent", "known", "--animals", ANIMALS)
run("invent", "later", "--animals", LOOKUPS, "--sighting", 2)
run("invent", "strangers", "--animals", LOOKUPS, "--first", ANIMALS + 1)
names = [name(animal) for animal in range(1, ANIMALS + 1)]
run("add", "site", *[f"known/{each}.pgm" for each in names])
assert run("list", "site") == names

for each in names[::200] + names[-1:]:
    assert identify(f"known/{each}.pgm", each) == 0

start = time.monotonic()
repeats = sorted(identify(f"later/{each}.pgm", each) for each in names[:LOOKUPS])
strangers = sorted(identify(f"strangers/{name(ANIMALS + 1 + i)}.pgm", None) for i in range(LOOKUPS))
seconds = (time.monotonic() - start) / (2 * LOOKUPS)
for title, distances in [("repeats", repeats), ("strangers", strangers)]:
    print(f"{title}: {distances[0]} to {distances[-1]}, median {distances[LOOKUPS // 2]}")
print(f"{1000 * seconds:.0f} ms for each lookup")

enlarge("later/shell-0001.pgm", "large.pgm")
print("a large picture:", identify("large.pgm", "shell-0001"))

# slow/sightings.py goes on to five sightings each.
moved = run("move", "site", name(1), *range(1001, ANIMALS + 1))
assert moved == ["Moved 1,000 sightings to shell-0001. The catalog has 1,000 animals."], moved
run("record", "site", name(1), "large.pgm", exit_code=2)  # It only looks like the earliest.
recorded = run("record", "site", name(1), "large.pgm", "--anyway")
assert recorded == ["Recorded shell-0001 as sighting 2001."], recorded
assert identify("large.pgm", name(1)) == identify(f"known/{names[-1]}.pgm", name(1)) == 0
assert len(run("history", "site", "--name", name(1))) == 1 + 1002

# Of its 1,002 sightings, only the last five count, apart from any that's at zero.
run("invent", "again", "--animals", 5, "--first", ANIMALS - 4, "--sighting", 2)
assert identify(f"known/{name(1001)}.pgm", name(1)) == 0
identify(f"again/{name(ANIMALS - 4)}.pgm", None)
identify(f"again/{name(ANIMALS - 3)}.pgm", name(1))
run("record", "site", name(1), f"again/{name(ANIMALS - 4)}.pgm", exit_code=2)
run("move", "site", name(2), ANIMALS)
identify(f"again/{name(ANIMALS - 4)}.pgm", name(1))

# A turned copy of an earlier sighting is already there for `record`, and at zero for `identify`.
for animal in range(1001, 1011):
    pixels = open(f"known/{name(animal)}.pgm", "rb").read()[-320 * 320:]
    with open("turned.pgm", "wb") as file:
        file.write("P5\n# Zoë, 21°C\n320 320 255\n".encode("latin-1"))
        file.write(b"".join(pixels[x::320][::-1] for x in range(320)))
    command = [os.environ["PROGRAM"], "record", "site", name(1), "turned.pgm"]
    refusal = subprocess.run(command, capture_output=True, text=True).stderr
    assert refusal.endswith(f"already in the catalog, as sighting {animal}\n"), refusal
    assert identify("turned.pgm", name(1)) == 0
