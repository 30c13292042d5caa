#!/usr/bin/env python3
"""Times a season's work at a large site: season.py FOLDER PROGRAM...

Each program adds 2,000 animals in one go, and then identifies 400 pictures, in a run each. Three in
four are repeat sightings, and one in ten is 4,000 by 3,000 pixels. All of the programs have to print
the same. The pictures, which take 750 MB, are made in FOLDER the first time."""
import os
import statistics
import subprocess
import sys
import time

ANIMALS, LOOKUPS, ROUNDS = 2000, 400, 3
WIDTH, HEIGHT, SIDE = 4000, 3000, 320

programs = [os.path.abspath(program) for program in sys.argv[2:]]
os.makedirs(sys.argv[1], exist_ok=True)
os.chdir(sys.argv[1])


def run(program, *arguments):
    """Returns the seconds that a run took, and its exit code and output."""
    start = time.perf_counter()
    done = subprocess.run([program, *map(str, arguments)], stdout=subprocess.PIPE)
    assert done.returncode in (0, 1), arguments[:3]
    return time.perf_counter() - start, (done.returncode, done.stdout)


def enlarge(path):
    pixels = open(path, "rb").read()[-SIDE * SIDE:]
    margin = (WIDTH - HEIGHT) // 2
    columns = [min(max(x - margin, 0) * SIDE // HEIGHT, SIDE - 1) for x in range(WIDTH)]
    rows = [bytes(pixels[y * SIDE + x] for x in columns) for y in range(SIDE)]
    with open(path, "wb") as file:
        file.write(f"P5 {WIDTH} {HEIGHT} 255\n".encode())
        file.writelines(rows[y * SIDE // HEIGHT] for y in range(HEIGHT))


def pictures(folder):
    return sorted(f"{folder}/{name}" for name in os.listdir(folder))


if not os.path.exists("known"):
    repeats = LOOKUPS * 3 // 4
    run(programs[0], "invent", "known", "--animals", ANIMALS)
    run(programs[0], "invent", "seen", "--animals", repeats, "--sighting", 2)
    run(programs[0], "invent", "seen", "--animals", LOOKUPS - repeats, "--first", ANIMALS + 1)
    for picture in pictures("seen")[::10]:
        enlarge(picture)
    os.sync()


def season(program):
    if os.path.exists("site"):
        os.remove("site")
    runs = [run(program, "add", "site", *pictures("known"))]
    runs += [run(program, "identify", "site", picture) for picture in pictures("seen")]
    return zip(*runs)


# The programs take turns, since the machine's speed drifts, and each one's best round is shown.
rounds = {program: [] for program in programs}
expected = None
for _ in range(ROUNDS):
    for program in programs:
        seconds, answers = season(program)
        expected = expected or answers
        assert answers == expected, f"{program} gave another answer"
        rounds[program].append(seconds)

for program in programs:
    add, *lookups = min(rounds[program], key=sum)
    large = statistics.median(lookups[::10])
    print(f"{os.path.basename(program)}: season {add + sum(lookups):.2f} s, add {add:.2f} s,",
          f"identify {1000 * statistics.median(lookups):.1f} ms, large {1000 * large:.1f} ms")
