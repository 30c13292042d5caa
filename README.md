# tortoise

Has this tortoise been here before? Give this command a grayscale picture of a shell, and it ranks a
catalog of known animals, or says that none looks close.

## Try it
`stet build` writes the program to tmp/main. Then, with shells that it invents:

    cp tmp/main tmp/tortoise && cd tmp
    ./tortoise invent known --animals 20
    ./tortoise add site.catalog known/*.pgm
    ./tortoise invent today --first 20 --animals 2 --sighting 2
    ./tortoise identify site.catalog today/shell-0020.pgm --top 3

That's a known animal on another day, with another heading, other light, mud and noise:

    1 known animal looks close (distance 55 or less), of 20 in the catalog.
    rank  distance  looks  animal
       1     27.19  close  shell-0020
       2     76.78  far    shell-0005
       3     77.41  far    shell-0018

The other is a stranger. It's only added when you say so:

    ./tortoise identify site.catalog today/shell-0021.pgm
    ./tortoise add site.catalog today/shell-0021.pgm --name "Old Bo"
    ./tortoise list site.catalog

`add` names each animal after its file unless you give `--name`, and adds all of them or none. It
refuses a name that's taken. `identify` exits with 0 if an animal looks close and 1 if none does.
Every command exits with 2 for trouble.

## Pictures
Pictures are PGM files (P5 or P2, 8 or 16 bits), at least 64 pixels each way, and better 256 or more.
**Center the shell, and have its length nearly fill the picture's shorter side.** It may face any
way. Spots are taken from a disc in the middle, five eighths as wide as that side, so keep labels and
rulers out of it. A picture with fewer than 32 spots is refused.

## How it matches
1. The lighting is taken out, and the 128 strongest dark or pale spots are kept (src/spots.stet).
2. Each spot gets a 256-bit descriptor. A bit says which of two places near the spot is darker, and
   the places turn and scale with the spot (src/pattern.stet).
3. Each descriptor is paired with the nearest of a known animal's, by Hamming distance. Bytes are
   split into nibbles, which vector shuffles look up in a 16 by 16 table (src/hamming.stet).
4. The animal's distance is the mean of the 32 best pairs, from 0 to 256. Up to 55 looks close, and
   ties go by name, in byte order (src/ranking.stet).

With 2,000 invented animals on four cores, `identify` takes about 25 ms, adding them all takes 3 s,
and the catalog is 9 MB. All of 2,000 repeat sightings ranked their own animal first, at 10 to 44.
None of 2,000 strangers came nearer than 65. **It hasn't been tried on real shells.**

## What's proved, and what's tested
Proved, for every call that returns:
- The vector code's distances are exactly those of counting bit by bit.
- Given a picture's descriptors, the ranking has every known animal once, with the score that plain
  counting gives, in order of score and then name.
- If those descriptors are an entry's own, that entry is at distance zero, and looks close.
- Adding an animal to a catalog in memory keeps all of the others as they were, and is refused just
  when the name is taken.
- `identify` and `list` write no file, and `invent` only asks for new files and folders.
- No file can make the PGM reader panic.

Only tested:
- That a picture gives the same descriptors each time, and how well those tell animals apart.
- That the catalog reads back as it was saved, and that a damaged one is refused, by a CRC-32 that's
  checked at each read.
- That an `add` is all or nothing through a kill, a power loss, a failing disk or another `add`.
- Reading the right pixels from a PGM file, printing the ranking, and the exit codes.
