# tortoise

Has this tortoise been here before? Give this command a grayscale picture of a shell, and it ranks a
catalog of known animals, or says that none looks close.

## Try it
`stet build` writes the program to tmp/main. Then, with shells that it invents:

    cp tmp/main tmp/tortoise && cd tmp
    ./tortoise invent known --animals 20
    ./tortoise add site.catalog known/*.pgm
    ./tortoise invent today --first 20 --animals 2 --sighting 2
    ./tortoise identify site.catalog today/shell-0020.pgm --top 3

That's a known animal on another day, with another heading, other light, mud and noise:

    1 known animal looks close (distance 55 or less), of 20 in the catalog.
    rank  distance  looks  animal
       1     27.19  close  shell-0020
       2     76.78  far    shell-0005
       3     77.41  far    shell-0018

The other is a stranger. It's only added when you say so:

    ./tortoise identify site.catalog today/shell-0021.pgm
    ./tortoise add site.catalog today/shell-0021.pgm --name "Old Bo"
    ./tortoise list site.catalog

`add` names each animal after its file unless you give `--name`, and adds all of them or none. It
refuses a name that's taken. `identify` exits with 0 if an animal looks close and 1 if none does.
Every command exits with 2 for trouble.

## Pictures
Pictures are PGM files (P5 or P2, 8 or 16 bits), at least 64 pixels each way, and better 256 or more.
**Center the shell, and have its length nearly fill the picture's shorter side.** It may face any
way. Spots are taken from a disc in the middle, five eighths as wide as that side, so keep labels and
rulers out of it. A picture with fewer than 32 spots is refused.

## How it matches
1. The picture is scaled to 256 by 256 (src/scaling.stet), its lighting is taken out, and the 128
   strongest dark or pale spots are kept (src/spots.stet).
2. Each spot gets a 256-bit descriptor. A bit says which of two places near the spot is darker, and
   the places turn and scale with the spot (src/pattern.stet).
3. Each descriptor is paired with the nearest of a known animal's, by Hamming distance. Bytes are
   split into nibbles, which vector shuffles look up in tables of 16 entries. Each entry serves
   two known descriptors at once (src/hamming.stet).
4. The animal's distance is the mean of the 32 best pairs, from 0 to 256. Up to 55 looks close, and
   ties go by name, in byte order (src/ranking.stet).

Among 2,000 invented animals, all of 2,000 repeat sightings ranked their own animal first, at 10 to
44. None of 2,000 strangers came nearer than 65. **It hasn't been tried on real shells.**

## Speed
With 2,000 animals, on four cores with AVX-512:

| | Time | With only AVX2 | Memory |
|-|-|-|-|
| `add` them all | 0.57 s | 0.66 s | 22 MB |
| `identify` a picture of 320 by 320 | 4.1 ms | 6.9 ms | 5 MB |
| `identify` one of 4,000 by 3,000 | 5.2 ms | 7.9 ms | 5 MB |

The catalog is 8 MB. `identify` reads it, and a large binary picture, in pieces on all cores. A pipe
or a text picture is read whole. `slow/season.py FOLDER PROGRAM...` times a season's work.

A catalog from the first release still opens, and takes 17 ms to search until the next `add` saves it
in the new layout. The first release can't read that.

## What's proved, and what's tested
Proved, for every call that returns:
- Adding an animal to a catalog in memory keeps all of the others as they were, and is refused just
  when the name is taken. Starting a catalog from several animals is only tested.
- Given the animals' scores, the verdict counts all that look close, whether or not they're shown.
- A nibble's lookup gives the same entry with AVX-512 as without.
- `identify` and `list` write no file, and `invent` only asks for new files and folders.
- No file can make src/picture.stet panic as it reads a header, checks pixels or decodes a picture.
  Reading a large picture in pieces, and scaling it, are only tested.

Only tested:
- That the vector code's distances are exactly those of counting bit by bit.
- That the animals shown are the start of the ranking that plain counting gives, in order of score
  and then name, and that a picture is at distance zero from its own entry.
- That a picture gives the same descriptors as the plain code that the first catalogs were saved
  with (src/plain_pattern.tests), and how well those tell animals apart.
- That the catalog reads back as it was saved, and that a damaged one is refused, by CRC-32s that are
  checked at each read.
- That an `add` is all or nothing through a kill, a power loss, a failing disk or another `add`.
- Reading the right pixels from a PGM file, printing the ranking, and the exit codes.
