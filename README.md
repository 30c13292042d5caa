# tortoise

Has this tortoise been here before? Give this command a grayscale picture of a shell, and it ranks a
catalog of known animals, or says that none looks close.

## Try it
`stet build` writes the program to tmp/main. Then, with shells that it invents:

    cp tmp/main tmp/tortoise && cd tmp
    ./tortoise invent known --animals 20
    ./tortoise add site.catalog known/*.pgm
    ./tortoise invent today --first 20 --animals 2 --sighting 2
    ./tortoise identify site.catalog today/shell-0020.pgm --top 3

That's a known animal on another day, with another heading, other light, mud and noise:

    1 known animal looks close (distance 55 or less), of 20 in the catalog.
    rank  distance  looks  animal
       1     27.19  close  shell-0020
       2     76.78  far    shell-0005
       3     77.41  far    shell-0018

The other is a stranger. It's only added when you say so:

    ./tortoise identify site.catalog today/shell-0021.pgm
    ./tortoise add site.catalog today/shell-0021.pgm --name "Old Bo"
    ./tortoise list site.catalog

`add` names each animal after its file unless you give `--name`, and adds all of them or none. It
refuses a name that's taken, or that reads the same as one that is. Two names read the same if
they're equal once Unicode's default-ignorable characters are dropped, each kind of space is made a
plain one, and accents are composed (NFC). `Ada` and `ada` differ, as do `Zoe` and `Zoë`. Names are
saved and printed as they were given.

`identify` exits with 0 if an animal looks close and 1 if none does. Every command exits with 2 for
trouble, or with 101 if its output couldn't be written, as on a full disk. An `add` that loses its
output has still added the animals.

## Pictures
Pictures are PGM files (P5 or P2, 8 or 16 bits), at least 64 pixels each way, and better 256 or
more. **Center the shell, and have its length nearly fill the picture's shorter side.** It may face
any way. Spots are taken from a disc in the middle, five eighths as wide as that side, so keep
labels and rulers out of it.

Framing and focus are the photographer's job. **A poor picture of a known animal can get "none looks
close",** so check the picture before you add the animal as a new one.

A picture with fewer than 32 different spots is refused. So is a coarse one, such as a thumbnail
that was blown up into blocks. That's a picture with fewer than 64 rows or 64 columns, not counting
each that's an exact copy of the one just before it. This doesn't catch blur, mesh, noise, or blocks
that were smoothed.

If an earlier release added a picture that's now refused, `identify` still finds it. It shows just
the entries with exactly the descriptors that were saved for that picture, at 0.00, and exits with
0.

## How it matches
1. The picture is scaled to 256 by 256 (src/scaling.stet), its lighting is taken out, and the 128
   strongest dark or pale spots are kept (src/spots.stet).
2. Each spot gets a 256-bit descriptor. A bit says which of two places near the spot is darker, and
   the places turn and scale with the spot. A spot within 55 bits of a stronger one is a repeat, and
   is left out (src/pattern.stet).
3. Each descriptor is paired with the nearest of a known animal's, by Hamming distance. Bytes are
   split into nibbles, which vector shuffles look up in tables of 16 entries. Each entry serves
   two known descriptors at once (src/hamming.stet).
4. The animal's distance is the mean of the 32 best pairs, from 0 to 256. Up to 55 looks close, and
   ties go by name, in byte order (src/ranking.stet).

Among 2,000 invented animals, all of 2,000 repeat sightings ranked their own animal first, at 10 to
44. None of 2,000 strangers came nearer than 66. **It hasn't been tried on real shells.**

## Speed
With 2,000 animals, on four cores with AVX-512:

| | Time | With only AVX2 | Memory |
|-|-|-|-|
| `add` them all | 0.57 s | 0.66 s | 22 MB |
| `identify` a picture of 320 by 320 | 4.1 ms | 6.9 ms | 5 MB |
| `identify` one of 4,000 by 3,000 | 5.2 ms | 7.9 ms | 5 MB |

The catalog is 8 MB. `identify` reads it, and a large binary picture, in pieces on all cores. A pipe
or a text picture is read whole, and so is a picture whose middle may be coarse, and the catalog for
one that's refused. `slow/season.py FOLDER PROGRAM...` times a season's work.

A catalog from the first release still opens, and takes 17 ms to search until the next `add` saves
it in the new layout. The first release can't read that.

## What's proved, and what's tested
`stet prove --list-claims` has the exact words. Unless it's about panics, a claim covers the calls
that return. No claim is left to tests.

Proved about matching:
- The vector code's distances are exactly those of counting bit by bit, with AVX-512 or without, and
  an animal's score is the total of its 32 least.
- For a picture that it accepts, `identify` ranks every animal in the catalog's file once, from its
  own descriptors and under its own name, whether it reads the file whole or in pieces. Those shown
  are the start of the ranking by score and then name, and the order that they were added in makes
  no difference.
- If an entry has all of that picture's descriptors, it's at zero and the verdict is that an animal
  looks close. Only others at zero, with earlier names, can push it out of those shown.
- If a refused picture gets a ranking, that has at least one entry. It counts just those with
  exactly the descriptors that are looked for, and shows them at zero, by name, up to `--top`. That
  these descriptors are the ones that earlier releases saved is only tested.
- `identify` prints the ranking's report and nothing else. The verdict counts all that look close,
  shown or not, and each row ends with its animal's name and the right one of `close` and `far`.
- `identify` exits with 0 if an animal looks close, and with 1 if none does. A command that fails
  after its arguments were accepted exits with 2, and `identify` has then printed no ranking. This
  leaves out output that's lost, which changes the code.
- No ranking comes from a catalog with a wrong size, a wrong checksum or two identical names.

Proved about catalogs:
- A catalog reads back as it was saved. In either layout, a file decodes just when it's undamaged
  (src/layout.stet says what that means).
- What `add` saves is the animals that were there, unchanged, and then each new picture's pattern
  under its name. It doesn't save over a damaged catalog, and only says "Added" or exits with 0
  after the save.
- No name that `add` saves for a new animal has the same reading as another in the catalog, and its
  check of readings refuses no other name. Working out a name's reading is only tested.
- Every animal has 32 to 128 descriptors.
- `identify` and `list` write no file, and `invent` only asks for new files and folders.

Proved about pictures:
- A decoded picture has a pixel for each place, and none paler than white. A binary one has its
  file's own pixels.
- No file can cause a panic as a picture is decoded or scaled, whole or in pieces.
- Both ways refuse a picture that's under 64 pixels either way.
- Neither way accepts a coarse picture. One that's read whole is only refused as coarse if it is.
- The descriptors that a picture is added or scored by all differ by more than 55 bits, so a spot
  that repeats only counts once.

Where the proofs stop:
- They take it that the catalog's file isn't changed in place while `identify` reads it. `add` never
  does that, since it replaces the file.
- They take Stet's libraries at their word, such as that `cores.map` gives a plain loop's results.
- Damage that leaves every CRC-32 right can't be seen.
- They don't say that a picture gets the right descriptors, or that a stranger looks far.

Checked at run time: a pattern has 32 to 128 spots. Outside the decoding and scaling of pictures, an
index or a sum that isn't proved safe is tested too, and would stop the program.

Only tested:
- That a picture gives the same descriptors each time, whether it's read whole or in pieces, and the
  same as the plain code that the first catalogs were saved with (src/plain_pattern.tests). "A
  picture is at zero from its own entry" rests on this.
- That a picture which is now refused finds the entry that an earlier release made from it. The
  catalogs in src/samples were saved by those releases.
- How well the descriptors tell animals apart, and that finding them never panics.
- That a picture with too few different spots is refused, and a large one with a pixel paler than
  white.
- That good pictures are accepted, and that `identify` and `add` succeed when nothing is wrong.
- That an `add` is all or nothing through a kill, a power loss, a failing disk or another `add`.
- Reading the numbers in a PGM header or a text picture, which names are allowed, and naming an
  animal after its file.
- The rest of the report, including each distance's digits, which are tried for every score, and
  what `list` prints.
