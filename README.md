# tortoise

Has this tortoise been here before? Give this command a grayscale picture of a shell, and it ranks a
catalog of known animals, or says that none looks close.

## Try it
`stet build` writes the program to tmp/main. Then, with shells that it invents:

    cp tmp/main tmp/tortoise && cd tmp
    ./tortoise invent known --animals 20
    ./tortoise add site.catalog known/*.pgm
    ./tortoise invent today --first 20 --animals 2 --sighting 2
    ./tortoise identify site.catalog today/shell-0020.pgm --top 3

That's a known animal on another day, with another heading, other light, mud and noise:

    1 known animal looks close (distance 55 or less), of 20 in the catalog.
    rank  distance  looks  animal
       1     27.19  close  shell-0020
       2     76.78  far    shell-0005
       3     77.41  far    shell-0018

Record that sighting, and the animal is known by both pictures. The other is a stranger, and is
only added when you say so:

    ./tortoise record site.catalog shell-0020 today/shell-0020.pgm --date 2026-05-03
    ./tortoise identify site.catalog today/shell-0021.pgm
    ./tortoise add site.catalog today/shell-0021.pgm --name "Old Bo"
    ./tortoise list site.catalog
    ./tortoise history site.catalog --name shell-0020

`add` names each animal after its file unless you give `--name`, and adds all of them or none. It
refuses a name that's taken, or that reads the same as one that is. Two names read the same if
they're equal once Unicode's default-ignorable characters are dropped, each kind of space is made a
plain one, and accents are composed (NFC). `Ada` and `ada` differ, as do `Zoe` and `Zoë`. Names are
saved and printed as they were given.

`add` starts a catalog that's missing. For the other commands that's an error, so a mistyped path
can't pass for "none looks close". A catalog doesn't hold the pictures, so keep those.

`identify` exits with 0 if an animal looks close and 1 if none does. Every command exits with 2 for
trouble, or with 101 if its output couldn't be written, as on a full disk. An `add`, `record` or
`move` that loses its output has still made its change.

## Sightings
An animal has one or more sightings. Each has a number, its picture's file name, and a date if you
gave `add` or `record` a `--date YYYY-MM-DD`. Numbers run from 1 across the catalog, and never
change.

An animal is matched by its five latest sightings, which are the last five that `history` prints for
it. They go by date and then by number. **An undated sighting is earlier than any dated one,
whenever it was saved,** so give `--date` if a new picture should count. `record` and `move` can
change which five they are. Earlier sightings stay in the catalog, and only count at distance zero.
So if `record` would say that a picture is already there, `identify` puts that sighting's animal at
0.00. That's always so for the sighting's own picture, and can be for a turned or retouched copy.

- `record CATALOG NAME PICTURE` saves another sighting of a known animal. It refuses a picture that
  `add` would, one that's at distance zero from any sighting, however early, and one that doesn't
  look close to that animal's five latest. `--anyway` lifts only the last of those. If the sighting
  that it has saved isn't among the five latest, it says so and why, in one line on standard error,
  and still exits with 0. Otherwise a `record` that succeeds prints nothing there.
- `move CATALOG NAME NUMBERS...` gives sightings to a known animal, or with `--new` to a new one. An
  animal that's left with none is gone, and its name is free. So this merges, splits and renames.
- `history CATALOG [--name NAME]` prints a header and a line for each sighting, with tabs between
  the fields and `-` for what's missing. They go by name, then date with the undated first, then
  number.

NAME means the animal with exactly that name, or else the only one whose name reads the same.

Catalogs from every earlier release still work. In one from before there were sightings, each entry
is one sighting, with no date or file name. **Once this release has saved a catalog, releases that
old can't read it,** and later ones may rank it differently, so colleagues who share one should
upgrade together. Names that an earlier release saved still work, even if they'd be refused today,
or two of them read the same.

## Pictures
Pictures are PGM files (P5 or P2, 8 or 16 bits), at least 64 pixels each way, and better 256 or
more. **Center the shell, and have its length nearly fill the picture's shorter side.** It may face
any way. Spots are taken from a disc in the middle, five eighths as wide as that side, so keep
labels and rulers out of it.

Framing and focus are the photographer's job. **A poor picture of a known animal can get "none looks
close",** so check the picture before you add the animal as a new one.

A picture with fewer than 32 different spots is refused. So is a coarse one, such as a thumbnail
that was blown up into blocks. That's a picture with fewer than 64 rows or 64 columns, not counting
each that's an exact copy of the one just before it. This doesn't catch blur, mesh, noise, or blocks
that were smoothed.

**Confirm a match by eye.** A picture that's accepted can still mislead:
- Whatever two pictures share can make a stranger look close: the same mesh, the same gravel around
  a small shell, a large label, a checkerboard seen at a slant, or the blocks of a noisy thumbnail.
- Stems across the shell, even a few thin ones, can hide a known animal.
- Plain shells may be refused, or confused with each other.

If an earlier release added a picture that's now refused, `identify` still finds it. It shows just
the entries with exactly the descriptors that were saved for that picture, at 0.00, and exits with
0.

## How it matches
1. The picture is scaled to 256 by 256 (src/scaling.stet), its lighting is taken out, and the 128
   strongest dark or pale spots are kept (src/spots.stet).
2. Each spot gets a 256-bit descriptor. A bit says which of two places near the spot is darker, and
   the places turn and scale with the spot. A spot within 55 bits of a stronger one is a repeat, and
   is left out (src/pattern.stet).
3. Each descriptor is paired with the nearest of a sighting's, by Hamming distance. Bytes are
   split into nibbles, which vector shuffles look up in tables of 16 entries. Each entry serves
   two known descriptors at once (src/hamming.stet).
4. A sighting's distance is the mean of the 32 best pairs, from 0 to 256, and an animal's is the
   least of its five latest sightings' (src/latest.stet), or zero if any of its sightings is at
   zero. Up to 55 looks close, and ties go by name, in byte order (src/ranking.stet).

Among 2,000 invented animals, all of 2,000 repeat sightings ranked their own animal first, at 10 to
44. None of 2,000 strangers came nearer than 66. **It hasn't been tried on real shells.**

## Speed
With 2,000 animals of one sighting each, on four cores with AVX-512:

| | Time | With only AVX2 | Memory |
|-|-|-|-|
| `add` them all | 0.57 s | 0.66 s | 22 MB |
| `identify` a picture of 320 by 320 | 4.1 ms | 6.9 ms | 5 MB |
| `identify` one of 4,000 by 3,000 | 5.2 ms | 7.9 ms | 5 MB |

The catalog is 8 MB. `identify` reads it, and a large binary picture, in pieces on all cores. A pipe
or a text picture is read whole, and so is a picture whose middle may be coarse, and the catalog for
one that's refused. `slow/season.py FOLDER PROGRAM...` times a season's work.

With five sightings each, on a machine about half as fast, `identify` takes 28 ms, `history` 39,
`move` 113 and `record` 154. The last two save the whole catalog again. `slow/sightings.py PROGRAM`
checks and times them. `identify` scores earlier sightings too, in case one is at zero, so its time
goes by the number of sightings and not of animals.

A catalog from the first release takes 17 ms to search, until a change saves it in the new layout.

## What's proved, and what's tested
`stet prove --list-claims` has the exact words. Unless it's about panics, a claim covers the calls
that return. No claim is left to tests.

Proved about matching:
- Distances are exactly those of counting bit by bit, with AVX-512 or without. A sighting's distance
  comes from the 32 best pairs with its own descriptors alone.
- For a picture that it accepts, `identify` ranks every animal in the catalog once, at the least
  distance of its sightings that count. It shows the nearest first, up to `--top`, and ties go by
  name.
- The sightings that count are an animal's five latest, and any earlier one that's at zero. So every
  animal has one that counts. That the five are the last that `history` prints is only tested.
- The order that the sightings were saved in makes no difference, unless an animal has more than
  five, and two of those have the same date or none.
- If a sighting has all of an accepted picture's descriptors, or `record` would call the picture
  "already" there as that sighting, its animal is at zero and looks close, however early it is. Only
  others at zero, with earlier names, can push it out of those shown.
- A picture that's refused is only ever shown the animals that hold its own entries. Each is shown
  once, at zero, by name, up to `--top`. Working out what an earlier release would have saved for
  that picture is only tested.
- `identify` prints its report and nothing else. The verdict counts all that look close, shown or
  not, and each row has its animal's name and the right one of `close` and `far`.
- `identify` exits with 0 if an animal looks close, and with 1 if none does. A command that fails
  after its arguments were accepted exits with 2, and `identify` has then printed no ranking. This
  leaves out the 101 for output that couldn't be written.
- No ranking comes from a catalog with a wrong size or a wrong checksum, or from an earlier
  release's that has two identical names.

Proved about catalogs:
- A catalog reads back as it was saved. Whichever release saved it, it can be read just when it's
  undamaged (src/layout.stet says what that means).
- `add` keeps the sightings that were there, unchanged, and adds one for each picture, under that
  picture's name.
- `record` keeps the sightings that were there, unchanged, and adds one with the given date, under
  the animal that NAME means. The new one isn't at zero from any other, and without `--anyway` it
  looks close to one of that animal's five latest. No other picture is refused as "already" or
  "far", and "already" finds the lowest number that's at zero. That the saved descriptors and file
  name are those of the picture you gave is only tested.
- `record` has a warning just when the new sighting isn't among its animal's five latest, and prints
  none before the save. That it then prints the warning, and its words, are only tested.
- `move` changes only which animal holds the numbered sightings. That becomes the one that NAME
  means, or the new one. A number is refused just when it's unknown, given twice or already that
  animal's.
- `add`, `record` and `move` never save over a damaged catalog, and only report success or exit with
  0 after the save. Only `add` starts a catalog.
- `add` and `move --new` refuse a name as taken just when it reads the same as another. A known
  animal's NAME is refused just when it means no one animal. Working out which names read the same
  is only tested.
- `history` sorts its rows in the order given above, with each sighting once, under its own number.
  That it prints those rows, and just the right animal's for `--name`, is only tested.
- `identify`, `list` and `history` write no file, and `invent` only asks for new files and folders.

Proved about pictures, which are read either whole or, if they're large and binary, in pieces:
- No file can cause a panic as a picture is decoded or scaled, either way.
- Each way of reading refuses a picture that's coarse, or under 64 pixels in width or height. One
  that's read whole is only refused as coarse if it is. That every command's picture goes through
  those checks is only tested.
- A picture that's read whole has a pixel for each place, and none paler than white. If it's binary,
  those are its file's own pixels.
- A spot that repeats only counts once: no two of the descriptors that a picture is added or scored
  by look alike. That "alike" means within 55 bits is only tested.

Where the proofs stop:
- They take it that the catalog's file isn't changed in place while `identify` reads it. No command
  does that, since each change replaces the file.
- They take Stet's libraries at their word, such as that `cores.map` gives a plain loop's results.
- Damage that leaves every CRC-32 right can't be seen.
- Where a rule says that nothing else is refused, that's proved of the check itself. That the
  command then goes ahead is only tested.
- They don't say that a picture gets the right descriptors, or that a stranger looks far.
  "Pictures", above, says when one may not.

Checked at run time: every sighting has 32 to 128 descriptors. Outside the decoding and scaling of
pictures, an index or a sum that isn't proved safe is checked too, and would stop the program.

Only tested:
- That a picture gives the same descriptors each time, whether it's read whole or in pieces, and the
  same as the plain code that the first catalogs were saved with (src/plain_pattern.tests). "A
  picture is at zero from its own entry" rests on this.
- That a picture which is now refused finds the entry that an earlier release made from it. The
  catalogs in src/samples were saved by those releases.
- How well the descriptors tell animals apart, and that finding them never panics.
- That a picture with too few different spots is refused, and a large one with a pixel paler than
  white.
- That good pictures are accepted, and that the commands succeed when nothing is wrong.
- That an `add`, a `record` or a `move` is all or nothing through a kill, a power loss, a failing
  disk or a colleague's change.
- That what a comment in a PGM header says changes nothing.
- Reading the numbers in a PGM header or a text picture, which names and dates are allowed, naming
  an animal after its file, and the `?` in a file name.
- The rest of the report, including each distance's digits, which are tried for every score, and
  what the other commands print.
