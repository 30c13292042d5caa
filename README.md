# tortoise

This command helps a field ecologist tell whether a tortoise has been seen before. You give it a
grayscale picture of a shell, taken from above. It compares the shell's pattern with a catalog of
known animals, and prints the likeliest ones, or says that none looks close. It never adds an animal
unless you ask it to.

## Try it
Build the program, make a catalog of 20 invented shells, and look up a new picture of one of them:

    stet build
    cp tmp/main tmp/tortoise && cd tmp
    ./tortoise invent known --animals 20
    ./tortoise add site.catalog known/*.pgm
    ./tortoise invent today --first 20 --animals 2 --sighting 2
    ./tortoise identify site.catalog today/shell-0020.pgm --top 3

The picture shows a known animal on another day, with another heading, other light, mud and noise.
A smaller distance means a better match, so the last command has found it:

    1 known animal looks close (distance 55 or less), of 20 in the catalog.
    rank  distance  looks  animal
       1     27.19  close  shell-0020
       2     76.78  far    shell-0005
       3     77.41  far    shell-0018

If you record that sighting, the animal is known by both pictures. Today's other picture is of a
stranger, which you can add under a name of your own:

    ./tortoise record site.catalog shell-0020 today/shell-0020.pgm --date 2026-05-03
    ./tortoise identify site.catalog today/shell-0021.pgm
    ./tortoise add site.catalog today/shell-0021.pgm --name "Old Bo"
    ./tortoise list site.catalog
    ./tortoise history site.catalog --name shell-0020

## Commands
- `identify CATALOG PICTURE` prints the five likeliest animals, or as many as `--top` says. It exits
  with 0 if an animal looks close, and with 1 if none does.
- `add CATALOG PICTURES...` adds a new animal for each picture, and adds all of them or none. It
  names each after its file, unless you give `--name`. A catalog doesn't hold the pictures
  themselves, so keep those.
- `record CATALOG NAME PICTURE` saves another sighting of a known animal. It refuses a picture that
  `add` would, one that's "already" there, at distance zero from any sighting, and one that looks
  "far" from that animal. `--anyway` lifts only the last of those.
- `move CATALOG NAME NUMBERS...` gives sightings to a known animal, or with `--new` to a new one. An
  animal that's left with none is gone, and its name is free. So this merges, splits and renames.
- `list CATALOG` prints the animals' names.
- `history CATALOG` prints every sighting, or one animal's with `--name NAME`. There's a header and
  then a line for each, with tabs between the fields and `-` for what's missing. The lines go by
  name, then by date with the undated first, and then by number.
- `invent FOLDER` saves pictures of invented shells, to try the other commands on.

`add` starts a catalog that's missing. For the other commands that's an error, so a mistyped path
can't pass for "none looks close". Every command exits with 2 for trouble, or with 101 if its output
couldn't be written, as on a full disk. An `add`, `record` or `move` that loses its output has still
made its change.

## Names
A new name is refused if it reads the same as another animal's. Two names read the same if they're
equal once Unicode's default-ignorable characters are dropped, each kind of space is made a plain
one, and accents are composed (NFC). `Ada` and `ada` differ, as do `Zoe` and `Zoë`. Names are saved
and printed as they were given. In a command, NAME means the animal with exactly that name, or else
the only one whose name reads the same.

## Sightings
An animal has one or more sightings. Each has a number, its picture's file name, and a date if you
gave `add` or `record` a `--date YYYY-MM-DD`. Numbers run from 1 across the catalog, and never
change.

Shells grow and wear, so `identify` and `record` match an animal by its five latest sightings. Those
are the last five that `history` prints for it. **An undated sighting is earlier than any dated one,
whenever it was saved,** so give `--date` if a new picture should count.

If `record` saves a sighting that isn't among the five latest, it says so and why, in one line on
standard error, and still exits with 0. Otherwise a `record` that succeeds prints nothing there.
`move` can also change which the five are, and gives no such warning.

Earlier sightings stay in the catalog, and only count at distance zero. So if `record` would say
that a picture is already there, `identify` puts that sighting's animal at 0.00. That's always so
for the sighting's own picture, and can be for a turned or retouched copy.

## Pictures
Pictures are PGM files (P5 or P2, 8 or 16 bits), at least 64 pixels each way, and better 256 or
more. **Center the shell, and have its length nearly fill the picture's shorter side.** It may face
any way. Spots are taken from a disc in the middle, five eighths as wide as that side, so keep
labels and rulers out of it.

Framing and focus are the photographer's job. **A poor picture of a known animal can get "none looks
close",** so check the picture before you add the animal as a new one.

A picture with fewer than 32 different spots is refused. So is a coarse one, such as a thumbnail
that was blown up into blocks. That's a picture with fewer than 64 rows or 64 columns, not counting
each that's an exact copy of the one just before it. This doesn't catch blur, mesh, noise, or blocks
that were smoothed.

**Confirm a match by eye.** A picture that's accepted can still mislead:
- Whatever two pictures share can make a stranger look close: the same mesh, the same gravel around
  a small shell, a large label, a checkerboard seen at a slant, or the blocks of a noisy thumbnail.
- Stems across the shell, even a few thin ones, can hide a known animal.
- Plain shells may be refused, or confused with each other.

## How it matches
1. The picture is scaled to 256 by 256 (src/scaling.stet), its lighting is taken out, and the 128
   strongest dark or pale spots are kept (src/spots.stet).
2. Each spot gets a 256-bit descriptor. A bit says which of two places near the spot is darker, and
   the places turn and scale with the spot. A spot within 55 bits of a stronger one is a repeat, and
   is left out (src/pattern.stet).
3. Each descriptor is paired with the nearest of a sighting's, by Hamming distance. Bytes are
   split into nibbles, which vector shuffles look up in tables of 16 entries. Each entry serves
   two known descriptors at once (src/hamming.stet).
4. A sighting's distance is the mean of the 32 best pairs, from 0 to 256, and up to 55 looks close
   (src/scoring.stet).
5. An animal's distance is the least of its five latest sightings' (src/latest.stet), or zero if any
   of its sightings is at zero. Ties go by name, in byte order (src/ranking.stet).

Among 2,000 invented animals, all of 2,000 repeat sightings ranked their own animal first, at 10 to
44. None of 2,000 strangers came nearer than 66. **It hasn't been tried on real shells.**

## Speed
These times are for 2,000 animals of one sighting each, on four cores with AVX-512.

| | Time | With only AVX2 | Memory |
|-|-|-|-|
| `add` them all | 0.57 s | 0.66 s | 22 MB |
| `identify` a picture of 320 by 320 | 4.1 ms | 6.9 ms | 5 MB |
| `identify` one of 4,000 by 3,000 | 5.2 ms | 7.9 ms | 5 MB |

The catalog is 8 MB. `identify` reads it, and a large binary picture, in pieces on all cores. A pipe
or a text picture is read whole, and so is a picture whose middle may be coarse, and the catalog for
one that's refused. `slow/season.py FOLDER PROGRAM...` times a season's work.

With five sightings each, on a machine about half as fast, `identify` takes 28 ms, `history` 39,
`move` 113 and `record` 154. The last two save the whole catalog again. `slow/sightings.py PROGRAM`
checks and times them. `identify` scores earlier sightings too, in case one is at zero, so its time
goes by the number of sightings and not of animals.

## What's proved
The compiler proves these rules for every input. `stet prove --list-claims` has their exact words.

**Matching**
- Every distance is exactly what counting bit by bit gives, with AVX-512 or without. A sighting's
  distance comes from the 32 best pairs with its own descriptors alone.
- For a picture that it accepts, `identify` ranks every animal once, by the nearest of its five
  latest sightings, or at zero if any of its sightings is. Ties go by name. The order of saving only
  matters if an animal has more than five sightings, and two have the same date or none.
- If a sighting has all of an accepted picture's descriptors, or `record` would call the picture
  "already" there, that animal is at zero. Only others at zero can push it out of those shown.
- A refused picture is only shown the animals that hold exactly the descriptors worked out for it.
- `identify` prints its report and nothing else, with the right count of close animals, the right
  name and `close` or `far` in each row, and the right exit code. If it fails, it prints no ranking.

**Catalogs**
- A catalog reads back as it was saved, and can be read just when it's undamaged
  (src/layout_spec.stet says what that means). A damaged one is never ranked or saved over.
- `add` and `record` keep the sightings that were there, unchanged, and add one for each picture
  under the right animal. `move` changes only which animal holds the numbered sightings.
- The checks for a name that's taken or unknown, a bad number, "already" and "far" refuse just what
  they should. `record` has a warning just when its sighting isn't among the five latest.
- A change is only reported once it's saved, and only `add` starts a catalog. `identify`, `list` and
  `history` write no file, and `invent` only asks for new ones.
- A command that fails after its arguments were accepted exits with 2.
- `history` sorts its rows in the order given above, with each sighting once, under its own number.

**Pictures**
- No file can cause a panic as a picture is decoded or scaled.
- Each way of reading, whole or in pieces, refuses a picture that's coarse or too small. One that's
  read whole is only refused as coarse if it is. It has no pixel missing or paler than white, and if
  it's binary, it has its file's own pixels.
- No two of the descriptors that a picture is added or scored by look alike.

Unless it's about panics, a proof covers the calls that return. The proofs trust Stet's libraries,
and take it that no other program changes a catalog in place while `identify` reads it. They leave
out exit code 101, and can't see damage that leaves every CRC-32 right. That a sighting has 32 to
128 descriptors is checked at run time, as is any index or sum that isn't proved safe.

## What's only tested
`stet test --scripts` tries these on examples and on generated inputs. None of them is proved.
- The descriptors tell invented animals apart, and finding them never panics.
- A picture gets the same descriptors each time, whole or in pieces, as the plain code in
  src/plain_pattern.tests gives. That a picture is at zero from its own entry rests on this, and for
  a refused one, on working out what was once saved for it.
- Good pictures are accepted, and the commands succeed when nothing is wrong.
- Every command's picture goes through the checks above. One with too few different spots is
  refused, as is a large one with a pixel paler than white, and "alike" means within 55 bits.
- `add`, `record` and `move` are all or nothing through a kill, a power loss, a failing disk or a
  colleague's change.
- `record` saves the descriptors and file name of the picture that you gave, and prints its warning.
- The five latest sightings are the last five that `history` prints.
- A PGM file's numbers are read correctly, and its comments change nothing.
- The right names and dates are allowed, the right names read the same, and animals' names and file
  names are taken from paths correctly.
- The rest of the output is right, including each distance's digits and the rows of `history`.

## Earlier releases
Catalogs from every earlier release still work. The tests use those in src/samples, which such
releases saved.
- In a catalog from before there were sightings, each entry is one sighting, with no date or file
  name. **Once this release has saved a catalog, releases that old can't read it,** and later ones
  may rank it differently, so colleagues who share one should upgrade together.
- A name that an earlier release saved still works, even if it would be refused today or reads the
  same as another.
- If an earlier release added a picture that's now refused, `identify` still finds it. It shows just
  the entries with exactly the descriptors that were saved for that picture, at 0.00, and exits with
  0.
- A catalog from the first release takes 17 ms to search, until a change saves it in today's layout.

## Where things are
| Job | Modules in src/ |
|-|-|
| The command line, saving and printing | main, report, history, trouble |
| The rules for each command | identifying, refused_picture, adding, recording, moving |
| Reading files, whole or in pieces | picture_file, large_picture, catalog_file, catalog_pieces, piecewise |
| Finding a picture's pattern | picture, detail, scaling, plane, spots, pattern |
| Ranking the animals | hamming, scoring, latest, ranking |
| The catalog, its file and its names | catalog, layout, naming, labeling |
| Inventing shells | invent |

A module's tests are beside it, and its lemmas are in src/proofs/. The tests in src/commands/ run
the whole command on a simulated machine, and the scripts in test/ and slow/ run the built program.
