# Reviews

## 2027-01-07, of c6a207f
One small bug, in names. I found no wrong ranking, lost sighting or panic.

### Tried
- 3,000 drawn `add`, `record`, `move` and `identify` commands against a model in Python that counts
  bits plainly, with tied, missing and extreme dates. Rankings, refusals and `history`'s order all
  agreed, from a file and from a pipe.
- Catalogs saved by builds of five earlier releases, and then recorded into. The same catalog came
  out with AVX-512, without it, and on one core.
- 600 cut or bit-flipped catalogs, 100 `add`s killed at random moments, and 40 `record`s at once,
  half of them through a symbolic link, while `identify` ran. A pipe, a folder, an empty file and a
  picture in the catalog's place.
- Odd names, file names, dates and numbers, and 250 pictures of odd shapes, depths and patterns.
  Shells that were dark, washed out, small, labeled, behind mesh or blown up from thumbnails.
- One animal with 20,000 sightings. No command took more than 0.3 s.

### Bug: a new name may end in an invisible mark
- **Input:** `add site shell-0001.pgm --name "$(printf 'Bo\342\200\214')"`, which is `Bo` and a
  zero-width non-joiner, U+200C. U+200D, U+034F and U+E0041 at the end do the same, and
  `move --new` took `Ed` and U+200D.
- **Right answer:** a refusal, with exit code 2. NOTES.md says that a name has "no space or
  invisible mark at either end". U+200C is refused at the start, and U+200B at the end.
- **What it did:** it printed "Added 1 animal", and `list` prints the name with the mark. The harm
  is small: a second `Bo` is refused, and such an animal is found by its plain name. But the name
  that's printed isn't equal to `Bo` in a script or a spreadsheet.

### For the owner to decide
An owner could have wanted each of these, so I don't count them as bugs.

1. **Strangers behind the same kind of mesh look close.** I drew a black grid, with lines 8 pixels
   wide and 40 apart, over each picture, at a new angle and offset each time. With 20 animals added,
   all 20 strangers looked close, at 44 to 49, and all 20 repeat sightings ranked a wrong animal
   first. With the grid in a fixed place, `record` also took a stranger without `--anyway`. Lines
   of 4 pixels gave 1 stranger in 20. README.md says that mesh isn't caught, but under "Pictures"
   it only warns of a missed match, and not of a false one. Should such a picture be refused?
2. **A little noise gets a thumbnail past the rule for coarse pictures.** Blocks from 16 by 16 are
   refused. With each pixel changed by up to 1 of 255, all were accepted, and 13 of 20 strangers
   looked close, as many as before the rule. README.md names this gap too.
3. **An earlier sighting still gives 0.00 for its own picture,** as SPEC.md says and against the
   ticket for the latest five (the open question in NOTES.md). If that stays, note that even a
   lossless copy can miss. I gave one animal 60 different shells, to stand for wear. Of the 55
   earlier pictures, 18 got "none looks close" once saved as 16 bits (each pixel times 257), and 53
   did after a quarter turn. For one such turned copy, `record` said "already in the catalog, as
   sighting 1", while `identify` put the animal at 75.69.
4. **An undated `record` can be saved and never count, without a word.** If an animal has five dated
   sightings, it prints just "Recorded Ada as sighting 6.", and the next picture of that shell is
   judged without it. That's the ticket's rule. Should `record` say so when it happens?
5. **A quote at the start of a name can swallow rows of `history`.** With animals named `"Big Bo`,
   `Ada`, `Cy` and `Tag 5"`, Python's reader for Excel's tab format saw one row in place of four.
   Names such as `=1+1` and `007` are printed as they are too, as the format asks.
6. **The release before this one still reads and changes today's catalogs,** though README.md says
   that earlier ones can't. It judges by every sighting, so two colleagues can get different
   verdicts from one catalog. I saw 22.88 and `close` from it, and 76.75 and `far` from this one.

## 2027-01-07, a second review, of 895ffca
The code is the same as in the review above, so its bug and its six cases still stand. I looked
elsewhere, and found two small bugs, both about which pictures are accepted. I found no lost
sighting or panic.

### Tried
- About 60 kinds of picture, 60 of each: JPEG from quality 75 down to 1, blur, motion, tilt, glare,
  dithering, close-ups, stems across the shell, a shared background, calibration boards, and drawn
  shells that are plain or star-patterned. I tried five kinds again with 2,000 shells and 200
  strangers. At JPEG quality 20, all 20 repeats were found, and no stranger looked close.
- PGM headers with each byte in a comment, other line endings, and lengths on both sides of 4,096
  bytes. Two pictures in one file. Pictures of 100 megapixels, of 400,000 by 320, and of 65 MB as
  text. A file and a pipe gave the same answer, in under half a second.
- A picture and a catalog that were replaced or written over while `identify` ran, 2,000 times in
  all. Each answer was the old one, the new one or a refusal.
- A catalog behind a hard, dangling or looping link, with another owner, or with a name of 255 bytes.
  Closed output, and low limits on file size and open files.
- Names that look like options or numbers, and one with 60,000 accents. An `add` of 40,000 pictures
  took 20 s, and then no command took over 0.5 s, not even a `move` of every sighting.

### Bug 1: a checkerboard that's seen at a slant is added, and matches other boards
- **Input:** two boards in perspective, from `board.py 15 0.2 > a.pgm` and
  `board.py 20 0.2 > b.pgm`. Then `add site a.pgm`, `identify site b.pgm` and `record site a b.pgm`.

      import sys
      n, t = int(sys.argv[1]), float(sys.argv[2])
      at = lambda x, y, w: int(x / w // n + y / w // n) % 2 * 255
      sys.stdout.buffer.write(b"P5 320 320 255\n" + bytes(
          at(x, y, 1 + t * x / 160) for y in range(-160, 160) for x in range(-160, 160)))

- **Right answer:** three refusals, with exit code 2, as for the same board seen squarely
  (`board.py 15 0`). Rule 7 in NOTES.md says that a repeating picture "is never added or recorded,
  and is never shown any animal but those that hold its own entries".
- **What it did:** it added `a`. Then `identify` printed `42.06  close  a` and exited with 0, and
  `record` saved the other board without `--anyway`. Of 120 slanted checkerboards and grids of dots,
  24 were added, and each looked close to at least 7 others. All 280 that were seen squarely were
  refused. The harm is limited: `b.pgm` was over 100 from each of 200 shells.

### Bug 2: a picture is called damaged if its header's comment isn't ASCII
- **Input:** `{ printf 'P5\n# Zoë\n'; tail -c +4 shell-0001.pgm; } > zoe.pgm`, and then
  `identify site zoe.pgm`, where `site` has that shell. `# 21°C` and `# Bo’s shell` do the same, as
  does every byte from 128 to 255, and so does a text picture or a large one.
- **Right answer:** `0.00  close  shell-0001`, as with `# Zoe`. The pixels are the same, and a
  comment is there to be skipped. NOTES.md only asks that comments come before the last number, and
  neither it nor README.md limits them to ASCII.
- **What it did:** it said "its PGM header is damaged", and exited with 2. `record` refuses it too,
  and one such picture stops a whole `add`. Nothing is lost, but the message doesn't lead anyone to
  the comment.

### For the owner to decide
An owner could have wanted each of these, so I don't count them as bugs.

1. **Shells without blotches are mostly refused, and strangers among the rest can look close.** I
   drew sharp, well-framed shells with the invented ones' 13 scutes, seams and growth rings, but no
   blotches. All 60 were refused. With the scutes' places varied two and a half times as much, 345
   of 2,000 were added. Of the 33 strangers that were then accepted, 11 looked close, from 50.56.
   README.md says that real shells are untried. If your species is plain, try some before you rely
   on this. Star-patterned strangers all looked far, but came as near as 56.84.
2. **Bad framing can give a false match, and README.md only warns of a missed one.** With each shell
   filling about half of the frame, on the same gravel under a fixed camera, 11 of 20 strangers
   looked close, and with slightly smaller shells, all 20 did. Among 2,000 close-ups at three times
   the size, 29 of 200 strangers did. At twice the size, none did.
3. **A few stems across the shell hide a known animal.** With six dark lines, 4 pixels wide, across
   today's picture alone, 7 of 20 known animals got "none looks close". With lines on the catalog's
   pictures too, 18 did. The pattern is still plain to the eye, so such a picture may not be thought
   poor, and the animal would be added twice.
4. **JPEG or a caption also gets a blocky thumbnail past the rule for coarse pictures.** This is
   case 2 above, by ways that are likelier than added noise. After JPEG at quality 90, or with
   speckled strips at two edges to stand for a camera's stamp, blocks from 16 by 16 were all
   accepted, and 14 of 20 strangers looked close.
5. **Some names that look alike still count as different.** Beside `Bo`, `add` took `Bo` with a blank
   Braille cell (U+2800) after it. It also took that blank alone as a name, and `Old Bo` with two
   spaces beside `Old Bo` with one. README.md's rule for reading the same allows these.
6. **A change parts a catalog from its hard links, without a word.** After `ln site other` and a
   `record` into `site`, `other` lacked the sighting. Colleagues who share a catalog that way would
   drift apart. A symbolic link is followed.
