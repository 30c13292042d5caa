# Reviews

## 2027-01-07, of c6a207f
One small bug, in names. I found no wrong ranking, lost sighting or panic.

### Tried
- 3,000 drawn `add`, `record`, `move` and `identify` commands against a model in Python that counts
  bits plainly, with tied, missing and extreme dates. Rankings, refusals and `history`'s order all
  agreed, from a file and from a pipe.
- Catalogs saved by builds of five earlier releases, and then recorded into. The same catalog came
  out with AVX-512, without it, and on one core.
- 600 cut or bit-flipped catalogs, 100 `add`s killed at random moments, and 40 `record`s at once,
  half of them through a symbolic link, while `identify` ran. A pipe, a folder, an empty file and a
  picture in the catalog's place.
- Odd names, file names, dates and numbers, and 250 pictures of odd shapes, depths and patterns.
  Shells that were dark, washed out, small, labeled, behind mesh or blown up from thumbnails.
- One animal with 20,000 sightings. No command took more than 0.3 s.

### Bug: a new name may end in an invisible mark
- **Input:** `add site shell-0001.pgm --name "$(printf 'Bo\342\200\214')"`, which is `Bo` and a
  zero-width non-joiner, U+200C. U+200D, U+034F and U+E0041 at the end do the same, and
  `move --new` took `Ed` and U+200D.
- **Right answer:** a refusal, with exit code 2. NOTES.md says that a name has "no space or
  invisible mark at either end". U+200C is refused at the start, and U+200B at the end.
- **What it did:** it printed "Added 1 animal", and `list` prints the name with the mark. The harm
  is small: a second `Bo` is refused, and such an animal is found by its plain name. But the name
  that's printed isn't equal to `Bo` in a script or a spreadsheet.

### For the owner to decide
An owner could have wanted each of these, so I don't count them as bugs.

1. **Strangers behind the same kind of mesh look close.** I drew a black grid, with lines 8 pixels
   wide and 40 apart, over each picture, at a new angle and offset each time. With 20 animals added,
   all 20 strangers looked close, at 44 to 49, and all 20 repeat sightings ranked a wrong animal
   first. With the grid in a fixed place, `record` also took a stranger without `--anyway`. Lines
   of 4 pixels gave 1 stranger in 20. README.md says that mesh isn't caught, but under "Pictures"
   it only warns of a missed match, and not of a false one. Should such a picture be refused?
2. **A little noise gets a thumbnail past the rule for coarse pictures.** Blocks from 16 by 16 are
   refused. With each pixel changed by up to 1 of 255, all were accepted, and 13 of 20 strangers
   looked close, as many as before the rule. README.md names this gap too.
3. **An earlier sighting still gives 0.00 for its own picture,** as SPEC.md says and against the
   ticket for the latest five (the open question in NOTES.md). If that stays, note that even a
   lossless copy can miss. I gave one animal 60 different shells, to stand for wear. Of the 55
   earlier pictures, 18 got "none looks close" once saved as 16 bits (each pixel times 257), and 53
   did after a quarter turn. For one such turned copy, `record` said "already in the catalog, as
   sighting 1", while `identify` put the animal at 75.69.
4. **An undated `record` can be saved and never count, without a word.** If an animal has five dated
   sightings, it prints just "Recorded Ada as sighting 6.", and the next picture of that shell is
   judged without it. That's the ticket's rule. Should `record` say so when it happens?
5. **A quote at the start of a name can swallow rows of `history`.** With animals named `"Big Bo`,
   `Ada`, `Cy` and `Tag 5"`, Python's reader for Excel's tab format saw one row in place of four.
   Names such as `=1+1` and `007` are printed as they are too, as the format asks.
6. **The release before this one still reads and changes today's catalogs,** though README.md says
   that earlier ones can't. It judges by every sighting, so two colleagues can get different
   verdicts from one catalog. I saw 22.88 and `close` from it, and 76.75 and `far` from this one.
