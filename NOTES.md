# Notes

## Open questions about the spec
None.

## Rules that must always hold
1. Every distance is what counting the differing bits one by one would give.
2. Each animal is ranked once, by the least of its five latest sightings' distances, unless rule 3
   puts it at zero. Those are the last five that `history` prints for it, and `record` judges "far"
   by the same ones. Spots from different pictures are never pooled. Animals that tie come in the
   order of their names, whatever order they were added in.
3. A picture that any release saved matches the animal that now holds it at distance zero, however
   many later sightings that animal has. So does any picture that `record` would call "already"
   there. An earlier sighting at any other distance doesn't count.
4. No animal or sighting is added unless I ask for it. `identify`, `list` and `history` never change
   the catalog.
5. A saved sighting is never lost, and keeps its number, date, file name and descriptors. It belongs
   to exactly one animal, which only `move` changes. `history` shows it and `move` takes it, even if
   it isn't among the latest five.
6. I'm never given a match from a damaged catalog.
7. A picture that's too small, is coarse, or has fewer than 32 different spots is never added or
   recorded, and is never shown any animal but those that hold its own entries.
8. No `add` or `move --new` gives an animal a name that reads the same as another's.
9. `add`, `record` and `move` happen wholly or not at all, even if the power fails or a colleague
   changes the catalog at the same moment.
10. What a picture's header comment says never changes an answer.

## Other rules
- A new name is printable text. Once any variation selectors at its end are set aside, something has
  to be left, and neither its first nor its last character may be a space of any kind, a
  default-ignorable character or a blank Braille cell (U+2800). So a name may end in ❤️, but not in
  the flag of Wales, whose last character is a tag. Names that are already saved still work.
- A catalog in which an earlier release saved two names that read the same keeps both.
- `add` doesn't refuse a picture that looks like a known animal, or even one that's already there
  under another name. That's the ecologist's call.
- `add` starts a catalog that's missing, but for the other commands that's an error, so a mistyped
  path can't pass for "none looks close".
- `record` gives the first refusal that applies: the picture, the catalog, the name, "already", and
  then "far".
- In a picture's file name, the control characters are U+0000 to U+001F and U+007F to U+009F. Each
  byte that isn't UTF-8 is saved as `?` too.
- A date may be in any year from 0000 to 9999, even in the future.
- If `identify` can't look for a refused picture's own entry, because the catalog is missing or
  damaged, it gives the picture's message and then the catalog's.
- A PGM file has to hold exactly one picture, with not even a newline after a binary one's pixels.
  Comments have to come before the header's last number. One may hold any bytes, UTF-8 or not, and
  ends at a CR or an LF.
- `invent` never replaces a file. It stops at one that exists, and keeps those that it has saved.
- A change to how descriptors are made, even in a float's last bit, needs a new number in the
  catalog's signature. Catalogs don't hold the pictures, so keep those, to add them again. Numbers 1
  and 2 differ only in the file's layout.
