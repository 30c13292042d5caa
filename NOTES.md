# Notes

## Rules that must always hold
1. Every distance is what counting the differing bits one by one would give, and spots from
   different pictures are never pooled.
2. Each animal is ranked once, and animals that tie come in the order of their names, whatever order
   they were added in.
3. `identify`, and `record` when it judges "far", go by the nearest of an animal's five latest
   sightings, which are the last five that `history` prints for it. An earlier sighting is still
   shown by `history` and taken by `move`, but only counts for a match at distance zero. So a
   picture that any release saved, or that `record` would call "already" there, is at zero from the
   animal that now holds it, however many later sightings that animal has.
4. Adding an animal or a sighting is the ecologist's call. `identify`, `list` and `history` never
   change the catalog, and `add` doesn't refuse a picture for looking like a known animal, or even
   for being there already under another name.
5. A saved sighting is never lost, and keeps its number, date, file name and descriptors. It belongs
   to exactly one animal, which only `move` changes.
6. No match ever comes from a damaged catalog.
7. A picture that's too small, is coarse, or has fewer than 32 different spots is never added or
   recorded, and is never shown any animal but those that hold its own entries.
8. No `add` or `move --new` gives an animal a name that reads the same as another's.
9. `add`, `record` and `move` happen wholly or not at all, even if the power fails or a colleague
   changes the catalog at the same moment.
10. A comment in a picture's header may hold any bytes, UTF-8 or not, and what it says never changes
    an answer.
11. A change to how descriptors are made, even in a float's last bit, needs a new number in the
    catalog's signature.

## Other rules
- A new name is printable text. Once any variation selectors at its end are set aside, something has
  to be left, and neither its first nor its last character may be a space of any kind, a
  default-ignorable character or a blank Braille cell (U+2800). So a name may end in ❤️, but not in
  the flag of Wales, whose last character is a tag.
- `record` gives the first refusal that applies: the picture, the catalog, the name, "already", and
  then "far".
- A picture's file name is saved with a `?` for each control character (U+0000 to U+001F and U+007F
  to U+009F), and for each byte that isn't UTF-8.
- A date may be in any year from 0000 to 9999, even in the future.
- If `identify` can't look for a refused picture's own entry, because the catalog is missing or
  damaged, it gives the picture's message and then the catalog's.
- A PGM file has to hold exactly one picture, with not even a newline after a binary one's pixels.
  A comment has to come before the header's last number, and ends at a CR or an LF.
- `invent` never replaces a file. It stops at one that exists, and keeps those that it has saved.
