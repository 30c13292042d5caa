# Notes

## Open questions about the spec
None.

## Rules that must always hold
1. Every distance is what counting the differing bits one by one would give.
2. The catalog is ranked by those distances, and animals that tie come in the order of their names,
   whatever order they were added in.
3. A picture that any release added matches its own entry at distance zero.
4. No animal is added unless I ask for it. Matching never changes the catalog.
5. Adding an animal never loses or changes one that's already there, even if the power fails or a
   colleague adds one at the same moment.
6. I'm never given a match from a damaged catalog.
7. A picture that shows too little to tell, such as a coarse or repeating one, is never added, and
   is never shown any entry but its own.
8. No `add` gives an animal a name that reads the same as another's.

## Other rules
- A name is printable text with no space or invisible mark at either end, though one that an earlier
  release saved may have those.
- A catalog in which an earlier release saved two names that read the same keeps both.
- `add` doesn't refuse a picture that looks like a known animal, or even one that's already there
  under another name. That's the ecologist's call.
- Each animal has one picture, and an entry is never changed, renamed or removed.
- `add` starts a catalog that's missing, but for `identify` and `list` that's an error, so a
  mistyped path can't pass for "none looks close".
- If `identify` can't look for a refused picture's own entry, because the catalog is missing or
  damaged, it gives the picture's message and then the catalog's.
- A PGM file has to hold exactly one picture, with not even a newline after a binary one's pixels.
  Comments have to come before the header's last number.
- `invent` never replaces a file. It stops at one that exists, and keeps those that it has saved.
- A change to how descriptors are made, even in a float's last bit, needs a new number in the
  catalog's signature. Catalogs don't hold the pictures, so keep those, to add them again. Numbers 1
  and 2 differ only in the file's layout.
