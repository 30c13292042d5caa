# Notes

## Open questions about the spec
- **Which picture formats?** The spec leaves them to the builder. Only PGM is read, so a camera's
  JPEG has to be converted first.
- **Does the cutoff suit real shells?** There were only invented ones to set it by. Try it on
  pictures of known animals before trusting a "none looks close".
- **Should an animal have several pictures, or be renamed or removed?** The spec speaks only of
  adding a new animal, so each has one picture, and an entry is never changed.

## Rules that must always hold
1. Every distance is what counting the differing bits one by one would give.
2. The catalog is ranked by those distances, and animals that tie come in the order of their names,
   whatever order they were added in.
3. A picture that's in the catalog matches its own entry at distance zero.
4. No animal is added unless I ask for it. Matching never changes the catalog.
5. Adding an animal never loses or changes one that's already there, even if the power fails or a
   colleague adds one at the same moment.
6. I'm never given a match from a damaged catalog, or for a picture that shows too little to tell.
