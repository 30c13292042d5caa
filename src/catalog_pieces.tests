import random
import system { FakeDisk }
import time { Date }
import ./catalog { Catalog, Label }
import ./plain

with Fs, Disk, FileInfo, FileControl = FakeDisk.new()

// A catalog that the pieces refused would be read whole, and only be slower.
test "the pieces answer by themselves, as plain counting does, wherever the last one ends" {
  var known = Catalog(), rng = random.new(1)
  seen = plain.random_descriptors(edit rng, 32)
  names = each(5, 64)  // With few, each animal's sightings are in several pieces.
  animals = List.filled_by(each(0, 1, 32, 33, 64), i => {
    ("animal {i % names}", plain.random_descriptors(edit rng, 32 + i % 3))
  })

  for (name, descriptors) in animals { known.add(Label { name }, hamming.end_to_end(descriptors)) }
  Fs.files["site"] = layout.encode(known)
  ranked = rank_in_pieces(io.open("site"), seen, 99)
  expect ranked.likeliest.map(one => (one.score, copy one.name)) == plain.ranking(seen, animals)
}

test "drawn dates and holders are ranked as plain counting does, whole or in pieces" (seed: Int) {
  var known = Catalog(), rng = random.new(seed)
  var saved = List<(Text, Text, List<[u8; 32]>)>()
  seen = plain.random_descriptors(edit rng, 32 + rng.below(9))
  for _ in 0..rng.below(sightings_in_piece + 9) {
    name = "animal {rng.below(1 + rng.below(5))}"
    date: Text = ["-", "0000-01-01", "2025-12-31", "2026-01-02", "9999-12-31"][rng.below(5)]

    // A few have all of the picture's spots, or just enough for zero, or one too few.
    kept = if rng.below(8) == 0 { [31, 32, seen.size][rng.below(3)] } else { rng.below(32) }
    descriptors = plain.random_descriptors(edit rng, seen.size + 1 - kept) + seen[..kept]
    known.add(Label { name, date: Date.parse(date) }, hamming.end_to_end(descriptors))
    saved.push((date, name, descriptors))
  }

  // A dash sorts before any date, and ties keep their order.
  saved.sort_by(one => copy one.0)
  expected = plain.ranking(seen, saved.map(one => (copy one.1, copy one.2)))
  whole = ranking.rank(known, seen, 99)
  expect whole.likeliest.map(one => (one.score, copy one.name)) == expected

  Fs.files["site"] = layout.encode(known)
  expect rank_in_pieces(io.open("site"), seen, 99) == whole
}
