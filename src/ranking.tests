import random
import ./plain

fn ranked(seen: Pattern, animals: [(Text, List<Descriptor>)]) -> List<(Int, Text)> {
  var known = Catalog()
  for (name, descriptors) in animals {
    known.add(catalog.Label { name }, hamming.end_to_end(descriptors))
  }

  rank(known, seen, 99).likeliest.map(candidate => (candidate.score, copy candidate.name))
}

type Spots = Int where 32 <= it <= 128
type Sizes = List<Spots> where it.size <= 3

test "the ranking is the one that plain counting gives" (seed: Int, spots: Spots, sizes: Sizes) {
  var rng = random.new(seed)
  seen = plain.random_descriptors(edit rng, spots)
  var animals = List<(Text, List<Descriptor>)>()
  for size in sizes {
    known = plain.random_descriptors(edit rng, size)
    animals.push(("{rng.below(3)}", known))
  }

  expect ranked(seen, animals) == plain.ranking(seen, animals)
}

test "ties go by name, whatever order the animals were added in" (seed: Int) {
  var rng = random.new(seed)
  twin = plain.random_descriptors(edit rng, 32)
  var names: List<Text> = ["10", "9", "B", "a", "ab", "é"]
  expected = names.map(name => (0, copy name))
  rng.shuffle(edit names)
  expect ranked(twin, names.map(name => (copy name, copy twin))) == expected
}

test "a pattern is at zero from its own entry" (seed: Int, spots: Spots) {
  var rng = random.new(seed)
  own = plain.random_descriptors(edit rng, spots)
  other = plain.random_descriptors(edit rng, 128)
  expect ranked(own, [("a stranger", other), ("own", copy own)])[0] == (0, "own")
}

test "only the 32 best-matched spots count" {
  blank = List.filled(32, [u8(0); 32])
  seen = List.filled(96, [u8(255); 32]) + List.filled(31, [u8(1); 32]) + List.filled(1, [u8(3); 32])
  expect ranked(seen, [("a", copy blank)]) == [(31 * 32 + 64, "a")]
  expect ranked(List.filled(32, [u8(255); 32]), [("a", blank)]) == [(32 * 256, "a")]
}

test "the cutoff itself is close" {
  expect Candidate { name: "a", score: 55 * 32 }.is_close()
  expect not Candidate { name: "a", score: 55 * 32 + 1 }.is_close()
}

test "the likeliest are the start of the whole ranking, even among ties" (
  draws: List<u8>,
  top: u8,
) {
  scores = draws.map(draw => 55 * 32 - 1 + Int(draw) % 4)
  names = List.filled_by(draws.size, i => "{draws[i] / 4}-{i}")
  whole = List.filled_by(draws.size, i => (scores[i], copy names[i])).sorted()
  kept = 1 + top % 8
  ranking = Ranking(names.map(name => name[..]), scores, kept)
  expect ranking.likeliest.map(one => (one.score, copy one.name)) == whole.first_items(kept)
  expect ranking.close == draws.count(draw => draw % 4 < 2)
}

test "an animal is counted and shown once, at the least of its scores" {
  names: List<Str> = ["b", "a", "c", "b", "a", "b"]
  herd = Herd(names, List.filled(6, none))
  expect Ranking.of_sightings(herd, [9, 7, 2000, 5, 3000, 8], 2) == Ranking {
    animals: 3,
    close: 2,
    likeliest: [Candidate { score: 5, name: "b" }, Candidate { score: 7, name: "a" }],
  }
}

test "spots from different pictures aren't pooled" {
  var rng = random.new(1)
  seen = plain.random_descriptors(edit rng, 32)
  mud = plain.random_descriptors(edit rng, 16)
  halves: List<(Text, List<Descriptor>)> = [("a", seen[..16] + mud), ("a", seen[16..] + mud)]
  expect ranked(seen, halves) == plain.ranking(seen, halves)
  expect ranked(seen, halves)[0].0 > 16 * 100
}

test "an earlier sighting only counts if it's at zero" {
  var rng = random.new(1)
  seen = plain.random_descriptors(edit rng, 40)
  later = List.filled_by(5, _ => (Text("a"), plain.random_descriptors(edit rng, 32)))
  far = ranked(seen, later)
  expect far[0].0 > 55 * 32

  // Any 32 of the picture's spots are enough.
  var retouched = copy seen
  retouched[each(0, 39)][each(0, 31)] ^= 1
  expect ranked(seen, [(Text("a"), retouched)] + later) == [(0, "a")]
  expect ranked(seen, [(Text("a"), copy seen[8..])] + later) == [(0, "a")]

  // One bit short of that prints as 0.03, and only counts among the latest.
  var nearly = copy seen[8..]
  nearly[0][0] ^= 1
  expect ranked(seen, [(Text("a"), copy nearly)] + later[1..]) == [(1, "a")]
  expect ranked(seen, [(Text("a"), nearly)] + later) == far

  with_repeats = plain.random_descriptors(edit rng, each(0, 3)) + seen
  expect ranked(seen, [(Text("a"), with_repeats)] + later) == [(0, "a")]
}
