import random
import ./plain

const seen: Pattern = List.filled(32, [u8(0); 32])

// Each sighting is the given number of bits from `seen`.
fn at_distances(sightings: [(Str, Int)]) -> Catalog {
  var known = Catalog()
  for (name, bits) in sightings {
    spot = List.filled_by(32, at => u8((1 << (bits - 8 * at).clamp(0, 8)) - 1))
    known.add(Label { name }, List.filled_by(32 * 32, at => spot[at % 32]))
  }

  known
}

test "a picture has to look close to one of the named animal's sightings, or be forced" {
  known = at_distances([("a", 90), ("b", 1), ("a", 55), ("c", 56), ("a", 200)])
  check(known, "a", seen, anyway: false)
  expect check(known, "c", seen, anyway: false) fails :far
  check(known, "c", seen, anyway: true)
}

test "a picture at zero from any animal's sighting is refused first, with the lowest number" {
  known = at_distances([("far", 90), ("z", 0), ("a", 0)])
  expect check(known, each("far", "z", "a"), seen, anyway: each(true, false)) fails :already(2)
}

test "only the five latest sightings can look close, but any can be the same picture" {
  later = List.filled(4, ("a", 56)) + [("b", 1)]
  check(at_distances([("a", 1)] + later), "a", seen, anyway: false)

  known = at_distances([("a", 1)] + later + [("a", 56)])
  expect check(known, "a", seen, anyway: false) fails :far
  check(known, "a", seen, anyway: true)

  holding = at_distances([("a", 0)] + later + [("a", 1)])
  expect check(holding, each("a", "b"), seen, anyway: each(true, false)) fails :already(1)
}

test "an animal is at zero just when its sighting is called already there, however early" (
  seed: Int,
) {
  var known = Catalog(), rng = random.new(seed)
  spots = plain.random_descriptors(edit rng, 34)
  shared = each(31..=34)
  held = plain.random_descriptors(edit rng, 1) + spots[34 - shared..]
  known.add(Label { name: "a" }, hamming.end_to_end(held))
  for _ in 0..each(4, 5) { known.add(Label { name: "a" }, rng.bytes(32 * 32)) }

  is_at_zero = ranking.rank(known, spots, 1).likeliest[0].score == 0
  if is_at_zero {
    expect check(known, "a", spots, anyway: true) fails :already(1)
  } else {
    check(known, "a", spots, anyway: true)
  }
}
