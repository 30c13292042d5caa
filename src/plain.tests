// Slow and obvious versions, for tests to compare with. They call none of the program's code.
import random

pub fn distance(a: [u8; 32], b: [u8; 32]) -> Int {
  var differing = 0
  for at in 0..32 {
    for bit in 0..8 {
      if ((a[at] >> bit) & 1) != ((b[at] >> bit) & 1) { differing += 1 }
    }
  }

  differing
}

pub fn nearest(seen: [[u8; 32]], known: [[u8; 32]]) -> List<Int> {
  seen.map(a => known.map(b => distance(a, b)).min() else panic("nothing is known"))
}

// Leaves out each descriptor that's within 55 bits of an earlier one.
pub fn without_repeats(all: [[u8; 32]]) -> List<[u8; 32]> {
  var kept = List<[u8; 32]>()
  for i, spot in all {
    if not all[..i].any(earlier => distance(earlier, spot) <= 55) { kept.push(spot) }
  }

  kept
}

pub fn random_descriptors(edit rng: random.Rng, count: Size) -> List<[u8; 32]> {
  var descriptors = List.filled(count, [u8(0); 32])
  for edit descriptor in descriptors { descriptor[..].copy_from(rng.bytes(32)) }
  descriptors
}

// Returns each animal's score, with its name, best first, given the sightings from the earliest on.
// A sighting's score is the total of its 32 smallest distances. An animal's is the least of its
// last five sightings', or zero if any of its sightings' is.
pub fn ranking(seen: [[u8; 32]], sightings: [(Text, List<[u8; 32]>)]) -> List<(Int, Text)> {
  var all = List<(Text, Int)>()
  for i, (name, known) in sightings {
    score = nearest(seen, known).sorted()[..32].sum()
    if score == 0 or sightings[i..].count(other => other.0 == name) <= 5 {
      all.push((copy name, score))
    }
  }

  all.sort()
  all.dedup_by(((name, _)) => copy name)
  all.map(((name, score)) => (score, copy name)).sorted()
}

// Counts the lines, leaving out each that equals the one just before it.
fn count_lines(take lines: List<List<u16>>) -> Int {
  lines.dedup()
  lines.size
}

pub fn is_coarse(width: Size, pixels: [u16]) -> Bool {
  height = pixels.size / width
  rows = List.filled_by(height, y => List.filled_by(width, x => pixels[y * width + x]))
  columns = List.filled_by(width, x => List.filled_by(height, y => pixels[y * width + x]))
  count_lines(rows) < 64 or count_lines(columns) < 64
}
