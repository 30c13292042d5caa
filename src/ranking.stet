// Ranks the known animals by how near their patterns are to one that has just been seen.
part proofs/ranking

import masks
import parallel
import sorted
import cpu/simd512
import ./catalog { Catalog, Front }
import ./hamming { Descriptor, Probe, descriptor_bytes, lanes }
import ./pattern { Pattern }

// Mud, glare and the ground spoil many of a picture's spots, so only its best matches count. Every
// pattern has this many, so all scores are on one scale.
const scored_spots = pattern.min_spots

// The largest mean distance that looks close, in bits. Among 2,000 invented animals, a repeat
// sighting is usually at 22 from its own entry, and at 73 from the nearest stranger's.
pub const cutoff = 55

// `score` is the total distance of the best-matched spots. It stays a whole number, so that no
// rounding can make or break a tie.
pub data Candidate { name: Text, score: Int }

fn looks_close(score: Int) -> Bool { score <= cutoff * scored_spots }

pub fn Candidate.is_close(self) -> Bool { looks_close(@score) }

// Returns the score as a mean for each spot, in bits.
pub fn Candidate.distance(self) -> F64 { F64(@score) / F64(scored_spots) }

// The score as plain counting gives it.
spec fn plain_score(seen: [Descriptor], known: [u8]) -> Int {
  descriptors = hamming.descriptors_in(known)
  seen.map(spot => hamming.least_distance(spot, descriptors)).sorted().first_items(32).sum()
}

inline fn count_below(padded: [u16; lanes], limit: u16) -> Int {
  claim result == below(padded, limit)

  var count = 0
  for at in 0..lanes by 32 {
    invariant count == below(padded[..at], limit)

    mask = masks.bitmask_x32(k => padded[at + k] < limit)
    proof ones_are_those_below(mask, padded[at..at + 32], limit, 32)
    prove padded[..at + 32] == padded[..at] + padded[at..at + 32]
    count += mask.count_ones()
  }

  count
}

// Adds up the least of the distances without sorting them, by searching for the last that counts.
simd fn total_of_best(distances: [u16]) -> Int {
  require scored_spots <= distances.size <= lanes
  claim result == distances.sorted()[..scored_spots].sum()

  simd512.enable()
  var padded = [u16.max_value(); lanes]
  var all_bits = u16(0)
  for lane, distance in distances {
    invariant every i in 0..lanes {
      padded[i] == if i < lane { distances[i] } else { u16.max_value() }
    }

    invariant every i in 0..lane { distances[i] <= all_bits }

    padded[lane] = distance
    all_bits |= distance
  }

  spec in_order = distances.sorted()
  spec wanted = in_order[scored_spots - 1]
  prove wanted <= all_bits
  var last = u16(0)
  for bit in reverse 0..all_bits.bit_width() {
    invariant last == (u32(wanted) >> bit) << bit

    guess = last | u16(1 << bit)
    proof padding_changes_nothing(distances, padded, guess)
    proof few_are_below(in_order, guess)
    last = if count_below(padded, guess) < scored_spots { guess } else { last }
  }

  var total = u32(0)
  for lane, distance in padded {
    invariant total == capped(padded[..lane], last)

    total += u32(min(distance, last))
  }

  proof padding_changes_nothing(distances, padded, last)
  proof best_are_not_capped(in_order)
  Int(total) - (lanes - scored_spots) * Int(last)
}

fn score(probe: Probe, known: [u8]) -> Int {
  require probe.descriptors.size >= scored_spots
  require 0 < known.size <= lanes * descriptor_bytes, known.size % descriptor_bytes == 0
  claim result == plain_score(probe.descriptors, known)
  claim if probe.descriptors == hamming.descriptors_in(known) { result == 0 }

  nearest = probe.nearest(known)
  spec plain =
    probe.descriptors.map(spot => hamming.least_distance(spot, hamming.descriptors_in(known)))
  proof sorts_agree(nearest, plain)
  total_of_best(nearest)
}

// Of all the `animals` in a catalog, `close` look close. The likeliest come nearest first, and
// those that tie are in the byte order of their names.
pub data Ranking { animals: Size, close: Size, likeliest: List<Candidate> }

// Ranks animals by their scores, and keeps the first `top`.
pub fn Ranking.new(names: [Str], scores: [Int], top: Size) -> Ranking {
  require names.size == scores.size, top > 0
  claim result.animals == scores.size and result.close == scores.count(looks_close)
  tested claim result.likeliest.map(candidate => (candidate.score, candidate.name[..]))
    == List.filled_by(scores.size, i => (scores[i], names[i])).sorted().first_items(top)

  // Only those that score as well as the last to be kept are sorted.
  var likeliest = List<Candidate>()
  if not scores.is_empty() {
    var arranged = copy scores
    last = min(top, scores.size) - 1
    sorted.select_nth(edit arranged, last, (a, b) => a < b)
    for i, score in scores {
      if score <= arranged[last] { likeliest.push(Candidate { name: names[i], score }) }
    }
  }

  likeliest.sort_by(candidate => (candidate.score, candidate.name[..]))
  likeliest.truncate(top)
  Ranking { animals: scores.size, close: scores.count(looks_close), likeliest }
}

// Scores the animals from `first` up to `end`, given the piece of a file that has their
// descriptors.
pub fn score_piece(probe: Probe, front: Front, first: Size, end: Size, piece: [u8]) -> List<Int> {
  List.filled_by(
    end - first,
    i => score(probe, front.checked(first + i, piece, front.start(first))),
  )
}

pub fn rank(known: Catalog, seen: Pattern, top: Size) -> Ranking {
  require top > 0
  tested claim result.likeliest.map(candidate => (candidate.score, candidate.name[..]))
    == List
      .filled_by(known.names.size, i => {
        (plain_score(seen, known.patterns.get(i)), known.names.key_at(i)[..])
      })
      .sorted()
      .first_items(top)

  // A picture that's in the catalog is never taken for a stranger.
  tested claim every i in 0..known.names.size {
    if hamming.descriptors_in(known.patterns.get(i)) == seen {
      result.close > 0
        and result.likeliest[0].score == 0
        and if top >= known.names.size {
          result.likeliest.has(Candidate { name: known.names.key_at(i), score: 0 })
        }
    }
  }

  probe = Probe(seen)
  scores = parallel.filled_by(known.names.size, i => score(probe, known.patterns.get(i)))
  Ranking(List.filled_by(scores.size, i => known.names.key_at(i)[..]), scores, top)
}
