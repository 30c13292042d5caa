// Scores one sighting: how far its pattern is from one that has just been seen.
part proofs/scoring

import masks
import parallel
import cpu/simd512
import ./catalog { Catalog }
import ./hamming { Descriptor, Probe, descriptor_bytes, lanes }
import ./pattern { Pattern }

// Mud, glare and the ground spoil many of a picture's spots, so only its best matches count. Every
// pattern has this many, so all scores are on one scale.
pub const scored_spots = pattern.min_spots

// The largest mean distance that looks close, in bits. Among 2,000 invented animals, a repeat
// sighting is usually at 22 from its own entry, and at 73 from the nearest stranger's.
pub const cutoff = 55

pub fn looks_close(score: Int) -> Bool { score <= cutoff * scored_spots }

// The score as plain counting gives it.
pub spec fn plain_score(seen: [Descriptor], known: [u8]) -> Int {
  claim 0 <= result <= 32 * 256

  descriptors = hamming.descriptors_in(known)
  seen.map(spot => hamming.least_distance(spot, descriptors)).sorted().first_items(32).sum()
}

// Returns the total distance of the picture's best-matched spots from one sighting's descriptors.
pub fn score(probe: Probe, known: [u8]) -> Int {
  require probe.descriptors.size >= scored_spots
  require 0 < known.size <= lanes * descriptor_bytes, known.size % descriptor_bytes == 0
  claim result == plain_score(probe.descriptors, known)

  nearest = probe.nearest(known)
  spec plain =
    probe.descriptors.map(spot => hamming.least_distance(spot, hamming.descriptors_in(known)))
  proof sorts_agree(nearest, plain)
  total_of_best(nearest)
}

// Returns each sighting's score.
pub fn score_all(known: Catalog, seen: Pattern) -> List<Int> {
  claim result.size == known.labels.size
  claim every i, sighting in known.sightings() {
    result[i] == plain_score(seen, sighting.descriptors)
  }

  probe = Probe(seen)
  parallel.filled_by(known.labels.size, i => score(probe, known.patterns.get(i)))
}

// Adds up the least of the distances without sorting them, by searching for the last that counts.
simd fn total_of_best(distances: [u16]) -> Int {
  require scored_spots <= distances.size <= lanes
  claim result == distances.sorted()[..scored_spots].sum()

  simd512.enable()
  var padded = [u16.max_value(); lanes]
  var all_bits = u16(0)
  for lane, distance in distances {
    invariant every i in 0..lanes {
      padded[i] == if i < lane { distances[i] } else { u16.max_value() }
    }

    invariant every i in 0..lane { distances[i] <= all_bits }

    padded[lane] = distance
    all_bits |= distance
  }

  spec in_order = distances.sorted()
  spec wanted = in_order[scored_spots - 1]
  prove wanted <= all_bits
  var last = u16(0)
  for bit in reverse 0..all_bits.bit_width() {
    invariant last == (u32(wanted) >> bit) << bit

    guess = last | u16(1 << bit)
    proof padding_changes_nothing(distances, padded, guess)
    proof few_are_below(in_order, guess)
    last = if count_below(padded, guess) < scored_spots { guess } else { last }
  }

  var total = u32(0)
  for lane, distance in padded {
    invariant total == capped(padded[..lane], last)

    total += u32(min(distance, last))
  }

  proof padding_changes_nothing(distances, padded, last)
  proof best_are_not_capped(in_order)
  Int(total) - (lanes - scored_spots) * Int(last)
}

inline fn count_below(padded: [u16; lanes], limit: u16) -> Int {
  claim result == below(padded, limit)

  var count = 0
  for at in 0..lanes by 32 {
    invariant count == below(padded[..at], limit)

    mask = masks.bitmask_x32(k => padded[at + k] < limit)
    proof ones_are_those_below(mask, padded[at..at + 32], limit, 32)
    count += mask.count_ones()
  }

  count
}
