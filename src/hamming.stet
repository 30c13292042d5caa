// Hamming distances between descriptors, counted a nibble at a time in vector lanes.
//
// Each descriptor of the picture that's being looked up has a lane of its own. Two known
// descriptors are then compared with all of them at once, and no sum has to cross from lane to
// lane.
//
// The two fit in one lookup because the table holds half counts. Call a nibble *odd* if it has an
// odd number of ones. The bits that differ between two nibbles are then
//
//     2 * half_count(seen, known) + is_odd(seen) - is_odd(known)
//
// and a half count is at most 2, so seven of them add up in half a byte. The odd nibbles are
// counted once for each descriptor, and not for each pair.
import cpu/simd512

pub const descriptor_bytes = 32
pub const descriptor_bits = 8 * descriptor_bytes

// The most descriptors that can be compared at once. That's two AVX-512 vectors of bytes.
pub const lanes = 128

pub type Descriptor = [u8; descriptor_bytes]

pub fn end_to_end(descriptors: [Descriptor]) -> List<u8> {
  var bytes = List<u8>()
  bytes.reserve(descriptors.size * descriptor_bytes)
  for descriptor in descriptors { bytes.extend(descriptor) }
  bytes
}

// Plain counting, a bit at a time, which is what the vector code is held to.
spec fn bit_differs(a: u8, b: u8, bit: u8) -> Int { Int((a & bit) != (b & bit)) }

spec fn byte_distance(a: u8, b: u8) -> Int {
  bit_differs(a, b, 1)
    + bit_differs(a, b, 2)
    + bit_differs(a, b, 4)
    + bit_differs(a, b, 8)
    + bit_differs(a, b, 16)
    + bit_differs(a, b, 32)
    + bit_differs(a, b, 64)
    + bit_differs(a, b, 128)
}

spec fn leading_distance(a: Descriptor, b: Descriptor, bytes: Int) -> Int {
  claim 0 <= result <= 8 * max(bytes, 0)
  claim if a == b { result == 0 }

  if not (0 < bytes <= descriptor_bytes) { return 0 }
  leading_distance(a, b, bytes - 1) + byte_distance(a[bytes - 1], b[bytes - 1])
}

pub spec fn distance(a: Descriptor, b: Descriptor) -> Int {
  leading_distance(a, b, descriptor_bytes)
}

fn nth_descriptor(bytes: [u8], n: Size) -> Descriptor {
  require (n + 1) * descriptor_bytes <= bytes.size

  var descriptor = [u8(0); descriptor_bytes]
  for at in 0..descriptor_bytes { descriptor[at] = bytes[n * descriptor_bytes + at] }
  descriptor
}

// The descriptors that lie end to end in some bytes.
pub spec fn descriptors_in(bytes: [u8]) -> List<Descriptor> {
  List.filled_by(bytes.size / descriptor_bytes, n => nth_descriptor(bytes, n))
}

// The distance from `seen` to the nearest of `known`.
pub spec fn least_distance(seen: Descriptor, known: [Descriptor]) -> Int {
  claim 0 <= result <= descriptor_bits
  claim if known.has(seen) { result == 0 }

  last = known.last() else return descriptor_bits
  min(least_distance(seen, known[..known.size - 1]), distance(seen, last))
}

type Nibble = u8 where it < 16

const nibbles = 2 * descriptor_bytes

fn is_odd(nibble: Int) -> Int { u8(nibble).count_ones() % 2 }

fn half_count(seen: Int, known: Int) -> Int {
  (u8(seen ^ known).count_ones() - is_odd(seen) + is_odd(known)) / 2
}

// Two known nibbles make a byte, which picks a table. Each of its 16 entries has a seen nibble's
// half counts with both of them.
const tables = nibble_tables<16>()
const padded_tables = nibble_tables<64>()

fn nibble_tables<size>() -> [[u8; size]; 256] {
  var all = [[u8(0); size]; 256]
  for pair in 0..256 {
    for seen in 0..16 {
      all[pair][seen] = u8(half_count(seen, pair % 16) + 16 * half_count(seen, pair / 16))
    }
  }

  all
}

fn plain_look_up(pick: u8, seen: [Nibble; lanes]) -> [u8; lanes] {
  var found = [u8(0); lanes]
  for lane in 0..lanes { found[lane] = tables[pick][seen[lane]] }
  found
}

// One shuffle looks up a whole vector of nibbles. AVX-512's reads a table of 64 bytes, and would
// need a second instruction for a shorter one. Other processors' read 16.
inline fn look_up(pick: u8, seen: [Nibble; lanes]) -> [u8; lanes] {
  claim same as plain_look_up

  var found = [u8(0); lanes]
  if has_avx512() {
    for lane in 0..lanes { found[lane] = padded_tables[pick][seen[lane]] }
  } else {
    for lane in 0..lanes { found[lane] = tables[pick][seen[lane]] }
  }

  found
}

type OddNibbles = u8 where it <= nibbles

// XORs neighboring runs of bits. The first word's go where `mask` is set, and the second's between.
inline fn folded(first: u64, second: u64, run: Int, mask: u64) -> u64 {
  require 1 <= run <= 2

  ((first ^ (first >> run)) & mask) | ((second ^ (second <<% run)) & ~mask)
}

inline fn odd_nibbles(descriptor: [u8]) -> OddNibbles {
  require descriptor.size == descriptor_bytes

  // Four words are folded into two and then one, which has a bit for each nibble. This runs beside
  // the shuffles, on parts of the processor that they don't use.
  ab = folded(descriptor.load_le64(0), descriptor.load_le64(8), 2, 0x3333_3333_3333_3333)
  cd = folded(descriptor.load_le64(16), descriptor.load_le64(24), 2, 0x3333_3333_3333_3333)
  u8(folded(ab, cd, 1, 0x5555_5555_5555_5555).count_ones())
}

// Descriptors that have been split into nibbles and turned on their side. The low nibbles have a
// row for each byte, and then the high ones do. The lanes that are left over are padding.
pub type Probe {
  pub readonly descriptors: List<Descriptor>,
  rows: [[Nibble; lanes]; nibbles],
  odd: [u8; lanes],
} where descriptors.size <= lanes
  claim every lane in 0..@descriptors.size {
    @odd[lane] == odd_nibbles(@descriptors[lane]) and every at in 0..descriptor_bytes {
      @rows[at][lane] == @descriptors[lane][at] & 15
        and @rows[descriptor_bytes + at][lane] == @descriptors[lane][at] >> 4
    }
  }

pub fn Probe.new(descriptors: [Descriptor]) -> Probe {
  require descriptors.size <= lanes
  claim result.descriptors == descriptors

  var rows: [[Nibble; lanes]; nibbles] = [[0; lanes]; nibbles], odd = [u8(0); lanes]
  for lane, descriptor in descriptors {
    odd[lane] = odd_nibbles(descriptor)
    for at in 0..descriptor_bytes {
      rows[at][lane] = descriptor[at] & 15
      rows[descriptor_bytes + at][lane] = descriptor[at] >> 4
    }
  }

  Probe { descriptors, rows, odd }
}

// Two known descriptors, as the table that each row of a probe is looked up in.
type Pair = [u8; nibbles]

inline fn pair_of(first: [u8], second: [u8]) -> Pair {
  require first.size == descriptor_bytes, second.size == descriptor_bytes

  var picks = [u8(0); nibbles]
  for at in 0..descriptor_bytes { picks[at] = (first[at] & 15) | (second[at] <<% 4) }
  for at in 0..descriptor_bytes {
    picks[descriptor_bytes + at] = (first[at] >> 4) | (second[at] & 0xf0)
  }

  picks
}

const pairs_at_once = 4  // They share each load of a probe's row, and fill the registers.
const rows_at_once = 7   // With more, a half byte could overflow.

const batch_size = 2 * pairs_at_once

// The last batch is filled out with the last descriptor, which changes no least distance.
inline fn nth_or_last(known: [u8], n: Size) -> [u8] {
  known[min(n * descriptor_bytes, known.size - descriptor_bytes)..][..descriptor_bytes]
}

// The first counts replace the totals, since the compiler would keep an addition to zero. A guard
// would double the work, and only `both`, below, can wrap.
inline fn tally(edit totals: [u8; lanes], counts: [u8; lanes], is_first: Bool) {
  for lane in 0..lanes {
    totals[lane] = if is_first { counts[lane] } else { totals[lane] +% counts[lane] }
  }
}

// Returns each lane's total of half counts with each pair's two descriptors. That's at most 128.
inline fn Probe.half_counts(self, pairs: [Pair]) -> [[[u8; lanes]; pairs_at_once]; 2] {
  require pairs.size == pairs_at_once

  // `both` is the first descriptor's total plus 16 times the second's, and is meant to wrap.
  var both = [[u8(0); lanes]; pairs_at_once], second = [[u8(0); lanes]; pairs_at_once]
  for group in 0..nibbles.ceil_div(rows_at_once) {
    var sums = [[u8(0); lanes]; pairs_at_once]
    for step in 0..rows_at_once {
      row = group * rows_at_once + step
      if row < nibbles {
        for p in 0..pairs_at_once {
          tally(edit sums[p], look_up(pairs[p][row], @rows[row]), step == 0)
        }
      }
    }

    for p in 0..pairs_at_once {
      tally(edit both[p], sums[p], group == 0)
      for lane in 0..lanes { sums[p][lane] >>= 4 }
      tally(edit second[p], sums[p], group == 0)
    }
  }

  for p in 0..pairs_at_once {
    for lane in 0..lanes { both[p][lane] = both[p][lane] -% (second[p][lane] <<% 4) }
  }

  [both, second]
}

// Returns the distance from each of the probe's descriptors to the nearest of those that lie end to
// end in `known`.
pub simd fn Probe.nearest(self, known: [u8]) -> List<u16> {
  require 0 < known.size <= lanes * descriptor_bytes, known.size % descriptor_bytes == 0
  claim result.size == @descriptors.size
  tested claim every i in 0..result.size {
    result[i] == least_distance(@descriptors[i], descriptors_in(known))
  }

  simd512.enable()

  var all_pairs: [Pair; lanes / 2] = [[0; nibbles]; lanes / 2]
  batches = known.size.ceil_div(batch_size * descriptor_bytes)
  for p in 0..batches * pairs_at_once {
    all_pairs[p] = pair_of(nth_or_last(known, 2 * p), nth_or_last(known, 2 * p + 1))
  }

  // A distance can be 256, which a byte can't hold, so what's kept is the least of
  // `half counts + 32 - known odd nibbles / 2`. There's one for each remainder of that division.
  var least = [[u8(255); lanes]; 2]
  for batch in 0..batches {
    var odds: [OddNibbles; batch_size] = [0; batch_size]
    for i in 0..batch_size {
      odds[i] = odd_nibbles(nth_or_last(known, batch * batch_size + i))
    }

    counts = @half_counts(all_pairs[batch * pairs_at_once..][..pairs_at_once])
    for which in 0..2 {
      for p in 0..pairs_at_once {
        odd = odds[2 * p + which]
        lift = 32 - odd / 2  // With the counts, that makes at most 160.
        edit kept = least[odd % 2]
        for lane in 0..lanes { kept[lane] = min(kept[lane], counts[which][p][lane] +% lift) }
      }
    }
  }

  var nearest = [u16(0); lanes]
  for lane in 0..lanes {
    twice = min(2 * u16(least[0][lane]) + 1, 2 * u16(least[1][lane]))
    nearest[lane] = twice + u16(@odd[lane]) - 65
  }

  copy nearest[..@descriptors.size]
}
