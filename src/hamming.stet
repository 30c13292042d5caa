// Hamming distances between descriptors, counted a nibble at a time in vector lanes.
//
// Each descriptor of the picture that's being looked up has a lane of its own. Two known
// descriptors are then compared with all of them at once, and no sum has to cross from lane to
// lane.
//
// The two fit in one lookup because the table holds half counts. Call a nibble *odd* if it has an
// odd number of ones. The bits that differ between two nibbles are then
//
//     2 * half_count(seen, known) + is_odd(seen) - is_odd(known)
//
// and a half count is at most 2, so seven of them add up in half a byte. The odd nibbles are
// counted once for each descriptor, and not for each pair. proofs/hamming.stet has the argument.
part proofs/hamming

import cpu/simd512

pub const descriptor_bytes = 32
pub const descriptor_bits = 8 * descriptor_bytes

// The most descriptors that can be compared at once. That's two AVX-512 vectors of bytes.
pub const lanes = 128

pub type Descriptor = [u8; descriptor_bytes]

pub spec fn joined(descriptors: [Descriptor]) -> List<u8> {
  claim result.size == descriptors.size * descriptor_bytes
  claim every at, byte in result {
    byte == descriptors[at / descriptor_bytes][at % descriptor_bytes]
  }

  range_list(0, descriptors.size * descriptor_bytes)
    .map(at => descriptors[at / descriptor_bytes][at % descriptor_bytes])
}

pub fn end_to_end(descriptors: [Descriptor]) -> List<u8> {
  claim result == joined(descriptors)

  var bytes = List<u8>()
  bytes.reserve(descriptors.size * descriptor_bytes)
  for descriptor in descriptors { bytes.extend(descriptor) }

  bytes
}

// Plain counting, a bit at a time, which is what the vector code is held to.
spec fn bit_differs(a: u8, b: u8, bit: u8) -> Int { Int((a & bit) != (b & bit)) }

spec fn byte_distance(a: u8, b: u8) -> Int {
  bit_differs(a, b, 1)
    + bit_differs(a, b, 2)
    + bit_differs(a, b, 4)
    + bit_differs(a, b, 8)
    + bit_differs(a, b, 16)
    + bit_differs(a, b, 32)
    + bit_differs(a, b, 64)
    + bit_differs(a, b, 128)
}

spec fn leading_distance(a: Descriptor, b: Descriptor, bytes: Int) -> Int {
  claim 0 <= result <= 8 * max(bytes, 0)
  claim if a == b { result == 0 }

  if not (0 < bytes <= descriptor_bytes) { return 0 }
  leading_distance(a, b, bytes - 1) + byte_distance(a[bytes - 1], b[bytes - 1])
}

pub spec fn distance(a: Descriptor, b: Descriptor) -> Int {
  leading_distance(a, b, descriptor_bytes)
}

spec fn nth_descriptor(bytes: [u8], n: Int) -> Descriptor {
  claim every at in 0..descriptor_bytes {
    result[at] == (bytes.get(n * descriptor_bytes + at) else 0)
  }

  var descriptor = [u8(0); descriptor_bytes]
  for at in 0..descriptor_bytes { descriptor[at] = bytes.get(n * descriptor_bytes + at) else 0 }
  descriptor
}

// The descriptors that lie end to end in some bytes.
pub spec fn descriptors_in(bytes: [u8]) -> List<Descriptor> {
  range_list(0, bytes.size / descriptor_bytes).map(n => nth_descriptor(bytes, n))
}

pub proof fn joined_reads_back(descriptors: [Descriptor]) {
  claim descriptors_in(joined(descriptors)) == descriptors
}

// The distance from `seen` to the nearest of `known`.
pub spec fn least_distance(seen: Descriptor, known: [Descriptor]) -> Int {
  claim 0 <= result <= descriptor_bits
  claim if known.has(seen) { result == 0 }
  claim every one in known { result <= distance(seen, one) }
  claim known.is_empty() or any one in known { result == distance(seen, one) }

  last = known.last() else return descriptor_bits
  min(least_distance(seen, known[..known.size - 1]), distance(seen, last))
}

type Nibble = u8 where it < 16
type Lanes = [u8; lanes]

const nibbles = 2 * descriptor_bytes

fn is_odd(nibble: Int) -> Int { u8(nibble).count_ones() % 2 }

fn half_count(seen: Int, known: Int) -> Int {
  require 0 <= seen < 16, 0 <= known < 16
  claim result == half(seen, known)

  (u8(seen ^ known).count_ones() - is_odd(seen) + is_odd(known)) / 2
}

// Two known nibbles make a byte, which picks a table. Each of its 16 entries has a seen nibble's
// half counts with both of them.
const tables = nibble_tables<16>()
const padded_tables = nibble_tables<64>()

fn nibble_tables<size>() -> [[u8; size]; 256] {
  var all = [[u8(0); size]; 256]
  for pair in 0..256 {
    for seen in 0..16 {
      all[pair][seen] = u8(half_count(seen, pair % 16) + 16 * half_count(seen, pair / 16))
    }
  }

  all
}

fn plain_look_up(pick: u8, seen: [Nibble; lanes]) -> Lanes {
  var found = [u8(0); lanes]
  for lane in 0..lanes { found[lane] = tables[pick][seen[lane]] }
  found
}

// One shuffle looks up a whole vector of nibbles. AVX-512's reads a table of 64 bytes, and would
// need a second instruction for a shorter one. Other processors' read 16.
inline fn look_up(pick: u8, seen: [Nibble; lanes]) -> Lanes {
  claim never panics
  claim terminates
  claim result == plain_look_up(pick, seen)
  claim every lane in 0..lanes {
    result[lane] == half(seen[lane], pick % 16) + 16 * half(seen[lane], pick / 16)
  }

  proof table_is_right(pick)
  var found = [u8(0); lanes]
  if has_avx512() {
    for lane in 0..lanes { found[lane] = padded_tables[pick][seen[lane]] }
  } else {
    for lane in 0..lanes { found[lane] = tables[pick][seen[lane]] }
  }

  found
}

type OddNibbles = u8 where it <= nibbles

// XORs neighboring runs of bits. The first word's go where `mask` is set, and the second's between.
inline fn folded(first: u64, second: u64, run: Int, mask: u64) -> u64 {
  require 1 <= run <= 2

  ((first ^ (first >> run)) & mask) | ((second ^ (second <<% run)) & ~mask)
}

inline fn odd_nibbles(descriptor: [u8]) -> OddNibbles {
  require descriptor.size == descriptor_bytes
  claim result == odd_total(descriptor, descriptor_bytes)

  // Four words are folded into two and then one, which has a bit for each nibble. This runs beside
  // the shuffles, on parts of the processor that they don't use.
  ab = folded(descriptor.load_le64(0), descriptor.load_le64(8), 2, 0x3333_3333_3333_3333)
  cd = folded(descriptor.load_le64(16), descriptor.load_le64(24), 2, 0x3333_3333_3333_3333)
  u8(folded(ab, cd, 1, 0x5555_5555_5555_5555).count_ones())
}

// Descriptors that have been split into nibbles and turned on their side. The low nibbles have a
// row for each byte, and then the high ones do. The lanes that are left over are padding.
pub type Probe {
  pub readonly descriptors: List<Descriptor>,
  rows: [[Nibble; lanes]; nibbles],
  odd: Lanes,
} where descriptors.size <= lanes
  claim every lane in 0..@descriptors.size {
    @odd[lane] == odd_nibbles(@descriptors[lane]) and every at in 0..descriptor_bytes {
      @rows[at][lane] == @descriptors[lane][at] & 15
        and @rows[descriptor_bytes + at][lane] == @descriptors[lane][at] >> 4
    }
  }

pub fn Probe.new(descriptors: [Descriptor]) -> Probe {
  require descriptors.size <= lanes
  claim result.descriptors == descriptors

  var rows: [[Nibble; lanes]; nibbles] = [[0; lanes]; nibbles], odd = [u8(0); lanes]
  for lane, descriptor in descriptors {
    odd[lane] = odd_nibbles(descriptor)
    for at in 0..descriptor_bytes {
      rows[at][lane] = descriptor[at] & 15
      rows[descriptor_bytes + at][lane] = descriptor[at] >> 4
    }
  }

  Probe { descriptors, rows, odd }
}

// Two known descriptors, as the table that each row of a probe is looked up in.
type Pair = [u8; nibbles]

inline fn pair_of(first: [u8], second: [u8]) -> Pair {
  require first.size == descriptor_bytes, second.size == descriptor_bytes
  claim holds_at(result, 0, first) and holds_at(result, 1, second)

  var picks = [u8(0); nibbles]
  for at in 0..descriptor_bytes { picks[at] = (first[at] & 15) | (second[at] <<% 4) }
  for at in 0..descriptor_bytes {
    picks[descriptor_bytes + at] = (first[at] >> 4) | (second[at] & 0xf0)
  }

  picks
}

const pairs_at_once = 4  // They share each load of a probe's row, and fill the registers.
const rows_at_once = 7   // With more, a half byte could overflow.

const batch_size = 2 * pairs_at_once

// The last batch is filled out with the last descriptor, which changes no least distance.
inline fn nth_or_last(known: [u8], n: Size) -> [u8] {
  proved require known.size > 0, known.size % descriptor_bytes == 0
  claim result == padded_nth(known, n)

  known[min(n * descriptor_bytes, known.size - descriptor_bytes)..][..descriptor_bytes]
}

// The first counts replace the totals, since the compiler would keep an addition to zero. A guard
// would double the work, and only `both`, below, can wrap.
inline fn tally(edit totals: Lanes, counts: Lanes, is_first: Bool) {
  claim every lane in 0..lanes {
    totals[lane] == if is_first { counts[lane] } else { (old totals)[lane] +% counts[lane] }
  }

  for lane in 0..lanes {
    totals[lane] = if is_first { counts[lane] } else { totals[lane] +% counts[lane] }
  }
}

type Sums = [Lanes; pairs_at_once]

// Returns a group of rows' half counts. Each pair's first descriptor has the low half of a byte.
inline fn Probe.group_sums(self, pairs: [Pair], start: Size) -> Sums {
  require pairs.size == pairs_at_once, start < nibbles
  claim every p in 0..pairs_at_once {
    @has_sums(result[p], pairs[p], start, min(start + rows_at_once, nibbles))
  }

  var sums = [[u8(0); lanes]; pairs_at_once]
  for step in 0..rows_at_once {
    invariant every p in 0..pairs_at_once {
      @has_sums(sums[p], pairs[p], start, min(start + step, nibbles))
    }

    row = start + step
    if row < nibbles {
      for p in 0..pairs_at_once {
        invariant every q in 0..pairs_at_once {
          @has_sums(sums[q], pairs[q], start, row + Int(q < p))
        }

        proof @totals_grow_slowly(pairs[p], start, row)
        tally(edit sums[p], look_up(pairs[p][row], @rows[row]), step == 0)
      }
    }
  }

  sums
}

inline fn high_halves(take sums: Lanes) -> Lanes {
  claim every lane in 0..lanes { result[lane] == (old sums)[lane] / 16 }

  for lane in 0..lanes { sums[lane] >>= 4 }
  sums
}

inline fn remove_seconds(edit both: Lanes, second: Lanes) {
  claim every lane in 0..lanes {
    both[lane] == ((old both)[lane] + 16 * (256 - second[lane])) % 256
  }

  for lane in 0..lanes { both[lane] = both[lane] -% (second[lane] <<% 4) }
}

// The totals for each pair's first descriptor, and then for its second.
type Counts = [Sums; 2]

// Returns each lane's total of half counts with each pair's two descriptors. That's at most 128.
inline fn Probe.half_counts(self, pairs: [Pair]) -> Counts {
  require pairs.size == pairs_at_once
  claim every p in 0..pairs_at_once {
    every lane in 0..lanes {
      result[0][p][lane] == @total(lane, pairs[p], 0, nibbles)
        and result[1][p][lane] == @total(lane, pairs[p], 1, nibbles)
    }
  }

  // `both` is the first descriptor's total plus 16 times the second's, and is meant to wrap.
  var both = [[u8(0); lanes]; pairs_at_once], second = [[u8(0); lanes]; pairs_at_once]
  for group in 0..nibbles.ceil_div(rows_at_once) {
    spec start = min(group * rows_at_once, nibbles)

    // `both` is right but for multiples of 256, and `second` is exact.
    invariant every p in 0..pairs_at_once { @has_totals(both[p], second[p], pairs[p], start) }

    spec end = min(start + rows_at_once, nibbles)
    sums = @group_sums(pairs, group * rows_at_once)
    for p in 0..pairs_at_once {
      invariant every q in p..pairs_at_once { @has_totals(both[q], second[q], pairs[q], start) }

      proof @high_halves_are_seconds(sums[p], pairs[p], start, end)
      tally(edit both[p], sums[p], group == 0)
      tally(edit second[p], high_halves(sums[p]), group == 0)
      prove @has_totals(both[p], second[p], pairs[p], end)
    }
  }

  for p in 0..pairs_at_once { remove_seconds(edit both[p], second[p]) }

  [both, second]
}

type Odds = [OddNibbles; batch_size]

// A distance can be 256, which a byte can't hold, so what's kept is the least of
// `half counts + 32 - known odd nibbles / 2`. There's one for each remainder of that division.
type Least = [Lanes; 2]

inline fn keep_least(edit least: Least, counts: Counts, odds: Odds) {
  proved require every which in 0..2 {
    every p in 0..pairs_at_once {
      every lane in 0..lanes { counts[which][p][lane] <= 128 }
    }
  }

  claim every lane in 0..lanes {
    merged(least, lane) == least_after(old least, counts, odds, lane, batch_size)
  }

  for which in 0..2 {
    for p in 0..pairs_at_once {
      invariant every lane in 0..lanes {
        merged(least, lane) == least_after(old least, counts, odds, lane, pairs_at_once * which + p)
      }

      odd = odds[2 * p + which]
      lift = 32 - odd / 2  // With the counts, that makes at most 160.
      edit kept = least[odd % 2]
      for lane in 0..lanes { kept[lane] = min(kept[lane], counts[which][p][lane] +% lift) }
    }
  }
}

// Returns the distance from each of the probe's descriptors to the nearest of those that lie end to
// end in `known`.
pub simd fn Probe.nearest(self, known: [u8]) -> List<u16> {
  require 0 < known.size <= lanes * descriptor_bytes, known.size % descriptor_bytes == 0
  claim result.size == @descriptors.size
  claim every i in 0..result.size {
    result[i] == least_distance(@descriptors[i], descriptors_in(known))
  }

  simd512.enable()

  var all_pairs: [Pair; lanes / 2] = [[0; nibbles]; lanes / 2]
  batches = known.size.ceil_div(batch_size * descriptor_bytes)
  for p in 0..batches * pairs_at_once {
    invariant every q in 0..p {
      holds_at(all_pairs[q], 0, padded_nth(known, 2 * q))
        and holds_at(all_pairs[q], 1, padded_nth(known, 2 * q + 1))
    }

    all_pairs[p] = pair_of(nth_or_last(known, 2 * p), nth_or_last(known, 2 * p + 1))
  }

  var least = [[u8(255); lanes]; 2]
  for batch in 0..batches {
    // Each lane has the least of its distances so far.
    invariant @has_least(least, known, batch * batch_size)

    var odds: Odds = [0; batch_size]
    for i in 0..batch_size {
      odds[i] = odd_nibbles(nth_or_last(known, batch * batch_size + i))
    }

    counts = @half_counts(all_pairs[batch * pairs_at_once..][..pairs_at_once])
    prove every lane in 0..@descriptors.size {
      every i in 0..batch_size {
        counted(counts, odds, lane, i) + @odd[lane]
          == distance(@descriptors[lane], padded_nth(known, batch * batch_size + i))
      }
    } by {
      n = batch * batch_size + i
      @total_gives_distance(lane, all_pairs[n / 2], i % 2, padded_nth(known, n))
    }

    spec before = least
    keep_least(edit least, counts, odds)
    proof @batch_keeps_least(before, least, counts, odds, known, batch * batch_size)
  }

  var nearest = [u16(0); lanes]
  for lane in 0..lanes {
    twice = min(2 * u16(least[0][lane]) + 1, 2 * u16(least[1][lane]))
    nearest[lane] = twice + u16(@odd[lane]) - 65
  }

  copy nearest[..@descriptors.size]
}
