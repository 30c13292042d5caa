// Hamming distances between descriptors, counted a nibble at a time in vector lanes.
//
// Each descriptor of the picture that's being looked up has a lane of its own. A known descriptor
// is then compared with all of them at once, and no sum ever has to cross from lane to lane.

pub const descriptor_bytes = 32
pub const descriptor_bits = 8 * descriptor_bytes

// The most descriptors that can be compared at once. That's four AVX2 vectors of bytes.
pub const lanes = 128

pub type Descriptor = [u8; descriptor_bytes]

// Plain counting, a bit at a time, which is what the vector code is held to.
spec fn bit_differs(a: u8, b: u8, bit: u8) -> Int { Int((a & bit) != (b & bit)) }

spec fn byte_distance(a: u8, b: u8) -> Int {
  bit_differs(a, b, 1)
    + bit_differs(a, b, 2)
    + bit_differs(a, b, 4)
    + bit_differs(a, b, 8)
    + bit_differs(a, b, 16)
    + bit_differs(a, b, 32)
    + bit_differs(a, b, 64)
    + bit_differs(a, b, 128)
}

spec fn leading_distance(a: Descriptor, b: Descriptor, bytes: Int) -> Int {
  claim 0 <= result <= 8 * max(bytes, 0)
  claim if a == b { result == 0 }

  if not (0 < bytes <= descriptor_bytes) { return 0 }
  leading_distance(a, b, bytes - 1) + byte_distance(a[bytes - 1], b[bytes - 1])
}

pub spec fn distance(a: Descriptor, b: Descriptor) -> Int {
  leading_distance(a, b, descriptor_bytes)
}

// The distance from `seen` to the nearest of `known`.
pub spec fn least_distance(seen: Descriptor, known: [Descriptor]) -> Int {
  claim 0 <= result <= descriptor_bits
  claim if known.has(seen) { result == 0 }

  last = known.last() else return descriptor_bits
  min(least_distance(seen, known[..known.size - 1]), distance(seen, last))
}

type Nibble = u8 where it < 16

// differing_bits[a][b] is how many bits differ between two nibbles. A row is 16 bytes, so one
// shuffle instruction looks up a whole vector of nibbles in it, and no XOR is needed.
const differing_bits = nibble_table()

fn nibble_table() -> [[u8; 16]; 16] {
  var counts = [[u8(0); 16]; 16]
  for a in 0..16 {
    for b in 0..16 { counts[a][b] = u8(u8(a ^ b).count_ones()) }
  }

  counts
}

proof fn table_counts_bits(a: u8, b: u8) {
  claim differing_bits[b & 15][a & 15] <= 4 and differing_bits[b >> 4][a >> 4] <= 4
  claim differing_bits[b & 15][a & 15] + differing_bits[b >> 4][a >> 4] == byte_distance(a, b)
}

// Descriptors that have been split into nibbles and turned on their side, with a row for each byte.
// The lanes that are left over are padding.
pub type Probe { pub readonly descriptors: List<Descriptor>, low: NibbleRows, high: NibbleRows }
  where descriptors.size <= lanes
  claim every lane in 0..@descriptors.size {
    every at in 0..descriptor_bytes {
      @low[at][lane] == @descriptors[lane][at] & 15
        and @high[at][lane] == @descriptors[lane][at] >> 4
    }
  }

type NibbleRows = [[Nibble; lanes]; descriptor_bytes]

pub fn Probe.new(descriptors: [Descriptor]) -> Probe {
  require descriptors.size <= lanes
  claim result.descriptors == descriptors

  var low: NibbleRows = [[0; lanes]; descriptor_bytes]
  var high: NibbleRows = [[0; lanes]; descriptor_bytes]
  for lane, descriptor in descriptors {
    for at in 0..descriptor_bytes {
      low[at][lane] = descriptor[at] & 15
      high[at][lane] = descriptor[at] >> 4
    }
  }

  Probe { descriptors, low, high }
}

// Returns the distance from each of the probe's descriptors to `known`.
inline fn Probe.distances(self, known: Descriptor) -> [u16; lanes] {
  claim every i in 0..@descriptors.size { result[i] == distance(@descriptors[i], known) }

  // A distance can be 256, which a byte can't hold. Each half is at most 128, so `+%` never wraps,
  // and only saves the guard.
  var low = [u8(0); lanes], high = [u8(0); lanes]
  for at in 0..descriptor_bytes {
    invariant every i in 0..@descriptors.size {
      low[i] <= 4 * at
        and high[i] <= 4 * at
        and low[i] + high[i] == leading_distance(@descriptors[i], known, at)
    }

    low_row = differing_bits[known[at] & 15]
    high_row = differing_bits[known[at] >> 4]
    prove every i in 0..@descriptors.size {
      low_row[@low[at][i]] <= 4
        and high_row[@high[at][i]] <= 4
        and low_row[@low[at][i]] + high_row[@high[at][i]]
          == byte_distance(@descriptors[i][at], known[at])
    } by {
      table_counts_bits(@descriptors[i][at], known[at])
    }

    for lane in 0..lanes {
      low[lane] = low[lane] +% low_row[@low[at][lane]]
      high[lane] = high[lane] +% high_row[@high[at][lane]]
    }
  }

  var totals = [u16(0); lanes]
  for lane in 0..lanes { totals[lane] = u16(low[lane]) + u16(high[lane]) }
  totals
}

// Returns the distance from each of the probe's descriptors to the nearest of `known`.
pub simd fn Probe.nearest(self, known: [Descriptor]) -> List<u16> {
  require known.size > 0
  claim result.size == @descriptors.size
  claim every i in 0..result.size { result[i] == least_distance(@descriptors[i], known) }

  var nearest = [u16(descriptor_bits); lanes]
  for done, descriptor in known {
    invariant every i in 0..@descriptors.size {
      nearest[i] == least_distance(@descriptors[i], known[..done])
    }

    distances = @distances(descriptor)
    for lane in 0..lanes { nearest[lane] = min(nearest[lane], distances[lane]) }
  }

  copy nearest[..@descriptors.size]
}
