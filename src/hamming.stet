// Hamming distances between descriptors, counted a nibble at a time in vector lanes.
//
// Each descriptor of the picture that's being looked up has a lane of its own. A known descriptor
// is then compared with all of them at once, and no sum ever has to cross from lane to lane.

pub const descriptor_bytes = 32
pub const descriptor_bits = 8 * descriptor_bytes

// The most descriptors that can be compared at once. That's four AVX2 vectors of bytes.
pub const lanes = 128

pub type Descriptor = [u8; descriptor_bytes]

type Nibble = u8 where it < 16

// differing_bits[a][b] is how many bits differ between two nibbles. A row is 16 bytes, so one
// shuffle instruction looks up a whole vector of nibbles in it, and no XOR is needed.
const differing_bits = nibble_table()

fn nibble_table() -> [[u8; 16]; 16] {
  var counts = [[u8(0); 16]; 16]
  for a in 0..16 {
    for b in 0..16 { counts[a][b] = u8(u8(a ^ b).count_ones()) }
  }

  counts
}

// Descriptors that have been split into nibbles and turned on their side: low[at][lane] is the low
// half of byte `at` of that lane's descriptor. Lanes from `size` on are padding.
pub type Probe {
  low: [[Nibble; lanes]; descriptor_bytes],
  high: [[Nibble; lanes]; descriptor_bytes],
  size: Size,
} where size <= lanes

pub fn Probe.new(descriptors: [Descriptor]) -> Probe {
  require descriptors.size <= lanes

  var probe = Probe {
    low: [[0; lanes]; descriptor_bytes],
    high: [[0; lanes]; descriptor_bytes],
    size: descriptors.size,
  }

  for lane, descriptor in descriptors {
    for at, byte in descriptor {
      probe.low[at][lane] = byte & 15
      probe.high[at][lane] = byte >> 4
    }
  }

  probe
}

// Returns the distance from each of the probe's descriptors to the nearest of `known`.
pub simd fn Probe.nearest(self, known: [Descriptor]) -> List<u16> {
  require known.size > 0

  var nearest = [u16(descriptor_bits); lanes]
  for descriptor in known {
    // A distance can be 256, which a byte can't hold. Each half is at most 128, so `+%` never
    // wraps, and only saves the guard.
    var low = [u8(0); lanes], high = [u8(0); lanes]
    for at in 0..descriptor_bytes {
      low_row = differing_bits[descriptor[at] & 15]
      high_row = differing_bits[descriptor[at] >> 4]
      for lane in 0..lanes {
        low[lane] = low[lane] +% low_row[@low[at][lane]]
        high[lane] = high[lane] +% high_row[@high[at][lane]]
      }
    }

    for lane in 0..lanes {
      nearest[lane] = min(nearest[lane], u16(low[lane]) + u16(high[lane]))
    }
  }

  copy nearest[..@size]
}
