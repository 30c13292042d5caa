import random
import ./plain

fn fast_nearest(seen: [Descriptor], known: [Descriptor]) -> List<Int> {
  Probe(seen).nearest(end_to_end(known)).map(distance => Int(distance))
}

type Few = List<Descriptor> where 1 <= it.size <= 8

test "distances are those of plain counting" (seen: Few, known: Few) {
  expect fast_nearest(seen, known) == plain.nearest(seen, known)
}

test "every lane is counted, and no padding is" {
  var rng = random.new(1)
  seen = plain.random_descriptors(edit rng, each(0, 1, 31, 32, 33, 64, 127, 128))
  known = plain.random_descriptors(edit rng, 5)
  expect fast_nearest(seen, known) == plain.nearest(seen, known)
}

test "every pair of nibbles is counted, in both halves of a byte" {
  seen = List.filled_by(16, nibble => [u8(17 * nibble); 32])
  for byte in 0..256 {
    known = [[u8(byte); 32]]
    expect fast_nearest(seen, known) == plain.nearest(seen, known)
  }
}

test "each single bit counts once" {
  for bit in 0..256 {
    var known = [u8(0); 32]
    known[bit / 8] = u8(1 << (bit % 8))
    expect fast_nearest([[0; 32], [255; 32]], [known]) == [1, 255]
  }
}

test "opposites differ by 256, which is more than a byte holds" {
  expect fast_nearest([[0x5a; 32], [0xa5; 32]], [[0xa5; 32]]) == [256, 0]
}

test "every known descriptor is tried, however many there are" {
  var rng = random.new(2)
  known = plain.random_descriptors(edit rng, each(1, 2, 7, 8, 9, 127, 128))
  expect fast_nearest(known, known).all(distance => distance == 0)
}

test "no sum overflows, whichever nibbles meet in every place" {
  seen = List.filled_by(16, nibble => [u8(17 * nibble); 32])
  known = [seen[each(0..16)], seen[each(0, 1, 14, 15)]]
  expect fast_nearest(seen, known) == plain.nearest(seen, known)
}

test "255 and 256 are told apart" {
  var almost = [u8(255); 32]
  almost[31] = 127
  expect fast_nearest([[0; 32]], [[255; 32], almost]) == [255]
  expect fast_nearest([[0; 32]], [almost, [255; 32]]) == [255]
}
