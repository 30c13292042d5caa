import ./catalog { two_animals }
import ./fixtures { first_sample, sample_with_repeats, sample_without_repeats }
import ./invent

test "a catalog reads back as it was written" {
  known = each(Catalog(), two_animals())
  expect decode(encode(known)) == known
}

test "a catalog is refused if any byte is changed, or it's cut anywhere, or it's longer" {
  var file = each(encode(two_animals()), copy first_sample)
  for at in 0..file.size {
    expect decode(file[..at]) fails _
    file[at] ^= u8(1 << (at % 8))
    expect decode(file) fails _
    file[at] ^= u8(1 << (at % 8))
  }

  expect decode(file + [0]) fails :damaged
}

test "a catalog in the first layout still opens, and matches today's descriptors" {
  var expected = Catalog()
  for animal in [u32(2), 1] {
    expected.add(
      Label { name: "shell-000{animal}" },
      hamming.end_to_end(pattern.of_picture(invent.photograph(animal, 1))),
    )
  }

  expect decode(first_sample) == expected
}

// Returns a file whose checksums are right, whatever else is wrong with it. `encode_index` is given
// the patterns' numbers of spots, and their checksums.
fn file_of(patterns: [List<u8>], encode_index: fn([u8], List<u32>) -> List<u8>) -> List<u8> {
  index = encode_index(
    patterns.map(descriptors => u8(descriptors.size / 32)),
    patterns.map(descriptors => crc.crc32(0, descriptors)),
  )

  checked = concat([u64(index.size).le_bytes(), index])
  concat(["tortoise catalog 2\n", crc.crc32(0, checked).le_bytes(), checked, patterns.flatten()])
}

// Returns a file with made-up patterns, which have these numbers of spots.
fn forged(names: [Str], counts: [u8], sources: List<Source>? = none) -> List<u8> {
  patterns = counts.map(count => List.filled(32 * Int(count), u8(1)))
  file_of(patterns, (spot_counts, checksums) => bytes.encode(Index {
    names,
    spot_counts,
    checksums,
    sources,
  }))
}

// Its bytes differ from those of an Index whose `sources` is none.
data OlderIndex { names: List<Text>, spots: List<u8>, checksums: List<u32> }

OlderIndex is Bytes

// Returns the file that a release with one sighting of each animal would have saved.
pub fn as_older(known: Catalog) -> List<u8> {
  names = known.animals()
  patterns = List.filled_by(known.labels.size, i => copy known.patterns.get(i))
  file_of(patterns, (spots, checksums) => bytes.encode(OlderIndex { names, spots, checksums }))
}

test "a catalog that's forged as an older one is just what an older release saved" {
  saved = each(sample_with_repeats, sample_without_repeats)
  expect as_older(decode(saved)) == saved
}

test "right checksums don't excuse a bad name, a name that's there twice, or a bad size" {
  expect decode(forged(["a", "b"], [32, 128])).labels.size == 2
  expect decode(forged(["a", each("a", "", "b\n")], [32, 128])) fails :not_catalog
  expect decode(forged(["a", "b"], [32, each(0, 31, 129)])) fails :not_catalog
  expect decode(forged(["a"], [32, 32])) fails :not_catalog
}

test "right checksums don't excuse a bad file name, or a sighting without a source" {
  good = Source { date: none, picture: "a.pgm" }
  expect decode(forged(["a", "a"], [32, 32], [good, good])).animals() == ["a"]
  expect decode(forged(["a", "b\n"], [32, 32], [good, good])) fails :not_catalog
  expect decode(forged(["a", "b"], [32, 32], [good])) fails :not_catalog
  expect decode(forged(["a"], [32], [Source { date: none, picture: "a\tb" }])) fails :not_catalog
}
