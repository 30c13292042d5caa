// What a catalog's file means, for claims. Every way to read or write one is held to this.
part of layout

// The sightings in a file, in the order that they were saved in. It's none if the file isn't a
// catalog, or if any of it is damaged.
pub spec fn sightings_in(file: [u8]) -> List<Sighting>? {
  if file.size > Size.max_items() { return none }
  if file.starts_with(first_signature) { return first_sightings_in(file[first_signature.size..]) }
  size = try front_end(file)
  index = try index_in(file[..size])
  if is_sound(index, file[size..]) { listed(index, file[size..]) } else { none }
}

spec fn is_sound(index: Index, body: [u8]) -> Bool {
  is_whole(index, body.size) and are_labels(index.names, index.sources) and is_intact(index, body)
}

spec fn listed(index: Index, body: [u8]) -> List<Sighting> {
  range_list(0, index.names.size).map(i => {
    source = index.sources?.get(i)
    Sighting {
      name: index.names[i],
      date: source?.date,
      picture: source?.picture,
      descriptors: saved_pattern(index.spot_counts, body, i),
    }
  })
}

pub spec fn front_end(file: [u8]) -> Int? {
  claim if result is some(size) { head_size <= size <= file.size }

  if file.size < head_size or not file.starts_with(signature) { return none }
  size = head_size + file.load_le64(head_size - 8)
  if size <= file.size { size } else { none }
}

spec fn index_in(front: [u8]) -> Index? {
  if not (head_size <= front.size <= Size.max_items()) { return none }
  if front.load_le32(signature.size) != crc.crc32(0, front[head_size - 8..]) { return none }
  bytes.try_decode<Index>(front[head_size..])
}

// Where a sighting's descriptors start, counting from the end of the front.
spec fn offset(spot_counts: [u8], sighting: Int) -> Int {
  descriptor_bytes * spot_counts[..sighting.clamp(0, spot_counts.size)].sum()
}

spec fn saved_pattern(spot_counts: [u8], body: [u8], sighting: Int) -> [u8] {
  claim result.size <= 255 * descriptor_bytes

  (start, end) = (offset(spot_counts, sighting), offset(spot_counts, sighting + 1))
  if 0 <= start <= end <= body.size { body[start..end] } else { [] }
}

spec fn is_whole(index: Index, body_size: Int) -> Bool {
  index.names.size == index.spot_counts.size == index.checksums.size
    and (if index.sources is some(all) { all.size == index.names.size })
    and (every count in index.spot_counts { min_spots <= count <= max_spots })
    and offset(index.spot_counts, index.spot_counts.size) == body_size
}

// Without sources, it's an older catalog, where no animal has a second sighting.
spec fn are_labels(names: [Str], sources: List<Source>?) -> Bool {
  opaque

  (every name in names { is_name(name) }) and match sources {
    some(all) => every source in all { is_file_name(source.picture else "") }
    none => names.all_distinct(name => name)
  }
}

spec fn is_intact(index: Index, body: [u8]) -> Bool {
  every i, checksum in index.checksums {
    crc.crc32(0, saved_pattern(index.spot_counts, body, i)) == checksum
  }
}

spec fn first_sightings_in(rest: [u8]) -> List<Sighting>? {
  if not (4 <= rest.size <= Size.max_items()) { return none }
  if rest.load_le32(0) != crc.crc32(0, rest[4..]) { return none }
  first = try bytes.try_decode<FirstCatalog>(rest[4..])
  first.animals.entry_list().map(entry => Sighting {
    name: entry.key,
    date: none,
    picture: none,
    descriptors: hamming.joined(entry.value),
  })
}
