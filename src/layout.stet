// Reads and writes a catalog's file, in today's layout and in the first release's.
part layout_spec, proofs/layout

import bytes { Bytes }
import crc
import time { Date }
import ./catalog { Catalog, Label, Patterns, Sighting, is_pattern_size, start_of }
import ./hamming { descriptor_bytes }
import ./naming { FileName, Name, is_file_name, is_name }
import ./pattern { Pattern, max_spots, min_spots }

pub table Problem | message: Str {
  not_catalog     | "it isn't a catalog that this version can read"
  damaged         | "the catalog is damaged"
}

// A file has a front, and then each sighting's descriptors, which can be read and checked in
// pieces. The front is the signature, a CRC-32 of the rest of the front, the index's size, and the
// index.
//
// The number stands for the layout and for the way that descriptors are made, since two ways can't
// be compared. 1 and 2 have the same descriptors.
const signature = "tortoise catalog 2\n"
const first_signature = "tortoise catalog 1\n"

// What comes before the index.
pub const head_size = signature.size + 4 + 8

// Each sighting's animal, its number of descriptors, their CRC-32 and its source. Releases that
// kept one sighting of each animal saved no sources, and can't read an index that has them.
data Index { names: List<Str>, spot_counts: [u8], checksums: List<u32>, sources: List<Source>? }

data Source { date: Date?, picture: Str? }

Index is Bytes {
  is_saved = true
  spot_counts as "spots"  // A file knows the field by this name.
}

fn encode_front(index: Index) -> List<u8> {
  claim front_end(result) == result.size and result.starts_with(signature)
  claim index_in(result) == index

  saved = bytes.encode(index)
  checked = concat([u64(saved.size).le_bytes(), saved])
  front = concat([signature, crc.crc32(0, checked).le_bytes(), checked])
  prove front[head_size - 8..] == checked and front[head_size..] == saved
  front
}

fn source_of(label: Label) -> Source {
  Source { date: label.date, picture: if label.picture is some(name) { name[..] } else { none } }
}

fn front_of(known: Catalog) -> List<u8> {
  spec body = known.patterns.descriptors
  claim front_end(result) == result.size and result.starts_with(signature)
  claim index_in(result) is some(index)
    and is_sound(index, body)
    and listed(index, body) == known.sightings()

  count = known.labels.size
  spot_counts = List.filled_by(count, i => u8(known.patterns.get(i).size / descriptor_bytes))
  prove every i in 0..count + 1 { offset(spot_counts, i) == start_of(known.patterns.ends, i) }
  prove every i in 0..count {
    saved_pattern(spot_counts, body, i) == known.patterns.all()[i]
  }

  index = Index {
    names: List.filled_by(count, i => known.labels[i].name[..]),
    spot_counts,
    checksums: List.filled_by(count, i => crc.crc32(0, known.patterns.get(i))),
    sources: List.filled_by(count, i => source_of(known.labels[i])),
  }

  prove is_whole(index, body.size)
  prove are_labels(index.names, index.sources)
  prove is_intact(index, body)
  encode_front(index)
}

pub fn encode(take known: Catalog) -> List<u8> {
  // What's saved reads back the same.
  claim sightings_in(result) == (old known).sightings()

  front = front_of(known)
  spec head = front
  spec body = known.patterns.descriptors
  var file = known.into_descriptors()
  file.replace_range(0, 0, front)
  proof front_and_body(file, head, body)
  file
}

// Returns how long a file's front is, given its first bytes and its size.
pub fn front_size(head: [u8], file_size: Int) -> Size {
  claim every file: List<u8> {
    if head.is_prefix_of(file) and head.size >= head_size and file.size == file_size {
      if succeeds { front_end(file) == result } else { front_end(file) is none }
    }
  }

  claim if succeeds { head_size <= result <= file_size and head.size >= head_size }

  if not head.starts_with(signature) { fail Problem.not_catalog }
  index_size = Size.of(head.le64(head_size - 8) else fail Problem.damaged) else fail Problem.damaged
  if index_size > file_size - head_size { fail Problem.damaged }
  head_size + index_size
}

// What a file's front says. Offsets count from its end. The labels haven't been checked yet.
pub type Front {
  pub readonly names: List<Str>,
  pub readonly ends: List<Size>,
  checksums: List<u32>,
  sources: List<Source>?,
  spot_counts: ProofOnly<List<u8>>,
} where names.size == ends.size, checksums.size == ends.size
  claim @spot_counts.size == @ends.size
  claim if @sources is some(all) { all.size == @ends.size }
  claim every i, end in @ends {
    end == offset(@spot_counts, i + 1) and min_spots <= @spot_counts[i] <= max_spots
  }

pub spec fn Front.is_of(self, file: [u8], size: Int) -> Bool {
  opaque

  claim if result { 0 <= size <= file.size }

  front_end(file) == size
    and index_in(file[..size]) is some(index)
    and index.names == @names
    and index.checksums == @checksums
    and index.sources == @sources
    and index.spot_counts == @spot_counts
    and size + offset(@spot_counts, @spot_counts.size) == file.size
}

pub spec fn Front.pattern(self, body: [u8], sighting: Int) -> [u8] {
  saved_pattern(@spot_counts, body, sighting)
}

pub spec fn Front.is_intact(self, body: [u8], sighting: Int) -> Bool {
  @checksums.get(sighting) == crc.crc32(0, @pattern(body, sighting))
}

pub fn Front.new(front: [u8], file_size: Int) -> Front {
  require front.size >= head_size
  claim succeeds == (index_in(front) is some(index) and is_whole(index, file_size - front.size))
  claim if succeeds {
    index_in(front) is some(index)
      and index.names == result.names
      and index.checksums == result.checksums
      and index.sources == result.sources
      and index.spot_counts == result.spot_counts
  }

  if front.le32(signature.size) != crc.crc32(0, front[head_size - 8..]) { fail Problem.damaged }
  Index { names, spot_counts, checksums, sources } =
    bytes.try_decode<Index>(front[head_size..]) else fail Problem.not_catalog
  if names.size != spot_counts.size or checksums.size != spot_counts.size {
    fail Problem.not_catalog
  }

  if sources is some(all) and all.size != spot_counts.size { fail Problem.not_catalog }
  var ends = List.filled(spot_counts.size, Size(0)), end: Size = 0
  for sighting, count in spot_counts {
    invariant end == offset(spot_counts, sighting)
    invariant every i in 0..sighting {
      ends[i] == offset(spot_counts, i + 1) and min_spots <= spot_counts[i] <= max_spots
    }

    if not (min_spots <= count <= max_spots) { fail Problem.not_catalog }
    end += Int(count) * descriptor_bytes
    ends[sighting] = end
  }

  if front.size + end != file_size { fail Problem.damaged }
  Front { names, ends, checksums, sources, spot_counts: proof_only(spot_counts) }
}

pub fn Front.start(self, sighting: Size) -> Size {
  require sighting <= @ends.size
  claim result == offset(@spot_counts, sighting)

  start_of(@ends, sighting)
}

pub spec fn Front.has_labels(self) -> Bool { are_labels(@names, @sources) }

pub fn Front.check_labels(self) {
  claim succeeds == @has_labels()

  are_sound = match @sources {
    some(all) => all.all(source => is_file_name(source.picture else ""))
    none => Set.of(@names).size == @names.size
  }

  if not (are_sound and @names.all(is_name)) { fail Problem.not_catalog }
}

pub spec fn Front.date(self, sighting: Int) -> Date? { @sources?.get(sighting)?.date }

// Whether these sightings have the front's names and dates.
pub spec fn Front.lists(self, sightings: [Sighting]) -> Bool {
  sightings.size == @names.size
    and every i, sighting in sightings { sighting.name == @names[i] and sighting.date == @date(i) }
}

pub fn Front.dates(self) -> List<Date?> {
  claim result.size == @names.size and every i, date in result { date == @date(i) }

  List.filled_by(@names.size, i => if @sources is some(all) { all[i].date } else { none })
}

fn Front.label(self, sighting: Size) -> Label {
  name = Name(@names[sighting])
  some(all) = @sources else return Label { name }
  Label {
    name,
    date: all[sighting].date,
    picture: all[sighting].picture.map(text => FileName(text)),
  }
}

// Returns a sighting's descriptors once they've been checked, from bytes that were read at `start`.
pub fn Front.checked(self, sighting: Size, piece: [u8], start: Size) -> [u8] {
  require sighting < @ends.size, start <= @start(sighting), @ends[sighting] - start <= piece.size
  spec own =
    piece[offset(@spot_counts, sighting) - start..offset(@spot_counts, sighting + 1) - start]
  claim succeeds == (crc.crc32(0, own) == @checksums[sighting])
  claim if succeeds { result == own and is_pattern_size(result.size) }

  descriptors = piece[@start(sighting) - start..@ends[sighting] - start]
  if crc.crc32(0, descriptors) != @checksums[sighting] { fail Problem.damaged }
  descriptors
}

pub fn decode(file: [u8]) -> Catalog {
  claim if succeeds { sightings_in(file) == result.sightings() } else { sightings_in(file) is none }

  if file.strip_prefix(first_signature) is some(rest) { return decode_first(rest) }
  size = front_size(file, file.size)
  front = Front(file[..size], file.size)
  front.check_labels()
  var patterns = Patterns(room_for: front.names.size)
  for sighting in 0..front.names.size {
    invariant patterns.ends.size == sighting
    invariant every i in 0..sighting {
      patterns.all()[i] == saved_pattern(front.spot_counts, file[size..], i)
        and crc.crc32(0, saved_pattern(front.spot_counts, file[size..], i)) == front.checksums[i]
    }

    patterns.push(front.checked(sighting, file[size..], 0))
  }

  Catalog.of(List.filled_by(front.names.size, i => front.label(i)), patterns)
}

// The first layout has a CRC-32 and then this. It's still read, and the next change replaces it.
type FirstCatalog { animals: Map<Name, Pattern> }

FirstCatalog is Bytes { is_saved = true }

fn decode_first(rest: [u8]) -> Catalog {
  claim if succeeds {
    first_sightings_in(rest) == result.sightings()
  } else {
    first_sightings_in(rest) is none
  }

  checksum = rest.le32(0) else fail Problem.damaged
  body = rest[4..]
  if crc.crc32(0, body) != checksum { fail Problem.damaged }
  first = bytes.try_decode<FirstCatalog>(body) else fail Problem.not_catalog
  var patterns = Patterns(room_for: first.animals.size)
  for i in 0..first.animals.size {
    invariant patterns.ends.size == i
    invariant every j in 0..i {
      patterns.all()[j] == hamming.joined(first.animals.value_at(j))
    }

    patterns.push(hamming.end_to_end(first.animals.value_at(i)))
  }

  Catalog.of(first.animals.keys().map(name => Label { name }), patterns)
}
