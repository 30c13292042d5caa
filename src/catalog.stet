// The known animals' sightings, and the file that keeps them.
part layout, proofs/catalog

import bytes { Bytes }
import crc
import unicode
import ./hamming { descriptor_bytes }
import ./pattern { Pattern, max_spots, min_spots }

pub type Name = Text where is_name(it), "has to be printable, with no space at either end"

fn is_name(text: Str) -> Bool {
  not text.is_empty()
    and text.trim() == text
    and not text.char_list().any(c => c.is_unsafe_to_print())
}

// What an animal may be named today. A file is only held to `Name`, since earlier releases let
// through the blanks that aren't ASCII.
pub type NewName = Text where is_new_name(it), "has to be printable, with no space at either end"

fn is_new_name(text: Str) -> Bool {
  shown = unicode.graphemes(text).map(is_visible)
  is_name(text) and shown.first() == true and shown.last() == true
}

fn is_visible(grapheme: Str) -> Bool {
  grapheme.char_list().any(c => not c.is_space() and not unicode.is_default_ignorable(c))
}

// Two names read the same if they have the same reading.
fn reading(name: Str) -> Text {
  var shown = ""
  for c in name.chars {
    if not unicode.is_default_ignorable(c) {
      shown.push_char(if c.is_space() { ' ' } else { c })
    }
  }

  unicode.nfc(shown)
}

pub data NameTaken { name: Text }

// Whether none of `names` reads the same as a known animal's, or as an earlier one of them.
pub spec fn are_free(names: [Name], known: [Sighting]) -> Bool {
  every i, name in names {
    (every sighting in known { reading(sighting.name) != reading(name) })
      and every earlier in names[..i] { reading(earlier) != reading(name) }
  }
}

pub table Problem | message: Str {
  not_catalog     | "it isn't a catalog that this version can read"
  damaged         | "the catalog is damaged"
}

pub spec fn is_pattern_size(bytes: Int) -> Bool {
  bytes % descriptor_bytes == 0 and min_spots <= bytes / descriptor_bytes <= max_spots
}

fn is_pattern(descriptors: [u8]) -> Bool {
  claim result == is_pattern_size(descriptors.size)

  descriptors.size % descriptor_bytes == 0
    and min_spots <= descriptors.size / descriptor_bytes <= max_spots
}

fn start_of(ends: [Size], sighting: Size) -> Size {
  require sighting <= ends.size
  claim never panics

  if sighting == 0 { 0 } else { ends[sighting - 1] }
}

// Several sightings' descriptors, end to end. `ends` has where each sighting's stop.
pub type Patterns { pub readonly ends: List<Size>, pub readonly descriptors: List<u8> }
  // Each sighting has a pattern's size, and no byte is left over.
  claim every i, end in @ends {
    is_pattern_size(end - start_of(@ends, i)) and end <= @descriptors.size
  }
  claim start_of(@ends, @ends.size) == @descriptors.size

pub spec fn Patterns.all(self) -> List<List<u8>> {
  range_list(0, @ends.size).map(i => @descriptors[start_of(@ends, i)..@ends[i]])
}

// Leaves room for a file's front too, unless the names are long, so that saving needn't copy them.
pub fn Patterns.new(room_for: Size = 0) -> Patterns {
  claim result.ends.is_empty()

  var descriptors = List<u8>()
  descriptors.reserve_exact(room_for * (max_spots * descriptor_bytes + 256))
  Patterns { ends: [], descriptors }
}

pub fn Patterns.push(edit self, descriptors: [u8]) {
  require is_pattern(descriptors)
  claim @descriptors == old @descriptors + descriptors
  claim @ends == old @ends + [@descriptors.size]
  claim @all() == (old self).all() + [descriptors]

  @descriptors.extend(descriptors)
  @ends.push(@descriptors.size)
}

pub fn Patterns.get(self, sighting: Size) -> [u8] {
  require sighting < @ends.size
  claim result == @all()[sighting] and is_pattern_size(result.size)

  @descriptors[start_of(@ends, sighting)..@ends[sighting]]
}

// Claims speak of a catalog, in memory or in a file, as a list of these.
pub data Sighting { name: Text, descriptors: List<u8> }

// Gives each name the pattern that's in the same position.
pub spec fn named(names: [Name], patterns: Patterns) -> List<Sighting> {
  require names.size == patterns.ends.size

  range_list(0, names.size).map(i => Sighting { name: names[i], descriptors: patterns.all()[i] })
}

// The sightings are numbered in the order that they were added in.
pub type Catalog { pub readonly names: Set<Name>, pub readonly patterns: Patterns }
  where names.size == patterns.ends.size

pub spec fn Catalog.sightings(self) -> List<Sighting> { named(@names.keys(), @patterns) }

pub fn Catalog.new() -> Catalog {
  claim result.sightings().is_empty()

  Catalog { names: Set(), patterns: Patterns() }
}

pub fn Catalog.of(names: [Name], take patterns: Patterns) -> Catalog {
  require names.size == patterns.ends.size
  claim succeeds == names.all_distinct(name => name)
  claim if succeeds { result.sightings() == named(names, patterns) }

  var seen = Set<Name>()
  for i, name in names {
    invariant seen.keys() == names[..i]

    if not seen.add(name) { fail NameTaken { name } }
  }

  Catalog { names: seen, patterns }
}

// Checks the names of animals that are about to be added. Those in a catalog only have to differ in
// their bytes, since earlier releases let through names that read the same.
pub fn Catalog.check_free(self, names: [Name]) {
  claim succeeds == are_free(names, @sightings())

  var taken = Set.of(@names.keys().map(name => reading(name)))
  for i, name in names {
    invariant are_free(names[..i], @sightings())
    invariant every key: Text {
      taken.has(key)
        == ((any sighting in @sightings() { reading(sighting.name) == key })
          or any earlier in names[..i] { reading(earlier) == key })
    }

    if not taken.add(reading(name)) { fail NameTaken { name } }
  }
}

pub fn Catalog.add(edit self, name: Name, descriptors: [u8]) {
  require is_pattern(descriptors)
  claim fails == (old @names).has(name)
  claim if fails { identical(self, old self) }

  // Each known name keeps its pattern.
  claim if succeeds {
    @sightings() == (old self).sightings() + [Sighting { name, descriptors }]
  }

  if @names.has(name) { fail NameTaken { name } }
  @names.add(name)
  @patterns.push(descriptors)
}

// A file has a front, and then each sighting's descriptors, which can be read and checked in
// pieces. The front is the signature, a CRC-32 of the rest of the front, the index's size, and the
// index.
//
// The number stands for the layout and for the way that descriptors are made, since two ways can't
// be compared. 1 and 2 have the same descriptors.
const signature = "tortoise catalog 2\n"
const first_signature = "tortoise catalog 1\n"

// What comes before the index.
pub const head_size = signature.size + 4 + 8

// Each sighting's name, its number of descriptors, and their CRC-32.
data Index { names: List<Str>, spots: [u8], checksums: List<u32> }

Index is Bytes { is_saved = true }

fn encode_front(index: Index) -> List<u8> {
  claim front_end(result) == result.size and result.starts_with(signature)
  claim index_in(result) == index

  saved = bytes.encode(index)
  checked = concat([u64(saved.size).le_bytes(), saved])
  front = concat([signature, crc.crc32(0, checked).le_bytes(), checked])
  prove front[head_size - 8..] == checked and front[head_size..] == saved
  front
}

fn Catalog.front(self) -> List<u8> {
  spec body = @patterns.descriptors
  claim front_end(result) == result.size and result.starts_with(signature)
  claim index_in(result) is some(index)
    and is_sound(index, body)
    and listed(index, body) == @sightings()

  count = @names.size
  spots = List.filled_by(count, i => u8(@patterns.get(i).size / descriptor_bytes))
  prove every i in 0..count + 1 { offset(spots, i) == start_of(@patterns.ends, i) }
  prove every i in 0..count { saved_pattern(spots, body, i) == @patterns.all()[i] }
  index = Index {
    names: List.filled_by(count, i => @names.key_at(i)[..]),
    spots,
    checksums: List.filled_by(count, i => crc.crc32(0, @patterns.get(i))),
  }

  prove is_whole(index, body.size)
  prove are_names(index.names)
  prove is_intact(index, body)
  prove listed(index, body) == @sightings()
  encode_front(index)
}

pub fn Catalog.encode(take self) -> List<u8> {
  // What's saved reads back the same.
  claim sightings_in(result) == @sightings()

  front = @front()
  var file = take @patterns.descriptors
  file.replace_range(0, 0, front)
  file
}

// Returns how long a file's front is, given its first bytes and its size.
pub fn front_size(head: [u8], file_size: Int) -> Size {
  claim every file: List<u8> {
    if head.is_prefix_of(file) and head.size >= head_size and file.size == file_size {
      if succeeds { front_end(file) == result } else { front_end(file) is none }
    }
  }

  claim if succeeds { head_size <= result <= file_size and head.size >= head_size }

  if not head.starts_with(signature) { fail Problem.not_catalog }
  index_size = Size.of(head.le64(head_size - 8) else fail Problem.damaged) else fail Problem.damaged
  if index_size > file_size - head_size { fail Problem.damaged }
  head_size + index_size
}

// What a file's front says. Offsets count from its end. The names haven't been checked yet.
pub type Front {
  pub readonly names: List<Str>,
  pub readonly ends: List<Size>,
  checksums: List<u32>,
  spots: ProofOnly<List<u8>>,
} where names.size == ends.size, checksums.size == ends.size
  claim @spots.size == @ends.size
  claim every i, end in @ends {
    end == offset(@spots, i + 1) and min_spots <= @spots[i] <= max_spots
  }

pub spec fn Front.is_of(self, file: [u8], size: Int) -> Bool {
  opaque

  claim if result { 0 <= size <= file.size }

  front_end(file) == size
    and index_in(file[..size]) is some(index)
    and index.names == @names
    and index.checksums == @checksums
    and index.spots == @spots
    and size + offset(@spots, @spots.size) == file.size
}

pub spec fn Front.pattern(self, body: [u8], sighting: Int) -> [u8] {
  saved_pattern(@spots, body, sighting)
}

pub spec fn Front.is_intact(self, body: [u8], sighting: Int) -> Bool {
  @checksums.get(sighting) == crc.crc32(0, @pattern(body, sighting))
}

pub fn Front.new(front: [u8], file_size: Int) -> Front {
  require front.size >= head_size
  claim succeeds == (index_in(front) is some(index) and is_whole(index, file_size - front.size))
  claim if succeeds {
    index_in(front) is some(index)
      and index.names == result.names
      and index.checksums == result.checksums
      and index.spots == result.spots
  }

  if front.le32(signature.size) != crc.crc32(0, front[head_size - 8..]) { fail Problem.damaged }
  Index { names, spots, checksums } =
    bytes.try_decode<Index>(front[head_size..]) else fail Problem.not_catalog
  if names.size != spots.size or checksums.size != spots.size { fail Problem.not_catalog }
  var ends = List.filled(spots.size, Size(0)), end: Size = 0
  for sighting, count in spots {
    invariant end == offset(spots, sighting)
    invariant every i in 0..sighting {
      ends[i] == offset(spots, i + 1) and min_spots <= spots[i] <= max_spots
    }

    if not (min_spots <= count <= max_spots) { fail Problem.not_catalog }
    end += Int(count) * descriptor_bytes
    ends[sighting] = end
  }

  if front.size + end != file_size { fail Problem.damaged }
  Front { names, ends, checksums, spots: proof_only(spots) }
}

pub fn Front.start(self, sighting: Size) -> Size {
  require sighting <= @ends.size
  claim result == offset(@spots, sighting)

  start_of(@ends, sighting)
}

pub fn Front.check_names(self) {
  claim succeeds == are_names(@names)

  if not @names.all(is_name) or Set.of(@names).size != @names.size { fail Problem.not_catalog }
}

// Returns a sighting's descriptors once they've been checked, from bytes that were read at `start`.
pub fn Front.checked(self, sighting: Size, piece: [u8], start: Size) -> [u8] {
  require sighting < @ends.size, start <= @start(sighting), @ends[sighting] - start <= piece.size
  spec own = piece[offset(@spots, sighting) - start..offset(@spots, sighting + 1) - start]
  claim succeeds == (crc.crc32(0, own) == @checksums[sighting])
  claim if succeeds { result == own and is_pattern_size(result.size) }

  descriptors = piece[@start(sighting) - start..@ends[sighting] - start]
  if crc.crc32(0, descriptors) != @checksums[sighting] { fail Problem.damaged }
  descriptors
}

pub fn decode(file: [u8]) -> Catalog {
  claim if succeeds { sightings_in(file) == result.sightings() } else { sightings_in(file) is none }

  if file.strip_prefix(first_signature) is some(rest) { return decode_first(rest) }
  size = front_size(file, file.size)
  front = Front(file[..size], file.size)
  front.check_names()
  var patterns = Patterns(room_for: front.names.size)
  for sighting in 0..front.names.size {
    invariant patterns.ends.size == sighting
    invariant every i in 0..sighting {
      patterns.all()[i] == saved_pattern(front.spots, file[size..], i)
        and crc.crc32(0, saved_pattern(front.spots, file[size..], i)) == front.checksums[i]
    }

    patterns.push(front.checked(sighting, file[size..], 0))
  }

  Catalog.of(front.names.map(name => Name(name)), patterns) catch _ { never }
}

// The first layout has a CRC-32 and then this. It's still read, and the next `add` replaces it.
type FirstCatalog { animals: Map<Name, Pattern> }

FirstCatalog is Bytes { is_saved = true }

fn decode_first(rest: [u8]) -> Catalog {
  claim if succeeds {
    first_sightings_in(rest) == result.sightings()
  } else {
    first_sightings_in(rest) is none
  }

  checksum = rest.le32(0) else fail Problem.damaged
  body = rest[4..]
  if crc.crc32(0, body) != checksum { fail Problem.damaged }
  first = bytes.try_decode<FirstCatalog>(body) else fail Problem.not_catalog
  var patterns = Patterns(room_for: first.animals.size)
  for i in 0..first.animals.size {
    invariant patterns.ends.size == i
    invariant every j in 0..i {
      patterns.all()[j] == hamming.joined(first.animals.value_at(j))
    }

    patterns.push(hamming.end_to_end(first.animals.value_at(i)))
  }

  Catalog.of(first.animals.keys(), patterns) catch _ { never }
}
