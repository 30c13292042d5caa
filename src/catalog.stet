// The known animals' sightings, and the file that keeps them.
part layout, proofs/catalog

import bytes { Bytes }
import crc
import time { Date }
import ./hamming { descriptor_bytes }
import ./naming { FileName, Name, is_file_name, is_name, reading }
import ./pattern { Pattern, max_spots, min_spots }

// Whose a sighting is, and where it came from.
pub data Label { name: Name, date: Date? = none, picture: FileName? = none }

pub table Problem | message: Str {
  not_catalog     | "it isn't a catalog that this version can read"
  damaged         | "the catalog is damaged"
}

pub spec fn is_pattern_size(bytes: Int) -> Bool {
  bytes % descriptor_bytes == 0 and min_spots <= bytes / descriptor_bytes <= max_spots
}

fn is_pattern(descriptors: [u8]) -> Bool {
  claim result == is_pattern_size(descriptors.size)

  descriptors.size % descriptor_bytes == 0
    and min_spots <= descriptors.size / descriptor_bytes <= max_spots
}

fn start_of(ends: [Size], sighting: Size) -> Size {
  require sighting <= ends.size
  claim never panics

  if sighting == 0 { 0 } else { ends[sighting - 1] }
}

// Several sightings' descriptors, end to end. `ends` has where each sighting's stop.
pub type Patterns { pub readonly ends: List<Size>, pub readonly descriptors: List<u8> }
  // Each sighting has a pattern's size, and no byte is left over.
  claim every i, end in @ends {
    is_pattern_size(end - start_of(@ends, i)) and end <= @descriptors.size
  }
  claim start_of(@ends, @ends.size) == @descriptors.size

pub spec fn Patterns.all(self) -> List<List<u8>> {
  range_list(0, @ends.size).map(i => @descriptors[start_of(@ends, i)..@ends[i]])
}

// Leaves room for a file's front too, unless the names are long, so that saving needn't copy them.
pub fn Patterns.new(room_for: Size = 0) -> Patterns {
  claim result.ends.is_empty()

  var descriptors = List<u8>()
  descriptors.reserve_exact(room_for * (max_spots * descriptor_bytes + 256))
  Patterns { ends: [], descriptors }
}

pub fn Patterns.push(edit self, descriptors: [u8]) {
  require is_pattern(descriptors)
  claim @descriptors == old @descriptors + descriptors
  claim @ends == old @ends + [@descriptors.size]
  claim @all() == (old self).all() + [descriptors]

  @descriptors.extend(descriptors)
  @ends.push(@descriptors.size)
}

pub fn Patterns.get(self, sighting: Size) -> [u8] {
  require sighting < @ends.size
  claim result == @all()[sighting] and is_pattern_size(result.size)

  @descriptors[start_of(@ends, sighting)..@ends[sighting]]
}

// Claims speak of a catalog, in memory or in a file, as a list of these.
pub data Sighting { name: Text, date: Date?, picture: Text?, descriptors: List<u8> }

pub spec fn Label.on(self, descriptors: [u8]) -> Sighting {
  require descriptors.size <= Size.max_items()

  Sighting { name: @name, date: @date, picture: @picture, descriptors }
}

// Gives each label the pattern that's in the same position.
pub spec fn labeled(labels: [Label], patterns: Patterns) -> List<Sighting> {
  require labels.size == patterns.ends.size

  range_list(0, labels.size).map(i => labels[i].on(patterns.all()[i]))
}

// The names of the animals that have these sightings.
pub spec fn animals_of(sightings: [Sighting]) -> List<Text> {
  claim result.size <= sightings.size and result.all_distinct(name => name)
  claim every sighting in sightings { result.has(sighting.name) }
  claim every name in result {
    any sighting in sightings { sighting.name == name }
  }

  last = sightings.last() else return []
  earlier = animals_of(sightings[..sightings.size - 1])
  if earlier.has(last.name) { earlier } else { earlier + [last.name] }
}

// The sightings, in the order that they were saved in, so each one's number is its position plus 1.
// An animal is just the sightings that have its name, and so can't be without any.
pub type Catalog { pub readonly labels: List<Label>, pub readonly patterns: Patterns }
  where labels.size == patterns.ends.size

pub spec fn Catalog.sightings(self) -> List<Sighting> { labeled(@labels, @patterns) }

pub fn Catalog.new() -> Catalog {
  claim result.sightings().is_empty()

  Catalog { labels: [], patterns: Patterns() }
}

pub fn Catalog.of(take labels: List<Label>, take patterns: Patterns) -> Catalog {
  require labels.size == patterns.ends.size
  claim result.sightings() == labeled(labels, patterns)

  Catalog { labels, patterns }
}

pub fn Catalog.animals(self) -> List<Text> {
  claim result == animals_of(@sightings())

  var names = Set<Text>()
  for i, label in @labels {
    invariant names.keys() == animals_of(@sightings()[..i])

    names.add(label.name)
  }

  names.keys()
}

// Why a name doesn't pick out a known animal.
pub type NotKnown = nobody | several

// Whether `name` is a known animal's, and is exactly what was asked for, or else is the only one
// that reads the same.
pub spec fn means(asked: Str, name: Str, known: [Sighting]) -> Bool {
  (any sighting in known { sighting.name == name })
    and (name == asked or every sighting in known {
      (reading(sighting.name) == reading(asked)) == (sighting.name == name)
    })
}

// Returns a known animal's name as it was saved.
pub fn Catalog.find_animal(self, asked: Str) -> Name {
  claim if succeeds {
    means(asked, result, @sightings())
  } else {
    every sighting in @sightings() { not means(asked, sighting.name, @sightings()) }
  }

  if @labels.first_where(label => label.name == asked) is some(exact) { return exact.name }
  wanted = reading(asked)
  alike = @labels.filter(label => reading(label.name) == wanted)
  prove every i, label in @labels { @sightings()[i].name == label.name }
  prove every label in alike {
    reading(label.name) == wanted and any sighting in @sightings() { sighting.name == label.name }
  }

  first = alike.first() else fail NotKnown.nobody
  if alike.any(label => label.name != first.name) { fail NotKnown.several }
  first.name
}

pub data NameTaken { name: Text }

// Whether no name reads the same as a known animal's, or as an earlier one in the list.
pub spec fn are_free(names: [Str], known: [Sighting]) -> Bool {
  every i, name in names {
    (every sighting in known { reading(sighting.name) != reading(name) })
      and every earlier in names[..i] { reading(earlier) != reading(name) }
  }
}

// Checks the names of animals that are about to be added. Those in a catalog only have to differ in
// their bytes, since earlier releases let through names that read the same.
pub fn Catalog.check_free(self, names: [Str]) {
  claim succeeds == are_free(names, @sightings())

  var taken = Set.of(@labels.map(label => reading(label.name)))
  for i, name in names {
    invariant are_free(names[..i], @sightings())
    invariant every key: Text {
      taken.has(key)
        == ((any sighting in @sightings() { reading(sighting.name) == key })
          or any earlier in names[..i] { reading(earlier) == key })
    }

    if not taken.add(reading(name)) { fail NameTaken { name } }
  }
}

pub fn Catalog.add(edit self, label: Label, descriptors: [u8]) {
  require is_pattern(descriptors)

  // Each earlier sighting stays as it was.
  claim @sightings() == (old self).sightings() + [label.on(descriptors)]

  @labels.push(label)
  @patterns.push(descriptors)
}

pub type BadNumber = unknown(Int) | twice(Int) | already(Int)

// Whether each number is that of another animal's sighting, and is only there once.
pub spec fn can_move(name: Str, numbers: [Int], known: [Sighting]) -> Bool {
  numbers.all_distinct(number => number)
    and every number in numbers { 1 <= number <= known.size and known[number - 1].name != name }
}

// The sightings with these numbers change their animal, and nothing else changes.
pub spec fn moved(name: Str, numbers: [Int], known: [Sighting]) -> List<Sighting> {
  range_list(0, known.size)
    .map(i => if numbers.has(i + 1) { Sighting { ..known[i], name } } else { known[i] })
}

// Whether each sighting is still there, with its number, date, file name and descriptors.
pub spec fn are_kept(was: [Sighting], now: [Sighting]) -> Bool {
  was.size <= now.size and every i, sighting in was {
    now[i].date == sighting.date
      and now[i].picture == sighting.picture
      and now[i].descriptors == sighting.descriptors
  }
}

// Gives the sightings with these numbers to the animal with this name.
pub fn Catalog.move(edit self, name: Name, numbers: [Int]) {
  claim succeeds == can_move(name, numbers, (old self).sightings())
  claim if succeeds { @sightings() == moved(name, numbers, (old self).sightings()) }

  var given = Set<Int>()
  for number in numbers {
    if not (1 <= number <= @labels.size) { fail BadNumber.unknown(number) }
    if not given.add(number) { fail BadNumber.twice(number) }
    if @labels[number - 1].name == name { fail BadNumber.already(number) }
  }

  for number in numbers { @labels[number - 1].name = name }
}

// A file has a front, and then each sighting's descriptors, which can be read and checked in
// pieces. The front is the signature, a CRC-32 of the rest of the front, the index's size, and the
// index.
//
// The number stands for the layout and for the way that descriptors are made, since two ways can't
// be compared. 1 and 2 have the same descriptors.
const signature = "tortoise catalog 2\n"
const first_signature = "tortoise catalog 1\n"

// What comes before the index.
pub const head_size = signature.size + 4 + 8

// Each sighting's animal, its number of descriptors, their CRC-32 and its source. Releases that
// kept one sighting of each animal saved no sources, and can't read an index that has them.
data Index { names: List<Str>, spots: [u8], checksums: List<u32>, sources: List<Source>? }

data Source { date: Date?, picture: Str? }

Index is Bytes { is_saved = true }

fn encode_front(index: Index) -> List<u8> {
  claim front_end(result) == result.size and result.starts_with(signature)
  claim index_in(result) == index

  saved = bytes.encode(index)
  checked = concat([u64(saved.size).le_bytes(), saved])
  front = concat([signature, crc.crc32(0, checked).le_bytes(), checked])
  prove front[head_size - 8..] == checked and front[head_size..] == saved
  front
}

fn Label.source(self) -> Source {
  Source { date: @date, picture: if @picture is some(name) { name[..] } else { none } }
}

fn Catalog.front(self) -> List<u8> {
  spec body = @patterns.descriptors
  claim front_end(result) == result.size and result.starts_with(signature)
  claim index_in(result) is some(index)
    and is_sound(index, body)
    and listed(index, body) == @sightings()

  count = @labels.size
  spots = List.filled_by(count, i => u8(@patterns.get(i).size / descriptor_bytes))
  prove every i in 0..count + 1 { offset(spots, i) == start_of(@patterns.ends, i) }
  prove every i in 0..count { saved_pattern(spots, body, i) == @patterns.all()[i] }
  index = Index {
    names: List.filled_by(count, i => @labels[i].name[..]),
    spots,
    checksums: List.filled_by(count, i => crc.crc32(0, @patterns.get(i))),
    sources: List.filled_by(count, i => @labels[i].source()),
  }

  prove is_whole(index, body.size)
  prove are_labels(index.names, index.sources)
  prove is_intact(index, body)
  encode_front(index)
}

pub fn Catalog.encode(take self) -> List<u8> {
  // What's saved reads back the same.
  claim sightings_in(result) == @sightings()

  front = @front()
  spec head = front
  spec body = @patterns.descriptors
  var file = take @patterns.descriptors
  file.replace_range(0, 0, front)
  proof front_and_body(file, head, body)
  file
}

// Returns how long a file's front is, given its first bytes and its size.
pub fn front_size(head: [u8], file_size: Int) -> Size {
  claim every file: List<u8> {
    if head.is_prefix_of(file) and head.size >= head_size and file.size == file_size {
      if succeeds { front_end(file) == result } else { front_end(file) is none }
    }
  }

  claim if succeeds { head_size <= result <= file_size and head.size >= head_size }

  if not head.starts_with(signature) { fail Problem.not_catalog }
  index_size = Size.of(head.le64(head_size - 8) else fail Problem.damaged) else fail Problem.damaged
  if index_size > file_size - head_size { fail Problem.damaged }
  head_size + index_size
}

// What a file's front says. Offsets count from its end. The labels haven't been checked yet.
pub type Front {
  pub readonly names: List<Str>,
  pub readonly ends: List<Size>,
  checksums: List<u32>,
  sources: List<Source>?,
  spots: ProofOnly<List<u8>>,
} where names.size == ends.size, checksums.size == ends.size
  claim @spots.size == @ends.size
  claim if @sources is some(all) { all.size == @ends.size }
  claim every i, end in @ends {
    end == offset(@spots, i + 1) and min_spots <= @spots[i] <= max_spots
  }

pub spec fn Front.is_of(self, file: [u8], size: Int) -> Bool {
  opaque

  claim if result { 0 <= size <= file.size }

  front_end(file) == size
    and index_in(file[..size]) is some(index)
    and index.names == @names
    and index.checksums == @checksums
    and index.sources == @sources
    and index.spots == @spots
    and size + offset(@spots, @spots.size) == file.size
}

pub spec fn Front.pattern(self, body: [u8], sighting: Int) -> [u8] {
  saved_pattern(@spots, body, sighting)
}

pub spec fn Front.is_intact(self, body: [u8], sighting: Int) -> Bool {
  @checksums.get(sighting) == crc.crc32(0, @pattern(body, sighting))
}

pub fn Front.new(front: [u8], file_size: Int) -> Front {
  require front.size >= head_size
  claim succeeds == (index_in(front) is some(index) and is_whole(index, file_size - front.size))
  claim if succeeds {
    index_in(front) is some(index)
      and index.names == result.names
      and index.checksums == result.checksums
      and index.sources == result.sources
      and index.spots == result.spots
  }

  if front.le32(signature.size) != crc.crc32(0, front[head_size - 8..]) { fail Problem.damaged }
  Index { names, spots, checksums, sources } =
    bytes.try_decode<Index>(front[head_size..]) else fail Problem.not_catalog
  if names.size != spots.size or checksums.size != spots.size { fail Problem.not_catalog }
  if sources is some(all) and all.size != spots.size { fail Problem.not_catalog }
  var ends = List.filled(spots.size, Size(0)), end: Size = 0
  for sighting, count in spots {
    invariant end == offset(spots, sighting)
    invariant every i in 0..sighting {
      ends[i] == offset(spots, i + 1) and min_spots <= spots[i] <= max_spots
    }

    if not (min_spots <= count <= max_spots) { fail Problem.not_catalog }
    end += Int(count) * descriptor_bytes
    ends[sighting] = end
  }

  if front.size + end != file_size { fail Problem.damaged }
  Front { names, ends, checksums, sources, spots: proof_only(spots) }
}

pub fn Front.start(self, sighting: Size) -> Size {
  require sighting <= @ends.size
  claim result == offset(@spots, sighting)

  start_of(@ends, sighting)
}

pub spec fn Front.has_labels(self) -> Bool { are_labels(@names, @sources) }

pub fn Front.check_labels(self) {
  claim succeeds == @has_labels()

  are_sound = match @sources {
    some(all) => all.all(source => is_file_name(source.picture else ""))
    none => Set.of(@names).size == @names.size
  }

  if not (are_sound and @names.all(is_name)) { fail Problem.not_catalog }
}

pub spec fn Front.date(self, sighting: Int) -> Date? { @sources?.get(sighting)?.date }

// Whether these sightings have the front's names and dates.
pub spec fn Front.lists(self, sightings: [Sighting]) -> Bool {
  sightings.size == @names.size
    and every i, sighting in sightings { sighting.name == @names[i] and sighting.date == @date(i) }
}

pub fn Front.dates(self) -> List<Date?> {
  claim result.size == @names.size and every i, date in result { date == @date(i) }

  List.filled_by(@names.size, i => if @sources is some(all) { all[i].date } else { none })
}

fn Front.label(self, sighting: Size) -> Label {
  name = Name(@names[sighting])
  some(all) = @sources else return Label { name }
  Label {
    name,
    date: all[sighting].date,
    picture: all[sighting].picture.map(text => FileName(text)),
  }
}

// Returns a sighting's descriptors once they've been checked, from bytes that were read at `start`.
pub fn Front.checked(self, sighting: Size, piece: [u8], start: Size) -> [u8] {
  require sighting < @ends.size, start <= @start(sighting), @ends[sighting] - start <= piece.size
  spec own = piece[offset(@spots, sighting) - start..offset(@spots, sighting + 1) - start]
  claim succeeds == (crc.crc32(0, own) == @checksums[sighting])
  claim if succeeds { result == own and is_pattern_size(result.size) }

  descriptors = piece[@start(sighting) - start..@ends[sighting] - start]
  if crc.crc32(0, descriptors) != @checksums[sighting] { fail Problem.damaged }
  descriptors
}

pub fn decode(file: [u8]) -> Catalog {
  claim if succeeds { sightings_in(file) == result.sightings() } else { sightings_in(file) is none }

  if file.strip_prefix(first_signature) is some(rest) { return decode_first(rest) }
  size = front_size(file, file.size)
  front = Front(file[..size], file.size)
  front.check_labels()
  var patterns = Patterns(room_for: front.names.size)
  for sighting in 0..front.names.size {
    invariant patterns.ends.size == sighting
    invariant every i in 0..sighting {
      patterns.all()[i] == saved_pattern(front.spots, file[size..], i)
        and crc.crc32(0, saved_pattern(front.spots, file[size..], i)) == front.checksums[i]
    }

    patterns.push(front.checked(sighting, file[size..], 0))
  }

  Catalog.of(List.filled_by(front.names.size, i => front.label(i)), patterns)
}

// The first layout has a CRC-32 and then this. It's still read, and the next change replaces it.
type FirstCatalog { animals: Map<Name, Pattern> }

FirstCatalog is Bytes { is_saved = true }

fn decode_first(rest: [u8]) -> Catalog {
  claim if succeeds {
    first_sightings_in(rest) == result.sightings()
  } else {
    first_sightings_in(rest) is none
  }

  checksum = rest.le32(0) else fail Problem.damaged
  body = rest[4..]
  if crc.crc32(0, body) != checksum { fail Problem.damaged }
  first = bytes.try_decode<FirstCatalog>(body) else fail Problem.not_catalog
  var patterns = Patterns(room_for: first.animals.size)
  for i in 0..first.animals.size {
    invariant patterns.ends.size == i
    invariant every j in 0..i {
      patterns.all()[j] == hamming.joined(first.animals.value_at(j))
    }

    patterns.push(hamming.end_to_end(first.animals.value_at(i)))
  }

  Catalog.of(first.animals.keys().map(name => Label { name }), patterns)
}
