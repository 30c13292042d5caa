// The known animals' sightings, in memory. layout.stet reads and writes their file.
import time { Date }
import ./hamming { descriptor_bytes }
import ./naming { FileName, Name, reading }
import ./pattern { max_spots, min_spots }

// Whose a sighting is, and where it came from.
pub data Label { name: Name, date: Date? = none, picture: FileName? = none }

// Returns a number that's greater for a later date, and least for none.
pub fn date_order(given: Date?) -> Int {
  if given is some(date) { date.year * 10_000 + date.month * 100 + date.day } else { 0 }
}

pub spec fn is_pattern_size(bytes: Int) -> Bool {
  bytes % descriptor_bytes == 0 and min_spots <= bytes / descriptor_bytes <= max_spots
}

fn is_pattern(descriptors: [u8]) -> Bool {
  claim result == is_pattern_size(descriptors.size)

  descriptors.size % descriptor_bytes == 0
    and min_spots <= descriptors.size / descriptor_bytes <= max_spots
}

// Where a sighting's descriptors start, given where each sighting's end.
pub fn start_of(ends: [Size], sighting: Size) -> Size {
  require sighting <= ends.size
  claim never panics

  if sighting == 0 { 0 } else { ends[sighting - 1] }
}

// Several sightings' descriptors, end to end. `ends` has where each sighting's stop.
pub type Patterns { pub readonly ends: List<Size>, pub readonly descriptors: List<u8> }
  // Each sighting has a pattern's size, and no byte is left over.
  claim every i, end in @ends {
    is_pattern_size(end - start_of(@ends, i)) and end <= @descriptors.size
  }
  claim start_of(@ends, @ends.size) == @descriptors.size

pub spec fn Patterns.all(self) -> List<List<u8>> {
  range_list(0, @ends.size).map(i => @descriptors[start_of(@ends, i)..@ends[i]])
}

// Leaves room for a file's front too, unless the names are long, so that saving needn't copy them.
pub fn Patterns.new(room_for: Size = 0) -> Patterns {
  claim result.ends.is_empty()

  var descriptors = List<u8>()
  descriptors.reserve_exact(room_for * (max_spots * descriptor_bytes + 256))
  Patterns { ends: [], descriptors }
}

pub fn Patterns.push(edit self, descriptors: [u8]) {
  require is_pattern(descriptors)
  claim @descriptors == old @descriptors + descriptors
  claim @ends == old @ends + [@descriptors.size]
  claim @all() == (old self).all() + [descriptors]

  @descriptors.extend(descriptors)
  @ends.push(@descriptors.size)
}

pub fn Patterns.get(self, sighting: Size) -> [u8] {
  require sighting < @ends.size
  claim result == @all()[sighting] and is_pattern_size(result.size)

  @descriptors[start_of(@ends, sighting)..@ends[sighting]]
}

// Claims speak of a catalog, in memory or in a file, as a list of these.
pub data Sighting { name: Text, date: Date?, picture: Text?, descriptors: List<u8> }

pub spec fn Label.on(self, descriptors: [u8]) -> Sighting {
  require descriptors.size <= Size.max_items()

  Sighting { name: @name, date: @date, picture: @picture, descriptors }
}

// Gives each label the pattern that's in the same position.
pub spec fn labeled(labels: [Label], patterns: Patterns) -> List<Sighting> {
  require labels.size == patterns.ends.size

  range_list(0, labels.size).map(i => labels[i].on(patterns.all()[i]))
}

// The names of the animals that have these sightings.
pub spec fn animals_of(sightings: [Sighting]) -> List<Text> {
  claim result.size <= sightings.size and result.all_distinct(name => name)
  claim every sighting in sightings { result.has(sighting.name) }
  claim every name in result {
    any sighting in sightings { sighting.name == name }
  }

  last = sightings.last() else return []
  earlier = animals_of(sightings[..sightings.size - 1])
  if earlier.has(last.name) { earlier } else { earlier + [last.name] }
}

// The sightings, in the order that they were saved in, so each one's number is its position plus 1.
// An animal is just the sightings that have its name, and so can't be without any.
pub type Catalog { pub readonly labels: List<Label>, pub readonly patterns: Patterns }
  where labels.size == patterns.ends.size

pub spec fn Catalog.sightings(self) -> List<Sighting> { labeled(@labels, @patterns) }

pub fn Catalog.new() -> Catalog {
  claim result.sightings().is_empty()

  Catalog { labels: [], patterns: Patterns() }
}

pub fn Catalog.of(take labels: List<Label>, take patterns: Patterns) -> Catalog {
  require labels.size == patterns.ends.size
  claim result.sightings() == labeled(labels, patterns)

  Catalog { labels, patterns }
}

// Gives up the descriptors' memory, so that a file can be made in it.
pub fn Catalog.into_descriptors(take self) -> List<u8> { take @patterns.descriptors }

pub fn Catalog.animals(self) -> List<Text> {
  claim result == animals_of(@sightings())

  var names = Set<Text>()
  for i, label in @labels {
    invariant names.keys() == animals_of(@sightings()[..i])

    names.add(label.name)
  }

  names.keys()
}

// Why a name doesn't pick out a known animal.
pub type NotKnown = nobody | several

// Whether `name` is a known animal's, and is exactly what was asked for, or else is the only one
// that reads the same.
pub spec fn means(asked: Str, name: Str, known: [Sighting]) -> Bool {
  (any sighting in known { sighting.name == name })
    and (name == asked or every sighting in known {
      (reading(sighting.name) == reading(asked)) == (sighting.name == name)
    })
}

// Returns a known animal's name as it was saved.
pub fn Catalog.find_animal(self, asked: Str) -> Name {
  claim if succeeds {
    means(asked, result, @sightings())
  } else {
    every sighting in @sightings() { not means(asked, sighting.name, @sightings()) }
  }

  if @labels.first_where(label => label.name == asked) is some(exact) { return exact.name }
  wanted = reading(asked)
  alike = @labels.filter(label => reading(label.name) == wanted)
  prove every i, label in @labels { @sightings()[i].name == label.name }
  prove every label in alike {
    reading(label.name) == wanted and any sighting in @sightings() { sighting.name == label.name }
  }

  first = alike.first() else fail NotKnown.nobody
  if alike.any(label => label.name != first.name) { fail NotKnown.several }
  first.name
}

pub data NameTaken { name: Text }

// Whether no name reads the same as a known animal's, or as an earlier one in the list.
pub spec fn are_free(names: [Str], known: [Sighting]) -> Bool {
  every i, name in names {
    (every sighting in known { reading(sighting.name) != reading(name) })
      and every earlier in names[..i] { reading(earlier) != reading(name) }
  }
}

// Checks the names of animals that are about to be added. Those in a catalog only have to differ in
// their bytes, since earlier releases let through names that read the same.
pub fn Catalog.check_free(self, names: [Str]) {
  claim succeeds == are_free(names, @sightings())

  var taken = Set.of(@labels.map(label => reading(label.name)))
  for i, name in names {
    invariant are_free(names[..i], @sightings())
    invariant every key: Text {
      taken.has(key)
        == ((any sighting in @sightings() { reading(sighting.name) == key })
          or any earlier in names[..i] { reading(earlier) == key })
    }

    if not taken.add(reading(name)) { fail NameTaken { name } }
  }
}

pub fn Catalog.add(edit self, label: Label, descriptors: [u8]) {
  require is_pattern(descriptors)

  // Each earlier sighting stays as it was.
  claim @sightings() == (old self).sightings() + [label.on(descriptors)]

  @labels.push(label)
  @patterns.push(descriptors)
}

pub type BadNumber = unknown(Int) | twice(Int) | already(Int)

// Whether each number is that of another animal's sighting, and is only there once.
pub spec fn can_move(name: Str, numbers: [Int], known: [Sighting]) -> Bool {
  numbers.all_distinct(number => number)
    and every number in numbers { 1 <= number <= known.size and known[number - 1].name != name }
}

// The sightings with these numbers change their animal, and nothing else changes.
pub spec fn moved(name: Str, numbers: [Int], known: [Sighting]) -> List<Sighting> {
  range_list(0, known.size)
    .map(i => if numbers.has(i + 1) { Sighting { ..known[i], name } } else { known[i] })
}

// Whether each sighting is still there, with its number, date, file name and descriptors.
pub spec fn are_kept(was: [Sighting], now: [Sighting]) -> Bool {
  was.size <= now.size and every i, sighting in was {
    now[i].date == sighting.date
      and now[i].picture == sighting.picture
      and now[i].descriptors == sighting.descriptors
  }
}

// Gives the sightings with these numbers to the animal with this name.
pub fn Catalog.move(edit self, name: Name, numbers: [Int]) {
  claim succeeds == can_move(name, numbers, (old self).sightings())
  claim if succeeds { @sightings() == moved(name, numbers, (old self).sightings()) }

  var given = Set<Int>()
  for number in numbers {
    if not (1 <= number <= @labels.size) { fail BadNumber.unknown(number) }
    if not given.add(number) { fail BadNumber.twice(number) }
    if @labels[number - 1].name == name { fail BadNumber.already(number) }
  }

  for number in numbers { @labels[number - 1].name = name }
}
