// Picks the sightings that an animal is judged by, since shells grow and wear.
part proofs/latest

import time { Date }
import ./catalog { Catalog, Sighting }
import ./layout { Front }

const most_latest = 5

// An undated sighting is earlier than any dated one.
pub spec fn is_earlier(first: Date?, second: Date?) -> Bool {
  later = second else return false
  date = first else return true
  (date.year, date.month, date.day) < (later.year, later.month, later.day)
}

// Whether the sighting at `i` comes before the one at `j`, by date and then by number.
spec fn precedes(dates: [Date?], i: Int, j: Int) -> Bool {
  0 <= i < dates.size
    and 0 <= j < dates.size
    and (is_earlier(dates[i], dates[j]) or (dates[i] == dates[j] and i < j))
}

// How many of an animal's sightings come after the one at `i`.
spec fn later_count(names: [Str], dates: [Date?], i: Int) -> Int {
  range_list(0, names.size).count(j => names.get(j) == names.get(i) and precedes(dates, i, j))
}

// Whether the sighting at `i` is one of its animal's five latest.
pub spec fn is_among_latest(all: [Sighting], i: Int) -> Bool {
  later_count(all.map(one => one.name[..]), all.map(one => one.date), i) < 5
}

// Whether a sighting's animal has five or fewer, or has no other of that date.
pub spec fn needs_no_number(all: [Sighting], one: Sighting) -> Bool {
  all.count(other => other.name == one.name) <= 5
    or all.count(other => other.name == one.name and other.date == one.date) == 1
}

// A catalog's sightings, by animal. An animal's *id* is its position in `animals`. Each sighting
// has its animal's id, so that no name has to be looked up twice.
pub type Herd {
  pub readonly animals: List<Str>,
  pub readonly animal_ids: List<Size>,
  pub readonly is_latest: List<Bool>,
} where animal_ids.size == is_latest.size
  claim @animals.all_distinct(name => name)
  claim every id in @animal_ids { id < @animals.size }
  claim every animal in 0..@animals.size { @animal_ids.has(animal) }

pub spec fn Herd.names(self) -> List<Str> { @animal_ids.map(id => @animals[id]) }

pub spec fn Herd.is_of(self, all: [Sighting]) -> Bool {
  @animal_ids.size == all.size and every i, sighting in all {
    @names()[i] == sighting.name and @is_latest[i] == is_among_latest(all, i)
  }
}

// Groups sightings, given each one's animal and date.
pub fn Herd.new(names: [Str], dates: [Date?]) -> Herd {
  require names.size == dates.size
  claim result.names() == names
  claim every i, is_latest in result.is_latest { is_latest == (later_count(names, dates, i) < 5) }

  var by_name = Map<Str, Size>(), ids = List<Size>()
  by_name.reserve(names.size)
  ids.reserve(names.size)
  for i, name in names {
    invariant ids.size == i
    invariant every at in 0..by_name.size { by_name.value_at(at) == at and ids.has(at) }
    invariant every j, id in ids { id < by_name.size and by_name.key_at(id) == names[j] }

    next = by_name.size
    ids.push(by_name.get_or_insert(name, next))
  }

  is_latest = choose(by_name.size, ids, dates)
  Herd { animals: by_name.keys(), animal_ids: ids, is_latest }
}

// Returns whether each sighting is one of its animal's latest.
fn choose(animals: Size, ids: [Size], dates: [Date?]) -> List<Bool> {
  require ids.size == dates.size
  proved require every id in ids { id < animals }
  spec all = range_list(0, ids.size)
  claim result.size == ids.size
  claim every i, is_latest in result { is_latest == (later_among(all, ids, dates, i) < 5) }

  var held = List.filled(animals, 0)
  for i, id in ids {
    invariant held.size == animals
    invariant every animal, count in held { count == held_among(all[..i], ids, animal) }

    held[id] += 1
  }

  // Only animals that have too many are sorted. The sort is stable, so ties go by number.
  var crowded = List.filled_by(ids.size, i => Int(i)).filter(i => held[ids[i]] > most_latest)
  spec unsorted = crowded
  prove unsorted == all.filter(i => held_among(all, ids, ids[i]) > 5)
  crowded.sort_by_int(i => catalog.date_order(dates[i]))
  prove every b in 0..crowded.size {
    every a in 0..b { precedes(dates, crowded[a], crowded[b]) }
  }

  var is_latest = List.filled(ids.size, true), later = List.filled(animals, 0)
  for at, i in reverse crowded {
    invariant is_latest.size == ids.size and later.size == animals
    invariant every animal, count in later { count == held_among(crowded[at..], ids, animal) }
    invariant every j, chosen in is_latest {
      chosen == (not crowded[at..].has(j) or later_among(all, ids, dates, j) < 5)
    }

    proof the_rest_are_later(crowded, ids, dates, at)
    is_latest[i] = later[ids[i]] < most_latest
    later[ids[i]] += 1
  }

  prove every i in 0..ids.size {
    later_among(all, ids, dates, i) < held_among(all, ids, ids[i])
  } by {
    is_not_after_itself(all, ids, dates, i)
  }

  is_latest
}

pub fn Herd.of_catalog(known: Catalog) -> Herd {
  claim result.is_of(known.sightings())

  names = known.labels.map(label => label.name[..])
  dates = known.labels.map(label => label.date)
  prove names == known.sightings().map(one => one.name[..])
  prove dates == known.sightings().map(one => one.date)
  Herd(names, dates)
}

pub spec fn Herd.is_of_front(self, front: Front) -> Bool {
  opaque

  every all: List<Sighting> {
    if front.lists(all) { @is_of(all) }
  }
}

pub fn Herd.of_front(front: Front) -> Herd {
  claim result.is_of_front(front) and result.animal_ids.size == front.names.size

  Herd(front.names, front.dates())
}
