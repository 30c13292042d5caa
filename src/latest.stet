// Picks the sightings that an animal is judged by, since shells grow and wear.
import time { Date }
import ./catalog { Catalog, Front }
import ./history

const most_latest = 5

// A catalog's sightings, by animal. Each has the position of its holder among the animals, so that
// no name has to be looked up twice.
pub data Herd { animals: List<Str>, holders: List<Size>, is_latest: List<Bool> }

// Groups sightings, given each one's animal and date.
pub fn Herd.new(names: [Str], dates: [Date?]) -> Herd {
  require names.size == dates.size

  var positions = Map<Str, Size>(), holders = List<Size>()
  positions.reserve(names.size)
  holders.reserve(names.size)
  for name in names {
    next = positions.size
    holders.push(positions.get_or_insert(name, next))
  }

  is_latest = choose(positions.size, holders, dates)
  Herd { animals: positions.keys(), holders, is_latest }
}

// Returns whether each sighting is one of its animal's latest.
fn choose(animals: Size, holders: [Size], dates: [Date?]) -> List<Bool> {
  var held = List.filled(animals, 0)
  for holder in holders { held[holder] += 1 }

  // Only animals that have too many are sorted. The sort is stable, so ties go by number.
  var crowded =
    List.filled_by(holders.size, i => Size(i)).filter(i => held[holders[i]] > most_latest)
  crowded.sort_by_int(i => history.date_order(dates[i]))

  var is_latest = List.filled(holders.size, true), later = List.filled(animals, 0)
  for i in reverse crowded {
    is_latest[i] = later[holders[i]] < most_latest
    later[holders[i]] += 1
  }

  is_latest
}

pub fn Herd.of_catalog(known: Catalog) -> Herd {
  Herd(known.labels.map(label => label.name[..]), known.labels.map(label => label.date))
}

pub fn Herd.of_front(front: Front) -> Herd { Herd(front.names, front.dates()) }
