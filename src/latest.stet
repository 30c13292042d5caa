// Picks the sightings that an animal is judged by, since shells grow and wear.
import time { Date }
import ./catalog { Catalog, Front }
import ./history

const most_latest = 5

// Returns whether each sighting is one of its animal's latest, given each one's animal and date.
pub fn choose(names: [Str], dates: [Date?]) -> List<Bool> {
  require names.size == dates.size

  // The sort is stable, so those of one day stay in the order of their numbers.
  var in_order = List.filled_by(names.size, i => Size(i))
  in_order.sort_by_int(i => history.date_order(dates[i]))

  var chosen = List.filled(names.size, false), counts = Map<Str, Int>()
  counts.reserve(names.size)
  for i in reverse in_order {
    edit later = counts.get_or_insert(names[i], 0)
    chosen[i] = later < most_latest
    later += 1
  }

  chosen
}

pub fn in_catalog(known: Catalog) -> List<Bool> {
  choose(known.labels.map(label => label.name[..]), known.labels.map(label => label.date))
}

pub fn in_front(front: Front) -> List<Bool> { choose(front.names, front.dates()) }
