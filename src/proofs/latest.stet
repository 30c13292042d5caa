// Why counting back through a sorted list finds the latest sightings.
part of latest

spec fn held_among(these: [Int], ids: [Size], animal: Int) -> Int {
  these.count(j => ids.get(j) == animal)
}

spec fn later_among(these: [Int], ids: [Size], dates: [Date?], i: Int) -> Int {
  these.count(j => ids.get(j) == ids.get(i) and precedes(dates, i, j))
}

proof fn is_not_after_itself(these: [Int], ids: [Size], dates: [Date?], i: Int) {
  require 0 <= i < ids.size
  claim later_among(these, ids, dates, i) + Int(these.has(i)) <= held_among(these, ids, ids[i])

  if these.size > 0 { is_not_after_itself(these[..these.size - 1], ids, dates, i) }
}

proof fn the_rest_are_later(crowded: [Int], ids: [Size], dates: [Date?], at: Int) {
  spec all = range_list(0, ids.size)
  spec unsorted = all.filter(i => held_among(all, ids, ids[i]) > 5)

  require 0 <= at < crowded.size, is_permutation(crowded, unsorted)
  require every b in 0..crowded.size {
    every a in 0..b { precedes(dates, crowded[a], crowded[b]) }
  }

  claim 0 <= crowded[at] < ids.size
    and later_among(all, ids, dates, crowded[at])
      == held_among(crowded[at + 1..], ids, ids[crowded[at]])

  spec i = crowded[at]
  prove unsorted.has(i)
  prove later_among(all, ids, dates, i) == later_among(unsorted, ids, dates, i)
  prove later_among(crowded, ids, dates, i) == later_among(unsorted, ids, dates, i)
  prove crowded == crowded[..at + 1] + crowded[at + 1..]
  prove later_among(crowded[..at + 1], ids, dates, i) == 0
  prove later_among(crowded[at + 1..], ids, dates, i) == held_among(crowded[at + 1..], ids, ids[i])
}

// The position of an animal's very latest sighting, or -1 if it has none.
pub spec fn last_of(all: [Sighting], name: Str) -> Int {
  claim -1 <= result < all.size and if result >= 0 { all[result].name == name }
  claim every j, other in all {
    if other.name == name {
      result >= 0
        and (is_earlier(other.date, all[result].date)
          or (other.date == all[result].date and j <= result))
    }
  }

  last = all.last() else return -1
  best = last_of(all[..all.size - 1], name)
  if last.name == name and (best < 0 or not is_earlier(last.date, all[best].date)) {
    all.size - 1
  } else {
    best
  }
}

pub proof fn last_is_latest(all: [Sighting], name: Str) {
  require last_of(all, name) >= 0
  claim is_among_latest(all, last_of(all, name))
}

// How many of an animal's sightings have a later date than this one.
pub spec fn later_days(all: [Sighting], one: Sighting) -> Int {
  all.count(other => other.name == one.name and is_earlier(one.date, other.date))
}

proof fn later_is_bounded(all: [Sighting], i: Int, n: Int) {
  require 0 <= i < all.size, 0 <= n <= all.size

  spec names = all.map(one => one.name[..])
  spec dates = all.map(one => one.date)
  spec later = range_list(0, n).count(j => names.get(j) == names.get(i) and precedes(dates, i, j))
  spec one = all[i]
  claim later_days(all[..n], one) <= later
  claim later + Int(i < n) <= all[..n].count(other => other.name == one.name)
  claim later + Int(i < n)
    <= later_days(all[..n], one)
      + all[..n].count(other => other.name == one.name and other.date == one.date)

  if n > 0 { later_is_bounded(all, i, n - 1) }
}

pub proof fn dates_settle(all: [Sighting], i: Int) {
  require 0 <= i < all.size, needs_no_number(all, all[i])
  claim is_among_latest(all, i) == (later_days(all, all[i]) < 5)

  later_is_bounded(all, i, all.size)
}
