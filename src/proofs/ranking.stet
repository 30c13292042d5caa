// Why the shortcuts in ranking give what grouping and sorting all of the candidates would.
part of ranking

proof fn the_best_come_first(all: [Candidate], worst: Int, top: Size) {
  spec best = all.filter(candidate => candidate.score <= worst)
  spec rest = all.filter(candidate => candidate.score > worst)

  require best.size >= min(top, all.size), all.size <= Size.max_items()

  claim all.sorted().first_items(top) == best.sorted().first_items(top)

  permutation_partition(
    all,
    candidate => candidate.score <= worst,
    candidate => candidate.score > worst,
  )
  prove every candidate in best.sorted() { candidate.score <= worst }
  prove every candidate in rest.sorted() { candidate.score > worst }
  prove all.sorted() == best.sorted() + rest.sorted()
}

proof fn nearest_is_kept(a: [Candidate], b: [Candidate], animal: Candidate) {
  require is_permutation(a, b), by_animal(a).has(animal)
  claim by_animal(b).has(animal)

  prove b.has(animal)
  prove every other in a {
    if other.name == animal.name { animal.score <= other.score }
  }

  prove every other in by_animal(b) { a.has(other) }
}

proof fn is_there_once(all: [Candidate], one: Candidate) {
  require all.all_distinct(animal => animal.name)
  claim all.count_of(one) == Int(all.has(one))

  if all.size > 0 { is_there_once(all[..all.size - 1], one) }
}

proof fn same_animals(a: [Candidate], b: [Candidate]) {
  require is_permutation(a, b)
  claim is_permutation(by_animal(a), by_animal(b))

  // Each list has the other's animals, and neither has one twice.
  prove every one in by_animal(a) + by_animal(b) {
    by_animal(a).count_of(one) == by_animal(b).count_of(one)
  } by {
    if by_animal(a).has(one) { nearest_is_kept(a, b, one) }
    if by_animal(b).has(one) { nearest_is_kept(b, a, one) }
    is_there_once(by_animal(a), one)
    is_there_once(by_animal(b), one)
  }
}

spec fn by_date(seen: [Descriptor], all: [Sighting], one: Sighting) -> Candidate {
  Candidate {
    score: plain_counted(seen, one.descriptors, latest.later_days(all, one) < 5),
    name: one.name,
  }
}

proof fn same_candidates(seen: [Descriptor], a: [Sighting], b: [Sighting]) {
  require is_permutation(a, b), every one in a { latest.needs_no_number(a, one) }
  claim is_permutation(plain_candidates(seen, a), plain_candidates(seen, b))

  // In either order, a sighting's candidate doesn't depend on its position.
  prove every i, one in a { plain_candidates(seen, a)[i] == by_date(seen, a, one) } by {
    latest.dates_settle(a, i)
  }

  prove every i, one in b { plain_candidates(seen, b)[i] == by_date(seen, a, one) } by {
    latest.dates_settle(b, i)
  }

  prove plain_candidates(seen, a) == a.map(one => by_date(seen, a, one))
  prove plain_candidates(seen, b) == b.map(one => by_date(seen, a, one))

  permutation_map(a, b, one => by_date(seen, a, one))
}

proof fn least_are_by_animal(herd: Herd, all: [Candidate], least: [Int]) {
  require herd.animal_ids.size == all.size, least.size == herd.animals.size
  require every j, sighting in all {
    sighting.name == herd.names()[j] and least[herd.animal_ids[j]] <= sighting.score
  }

  require every animal, score in least {
    score == not_counted
      or any j in 0..all.size { herd.animal_ids[j] == animal and all[j].score == score }
  }

  spec found = candidates(herd.animals, least)
  claim is_permutation(found, by_animal(all))

  prove every j, sighting in all {
    found[herd.animal_ids[j]].name == sighting.name
      and found[herd.animal_ids[j]].score <= sighting.score
  }

  are_the_nearest(found, all)
}

// Only one set of candidates has each animal once, at its least score.
proof fn are_the_nearest(found: [Candidate], all: [Candidate]) {
  require found.all_distinct(animal => animal.name), every animal in found { all.has(animal) }
  require every sighting in all {
    any animal in found {
      animal.name == sighting.name and animal.score <= sighting.score
    }
  }

  claim is_permutation(found, by_animal(all))

  // Each list has the other's animals, and neither has one twice.
  prove every one in found { by_animal(all).has(one) }
  prove every one in by_animal(all) { found.has(one) }
  prove every one in found + by_animal(all) {
    found.count_of(one) == by_animal(all).count_of(one)
  } by {
    is_there_once(found, one)
    is_there_once(by_animal(all), one)
  }
}
