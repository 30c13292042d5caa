// Ranks the known animals by how near their patterns are to one that has just been seen.
part proofs/ranking

import sorted
import ./catalog { Catalog, Sighting }
import ./hamming { Descriptor }
import ./latest { Herd }
import ./layout
import ./pattern { Pattern }
import ./scoring { looks_close, plain_score, score_all, scored_spots }

// `score` is the total distance of the best-matched spots. It stays a whole number, so that no
// rounding can make or break a tie.
pub data Candidate { score: Int, name: Text }

Candidate is Ordered

// The nearer comes first, and those that tie are in the byte order of their names.
pub proof fn ties_go_by_name(a: Candidate, b: Candidate) {
  claim (a < b) == (a.score < b.score or (a.score == b.score and a.name.bytes < b.name.bytes))
}

pub fn Candidate.is_close(self) -> Bool { looks_close(@score) }

// Returns the score as a mean for each spot, in bits.
pub fn Candidate.distance(self) -> F64 { F64(@score) / F64(scored_spots) }

// It's worse than any score, so it's never the least of an animal's.
const not_counted = Int.max_value()

spec fn plain_counted(seen: [Descriptor], known: [u8], is_latest: Bool) -> Int {
  if is_latest or plain_score(seen, known) == 0 { plain_score(seen, known) } else { not_counted }
}

// Of all the `animals` in a catalog, `close` look close. The likeliest come nearest first, and
// those that tie are in the byte order of their names.
pub data Ranking { animals: Size, close: Size, likeliest: List<Candidate> } where close <= animals

// Returns a score that at least `top` of the animals do as well as, or all of them.
fn worst_kept(scores: [Int], top: Size) -> Int {
  require not scores.is_empty(), top > 0
  claim scores.count(score => score <= result) >= min(top, scores.size)

  var arranged = copy scores
  kept = min(top, scores.size)
  sorted.select_nth(edit arranged, kept - 1, (a, b) => a < b)

  // That's `arranged[kept - 1]`, but this way nothing rests on how select_nth arranged them.
  worst = arranged[..kept].max() else never
  prove arranged[..kept].count(score => score <= worst) == kept
  worst
}

// Whether this is what counting and sorting all of the candidates gives.
pub spec fn Ranking.is_of(self, all: [Candidate], top: Size) -> Bool {
  @animals == all.size
    and @close == all.count(candidate => candidate.score <= 55 * 32)
    and all.size <= Size.max_items()
    and @likeliest == all.sorted().first_items(top)
}

spec fn candidates(names: [Str], scores: [Int]) -> List<Candidate> {
  require names.size == scores.size

  range_list(0, scores.size).map(i => Candidate { score: scores[i], name: names[i] })
}

// Ranks animals by their scores, and keeps the first `top`.
pub fn Ranking.new(names: [Str], scores: [Int], top: Size) -> Ranking {
  require names.size == scores.size, top > 0
  spec all = candidates(names, scores)
  claim result.is_of(all, top)

  // Only those that score as well as the last to be kept are sorted.
  var likeliest = List<Candidate>()
  worst = if scores.is_empty() { 0 } else { worst_kept(scores, top) }
  for i, score in scores {
    invariant likeliest == all[..i].filter(candidate => candidate.score <= worst)
    invariant likeliest.size == scores[..i].count(each => each <= worst)

    if score <= worst { likeliest.push(Candidate { score, name: names[i] }) }
  }

  proof the_best_come_first(all, worst, top)
  prove scores == all.map(candidate => candidate.score)
  likeliest.sort()
  likeliest.truncate(top)
  Ranking { animals: scores.size, close: scores.count(looks_close), likeliest }
}

// Makes a candidate for each animal from one for each sighting.
spec fn by_animal(all: [Candidate]) -> List<Candidate> {
  // Each animal is there once, with the least of its sightings' scores.
  claim result.size <= all.size and result.all_distinct(animal => animal.name)
  claim every animal in result { all.has(animal) }
  claim every sighting in all {
    any animal in result {
      animal.name == sighting.name and animal.score <= sighting.score
    }
  }

  last = all.last() else return []
  earlier = by_animal(all[..all.size - 1])
  at = earlier.find_where(animal => animal.name == last.name) else return earlier + [last]
  if last.score < earlier[at].score { earlier.with_item_at(at, last) } else { earlier }
}

// Makes a candidate for each sighting, with what its score counts as.
pub spec fn counted_candidates(herd: Herd, scores: [Int]) -> List<Candidate> {
  require herd.animal_ids.size == scores.size

  range_list(0, scores.size).map(i => Candidate {
    score: if herd.is_latest[i] or scores[i] == 0 { scores[i] } else { not_counted },
    name: herd.names()[i],
  })
}

// Ranks each animal by the nearest of its sightings that count, given every sighting's score.
pub fn Ranking.of_sightings(herd: Herd, scores: [Int], top: Size) -> Ranking {
  require herd.animal_ids.size == scores.size, top > 0
  claim result.is_of(by_animal(counted_candidates(herd, scores)), top)

  spec all = counted_candidates(herd, scores)
  var least = List.filled(herd.animals.size, not_counted)
  for i, id in herd.animal_ids {
    invariant least.size == herd.animals.size
    invariant every j in 0..i { least[herd.animal_ids[j]] <= all[j].score }
    invariant every animal, score in least {
      score == not_counted
        or any j in 0..i { herd.animal_ids[j] == animal and all[j].score == score }
    }

    // An earlier sighting only counts at zero, since a copy of it must never be taken for a
    // stranger.
    if herd.is_latest[i] or scores[i] == 0 { least[id] = min(least[id], scores[i]) }
  }

  proof least_are_by_animal(herd, all, least)
  Ranking(herd.animals, least, top)
}

pub spec fn plain_candidates(seen: [Descriptor], sightings: [Sighting]) -> List<Candidate> {
  range_list(0, sightings.size).map(i => Candidate {
    score: plain_counted(seen, sightings[i].descriptors, latest.is_among_latest(sightings, i)),
    name: sightings[i].name,
  })
}

// Whether this is the ranking that plain counting gives, with each sighting that counts scored from
// its own descriptors alone, and under its own animal's name.
pub spec fn Ranking.is_plain(self, seen: [Descriptor], sightings: [Sighting], top: Size) -> Bool {
  @is_of(by_animal(plain_candidates(seen, sightings)), top)
}

// Whether an animal is at zero and looks close. Only others at zero, whose names come first, can
// keep it from being shown.
pub spec fn Ranking.has_at_zero(self, name: Text, top: Size) -> Bool {
  @close > 0
    and @likeliest.size > 0
    and @likeliest[0].score == 0
    and (@likeliest.has(Candidate { score: 0, name })
      or (@likeliest.size == top < @animals
        and every other in @likeliest { other.score == 0 and other.name < name }))
}

pub proof fn zero_always_counts(
  ranking: Ranking,
  seen: Pattern,
  sightings: [Sighting],
  one: Sighting,
  top: Size,
) {
  require ranking.is_plain(seen, sightings, top), top > 0
  require sightings.has(one), plain_score(seen, one.descriptors) == 0
  claim ranking.has_at_zero(one.name, top)

  all = plain_candidates(seen, sightings)
  prove every candidate in all.sorted() { candidate.score >= 0 }
}

// A picture that's in the catalog is never taken for a stranger. It's at zero from its own entry,
// however early that is. The entry may have more spots than are `seen` today, since earlier
// releases saved those that repeat.
pub proof fn own_entry_is_at_zero(
  ranking: Ranking,
  seen: Pattern,
  sightings: [Sighting],
  own: Sighting,
  saved: Pattern,
  top: Size,
) {
  require ranking.is_plain(seen, sightings, top), top > 0
  require sightings.has(own), own.descriptors == hamming.joined(saved)
  require every spot in seen { saved.has(spot) }
  claim ranking.has_at_zero(own.name, top)

  hamming.joined_reads_back(saved)
  zero_always_counts(ranking, seen, sightings, own, top)
}

// No animal is lost or left without a real distance, however its sightings are dated.
pub proof fn every_animal_is_measured(seen: Pattern, sightings: [Sighting], one: Sighting) {
  require sightings.has(one)
  claim any animal in by_animal(plain_candidates(seen, sightings)) {
    animal.name == one.name and 0 <= animal.score <= 32 * 256
  }

  spec last = latest.last_of(sightings, one.name)
  latest.last_is_latest(sightings, one.name)
  prove plain_candidates(seen, sightings)[last].score <= 32 * 256
  prove every candidate in plain_candidates(seen, sightings) { candidate.score >= 0 }
}

// The order that the sightings were saved in only matters where it has to settle which are the
// latest five.
pub proof fn order_only_breaks_date_ties(
  a: Ranking,
  b: Ranking,
  seen: Pattern,
  sightings: [Sighting],
  shuffled: [Sighting],
  top: Size,
) {
  require a.is_plain(seen, sightings, top),
    b.is_plain(seen, shuffled, top),
    is_permutation(sightings, shuffled)
  require every one in sightings { latest.needs_no_number(sightings, one) }
  claim a == b

  same_candidates(seen, sightings, shuffled)
  same_animals(plain_candidates(seen, sightings), plain_candidates(seen, shuffled))
}

pub fn rank(known: Catalog, seen: Pattern, top: Size) -> Ranking {
  require top > 0
  claim result.is_plain(seen, known.sightings(), top)

  herd = Herd.of_catalog(known)
  scores = score_all(known, seen)
  prove counted_candidates(herd, scores) == plain_candidates(seen, known.sightings())
  Ranking.of_sightings(herd, scores, top)
}

// Whether a file is an undamaged catalog, and this is the plain ranking of its animals.
pub spec fn Ranking.is_of_file(self, seen: [Descriptor], file: [u8], top: Size) -> Bool {
  layout.sightings_in(file) is some(sightings) and @is_plain(seen, sightings, top)
}
