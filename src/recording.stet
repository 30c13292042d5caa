// Decides whether a picture may be saved as another sighting of a known animal.
import ./catalog { Catalog, Sighting }
import ./latest { Herd }
import ./pattern { Pattern }
import ./ranking { Ranking, plain_score }

pub type Refusal = already(number: Size) | far

pub spec fn is_allowed(known: [Sighting], name: Str, seen: Pattern, anyway: Bool) -> Bool {
  (every sighting in known { plain_score(seen, sighting.descriptors) != 0 })
    and (anyway or any i, sighting in known {
      sighting.name == name
        and latest.is_among_latest(known, i)
        and plain_score(seen, sighting.descriptors) <= 55 * 32
    })
}

pub fn check(known: Catalog, name: Str, seen: Pattern, anyway: Bool) {
  spec all = known.sightings()
  claim succeeds == is_allowed(all, name, seen, anyway)
  claim match all.find_where(sighting => plain_score(seen, sighting.descriptors) == 0) {
    some(at) => fails :already(number) and number == at + 1
    none => succeeds or fails :far
  }

  scores = ranking.score_all(known, seen)
  if scores.find(0) is some(at) { fail Refusal.already(at + 1) }
  if anyway { return }
  is_latest = Herd.of_catalog(known).is_latest
  for i, score in scores {
    if known.labels[i].name == name and is_latest[i] and ranking.looks_close(score) { return }
  }

  fail Refusal.far
}

// A picture that `record` would call "already" there is never taken for a stranger by `identify`.
pub proof fn already_is_at_zero(
  known: Catalog,
  name: Str,
  seen: Pattern,
  anyway: Bool,
  ranked: Ranking,
  top: Size,
) {
  require ranked.is_plain(seen, known.sightings(), top), top > 0
  claim if check(known, name, seen, anyway) fails :already(number) {
    ranked.has_at_zero(known.sightings()[number - 1].name, top)
  }

  all = known.sightings()
  if all.find_where(sighting => plain_score(seen, sighting.descriptors) == 0) is some(at) {
    ranking.zero_always_counts(ranked, seen, all, all[at], top)
  }
}
