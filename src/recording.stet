// Decides whether a picture may be saved as another sighting of a known animal.
import ./catalog { Catalog }
import ./pattern { Pattern }
import ./ranking

pub type Refusal = already(number: Size) | far

pub fn check(known: Catalog, name: Str, seen: Pattern, anyway: Bool) {
  scores = ranking.score_all(known, seen)
  if scores.find(0) is some(at) { fail Refusal.already(at + 1) }
  if anyway { return }
  for i, score in scores {
    if known.labels[i].name == name and ranking.looks_close(score) { return }
  }

  fail Refusal.far
}
