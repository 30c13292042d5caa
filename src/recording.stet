// The rules for `record`. They give a catalog's new file, which main saves.
import cli
import time { Date }
import ./catalog { Catalog, Label, Sighting }
import ./catalog_file { decode_existing, find_animal }
import ./hamming
import ./labeling { label_for }
import ./latest { Herd }
import ./layout
import ./pattern { Pattern }
import ./ranking { Ranking }
import ./scoring { plain_score }
import ./trouble { Trouble }

type Refusal = already(number: Size) | far

spec fn is_allowed(known: [Sighting], name: Str, seen: Pattern, anyway: Bool) -> Bool {
  (every sighting in known { plain_score(seen, sighting.descriptors) != 0 })
    and (anyway or any i, sighting in known {
      sighting.name == name
        and latest.is_among_latest(known, i)
        and plain_score(seen, sighting.descriptors) <= 55 * 32
    })
}

// Decides whether a picture may be saved as another sighting of a known animal.
fn check(known: Catalog, name: Str, seen: Pattern, anyway: Bool) {
  spec all = known.sightings()
  claim succeeds == is_allowed(all, name, seen, anyway)
  claim match all.find_where(sighting => plain_score(seen, sighting.descriptors) == 0) {
    some(at) => fails :already(number) and number == at + 1
    none => succeeds or fails :far
  }

  scores = scoring.score_all(known, seen)
  if scores.find(0) is some(at) { fail Refusal.already(at + 1) }
  if anyway { return }
  is_latest = Herd.of_catalog(known).is_latest
  for i, score in scores {
    if known.labels[i].name == name and is_latest[i] and scoring.looks_close(score) { return }
  }

  fail Refusal.far
}

// A picture that `record` would call "already" there is never taken for a stranger by `identify`.
pub proof fn already_is_at_zero(
  known: Catalog,
  name: Str,
  seen: Pattern,
  anyway: Bool,
  ranked: Ranking,
  top: Size,
) {
  require ranked.is_plain(seen, known.sightings(), top), top > 0
  claim if check(known, name, seen, anyway) fails :already(number) {
    ranked.has_at_zero(known.sightings()[number - 1].name, top)
  }

  all = known.sightings()
  if all.find_where(sighting => plain_score(seen, sighting.descriptors) == 0) is some(at) {
    ranking.zero_always_counts(ranked, seen, all, all[at], top)
  }
}

// Whether both files are undamaged catalogs, and the second has the first's sightings unchanged and
// then this one, which the rules allow.
pub spec fn is_recorded(
  saved: [u8]?,
  updated: [u8],
  asked: Str,
  seen: Pattern,
  date: Date?,
  anyway: Bool,
) -> Bool {
  saved is some(contents)
    and layout.sightings_in(contents) is some(was)
    and layout.sightings_in(updated) is some(now)
    and now.last() is some(last)
    and now == was + [last]
    and last.descriptors == hamming.joined(seen)
    and last.date == date
    and catalog.means(asked, last.name, was)
    and is_allowed(was, last.name, seen, anyway)
}

fn not_latest_warning(label: Label, number: Size) -> Text {
  why = if label.date is none {
    "an undated sighting is earlier than any dated one"
  } else {
    "at least five have later dates"
  }

  "tortoise: new pictures won't be matched against sighting {number}, "
    + "which isn't among {label.name}'s five latest, since {why}"
}

// A catalog's new file, and what to say and to warn of once that has been saved.
pub data Recorded { contents: List<u8>, news: Text, warning: Text? }

// Adds a sighting to a saved catalog, for the animal that `asked` means. `seen` is the pattern of
// the picture in `shell`.
pub fn with_recorded(
  file: cli.File,
  saved: [u8]?,
  asked: Str,
  shell: cli.File,
  seen: Pattern,
  date: Date?,
  anyway: Bool,
) -> Recorded {
  claim if succeeds {
    is_recorded(saved, result.contents, asked, seen, date, anyway)
  }

  claim if succeeds {
    layout.sightings_in(result.contents) is some(now)
      and (result.warning is none) == latest.is_among_latest(now, now.size - 1)
  }

  var known = decode_existing(file, saved)
  name = find_animal(file, known, asked)
  check(known, name, seen, anyway) catch refusal {
    message = match refusal {
      :already(number) => "it's already in the catalog, as sighting {number}"
      :far => "it looks far from {name}, so check the name, or give --anyway"
    }

    fail Trouble { file: shell.text(), message }
  }

  label = label_for(shell, name, date)
  known.add(label, hamming.end_to_end(seen))
  number = known.labels.size
  is_latest = Herd.of_catalog(known).is_latest[number - 1]
  warning = if is_latest { none } else { some(not_latest_warning(label, number)) }
  Recorded {
    contents: layout.encode(known),
    news: "Recorded {name} as sighting {number}.",
    warning,
  }
}
