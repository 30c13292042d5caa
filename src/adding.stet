// The rules for `add`. They give a catalog's new file, which main saves.
import cli
import ./catalog { Catalog, Label, Patterns }
import ./catalog_file { decode_catalog }
import ./layout
import ./trouble { Trouble }

pub spec fn names_in(labels: [Label]) -> List<Str> { labels.map(label => label.name[..]) }

fn check_names(file: cli.File, known: Catalog, labels: [Label]) {
  known.check_free(labels.map(label => label.name[..])) catch taken {
    message = "the name {taken.name} is taken, so nothing was added"
    fail Trouble { file: file.text(), message }
  }
}

// Returns the file of a catalog that starts with these animals. It's made in the patterns' own
// memory, which `with_added` would have to copy.
pub fn first_catalog(file: cli.File, labels: [Label], take patterns: Patterns) -> List<u8> {
  require labels.size == patterns.ends.size
  claim if succeeds {
    layout.sightings_in(result) == catalog.labeled(labels, old patterns)
      and catalog.are_free(names_in(labels), [])
  }

  check_names(file, Catalog(), labels)
  layout.encode(Catalog.of(labels, patterns))
}

// A catalog's new file, and how many animals it has in all.
pub data Added { contents: List<u8>, animals: Size }

// Adds an animal for each label to a saved catalog, or to an empty one if none was saved.
pub fn with_added(file: cli.File, saved: [u8]?, labels: [Label], patterns: Patterns) -> Added {
  require labels.size == patterns.ends.size
  spec had = if saved is some(contents) { layout.sightings_in(contents) } else { some([]) }

  // Those that were there stay as they were, and a damaged catalog isn't written over.
  claim if succeeds {
    had is some(sightings)
      and layout.sightings_in(result.contents) == sightings + catalog.labeled(labels, patterns)
      and result.animals == catalog.animals_of(sightings).size + labels.size
      and catalog.are_free(names_in(labels), sightings)
  }

  var known = if saved is some(contents) { decode_catalog(file, contents) } else { Catalog() }
  check_names(file, known, labels)
  animals = known.animals().size + labels.size
  spec before = known.sightings()
  for i, label in labels {
    invariant known.sightings() == before + catalog.labeled(labels, patterns)[..i]

    known.add(label, patterns.get(i))
  }

  Added { contents: layout.encode(known), animals }
}
