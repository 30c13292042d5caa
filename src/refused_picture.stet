// What `identify` does with a picture that's refused.
//
// Its distance from other pictures means nothing, so it isn't scored. But earlier releases added
// some pictures that are now refused, and a picture that's in the catalog has to match its own
// entry. So this works out what those releases would have saved for it, and looks for exactly that.
import cli
import io
import ./catalog { Catalog, Sighting }
import ./catalog_file { has_only_read, read_catalog }
import ./hamming
import ./layout
import ./pattern { TooLittle, without_repeats }
import ./picture_file { Refused }
import ./ranking { Candidate, Ranking }
import ./trouble { exit_trouble }

// Returns the descriptors that earlier releases saved for such a picture. The first ones kept its
// repeats, and a later one left them out.
fn once_saved(lack: TooLittle) -> List<List<u8>> {
  match lack {
    :too_small | :few_spots(_) => []
    :repeats(all) => [hamming.end_to_end(all)]
    :coarse(all) => [hamming.end_to_end(all), hamming.end_to_end(without_repeats(all))]
  }
}

spec fn names_holding(own: [List<u8>], sightings: [Sighting]) -> List<Text> {
  catalog.animals_of(sightings.filter(sighting => own.has(sighting.descriptors)))
}

// Whether this has just the animals with a sighting whose descriptors are exactly one of `own`,
// each once and at zero, and counts only those as close.
spec fn is_of_own(ranked: Ranking, own: [List<u8>], sightings: [Sighting], top: Size) -> Bool {
  found = names_holding(own, sightings).map(name => Candidate { score: 0, name })
  ranked.animals == catalog.animals_of(sightings).size
    and ranked.close == found.size
    and found.size <= Size.max_items()
    and ranked.likeliest == found.sorted().first_items(top)
}

// Ranks just the animals that hold a picture's own entries.
fn rank_own(known: Catalog, own: [List<u8>], top: Size) -> Ranking {
  claim is_of_own(result, own, known.sightings(), top)

  var names = Set<Text>()
  for i, label in known.labels {
    invariant names.keys() == names_holding(own, known.sightings()[..i])

    if own.any(descriptors => descriptors == known.patterns.get(i)) { names.add(label.name) }
  }

  found = names.keys().map(name => Candidate { score: 0, name })
  Ranking {
    animals: known.animals().size,
    close: found.size,
    likeliest: found.sorted().first_items(top),
  }
}

// Whether a file is an undamaged catalog that has a refused picture, and this ranks just its
// entries.
pub spec fn is_found(refused: Refused, ranked: Ranking, file: [u8], top: Size) -> Bool {
  layout.sightings_in(file) is some(sightings)
    and is_of_own(ranked, once_saved(refused.lack), sightings, top)
    and ranked.close > 0
}

// Ranks the entries that an earlier release made from a picture. Without any, it stays refused.
pub fn rank_refused(file: cli.File, refused: Refused, top: Size) -> Ranking {
  require top > 0
  claim never uses files except [files.read]
  claim every contents: List<u8> {
    if succeeds and has_only_read(file.path(), contents) {
      is_found(refused, result, contents, top)
    }
  }

  own = once_saved(refused.lack)
  if own.is_empty() { fail refused }
  known = read_catalog(file) catch e {
    // The user hears of both, since a sound catalog might have had the picture.
    _ = io.report(exit_trouble, "tortoise: {refused}")
    fail e
  }

  ranked = rank_own(known, own, top)
  if ranked.close == 0 { fail refused }
  ranked
}
