// Ranks the known animals by how near their patterns are to one that has just been seen.
import parallel
import ./catalog { Catalog }
import ./hamming { Probe }
import ./pattern { Pattern }

// Mud, glare and the ground spoil many of a picture's spots, so only its best matches count. Every
// pattern has this many, so all scores are on one scale.
const scored_spots = pattern.min_spots

// The largest mean distance that looks close, in bits. Among 2,000 invented animals, a repeat
// sighting is usually at 22 from its own entry, and at 73 from the nearest stranger's.
pub const cutoff = 55

// `score` is the total distance of the best-matched spots. It stays a whole number, so that no
// rounding can make or break a tie.
pub data Candidate { name: Str, score: Int }

pub fn Candidate.is_close(self) -> Bool { @score <= cutoff * scored_spots }

// Returns the score as a mean for each spot, in bits.
pub fn Candidate.distance(self) -> F64 { F64(@score) / F64(scored_spots) }

fn score(probe: Probe, known: Pattern) -> Int {
  var nearest = probe.nearest(known)
  nearest.sort()
  nearest[..scored_spots].sum(distance => Int(distance))
}

// Returns every known animal, nearest first. Those that tie are in the byte order of their names.
pub fn rank(known: Catalog, seen: Pattern) -> List<Candidate> {
  probe = Probe(seen)
  scores = parallel.filled_by(known.animals.size, i => score(probe, known.animals.value_at(i)))
  var ranked =
    List.filled_by(scores.size, i => Candidate { name: known.animals.key_at(i), score: scores[i] })
  ranked.sort_by(candidate => (candidate.score, candidate.name))
  ranked
}
