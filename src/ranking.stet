// Ranks the known animals by how near their patterns are to one that has just been seen.
import parallel
import ./catalog { Catalog }
import ./hamming { Descriptor, Probe }
import ./pattern { Pattern }

// Mud, glare and the ground spoil many of a picture's spots, so only its best matches count. Every
// pattern has this many, so all scores are on one scale.
const scored_spots = pattern.min_spots

// The largest mean distance that looks close, in bits. Among 2,000 invented animals, a repeat
// sighting is usually at 22 from its own entry, and at 73 from the nearest stranger's.
pub const cutoff = 55

// `score` is the total distance of the best-matched spots. It stays a whole number, so that no
// rounding can make or break a tie.
pub data Candidate { name: Str, score: Int }

pub fn Candidate.is_close(self) -> Bool { @score <= cutoff * scored_spots }

// Returns the score as a mean for each spot, in bits.
pub fn Candidate.distance(self) -> F64 { F64(@score) / F64(scored_spots) }

// The score as plain counting gives it.
spec fn plain_score(seen: [Descriptor], known: [Descriptor]) -> Int {
  seen.map(spot => hamming.least_distance(spot, known)).sorted().first_items(32).sum()
}

fn score(probe: Probe, known: Pattern) -> Int {
  require probe.descriptors.size >= scored_spots
  claim result == plain_score(probe.descriptors, known)
  claim if probe.descriptors == known { result == 0 }

  nearest = probe.nearest(known).map(distance => Int(distance))
  prove nearest == probe.descriptors.map(spot => hamming.least_distance(spot, known))
  nearest.sorted()[..scored_spots].sum()
}

// Returns every known animal, nearest first. Those that tie are in the byte order of their names.
pub fn rank(known: Catalog, seen: Pattern) -> List<Candidate> {
  claim result.size == known.animals.size
  claim every name, entry in known.animals {
    any candidate in result {
      candidate.name == name and candidate.score == plain_score(seen, entry)
    }
  }

  claim every i in 1..result.size {
    (result[i - 1].score, result[i - 1].name) <= (result[i].score, result[i].name)
  }

  // A picture that's in the catalog is never taken for a stranger.
  claim every name, entry in known.animals {
    if entry == seen {
      any candidate in result {
        candidate.name == name and candidate.score == 0 and candidate.is_close()
      }
    }
  }

  probe = Probe(seen)
  scores = parallel.filled_by(known.animals.size, i => score(probe, known.animals.value_at(i)))
  var ranked =
    List.filled_by(scores.size, i => Candidate { name: known.animals.key_at(i), score: scores[i] })
  ranked.sort_by(candidate => (candidate.score, candidate.name))
  ranked
}
