// Ranks a catalog's file a piece at a time. A file's *body* is all that follows its front.
part of ranking

// Their descriptors stay in a core's cache until they're compared.
pub const sightings_in_piece = 32

// Scores the sightings from `first` up to `end`, given the piece of a file that has their
// descriptors.
pub fn score_piece(
  probe: Probe,
  front: Front,
  is_latest: [Bool],
  first: Size,
  end: Size,
  piece: [u8],
) -> List<Int> {
  require probe.descriptors.size >= scored_spots, first <= end <= front.names.size == is_latest.size
  require piece.size == front.start(end) - front.start(first)
  claim every body: List<u8> {
    if succeeds
        and front.start(end) <= body.size
        and piece == body[front.start(first)..front.start(end)] {
      are_scores(result, probe.descriptors, front, is_latest, body, first, end)
    }
  }

  var scores = List<Int>()
  scores.reserve(end - first)
  for sighting in first..end {
    invariant every body: List<u8> {
      if front.start(end) <= body.size and piece == body[front.start(first)..front.start(end)] {
        are_scores(scores, probe.descriptors, front, is_latest, body, first, sighting)
      }
    }

    known = front.checked(sighting, piece, front.start(first))
    scores.push(counted_score(probe, known, is_latest[sighting]))
  }

  scores
}

// Whether the sightings from `first` up to `end` are undamaged, and these are their scores.
pub spec fn are_scores(
  scores: [Int],
  seen: [Descriptor],
  front: Front,
  is_latest: [Bool],
  body: [u8],
  first: Int,
  end: Int,
) -> Bool {
  opaque

  scores.size == end - first and every sighting in first..end {
    front.is_intact(body, sighting)
      and scores[sighting - first]
        == plain_counted(seen, front.pattern(body, sighting), is_latest.get(sighting) == true)
  }
}

pub fn piece_count(front: Front) -> Size { front.names.size.ceil_div(sightings_in_piece) }

pub spec fn is_piece_scored(
  scores: [Int],
  seen: [Descriptor],
  front: Front,
  is_latest: [Bool],
  body: [u8],
  piece: Int,
) -> Bool {
  first = piece * sightings_in_piece
  are_scores(
    scores,
    seen,
    front,
    is_latest,
    body,
    first,
    min(first + sightings_in_piece, front.names.size),
  )
}

pub spec fn are_pieces_scored(
  pieces: [List<Int>],
  seen: [Descriptor],
  front: Front,
  is_latest: [Bool],
  body: [u8],
) -> Bool {
  pieces.size == piece_count(front) and every piece, scores in pieces {
    is_piece_scored(scores, seen, front, is_latest, body, piece)
  }
}

// Ranks a file's animals once all of its pieces have been scored.
pub fn rank_pieces(front: Front, herd: Herd, pieces: [List<Int>], top: Size) -> Ranking {
  require top > 0
  proved require herd.is_of_front(front)
  claim every seen: Pattern {
    every file: List<u8> {
      every size: Size {
        if front.is_of(file, size)
            and front.has_labels()
            and are_pieces_scored(pieces, seen, front, herd.is_latest, file[size..]) {
          result.is_of_file(seen, file, top)
        }
      }
    }
  } by {
    pieces_add_up(pieces, seen, front, herd.is_latest, file[size..], front.names.size)
    scores_are_the_files(front, herd, pieces.flat_map(scores => scores), seen, file, size)
  }

  Ranking.of_sightings(herd, pieces.flatten(), top)
}
