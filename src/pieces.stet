// Ranks a catalog's file a piece at a time. A file's *body* is all that follows its front.
part of ranking

pub const animals_in_piece = 32  // Their descriptors stay in a core's cache until they're compared.

// Scores the animals from `first` up to `end`, given the piece of a file that has their
// descriptors.
pub fn score_piece(probe: Probe, front: Front, first: Size, end: Size, piece: [u8]) -> List<Int> {
  require probe.descriptors.size >= scored_spots, first <= end <= front.names.size
  require piece.size == front.start(end) - front.start(first)
  claim every body: List<u8> {
    if succeeds
        and front.start(end) <= body.size
        and piece == body[front.start(first)..front.start(end)] {
      are_scores(result, probe.descriptors, front, body, first, end)
    }
  }

  var scores = List<Int>()
  scores.reserve(end - first)
  for animal in first..end {
    invariant every body: List<u8> {
      if front.start(end) <= body.size and piece == body[front.start(first)..front.start(end)] {
        are_scores(scores, probe.descriptors, front, body, first, animal)
      }
    }

    scores.push(score(probe, front.checked(animal, piece, front.start(first))))
  }

  scores
}

// Whether the animals from `first` up to `end` are undamaged, and these are their scores.
pub spec fn are_scores(
  scores: [Int],
  seen: [Descriptor],
  front: Front,
  body: [u8],
  first: Int,
  end: Int,
) -> Bool {
  opaque

  scores.size == end - first and every animal in first..end {
    front.is_intact(body, animal)
      and scores[animal - first] == plain_score(seen, front.pattern(body, animal))
  }
}

pub fn piece_count(front: Front) -> Size { front.names.size.ceil_div(animals_in_piece) }

pub spec fn is_piece_scored(
  scores: [Int],
  seen: [Descriptor],
  front: Front,
  body: [u8],
  piece: Int,
) -> Bool {
  first = piece * animals_in_piece
  are_scores(scores, seen, front, body, first, min(first + animals_in_piece, front.names.size))
}

pub spec fn are_pieces_scored(
  pieces: [List<Int>],
  seen: [Descriptor],
  front: Front,
  body: [u8],
) -> Bool {
  pieces.size == piece_count(front)
    and every piece, scores in pieces { is_piece_scored(scores, seen, front, body, piece) }
}

// Ranks a file's animals once all of its pieces have been scored.
pub fn rank_pieces(front: Front, pieces: [List<Int>], top: Size) -> Ranking {
  require top > 0
  claim every seen: Pattern {
    every file: List<u8> {
      every size: Size {
        if front.is_of(file, size)
            and catalog.are_names(front.names)
            and are_pieces_scored(pieces, seen, front, file[size..]) {
          result.is_of_file(seen, file, top)
        }
      }
    }
  } by {
    pieces_add_up(pieces, seen, front, file[size..], front.names.size)
    scores_are_the_files(front, pieces.flat_map(scores => scores), seen, file, size)
  }

  Ranking(front.names, pieces.flatten(), top)
}
