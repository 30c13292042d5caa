// Ranks a catalog's file as all cores read it, a piece at a time. A file's *body* is all that
// follows its front.
part proofs/catalog_pieces

import cores
import io
import ./hamming { Descriptor, Probe }
import ./latest { Herd }
import ./layout { Front }
import ./pattern { Pattern }
import ./piecewise { read_piece }
import ./ranking { Ranking, counted_candidates, plain_candidates }
import ./scoring { plain_score }

// Their descriptors stay in a core's cache until they're compared.
pub const sightings_in_piece = 32

// Scores the sightings from `first` up to `end`, given the piece of a file that has their
// descriptors.
fn score_piece(probe: Probe, front: Front, first: Size, end: Size, piece: [u8]) -> List<Int> {
  require probe.descriptors.size >= pattern.min_spots, first <= end <= front.names.size
  require piece.size == front.start(end) - front.start(first)
  claim every body: List<u8> {
    if succeeds
        and front.start(end) <= body.size
        and piece == body[front.start(first)..front.start(end)] {
      are_scores(result, probe.descriptors, front, body, first, end)
    }
  }

  var scores = List<Int>()
  scores.reserve(end - first)
  for sighting in first..end {
    invariant every body: List<u8> {
      if front.start(end) <= body.size and piece == body[front.start(first)..front.start(end)] {
        are_scores(scores, probe.descriptors, front, body, first, sighting)
      }
    }

    known = front.checked(sighting, piece, front.start(first))
    scores.push(scoring.score(probe, known))
  }

  scores
}

// Whether the sightings from `first` up to `end` are undamaged, and these are their scores.
spec fn are_scores(
  scores: [Int],
  seen: [Descriptor],
  front: Front,
  body: [u8],
  first: Int,
  end: Int,
) -> Bool {
  opaque

  scores.size == end - first and every sighting in first..end {
    front.is_intact(body, sighting)
      and scores[sighting - first] == plain_score(seen, front.pattern(body, sighting))
  }
}

fn piece_count(front: Front) -> Size { front.names.size.ceil_div(sightings_in_piece) }

spec fn is_piece_scored(
  scores: [Int],
  seen: [Descriptor],
  front: Front,
  body: [u8],
  piece: Int,
) -> Bool {
  first = piece * sightings_in_piece
  are_scores(scores, seen, front, body, first, min(first + sightings_in_piece, front.names.size))
}

spec fn are_pieces_scored(
  pieces: [List<Int>],
  seen: [Descriptor],
  front: Front,
  body: [u8],
) -> Bool {
  pieces.size == piece_count(front)
    and every piece, scores in pieces { is_piece_scored(scores, seen, front, body, piece) }
}

// Ranks a file's animals once all of its pieces have been scored.
fn rank_pieces(front: Front, pieces: [List<Int>], top: Size) -> Ranking {
  require top > 0
  claim every seen: Pattern {
    every file: List<u8> {
      every size: Size {
        if front.is_of(file, size)
            and front.has_labels()
            and are_pieces_scored(pieces, seen, front, file[size..]) {
          result.is_of_file(seen, file, top)
        }
      }
    }
  } by {
    spec all = pieces.flat_map(scores => scores)
    pieces_add_up(pieces, seen, front, file[size..], front.names.size)
    scores_are_the_files(front, Herd.of_front(front), all, seen, file, size)
  }

  Ranking.of_sightings(Herd.of_front(front), pieces.flatten(), top)
}

// Returns the scores of a piece's sightings. `size` is the size of the file's front.
fn read_scores(file: io.File, front: Front, size: Size, probe: Probe, piece: Size) -> List<Int> {
  require piece < piece_count(front), probe.descriptors.size >= pattern.min_spots
  claim if succeeds and piece == 0 { front.has_labels() }
  claim every contents: List<u8> {
    if succeeds and io.holds(file.name, contents) and front.is_of(contents, size) {
      is_piece_scored(result, probe.descriptors, front, contents[size..], piece)
    }
  }

  if piece == 0 { front.check_labels() }
  first = piece * sightings_in_piece
  end = min(first + sightings_in_piece, front.names.size)
  descriptors = read_piece(file, size + front.start(first), size + front.start(end))
  score_piece(probe, front, first, end, descriptors)
}

// Scores a catalog's sightings as all cores read it, a piece at a time.
fn score_in_pieces(file: io.File, front: Front, size: Size, probe: Probe) -> List<List<Int>> {
  require probe.descriptors.size >= pattern.min_spots
  claim if succeeds { front.has_labels() }
  claim every contents: List<u8> {
    if succeeds and io.holds(file.name, contents) and front.is_of(contents, size) {
      are_pieces_scored(result, probe.descriptors, front, contents[size..])
    }
  }

  pieces = List.filled_by(piece_count(front), piece => Size(piece))
  scores = cores.map(pieces, piece => read_scores(file, front, size, probe, piece))
  prove every i, piece in pieces { piece == i }
  prove if pieces.size > 0 {
    pieces[0] == 0 and scores[0].size >= 0 and front.has_labels()
  }

  prove every contents: List<u8> {
    if io.holds(file.name, contents) and front.is_of(contents, size) {
      every i, piece in pieces {
        is_piece_scored(scores[i], probe.descriptors, front, contents[size..], piece)
      }
    }
  }

  scores
}

pub fn rank_in_pieces(file: io.File, seen: Pattern, top: Size) -> Ranking {
  require top > 0
  claim never uses files except [files.read]
  claim every contents: List<u8> {
    if succeeds and io.holds(file.name, contents) { result.is_of_file(seen, contents, top) }
  }

  file_size = file.size()
  size = layout.front_size(read_piece(file, 0, layout.head_size), file_size)
  saved_front = read_piece(file, 0, size)
  front = Front(saved_front, file_size)
  pieces = score_in_pieces(file, front, size, Probe(seen))
  rank_pieces(front, pieces, top)
}
