// Why the scores of a file's pieces are those of the whole.
part of catalog_pieces

proof fn pieces_add_up(
  pieces: [List<Int>],
  seen: [Descriptor],
  front: Front,
  body: [u8],
  count: Int,
) {
  require count >= 0, pieces.size == count.ceil_div(sightings_in_piece)
  require every i, scores in pieces {
    are_scores(
      scores,
      seen,
      front,
      body,
      i * sightings_in_piece,
      min((i + 1) * sightings_in_piece, count),
    )
  }

  claim are_scores(pieces.flat_map(scores => scores), seen, front, body, 0, count)

  if pieces.size > 0 {
    earlier = pieces.size - 1
    pieces_add_up(pieces[..earlier], seen, front, body, earlier * sightings_in_piece)
  }
}

proof fn scores_are_the_files(
  front: Front,
  herd: Herd,
  scores: [Int],
  seen: [Descriptor],
  file: List<u8>,
  size: Size,
) {
  require file.size <= Size.max_items()
  require front.is_of(file, size), front.has_labels(), herd.is_of_front(front)
  require are_scores(scores, seen, front, file[size..], 0, front.names.size)
  claim layout.sightings_in(file) is some(sightings)
    and herd.animal_ids.size == scores.size
    and counted_candidates(herd, scores) == plain_candidates(seen, sightings)

  front.describes(file, size)
}
