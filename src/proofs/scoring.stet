// Why searching for the last distance that counts gives what sorting would.
part of scoring

spec fn below(distances: [u16], limit: Int) -> Int { distances.count(distance => distance < limit) }

spec fn capped(distances: [u16], cap: Int) -> Int {
  distances.sum(distance => min(Int(distance), cap))
}

proof fn ones_are_those_below(mask: u32, distances: [u16], limit: Int, bits: Int) {
  require distances.size == 32, 0 <= bits <= 32
  require every k in 0..32 { ((u64(mask) >> k) & 1 == 1) == (distances[k] < limit) }
  claim count_ones(u64(mask), bits) == below(distances[..bits], limit)

  if bits > 0 { ones_are_those_below(mask, distances, limit, bits - 1) }
}

proof fn padding_changes_nothing(distances: [u16], padded: [u16], limit: u16) {
  require distances.size <= padded.size
  require every i in 0..padded.size {
    padded[i] == if i < distances.size { distances[i] } else { u16.max_value() }
  }

  claim below(padded, limit) == below(distances.sorted(), limit)
  claim capped(padded, limit)
    == capped(distances.sorted(), limit) + (padded.size - distances.size) * limit

  prove padded == distances + padded[distances.size..]
}

proof fn few_are_below(in_order: [u16], limit: Int) {
  require in_order.size >= scored_spots, in_order.is_sorted()
  claim (below(in_order, limit) < scored_spots) == (limit <= in_order[scored_spots - 1])

  if limit <= in_order[scored_spots - 1] {
    prove in_order == in_order[..scored_spots - 1] + in_order[scored_spots - 1..]
  } else {
    prove in_order == in_order[..scored_spots] + in_order[scored_spots..]
  }
}

proof fn best_are_not_capped(in_order: [u16]) {
  require in_order.size >= scored_spots, in_order.is_sorted()

  spec last = in_order[scored_spots - 1]
  claim capped(in_order, last)
    == in_order[..scored_spots].sum() + (in_order.size - scored_spots) * last

  prove in_order == in_order[..scored_spots] + in_order[scored_spots..]
  prove capped(in_order[..scored_spots], last) == in_order[..scored_spots].sum()
  prove capped(in_order[scored_spots..], last) == (in_order.size - scored_spots) * last
}

proof fn sorts_agree(narrow: [u16], wide: [Int]) {
  require narrow.size == wide.size >= scored_spots, every i in 0..wide.size { narrow[i] == wide[i] }
  claim narrow.sorted()[..scored_spots].sum() == wide.sorted()[..scored_spots].sum()

  prove wide == narrow.map(distance => Int(distance))

  permutation_map(narrow.sorted(), narrow, distance => Int(distance))
  prove narrow.sorted().map(distance => Int(distance)) == wide.sorted()
}
