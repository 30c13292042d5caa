// Why the vector code's wrapping sums come out as plain counting's.
part of hamming

// First, a distance can be put together from half counts and odd nibbles.

spec fn odd(nibble: Int) -> Int { Int(nibble is 1 | 2 | 4 | 7 | 8 | 11 | 13 | 14) }

spec fn half(seen: Int, known: Int) -> Int {
  opaque

  claim 0 <= result <= 2

  if not (0 <= seen < 16 and 0 <= known < 16) { return 0 }
  (byte_distance(u8(seen), u8(known)) - odd(seen) + odd(known)) / 2
}

spec fn odd_in(byte: u8) -> Int { odd(byte % 16) + odd(byte / 16) }

spec fn odd_total(descriptor: [u8], bytes: Int) -> Int {
  if not (0 < bytes <= descriptor.size) { return 0 }
  odd_total(descriptor, bytes - 1) + odd_in(descriptor[bytes - 1])
}

// A descriptor's nibbles, in the order of a probe's rows.
spec fn nibble_at(descriptor: [u8], row: Int) -> Int {
  byte = descriptor.get(row % descriptor_bytes) else 0
  if row < descriptor_bytes { byte % 16 } else { byte / 16 }
}

spec fn half_total(seen: [u8], known: [u8], rows: Int) -> Int {
  if rows <= 0 { return 0 }
  half_total(seen, known, rows - 1) + half(nibble_at(seen, rows - 1), nibble_at(known, rows - 1))
}

proof fn byte_from_halves(a: u8, b: u8) {
  claim byte_distance(a, b)
    == 2 * (half(a % 16, b % 16) + half(a / 16, b / 16)) + odd_in(a) - odd_in(b)
}

proof fn distance_from_halves(seen: Descriptor, known: Descriptor, bytes: Int) {
  require 0 <= bytes <= descriptor_bytes

  spec low = half_total(seen, known, bytes)
  spec high =
    half_total(seen, known, descriptor_bytes + bytes) - half_total(seen, known, descriptor_bytes)
  claim leading_distance(seen, known, bytes)
    == 2 * (low + high) + odd_total(seen, bytes) - odd_total(known, bytes)

  if bytes > 0 {
    distance_from_halves(seen, known, bytes - 1)
    byte_from_halves(seen[bytes - 1], known[bytes - 1])
  }
}

// Second, the tables hold half counts. The build looks at each entry.

spec fn is_table_right(pick: Int) -> Bool {
  require 0 <= pick < 256

  every seen in 0..16 {
    tables[pick][seen] == half(seen, pick % 16) + 16 * half(seen, pick / 16)
      and padded_tables[pick][seen] == tables[pick][seen]
  }
}

fn check_tables() -> Bool {
  claim if result {
    every pick in 0..256 { is_table_right(pick) }
  }

  for pick in 0..256 {
    for seen in 0..16 {
      entry = half_count(seen, pick % 16) + 16 * half_count(seen, pick / 16)
      if tables[pick][seen] != entry or padded_tables[pick][seen] != entry { return false }
    }
  }

  true
}

const are_tables_right = check_tables()

proof fn table_is_right(pick: u8) {
  claim is_table_right(pick)

  prove are_tables_right
}

// Third, a lane's sums keep a pair's two totals apart. `which` is 0 for the first, and 1 for the
// second.

spec fn picked(pick: u8, which: Int) -> Int {
  if which == 0 { pick % 16 } else { pick / 16 }
}

spec fn holds_at(pair: Pair, which: Int, known: [u8]) -> Bool {
  every row in 0..nibbles { picked(pair[row], which) == nibble_at(known, row) }
}

spec fn Probe.total(self, lane: Int, pair: Pair, which: Int, rows: Int) -> Int {
  claim 0 <= result <= 2 * max(rows, 0)

  if not (0 < rows <= nibbles and 0 <= lane < lanes) { return 0 }
  @total(lane, pair, which, rows - 1) + half(@rows[rows - 1][lane], picked(pair[rows - 1], which))
}

spec fn Probe.packed(self, lane: Int, pair: Pair, rows: Int) -> Int {
  @total(lane, pair, 0, rows) + 16 * @total(lane, pair, 1, rows)
}

// Within a group of rows, nothing wraps.
spec fn Probe.has_sums(self, sums: Lanes, pair: Pair, start: Int, end: Int) -> Bool {
  every lane in 0..lanes {
    sums[lane] == @packed(lane, pair, end) - @packed(lane, pair, start)
  }
}

// Over several groups, `both` wraps, and `second` doesn't.
spec fn Probe.has_totals(self, both: Lanes, second: Lanes, pair: Pair, rows: Int) -> Bool {
  every lane in 0..lanes {
    both[lane] == @packed(lane, pair, rows) % 256 and second[lane] == @total(lane, pair, 1, rows)
  }
}

proof fn Probe.totals_grow_slowly(self, pair: Pair, start: Int, end: Int) {
  require 0 <= start <= end <= nibbles
  claim every lane in 0..lanes {
    0 <= @total(lane, pair, 0, end) - @total(lane, pair, 0, start) <= 2 * (end - start)
      and 0 <= @total(lane, pair, 1, end) - @total(lane, pair, 1, start) <= 2 * (end - start)
  }

  decreases end - start

  if start < end { @totals_grow_slowly(pair, start, end - 1) }
}

proof fn Probe.high_halves_are_seconds(self, sums: Lanes, pair: Pair, start: Int, end: Int) {
  require 0 <= start <= end <= min(start + rows_at_once, nibbles), @has_sums(sums, pair, start, end)
  claim every lane in 0..lanes {
    sums[lane] / 16 == @total(lane, pair, 1, end) - @total(lane, pair, 1, start)
  }

  @totals_grow_slowly(pair, start, end)
}

proof fn Probe.totals_agree(self, lane: Int, pair: Pair, which: Int, known: Descriptor, rows: Int) {
  require 0 <= lane < @descriptors.size, 0 <= rows <= nibbles, holds_at(pair, which, known)
  claim @total(lane, pair, which, rows) == half_total(@descriptors[lane], known, rows)

  if rows > 0 { @totals_agree(lane, pair, which, known, rows - 1) }
}

proof fn Probe.total_gives_distance(self, lane: Int, pair: Pair, which: Int, known: Descriptor) {
  require 0 <= lane < @descriptors.size, holds_at(pair, which, known)
  claim distance(@descriptors[lane], known)
    == 2 * @total(lane, pair, which, nibbles) + @odd[lane] - odd_total(known, descriptor_bytes)

  @totals_agree(lane, pair, which, known, nibbles)
  distance_from_halves(@descriptors[lane], known, descriptor_bytes)
}

// Last, each lane keeps the least distance. Until the end, that lacks the lane's own odd nibbles.

spec fn padded_nth(known: [u8], n: Int) -> Descriptor {
  nth_descriptor(known, min(n, known.size / descriptor_bytes - 1))
}

spec fn counted(counts: Counts, odds: Odds, lane: Int, i: Int) -> Int {
  require 0 <= lane < lanes, 0 <= i < batch_size

  2 * counts[i % 2][i / 2][lane] - odds[i]
}

spec fn merged(least: Least, lane: Int) -> Int {
  require 0 <= lane < lanes

  min(2 * least[0][lane] + 1, 2 * least[1][lane]) - 65
}

// All of a batch's first descriptors take their turn, and then its second ones.
spec fn least_after(least: Least, counts: Counts, odds: Odds, lane: Int, turns: Int) -> Int {
  require 0 <= lane < lanes, 0 <= turns <= batch_size

  if turns == 0 { return merged(least, lane) }
  (which, p) = ((turns - 1) / pairs_at_once, (turns - 1) % pairs_at_once)
  min(
    least_after(least, counts, odds, lane, turns - 1),
    2 * counts[which][p][lane] - odds[2 * p + which],
  )
}

// What's kept is never less than the answer, nor more than a distance that has been counted.
spec fn Probe.has_least(self, least: Least, known: [u8], done: Int) -> Bool {
  every lane in 0..@descriptors.size {
    merged(least, lane) + @odd[lane] >= least_distance(@descriptors[lane], descriptors_in(known))
      and every n in 0..done {
        merged(least, lane) + @odd[lane] <= distance(@descriptors[lane], padded_nth(known, n))
      }
  }
}

spec fn Probe.has_counted(self, counts: Counts, odds: Odds, known: [u8], first: Int) -> Bool {
  every lane in 0..@descriptors.size {
    every i in 0..batch_size {
      counted(counts, odds, lane, i) + @odd[lane]
        == distance(@descriptors[lane], padded_nth(known, first + i))
    }
  }
}

proof fn all_take_a_turn(least: Least, counts: Counts, odds: Odds, lane: Int) {
  require 0 <= lane < lanes

  spec after = least_after(least, counts, odds, lane, batch_size)
  claim after <= merged(least, lane)
  claim every i in 0..batch_size { after <= counted(counts, odds, lane, i) }
  claim after == merged(least, lane)
    or any i in 0..batch_size { after == counted(counts, odds, lane, i) }
}

proof fn padding_is_no_nearer(seen: Descriptor, known: [u8], n: Int) {
  require known.size >= descriptor_bytes, n >= 0
  claim distance(seen, padded_nth(known, n)) >= least_distance(seen, descriptors_in(known))

  prove descriptors_in(known)[min(n, known.size / descriptor_bytes - 1)] == padded_nth(known, n)
}

proof fn Probe.batch_keeps_least(
  self,
  before: Least,
  after: Least,
  counts: Counts,
  odds: Odds,
  known: [u8],
  done: Int,
) {
  require known.size >= descriptor_bytes, done >= 0
  require @has_least(before, known, done), @has_counted(counts, odds, known, done)
  require every lane in 0..lanes {
    merged(after, lane) == least_after(before, counts, odds, lane, batch_size)
  }

  claim @has_least(after, known, done + batch_size)

  prove every lane in 0..@descriptors.size {
    merged(after, lane) + @odd[lane] >= least_distance(@descriptors[lane], descriptors_in(known))
  } by {
    all_take_a_turn(before, counts, odds, lane)
    prove every i in 0..batch_size {
      counted(counts, odds, lane, i) + @odd[lane]
        >= least_distance(@descriptors[lane], descriptors_in(known))
    } by {
      padding_is_no_nearer(@descriptors[lane], known, done + i)
    }
  }

  prove every lane in 0..@descriptors.size {
    every n in 0..done + batch_size {
      merged(after, lane) + @odd[lane] <= distance(@descriptors[lane], padded_nth(known, n))
    }
  } by {
    all_take_a_turn(before, counts, odds, lane)
  }
}
