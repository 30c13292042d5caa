// Tells whether a picture is coarse: a tiny one that was blown up into blocks, by copying its rows
// and columns. The blocks' corners pass for spots, and look alike whoever is in the picture.
part proofs/detail

import ./picture { Format, Picture }

pub const min_lines = 64

// Counts the first `height` rows, leaving out each that equals the one just before it.
spec fn row_count(rows: [List<u8>], height: Int) -> Int {
  range_list(0, height).count(y => rows.get(y) != rows.get(y - 1))
}

spec fn is_new_column(format: Format, rows: [List<u8>], x: Int) -> Bool {
  x == 0 or any row in rows { format.differs_from_left(row, x) }
}

spec fn column_count(format: Format, rows: [List<u8>], width: Int) -> Int {
  range_list(0, width).count(x => is_new_column(format, rows, x))
}

pub spec fn are_coarse(format: Format, rows: [List<u8>]) -> Bool {
  row_count(rows, rows.size) < 64 or column_count(format, rows, format.width) < 64
}

// Counts the rows that it's given, and their columns, leaving out each that's a copy of the one
// before. Each count stops once it has enough.
pub type Tally {
  pub readonly format: Format,
  rows: Size,
  last_row: List<u8>,
  columns: Size,
  is_counted: List<Bool>,  // for each column
}
  claim @is_counted.size == @format.width and @columns == @is_counted.count(counted => counted)

pub fn Tally.new(format: Format) -> Tally {
  claim result.format == format
  claim every rows: List<List<u8>> { result.is_at_most(rows, 0) and result.is_at_least(rows, 0) }

  var is_counted = List.filled(format.width, false)
  is_counted[0] = true
  Tally { format, rows: 0, last_row: [], columns: 1, is_counted }
}

// Returns whether a pixel differs from the one on its left.
inline fn is_edge(format: Format, row: [u8], x: Int) -> Bool {
  proved require 0 < x < format.width, row.size == format.width * format.depth()
  claim result == format.differs_from_left(row, x)

  if format.pixel_bytes() == 1 {
    row[x] != row[x - 1]
  } else {
    row.load_be16(2 * x) != row.load_be16(2 * x - 2)
  }
}

// Rows have to come from the top down. Skipping some can only make the counts too low.
pub fn Tally.add(edit self, row: [u8]) {
  proved require row.size == @format.width * @format.depth()
  claim @format == old @format and @follows(old self, row)

  if row == @last_row { return }
  if @rows < min_lines { @rows += 1 }
  @last_row = row
  for x in 1..@format.width {
    if @columns >= min_lines { break }
    if is_edge(@format, row, x) and not @is_counted[x] {
      @is_counted[x] = true
      @columns += 1
    }
  }
}

pub fn Tally.has_enough(self) -> Bool { min(@rows, @columns) >= min_lines }

pub fn is_coarse(picture: Picture) -> Bool {
  spec rows = picture.format.rows(picture.raster)
  claim result == are_coarse(picture.format, rows)

  var tally = Tally(picture.format)
  for y in 0..picture.format.height {
    invariant tally.format == picture.format and not tally.has_enough()
    invariant tally.is_at_most(rows, y) and tally.is_at_least(rows, y)

    spec before = tally
    tally.add(picture.raster.chunk(y, picture.format.row_bytes()))
    proof tally.stays_at_most(before, rows, y, y)
    proof tally.settles(rows, y + 1)
    if tally.has_enough() { return false }
  }

  proof columns_compare(picture.format, rows, tally.is_counted, picture.format.width)
  true
}
