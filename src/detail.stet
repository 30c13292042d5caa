// Tells whether a picture is coarse: a tiny one that was blown up into blocks, by copying its rows
// and columns. The blocks' corners pass for spots, and look alike whoever is in the picture.
import ./picture { Format, Picture }

pub const min_lines = 64

// Counts the rows that it's given, and their columns, leaving out each that's a copy of the one
// before. Each count stops once it has enough.
pub type Tally {
  pub readonly format: Format,
  rows: Size,
  last_row: List<u8>,
  columns: Size,
  is_counted: List<Bool>,  // for each column
}
  claim @is_counted.size == @format.width and @columns == @is_counted.count(counted => counted)

pub fn Tally.new(format: Format) -> Tally {
  var is_counted = List.filled(format.width, false)
  is_counted[0] = true
  Tally { format, rows: 0, last_row: [], columns: 1, is_counted }
}

// Returns whether a pixel differs from the one on its left.
inline fn is_edge(format: Format, row: [u8], x: Int) -> Bool {
  proved require 0 < x < format.width, row.size == format.width * format.depth()

  if format.pixel_bytes() == 1 {
    row[x] != row[x - 1]
  } else {
    row.load_be16(2 * x) != row.load_be16(2 * x - 2)
  }
}

// Rows have to come from the top down. Skipping some can only make the counts too low.
pub fn Tally.add(edit self, row: [u8]) {
  proved require row.size == @format.width * @format.depth()
  claim @format == old @format

  if row == @last_row { return }
  if @rows < min_lines { @rows += 1 }
  @last_row = row
  for x in 1..@format.width {
    if @columns >= min_lines { break }
    if is_edge(@format, row, x) and not @is_counted[x] {
      @is_counted[x] = true
      @columns += 1
    }
  }
}

pub fn Tally.has_enough(self) -> Bool { min(@rows, @columns) >= min_lines }

pub fn is_coarse(picture: Picture) -> Bool {
  var tally = Tally(picture.format)
  for y in 0..picture.format.height {
    tally.add(picture.raster.chunk(y, picture.format.row_bytes()))
    if tally.has_enough() { return false }
  }

  true
}
