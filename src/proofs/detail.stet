// Why a tally of some rows never counts too many, and one of all rows never counts too few.
part of detail

// Whether this is what adding `row` to `before` gives.
pub spec fn Tally.follows(self, before: Tally, row: [u8]) -> Bool {
  @format == before.format
    and @last_row == row
    and @rows == before.rows + Int(row != before.last_row and before.rows < 64)
    and @columns >= before.columns
    and every x, counted in @is_counted {
      (if before.is_counted[x] { counted })
        and (if counted { before.is_counted[x] or @format.differs_from_left(row, x) })
        and if @columns < 64 and row != before.last_row and @format.differs_from_left(row, x) {
          counted
        }
    }
}

// Whether this has counted no more than there are, and has got as far as the first `done` rows.
pub spec fn Tally.is_at_most(self, rows: [List<u8>], done: Int) -> Bool {
  0 <= done <= rows.size
    and @rows <= row_count(rows, done)
    and (if done == 0 { @last_row.is_empty() } else { @last_row == rows[done - 1] })
    and every x, counted in @is_counted {
      if counted { is_new_column(@format, rows, x) }
    }
}

// Whether this has missed none in the first `done` rows, unless it had enough.
spec fn Tally.is_at_least(self, rows: [List<u8>], done: Int) -> Bool {
  0 <= done <= rows.size
    and @rows >= min(row_count(rows, done), 64)
    and (@columns >= 64 or every x, counted in @is_counted {
      if is_new_column(@format, rows[..done], x) { counted }
    })
}

// This is why a sample will do: if two rows differ, some row after the first isn't a copy.
proof fn rows_only_grow(rows: [List<u8>], done: Int, later: Int) {
  require 0 <= done <= later <= rows.size
  claim row_count(rows, done) <= row_count(rows, later)
  claim if later > 0 and (done == 0 or rows[done - 1] != rows[later - 1]) {
    row_count(rows, done) < row_count(rows, later)
  }

  if done < later { rows_only_grow(rows, done, later - 1) }
}

pub proof fn Tally.stays_at_most(self, before: Tally, rows: [List<u8>], done: Int, y: Int) {
  require 0 <= y < rows.size, done <= y + 1
  require before.is_at_most(rows, done), @follows(before, rows[y])
  claim @is_at_most(rows, y + 1)

  rows_only_grow(rows, done, y + 1)
}

proof fn columns_compare(format: Format, rows: [List<u8>], marks: [Bool], width: Int) {
  require 0 <= width <= marks.size
  claim if every x in 0..width {
    if marks[x] { is_new_column(format, rows, x) }
  } {
    marks[..width].count(counted => counted) <= column_count(format, rows, width)
  }

  claim if every x in 0..width {
    if is_new_column(format, rows, x) { marks[x] }
  } {
    marks[..width].count(counted => counted) >= column_count(format, rows, width)
  }

  if width > 0 { columns_compare(format, rows, marks, width - 1) }
}

pub proof fn Tally.settles(self, rows: [List<u8>], done: Int) {
  require @is_at_most(rows, done)
  claim if @has_enough() { not are_coarse(@format, rows) }

  rows_only_grow(rows, done, rows.size)
  columns_compare(@format, rows, @is_counted, @format.width)
}
