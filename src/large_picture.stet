// Reads a large binary picture in pieces, and scales it without ever holding all of it.
import cores
import io
import ./detail { Tally }
import ./pattern { Pattern }
import ./picture { Header }
import ./piecewise { Unusual, is_file_over, read_piece }
import ./plane { Plane }
import ./scaling { Scaler }

const large_picture_bytes = 256 * 1024  // A smaller picture is quicker to read whole.
pub const header_bytes = 4096           // So is a picture with a longer header.
const margin_piece_bytes = 64 * 1024
const band_rows = 8  // A core makes this many of a plane's rows at a time.

// Reads some of a picture's pixels, and checks them.
fn read_pixels(file: io.File, header: Header, start: Size, end: Size) -> List<u8> {
  pixels = read_piece(file, header.size + start, header.size + end)
  if header.format.has_bad_pixel(pixels) { fail Unusual {} }
  pixels
}

fn check_margin(file: io.File, header: Header, start: Size, end: Size) {
  for at in start..end by margin_piece_bytes {
    _ = read_pixels(file, header, at, min(at + margin_piece_bytes, end))
  }
}

// Makes sure that a picture isn't coarse, from a few rows that are spread over its square. If those
// leave any doubt, it has to be read whole.
fn check_detail(file: io.File, header: Header) {
  proved require header.file_size() <= Size.largest()
  claim never panics
  claim every contents: List<u8> {
    if succeeds and io.holds(file.name, contents) {
      not detail.are_coarse(header.format, header.rows(contents))
    }
  }

  format = header.format
  square = min(format.width, format.height)
  top = (format.height - square) / 2
  var tally = Tally(format)
  spec var done = 0
  for i in 0..plane.side {
    invariant tally.format == format and done <= top + i * square / plane.side + 1
    invariant every contents: List<u8> {
      if io.holds(file.name, contents) { tally.is_at_most(header.rows(contents), done) }
    }

    y = top + i * square / plane.side
    start = header.size + y * format.row_bytes()
    spec before = tally
    tally.add(read_piece(file, start, start + format.row_bytes()))
    prove every contents: List<u8> {
      if io.holds(file.name, contents) {
        tally.is_at_most(header.rows(contents), y + 1)
          and not (tally.has_enough() and detail.are_coarse(format, header.rows(contents)))
      }
    } by {
      tally.stays_at_most(before, header.rows(contents), done, y)
      tally.settles(header.rows(contents), y + 1)
    }

    spec done = y + 1
    if tally.has_enough() { return }
  }

  fail Unusual {}
}

fn scale_band(file: io.File, header: Header, scaler: Scaler, first: Size) -> List<F32> {
  proved require header.file_size() <= Size.largest(), scaler.format == header.format
  proved require first + band_rows <= plane.side
  claim never panics
  claim if succeeds { result.size == band_rows * plane.side }

  var band = List.filled(band_rows * plane.side, F32(0)), line = scaler.new_line()
  for row in 0..band_rows {
    (start, end) = scaler.bytes_under(first + row)
    under = read_pixels(file, header, start, end)
    scaler.scale_row(first + row, under, edit line, edit band.chunk(row, plane.side))
  }

  band
}

// Scales a binary picture as all cores read it, a few rows at a time.
fn scale_in_pieces(file: io.File) -> Plane {
  claim if succeeds {
    any picture.header(_) returned found { min(found.format.width, found.format.height) >= 64 }
  }

  claim if succeeds {
    any picture.header(_) returned found {
      every contents: List<u8> {
        if io.holds(file.name, contents) {
          not detail.are_coarse(found.format, found.rows(contents))
        }
      }
    }
  }

  header = picture.header(read_piece(file, 0, header_bytes))
  raster_bytes = file.size() - header.size
  if header.is_text or header.format.raster_bytes() != raster_bytes { fail Unusual {} }
  if pattern.is_too_small(header.format) { fail Unusual {} }
  check_detail(file, header)

  scaler = Scaler(header.format)
  if header.format.has_spare_values() {
    // The rows above and below the square aren't used, but have to be sound too.
    check_margin(file, header, 0, scaler.bytes_under(0).0)
    check_margin(file, header, scaler.bytes_under(plane.side - 1).1, raster_bytes)
  }

  var room = List<F32>()
  room.reserve(plane.side * plane.side)
  values = cores.fold(
    List.filled_by(plane.side / band_rows, i => i * band_rows),
    :in_order,
    room,
    first => scale_band(file, header, scaler, first),
    (edit all, take band) => all.extend(band),
  )

  Plane { values }
}

fn scale_large(path: Path) -> Plane? {
  claim never panics

  if not is_file_over(path, large_picture_bytes) { return none }
  file = io.open(path)
  file.fail_if_changed(() => scale_in_pieces(file)) catch e {
    match e {
      io.Error(error) if error.reason is not :changed => fail error
      else => return none
    }
  }
}

// Returns none for a picture that's small or may be coarse, or that has to be read whole for
// another reason. So only pictures that are read whole are ever refused as coarse.
pub fn read_if_large(path: Path) -> Pattern? {
  claim before pattern.of_detailed(_) { check_detail returned _ }
  claim if succeeds and result is some(seen) { pattern.are_different(seen) }

  pattern.of_detailed(try scale_large(path))
}
