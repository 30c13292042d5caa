// Grayscale pictures, and the PGM files that hold them.
must not panic

// Black is 0, and white is `white`.
pub data Format { width: Size, height: Size, white: u16 } where width > 0, height > 0, white > 0

// A *raster* has pixels as a binary file does: row by row from the top left, high byte first.
pub type Picture { pub readonly format: Format, pub readonly raster: List<u8> }
  // It has a pixel for each place, and none is paler than white.
  claim @raster.size == @format.width * @format.height * @format.depth()
  claim @format.is_sound(@raster)

pub spec fn Format.depth(self) -> Int {
  if @white < 256 { 1 } else { 2 }
}

spec fn Format.pixel(self, raster: [u8], i: Int) -> Int {
  require 0 <= i < raster.size / @depth()

  if @white < 256 { raster[i] } else { 256 * raster[2 * i] + raster[2 * i + 1] }
}

pub spec fn Format.rows(self, raster: [u8]) -> List<List<u8>> {
  claim result.size == @height

  size = @width * @depth()
  range_list(0, @height).map(y => {
    if 0 <= y * size <= raster.size - size { raster[y * size..y * size + size] } else { [] }
  })
}

pub spec fn Format.differs_from_left(self, row: [u8], x: Int) -> Bool {
  0 < x < row.size / @depth() and @pixel(row, x) != @pixel(row, x - 1)
}

pub spec fn Format.is_sound(self, raster: [u8]) -> Bool {
  every i in 0..raster.size / @depth() { @pixel(raster, i) <= @white }
}

pub fn Format.pixel_bytes(self) -> Size {
  claim 1 <= result <= 2 and result == @depth()

  if @white < 256 { 1 } else { 2 }
}

pub fn Format.row_bytes(self) -> Size {
  proved require @width * @depth() <= Size.largest()

  @width * @pixel_bytes()
}

// Returns the size of a whole raster, unless that's too large for an Int.
pub fn Format.raster_bytes(self) -> Int? {
  claim if result is some(bytes) { bytes == @width * @height * @depth() }

  (try @width.checked_mul(@height)).checked_mul(@pixel_bytes())
}

// Returns whether a raster's bytes could stand for a pixel that's paler than white.
pub fn Format.has_spare_values(self) -> Bool { @white != 255 and @white != 65_535 }

pub simd fn Format.has_bad_pixel(self, raster: [u8]) -> Bool {
  claim result == not @is_sound(raster)

  if not @has_spare_values() { return false }
  var palest = u16(0)
  if @pixel_bytes() == 1 {
    for pixel in raster { palest = max(palest, u16(pixel)) }
  } else {
    for i in 0..raster.size / 2 { palest = max(palest, raster.load_be16(2 * i)) }
  }

  palest > @white
}

pub fn Picture.new(width: Size, height: Size, white: u16, pixels: [u16]) -> Picture {
  require width > 0, height > 0, white > 0, pixels.size == width * height
  require every pixel in pixels { pixel <= white }
  claim result.format == Format { width, height, white }
  claim every i, pixel in pixels { result.format.pixel(result.raster, i) == pixel }

  format = Format { width, height, white }
  var raster = List<u8>()
  for done, pixel in pixels {
    invariant raster.size == done * format.depth()

    if white >= 256 { raster.put_be16(pixel) } else { raster.push(u8(pixel)) }
  }

  Picture { format, raster }
}

pub table Problem | message: Str {
  not_pgm         | "it isn't a grayscale PGM picture"
  bad_header      | "its PGM header is damaged"
  cut_short       | "it has fewer pixels than its header says"
  too_long        | "it has more pixels than its header says"
  bad_pixel       | "a pixel isn't a number from 0 to the white level in its header"
}

const spaces = ascii_set(" \t\r\n")
const digits = ascii_set("0123456789")
const line_ends = ascii_set("\r\n")

// Skips the spaces and comments before a header's next number, and reads that.
fn header_number(file: [u8], edit at: Size) -> Size {
  require at <= file.size
  claim at <= file.size
  claim if succeeds { result > 0 }

  at = file.skip(at, spaces)
  while file.get(at) == '#' {
    decreases file.size - at

    comment_size = file[at..].find_in(line_ends) else fail Problem.bad_header
    at = file.skip(at + comment_size, spaces)
  }

  start = at
  at = file.skip(at, digits)
  number = file[start..at].parse_digits(10) else fail Problem.bad_header
  size = Size.of(number) else fail Problem.bad_header
  if size == 0 { fail Problem.bad_header }
  size
}

// `size` is where the pixels start.
pub data Header { format: Format, is_text: Bool, size: Size }

// The size of a binary file that has this header.
pub spec fn Header.file_size(self) -> Int {
  @size + @format.width * @format.height * @format.depth()
}

// The rows of a binary file that has this header.
pub spec fn Header.rows(self, file: [u8]) -> List<List<u8>> {
  @format.rows(file[min(@size, file.size)..])
}

pub fn header(file: [u8]) -> Header {
  claim if succeeds { result.size <= file.size }

  ['P', kind, ..] = file else fail Problem.not_pgm
  if kind != '5' and kind != '2' { fail Problem.not_pgm }

  var at: Size = 2
  width = header_number(file, edit at)
  height = header_number(file, edit at)
  white = u16.of(header_number(file, edit at)) else fail Problem.bad_header
  separator = file.get(at) else fail Problem.cut_short
  if not spaces.has(separator) { fail Problem.bad_header }
  Header { format: Format { width, height, white }, is_text: kind == '2', size: at + 1 }
}

fn Format.check_count(self, pixels: Size) {
  claim if succeeds { pixels == @width * @height }

  promised = @width.checked_mul(@height) else fail Problem.cut_short
  if pixels < promised { fail Problem.cut_short }
  if pixels > promised { fail Problem.too_long }
}

fn text_pixels(raster: [u8]) -> List<u16> {
  raster.words().map(word => {
    number = word.parse_digits(10) else fail Problem.bad_pixel
    u16.of(number) else fail Problem.bad_pixel
  })
}

// Reads a binary (P5) or text (P2) PGM file, of 8 or 16 bits. Memory is allocated for the pixels
// that are there, and never for those that the header promises.
pub fn decode(take file: List<u8>) -> Picture {
  claim if succeeds {
    header(old file) returns found
      and result.format == found.format
      and (found.is_text or result.raster == (old file)[found.size..])
  }

  Header { format, is_text, size } = header(file)
  if is_text {
    pixels = text_pixels(file[size..])
    format.check_count(pixels.size)
    if pixels.any(pixel => pixel > format.white) { fail Problem.bad_pixel }
    return Picture(format.width, format.height, format.white, pixels)
  }

  file.remove_range(0, size)
  if file.size % format.pixel_bytes() != 0 { fail Problem.cut_short }
  format.check_count(file.size / format.pixel_bytes())
  if format.has_bad_pixel(file) { fail Problem.bad_pixel }
  Picture { format, raster: file }
}

// Writes a binary PGM file.
pub fn Picture.encode(self) -> List<u8> {
  concat(["P5\n{@format.width} {@format.height}\n{@format.white}\n", @raster])
}
