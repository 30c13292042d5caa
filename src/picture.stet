// Grayscale pictures, and the PGM files that hold them.
must not panic

// Pixels go row by row from the top left. Black is 0, and white is `white`.
pub data Picture { width: Size, height: Size, white: u16, pixels: List<u16> }
  where width > 0,
    height > 0,
    white > 0,
    pixels.size == width * height,
    every pixel in pixels { pixel <= white }

pub table Problem | message: Str {
  not_pgm         | "it isn't a grayscale PGM picture"
  bad_header      | "its PGM header is damaged"
  cut_short       | "it has fewer pixels than its header says"
  too_long        | "it has more pixels than its header says"
  bad_pixel       | "a pixel isn't a number from 0 to the white level in its header"
}

const spaces = ascii_set(" \t\r\n")
const digits = ascii_set("0123456789")
const inside_line = ascii_set_where(c => c != '\r' and c != '\n')

// Skips the spaces and comments before a header's next number, and reads that.
fn header_number(file: [u8], edit at: Size) -> Size {
  require at <= file.size
  claim at <= file.size
  claim if succeeds { result > 0 }

  at = file.skip(at, spaces)
  while file.get(at) == '#' {
    decreases file.size - at

    at = file.skip(file.skip(at + 1, inside_line), spaces)
  }

  start = at
  at = file.skip(at, digits)
  number = file[start..at].parse_digits(10) else fail Problem.bad_header
  size = Size.of(number) else fail Problem.bad_header
  if size == 0 { fail Problem.bad_header }
  size
}

fn binary_pixels(raster: [u8], white: u16) -> List<u16> {
  if white < 256 { return raster.map(byte => u16(byte)) }
  if raster.size % 2 != 0 { fail Problem.cut_short }
  List.filled_by(raster.size / 2, i => u16(raster[2 * i]) * 256 + u16(raster[2 * i + 1]))
}

fn text_pixels(raster: [u8]) -> List<u16> {
  raster.words().map(word => {
    number = word.parse_digits(10) else fail Problem.bad_pixel
    u16.of(number) else fail Problem.bad_pixel
  })
}

// Reads a binary (P5) or text (P2) PGM file, of 8 or 16 bits. Memory is allocated for the pixels
// that are there, and never for those that the header promises.
pub fn decode(file: [u8]) -> Picture {
  ['P', kind, ..] = file else fail Problem.not_pgm
  if kind != '5' and kind != '2' { fail Problem.not_pgm }

  var at: Size = 2
  width = header_number(file, edit at)
  height = header_number(file, edit at)
  white = u16.of(header_number(file, edit at)) else fail Problem.bad_header
  separator = file.get(at) else fail Problem.cut_short
  if not spaces.has(separator) { fail Problem.bad_header }

  raster = file[at + 1..]
  pixels = if kind == '5' { binary_pixels(raster, white) } else { text_pixels(raster) }
  promised = width.checked_mul(height) else fail Problem.cut_short
  if pixels.size < promised { fail Problem.cut_short }
  if pixels.size > promised { fail Problem.too_long }
  if pixels.any(pixel => pixel > white) { fail Problem.bad_pixel }
  Picture { width, height, white, pixels }
}

// Writes a binary PGM file.
pub fn Picture.encode(self) -> List<u8> {
  var file = copy "P5\n{@width} {@height}\n{@white}\n".bytes
  for pixel in @pixels {
    if @white >= 256 { file.put_be16(pixel) } else { file.push(u8(pixel)) }
  }

  file
}
