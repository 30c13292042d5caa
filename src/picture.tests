import ./plain_pattern

const steps = Picture(3, 2, 255, [10, 32, 35, 0, 128, 255])

fn decode_text(file: Str) -> Picture { decode(copy file.bytes) }

test "binary pixels may look like spaces or a comment" {
  expect decode(concat(["P5 3 2 255\n", [10, 32, 35, 0, 128, 255]])) == steps
}

test "text pixels and header comments are read" {
  expect decode_text("P2\r\n# a camera\r\n3 # wide\n2\n255\n10 32 35\r\n0 128 255\n") == steps
}

test "16-bit pixels have their high byte first" {
  expect plain_pattern.pixels(decode(concat(["P5 2 1 4095\n", [15, 255, 1, 2]]))) == [4095, 258]
}

test "a picture reads back as it was written" (white: u16, rows: List<(u16, u16)>) {
  if white == 0 or rows.is_empty() { return }
  pixels = rows.flat_map(((left, right)) => [min(left, white), min(right, white)])
  picture = Picture(2, rows.size, white, pixels)
  expect decode(picture.encode()) == picture
}

test "a file that isn't a whole PGM picture is refused" {
  expect decode_text("") fails :not_pgm
  expect decode_text("P6 1 1 255\nabc") fails :not_pgm
  expect decode_text(each("P5", "P5 # no end", "P5 0 1 255\n", "P5 1 -1 255\na")) fails :bad_header
  expect decode_text(each("P5 1 1 0\na", "P5 1 1 65536\nab", "P5 1 1 255xa")) fails :bad_header
  expect decode_text("P5 99999999999999999999 1 255\na") fails :bad_header
  expect decode_text("P5 9999999999 9999999999 255\na") fails :cut_short
  expect decode_text("P5 2 2 255\nabc") fails :cut_short
  expect decode_text("P5 1 1 256\na") fails :cut_short
  expect decode_text("P5 1 1 255\nab") fails :too_long
  expect decode_text("P5 1 1 9\na") fails :bad_pixel
  expect decode_text("P5 2 1 300\n\u{1},\u{1}-") fails :bad_pixel
  expect decode_text("P2 1 1 9\n10") fails :bad_pixel
  expect decode_text("P2 1 1 9\nx") fails :bad_pixel
}

test "a file that's cut anywhere is refused" {
  file = steps.encode()
  expect decode(file[..each(0..file.size)]) fails _
}
