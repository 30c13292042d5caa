import ./plain_pattern

const steps = Picture(3, 2, 255, [10, 32, 35, 0, 128, 255])

fn decode_text(file: Str) -> Picture { decode(copy file.bytes) }

test "binary pixels may look like spaces or a comment" {
  expect decode(concat(["P5 3 2 255\n", [10, 32, 35, 0, 128, 255]])) == steps
}

test "text pixels and header comments are read" {
  expect decode_text("P2\r\n# a camera\r\n3 # wide\n2\n255\n10 32 35\r\n0 128 255\n") == steps
}

// Returns `steps` as a text or a binary file, with a comment before one of its header's numbers.
fn commented(comment: [u8], line_end: Str, place: Int, is_text: Bool) -> List<u8> {
  var file = concat([if is_text { "P2" } else { "P5" }])
  for i, number in ["3", "2", "255"] {
    file.extend(if i == place { concat(["#", comment, line_end]) } else { concat([" "]) })
    file.extend(number)
  }

  concat([file, "\n", if is_text { concat(["10 32 35 0 128 255"]) } else { copy steps.raster }])
}

test "what a comment says never changes the picture" (drawn: List<u8>, is_text: Bool) {
  comment = drawn.filter(byte => byte != '\r' and byte != '\n')
  expect decode(commented(comment, each("\n", "\r", "\r\n"), each(0..3), is_text)) == steps
}

test "a comment may hold any byte, but has to end" {
  for byte in 0..256 {
    if byte == '\r' or byte == '\n' { continue }
    expect decode(commented([u8(byte), '7'], "\n", 0, is_text: false)) == steps
    expect decode(concat(["P5 3 2 #", [u8(byte)], "255"])) fails :bad_header
  }
}

test "16-bit pixels have their high byte first" {
  expect plain_pattern.pixels(decode(concat(["P5 2 1 4095\n", [15, 255, 1, 2]]))) == [4095, 258]
}

test "a picture reads back as it was written" (white: u16, rows: List<(u16, u16)>) {
  if white == 0 or rows.is_empty() { return }
  pixels = rows.flat_map(((left, right)) => [min(left, white), min(right, white)])
  picture = Picture(2, rows.size, white, pixels)
  expect decode(picture.encode()) == picture
}

test "a file that isn't a whole PGM picture is refused" {
  expect decode_text("") fails :not_pgm
  expect decode_text("P6 1 1 255\nabc") fails :not_pgm
  expect decode_text(each("P5", "P5 # no end", "P5 0 1 255\n", "P5 1 -1 255\na")) fails :bad_header
  expect decode_text(each("P5 1 1 0\na", "P5 1 1 65536\nab", "P5 1 1 255xa")) fails :bad_header
  expect decode_text("P5 99999999999999999999 1 255\na") fails :bad_header
  expect decode_text("P5 9999999999 9999999999 255\na") fails :cut_short
  expect decode_text("P5 2 2 255\nabc") fails :cut_short
  expect decode_text("P5 1 1 256\na") fails :cut_short
  expect decode_text("P5 1 1 255\nab") fails :too_long
  expect decode_text("P5 1 1 9\na") fails :bad_pixel
  expect decode_text("P5 2 1 300\n\u{1},\u{1}-") fails :bad_pixel
  expect decode_text("P2 1 1 9\n10") fails :bad_pixel
  expect decode_text("P2 1 1 9\nx") fails :bad_pixel
}

test "a file that's cut anywhere is refused" {
  file = steps.encode()
  expect decode(file[..each(0..file.size)]) fails _
}
