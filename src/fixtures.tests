// Pictures and catalogs that several modules' tests use.
import random
import ./invent
import ./pattern { Pattern }
import ./picture

// A small picture of random specks. It's much quicker to make than a shell, which matters in the
// tests that run a command hundreds of times.
pub fn specks(seed: Int) -> List<u8> {
  var rng = random.new(seed)
  concat(["P5 64 64 255\n", rng.bytes(64 * 64)])
}

// The same specks on another day, when a few of them look different.
pub fn specks_again(seed: Int, day: Int) -> List<u8> {
  var file = specks(seed), rng = random.stream(seed, day)
  for _ in 0..200 {
    file[file.size - 1 - rng.below(64 * 64)] = u8(rng.below(256))
  }

  file
}

// A picture that's large enough to be read in pieces.
pub fn large_specks(width: Size, height: Size, white: u16) -> picture.Picture {
  var rng = random.new(1)
  grays = List.filled_by(64 * 64, _ => u16(rng.below(Int(white) + 1)))
  block = max(min(width, height) / 64, 1)
  pixels = List.filled_by(width * height, i => {
    grays[i / width / block % 64 * 64 + i % width / block % 64]
  })

  picture.Picture(width, height, white, pixels)
}

pub const blank = "P2 64 64 255" + " 9".repeat(64 * 64)

// A checkered calibration board.
pub fn board(dark: u8 = 0, pale: u8 = 255) -> List<u8> {
  squares = List.filled_by(320 * 320, i => [dark, pale][(i % 320 / 30 + i / 320 / 30) % 2])
  concat(["P5 320 320 255\n", squares])
}

// An invented animal that's averaged down to 16 by 16 pixels, and blown up again into blocks.
pub fn thumbnail(animal: u32) -> List<u8> {
  fine = invent.photograph(animal, 1).raster
  grays = List.filled_by(16 * 16, i => {
    corner = i / 16 * 20 * 320 + i % 16 * 20
    u8(List.filled_by(400, k => Int(fine[corner + k / 20 * 320 + k % 20])).sum() / 400)
  })

  blocks = List.filled_by(320 * 320, i => grays[i / 320 / 20 * 16 + i % 320 / 20])
  concat(["P5 320 320 255\n", blocks])
}

// A text picture of random digits, where `source` says which of them each place shows.
pub fn digits(side: Size, source: fn(Int, Int) -> (Int, Int)) -> Text {
  var rng = random.new(side)
  grays = List.filled_by(side * side, _ => rng.below(10))
  pixels = List.filled_by(side * side, i => {
    (x, y) = source(i % side, i / side)
    "{grays[y * side + x]}"
  })

  "P2 {side} {side} 9 {pixels.join(" ")}"
}

pub fn pattern_of(file: [u8]) -> Pattern { pattern.of_picture(picture.decode(file)) }

// The first release saved this, from the pictures of invented animals 2 and 1.
pub const first_sample: [u8] = embed "samples/version-1.catalog"

// The row that the first release printed for animal 1's second sighting, against that catalog.
pub const first_release_answer = "   1     22.88  close  shell-0001"

// The last release that kept repeats saved this, from `board()` as "board" and as "again", and from
// the thumbnails of invented animals 1 and 3.
pub const sample_with_repeats: [u8] = embed "samples/with-repeats.catalog"

// The last release that took coarse pictures saved this, from the same two thumbnails.
pub const sample_without_repeats: [u8] = embed "samples/without-repeats.catalog"
