import crc
import random
import ./invent
import ./plain
import ./plain_pattern

// Returns how many of a picture's spots are within `bits` of one in the other picture.
fn shared_spots(seen: Picture, known: Picture, bits: Int) -> Int {
  hamming.Probe(of_picture(seen))
    .nearest(hamming.end_to_end(of_picture(known)))
    .count(distance => distance <= bits)
}

fn redrawn(width: Size, height: Size, pixel_at: fn(Int, Int) -> u16) -> Picture {
  pixels = List.filled_by(width * height, i => pixel_at(i % width, i / width))
  Picture(width, height, 255, pixels)
}

test "a quarter turn, a dimmer light or a finer camera hardly changes the descriptors" {
  shell = invent.photograph(1, 1)
  pixels = plain_pattern.pixels(shell)
  changed = match each(0..3) {
    0 => redrawn(320, 320, (x, y) => pixels[x * 320 + 319 - y])
    1 => Picture(320, 320, 4095, pixels)
    else => redrawn(960, 960, (x, y) => pixels[y / 3 * 320 + x / 3])
  }

  expect shared_spots(changed, shell, 2) >= 125
}

test "a repeat sighting shares many spots, and a stranger shares none" {
  shell = invent.photograph(1, 1)
  expect shared_spots(invent.photograph(1, 2), shell, 40) >= 32
  expect shared_spots(invent.photograph(2, 1), shell, 40) == 0
}

// Puts a shell in a wide frame, and covers the ground and the shell's two ends with bold pebbles.
fn on_pebbles(shell: Picture, ground: Int) -> Picture {
  var rng = random.new(ground)
  pebbles = rng.bytes(48 * 36)
  pixels = plain_pattern.pixels(shell)
  redrawn(426, 320, (x, y) => {
    is_shell = (x - 213).pow(2) + (y - 160).pow(2) < 112 * 112
    if is_shell { pixels[y * 320 + x - 53] } else { u16(pebbles[y / 9 * 48 + x / 9]) }
  })
}

test "new ground doesn't hide an animal, and the same ground doesn't match strangers" {
  known = on_pebbles(invent.photograph(1, 1), 1)
  expect shared_spots(on_pebbles(invent.photograph(1, 2), 2), known, 55) >= 32  // the cutoff
  expect shared_spots(on_pebbles(invent.photograph(2, 1), 1), known, 40) == 0
}

test "a blank picture has no pattern" {
  expect of_picture(redrawn(64, 64, (_, _) => 128)) fails :few_spots(0)
}

test "spots look alike up to 55 bits apart" {
  var rng = random.new(1)
  spots = plain.random_descriptors(edit rng, 32)
  var twin = spots[7]
  bits = each(0, 55, 56)
  for bit in 0..bits { twin[bit / 8] ^= u8(1 << (bit % 8)) }
  expect without_repeats(spots + [twin]) == if bits == 56 { spots + [twin] } else { copy spots }
}

test "a tiny picture has no pattern, however busy it is" {
  (width, height) = each((16, 16), (900, 12), (900, 63), (63, 900))
  expect of_picture(
    redrawn(width, height, (x, y) => u16((x * x + y * y * y) % 251))
  ) fails :too_small
}

// If this fails, pictures no longer match their entries in catalogs that have been saved. A change
// that's meant needs a new version in the catalog's signature.
test "descriptors are the ones that catalogs were saved with" {
  shell = redrawn(
    300,
    200,
    (x, y) => u16(((x / 7) * (x / 7) * 31 + (y / 7 + 3).pow(3) * (x / 7 + 5)) % 251),
  )
  var checksum = u32(0)
  saved = without_repeats(describe_strongest(scaling.scaled(shell)))
  for descriptor in saved { checksum = crc.crc32(checksum, descriptor) }
  expect checksum == 10_612_679
}

fn expect_plain_answer(picture: Picture) {
  expected = plain_pattern.descriptors(picture)
  if expected.size < min_spots {
    expect of_picture(picture) fails TooLittle.few_spots(expected.size)
    return
  }

  expect describe_strongest(scaling.scaled(picture)) == expected
  different = plain.without_repeats(expected)
  expect without_repeats(expected) == different
  if different.size < min_spots {
    expect of_picture(picture) fails TooLittle.repeats(expected)
  } else if plain.is_coarse(picture.format.width, plain_pattern.pixels(picture)) {
    expect of_picture(picture) fails TooLittle.coarse(expected)
  } else {
    expect of_picture(picture) == different
  }
}

test "an invented shell has the plain version's descriptors" {
  expect_plain_answer(invent.photograph(each(1, 2, 3), each(1, 2)))
}

type Side = Int where 64 <= it <= 600

// Large blocks make large spots, whose places reach past the border. Two grays make equal peaks.
test "any picture has the plain version's descriptors" (seed: Int, width: Side, height: Side) {
  var rng = random.new(seed)
  white = [1, 9, 255, 256, 65_535][rng.below(5)]
  block = 1 + rng.below(40)
  period = [2, 3, 7, 64][rng.below(4)]
  grays = List.filled_by(period * period, _ => u16(rng.below(white + 1)))
  pixels = List.filled_by(width * height, i => {
    grays[i / width / block % period * period + i % width / block % period]
  })

  expect_plain_answer(Picture(width, height, u16(white), pixels))
}
