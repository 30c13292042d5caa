import random
import ./plain_pattern
import ./plane { bell }

type Side = Int where 1 <= it <= 40

test "scaling averages the pixels that each new one covers" {
  pixels = List.filled_by(384 * 384, i => [u16(3), 12, 0][i % 3])
  plane = scaled(Picture(384, 384, 12, pixels))
  expect plane.values[0].is_near(0.5, 1e-6)
  expect plane.values[1].is_near(1.0 / 3.0, 1e-6)
  same_size = Picture(side, side, 12, pixels[..side * side])
  expect scaled(same_size).row(3)[..3] == [0.25, 1.0, 0.0]
}

test "only the square in the middle is kept" {
  (width, height) = each((3, 1), (1, 3))
  plane = scaled(Picture(width, height, 4, [0, 1, 4]))
  expect plane.values.all(value => value == 0.25)
}

test "an even gray of any shape stays even" (width: Side, height: Side) {
  picture = Picture(width, height, 1000, List.filled(width * height, u16(250)))
  expect scaled(picture).blurred(bell(2.0)).values.all(value => value.is_near(0.25, 1e-5))
}

type Length = Int where 1 <= it <= 900

test "scaling gives the plain version's floats" (seed: Int, width: Length, height: Length) {
  var rng = random.new(seed)
  white = [1, 255, 256, 65_535][rng.below(4)]
  pixels = List.filled_by(width * height, _ => u16(rng.below(white + 1)))
  picture = Picture(width, height, u16(white), pixels)
  expect scaled(picture).values == plain_pattern.Plane.scaled(picture, side).values
}
