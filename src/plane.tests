import random
import ./plain_pattern

fn Plane.at(self, x: Int, y: Int) -> F32 { @row(y)[x] }

fn Plane.sample_at(self, x: F32, y: F32) -> F32 { @sample([x; sample_lanes], [y; sample_lanes])[0] }

test "a blurred point is a bell around it" {
  values = List.filled_by(side * side, i => if i == 7 * side + 9 { F32(1) } else { F32(0) })
  plane = Plane { values }.blurred(bell(2.0))
  (x, y) = (each(5, 9, 10), each(4, 7, 9))
  expected = (-F32((x - 9).pow(2) + (y - 7).pow(2)) / 8.0).exp() / (8.0 * 3.14159)
  expect plane.at(x, y).is_near(expected, 2e-4)
}

fn noise(seed: Int) -> Plane {
  var rng = random.new(seed)
  Plane { values: List.filled_by(side * side, _ => F32(rng.normal())) }
}

fn Plane.plain(self) -> plain_pattern.Plane {
  plain_pattern.Plane { width: side, height: side, values: @values }
}

test "a blur has the plain version's floats, as far as it's asked to reach" (seed: Int, reach: u8) {
  deviation = [F32(0.5), 1.6, 3.5, 6.0, 12.0][seed.floor_mod(5)]
  plane = noise(seed)
  blurred = plane.blurred(bell(deviation), reach)
  for i, expected in plane.plain().blurred(deviation).values {
    if (i % side - middle).pow(2) + (i / side - middle).pow(2) <= Int(reach).pow(2) {
      expect blurred.values[i] == expected
    }
  }
}

test "a patch is blurred as the whole plane would be" {
  (plane, weights) = (noise(1), bell(each(1.6, 7.7)))
  (x, y) = each((46, 126), (206, 126), (126, 46), (100, 206))
  patch = plane.blurred_patch(weights, x, y)
  whole = plane.blurred(weights)
  for r in 0..5 {
    expect patch[r * patch_width..][..5] == whole.row(y + r)[x..][..5]
  }
}

test "samples blend their neighbors, and repeat the border" {
  plane = Plane { values: List.filled_by(side * side, i => F32(4 * (i % side) + 8 * (i / side))) }
  expect plane.sample_at(0.25, 0.5) == 5.0
  expect plane.sample_at(-3.0, -0.5) == 0.0
  expect plane.sample_at(260.0, 0.5) == 4.0 * 255.0 + 4.0
}
