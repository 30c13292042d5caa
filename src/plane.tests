type Side = Int where 1 <= it <= 40

test "scaling averages the pixels that each new one covers" {
  picture = Picture { width: 3, height: 3, white: 12, pixels: [3, 12, 0, 3, 12, 0, 3, 12, 0] }
  expect Plane.scaled(picture, 2).values[0].is_near(0.5, 1e-6)
  expect Plane.scaled(picture, 2).values[1].is_near(1.0 / 3.0, 1e-6)
  expect Plane.scaled(picture, 3).row(2) == [0.25, 1.0, 0.0]
}

test "only the square in the middle is kept" {
  (width, height) = each((3, 1), (1, 3))
  expect Plane.scaled(Picture { width, height, white: 4, pixels: [0, 1, 4] }, 1).values == [0.25]
}

test "an even gray of any shape stays even" (width: Side, height: Side, side: Side) {
  picture = Picture { width, height, white: 1000, pixels: List.filled(width * height, u16(250)) }
  plane = Plane.scaled(picture, side).blurred(2.0)
  expect plane.width == side and plane.height == side
  expect plane.values.all(value => value.is_near(0.25, 1e-5))
}

test "a blurred point is a bell around it" {
  values = List.filled_by(21 * 15, i => if i == 7 * 21 + 9 { F32(1) } else { F32(0) })
  plane = Plane { width: 21, height: 15, values }.blurred(2.0)
  (x, y) = (each(5, 9, 10), each(4, 7, 9))
  expected = (-F32((x - 9).pow(2) + (y - 7).pow(2)) / 8.0).exp() / (8.0 * 3.14159)
  expect plane.at(x, y).is_near(expected, 2e-4)
}

test "samples blend their neighbors, and repeat the border" {
  plane = Plane { width: 2, height: 2, values: [0.0, 4.0, 8.0, 12.0] }
  expect plane.sample(0.25, 0.5) == 5.0
  expect plane.sample(-3.0, -0.5) == 0.0
  expect plane.sample(7.0, 0.5) == 8.0
}
