import ./invent
import ./picture { Picture }
import ./plain_pattern
import ./scaling

fn levels_of(picture: Picture) -> Levels { Levels(scaling.scaled(picture)) }

data Dot { x: F64, y: F64, radius: F64, depth: F64 }

fn dotted(marks: [Dot], exposure: F64 = 1.0) -> Picture {
  pixels = List.filled_by(256 * 256, i => {
    dark = marks.sum(dot => {
      away = (F64(i % 256) - dot.x).hypot(F64(i / 256) - dot.y)
      dot.depth * (-0.5 * (away / dot.radius).powi(2)).exp()
    })

    u16((30_000.0 * exposure * (1.0 - dark)).to_int_clamped(0, 65_535))
  })

  Picture(256, 256, 65_535, pixels)
}

const dots = [
  Dot { x: 80.5, y: 100.5, radius: 3.0, depth: 0.7 },
  Dot { x: 170.0, y: 140.3, radius: 5.0, depth: -0.4 },
]

test "dark and pale dots are found, with their places and sizes, in any light" {
  spots = levels_of(dotted(dots, each(1.0, 0.05))).spots()
  expect spots.size == 2
  for i, dot in dots {
    expect F64(spots[i].x).is_near(dot.x, 0.1) and F64(spots[i].y).is_near(dot.y, 0.1)
    expect F64(spots[i].size).is_near(dot.radius, 0.2 * dot.radius)
  }
}

test "a dot that's far from the middle is taken for the ground" {
  expect levels_of(dotted([Dot { ..dots[0], x: 40.0 }])).spots().is_empty()
}

test "an even picture has no spots" {
  expect levels_of(dotted([], each(0.0, 1.0))).spots().is_empty()
}

test "stripes aren't spots" {
  pixels = List.filled_by(256 * 256, i => if i % 16 < 6 { u16(20) } else { u16(200) })
  expect levels_of(Picture(256, 256, 255, pixels)).spots().is_empty()
}

test "a sliver of a picture has no spots" {
  (width, height) = each((1, 1), (1, 900), (900, 1))
  pixels = List.filled_by(width * height, i => u16(i * i % 251))
  expect levels_of(Picture(width, height, 255, pixels)).spots().is_empty()
}

// A board's spots come in twos and fours that are equally strong.
test "every spot is the plain version's, and so are its surroundings" {
  square = each(0, 4, 6, 16)
  board =
    List.filled_by(256 * 256, i => u16((i % 256 / max(square, 1) + i / 256 / max(square, 1)) % 2))
  picture = if square == 0 { invent.photograph(4, 1) } else { Picture(256, 256, 1, board) }

  (levels, plain) = (levels_of(picture), plain_pattern.Levels(picture))
  expect levels.spots().map(spot => (spot.x, spot.y, spot.size, spot.level, spot.strength))
    == plain.spots().map(spot => (spot.x, spot.y, spot.size, spot.level, spot.strength))

  // These are the farthest that the largest spot at the shell's edge could read.
  for level in 1..level_count - 1 {
    far = F32(shell_radius) + 0.71 + surroundings * blur_at(F32(level) + 0.5)
    for degrees in 0..360 {
      angle = F32(degrees).to_radians()
      (x, y) = (F32(middle) + far * angle.cos(), F32(middle) + far * angle.sin())
      expect levels.plane(level).sample([x; 16], [y; 16])[0] == plain.planes[level].sample(x, y)
    }
  }
}
