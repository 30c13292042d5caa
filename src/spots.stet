// Finds a picture's distinctive spots: small patches that are darker or paler than all around them.
//
// Saved descriptors depend on every number here. After a change, old catalogs no longer match.
import ./picture { Picture }
import ./plane { Plane, bell, middle, side }

// Spots are sought at several blurs, since each size of spot stands out best at one of them.
const level_count = 7
const first_blur: F32 = 1.6
const blur_step: F32 = 1.3

const lighting_blur: F32 = 12.0  // What's broader than this is taken to be lighting.
const min_strength: F32 = 0.001  // A weaker spot is likely to be noise.

// Spots are only taken from this close to the middle, where the shell is. Pebbles make strong spots
// too, and would hide a known animal on new ground, or match two strangers on the same ground.
const shell_radius = 80

// `size` is the blur at which the spot stands out best, and `level` is the nearest one to that.
pub data Spot { x: F32, y: F32, size: F32, level: Size, strength: F32 }

// A picture with its lighting taken out, at each blur.
pub type Levels { pub readonly planes: List<Plane> }

fn blur_at(level: F32) -> F32 { first_blur * blur_step.pow(level) }

// Light multiplies a surface's brightness, so in logarithms it's added, and can be subtracted.
fn without_lighting(take plane: Plane) -> Plane {
  // This keeps the noise in dark parts from being blown up, and the logarithm finite.
  floor = 0.25 * plane.values.sum() / F32(plane.values.size) + 1e-6
  for edit value in plane.values { value = (value + floor).ln() }
  lighting = plane.blurred(bell(lighting_blur))
  for i, light in lighting.values { plane.values[i] -= light }
  plane
}

pub fn Levels.new(picture: Picture) -> Levels {
  surface = without_lighting(Plane.scaled(picture))
  Levels {
    planes: List.filled_by(level_count, level => surface.blurred(bell(blur_at(F32(level))))),
  }
}

// Returns the Hessian's determinant at each pixel. That's large where brightness curves the same
// way in every direction, as in a spot, and not along an edge or a seam.
simd fn strengths(plane: Plane, blur: F32) -> Plane {
  scale = blur.powi(4)  // This makes the levels comparable.
  var values = List.filled(plane.values.size, F32(0))
  for y in 1..side - 1 {
    (above, row, below) = (plane.row(y - 1), plane.row(y), plane.row(y + 1))
    edit out = values[y * side..][..side]
    for x in 1..side - 1 {
      across = row[x - 1] + row[x + 1] - 2.0 * row[x]
      down = above[x] + below[x] - 2.0 * row[x]
      diagonal = 0.25 * (above[x - 1] + below[x + 1] - above[x + 1] - below[x - 1])
      out[x] = scale * (across * down - diagonal * diagonal)
    }
  }

  Plane { values }
}

// Of neighbors that are equally strong, only the first is a peak.
fn is_peak(maps: [Plane], level: Int, x: Int, y: Int) -> Bool {
  strength = maps[level].at(x, y)
  for other in [level, level - 1, level + 1] {
    for row in y - 1..=y + 1 {
      for column in x - 1..=x + 1 {
        rival = maps[other].at(column, row)
        if rival > strength { return false }
        if rival == strength and (other, row, column) < (level, y, x) { return false }
      }
    }
  }

  true
}

// Returns how far the top of a parabola through three values is from the middle one.
fn peak_offset(before: F32, peak: F32, after: F32) -> F32 {
  0.5 * (after - before) / ((peak - before) + (peak - after))
}

fn spot_at(maps: [Plane], level: Size, x: Int, y: Int) -> Spot {
  map = maps[level]
  strength = map.at(x, y)
  level_offset = peak_offset(maps[level - 1].at(x, y), strength, maps[level + 1].at(x, y))
  Spot {
    x: F32(x) + peak_offset(map.at(x - 1, y), strength, map.at(x + 1, y)),
    y: F32(y) + peak_offset(map.at(x, y - 1), strength, map.at(x, y + 1)),
    size: blur_at(F32(level) + level_offset),
    level,
    strength,
  }
}

fn is_on_shell(x: Int, y: Int) -> Bool {
  (x - middle).pow(2) + (y - middle).pow(2) <= shell_radius * shell_radius
}

// Returns the spots, strongest first.
pub fn Levels.spots(self) -> List<Spot> {
  maps = List.filled_by(@planes.size, level => strengths(@planes[level], blur_at(F32(level))))
  var spots = List<Spot>()
  for level in 1..maps.size - 1 {
    map = maps[level]
    for y in 2..side - 2 {
      row = map.row(y)
      for x in 2..side - 2 {
        if row[x] >= min_strength and is_on_shell(x, y) and is_peak(maps, level, x, y) {
          spots.push(spot_at(maps, level, x, y))
        }
      }
    }
  }

  spots.sort_by(spot => -spot.strength)
  spots
}
