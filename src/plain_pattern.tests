// The plain way from a picture to its descriptors, which the first catalogs were saved with. The
// program has to give the same floats and bits. This calls none of its code.
import ./picture { Picture }

pub fn pixels(picture: Picture) -> List<u16> {
  raster = picture.raster
  if picture.format.white < 256 { return raster.map(byte => u16(byte)) }
  List.filled_by(raster.size / 2, i => u16(raster[2 * i]) * 256 + u16(raster[2 * i + 1]))
}

pub data Plane { width: Size, height: Size, values: List<F32> }
  where width > 0, height > 0, values.size == width * height

// The old pixels that lie under one new pixel, along one axis, and each one's share of it.
type Footprint { first: Size, shares: List<F32> }

fn footprints(old_size: Size, new_size: Size) -> List<Footprint> {
  require old_size > 0, new_size > 0

  // In these units, an old pixel is `new_size` long and a new one is `old_size` long.
  List.filled_by(new_size, index => {
    (start, end) = (index * old_size, (index + 1) * old_size)
    first = start / new_size
    shares = List.filled_by(end.ceil_div(new_size) - first, offset => {
      pixel_start = (first + offset) * new_size
      F32(min(pixel_start + new_size, end) - max(pixel_start, start)) / F32(old_size)
    })

    Footprint { first, shares }
  })
}

// Scales the square in the middle of a picture to `side`, by averaging. White becomes 1.
pub fn Plane.scaled(picture: Picture, side: Size) -> Plane {
  require side > 0

  square = min(picture.format.width, picture.format.height)
  (left, top) = ((picture.format.width - square) / 2, (picture.format.height - square) / 2)
  spans = footprints(square, side)
  all_pixels = pixels(picture)
  var values = List<F32>(), line = List.filled(square, F32(0))
  for rows in spans {
    line.fill(0.0)
    for offset, share in rows.shares {
      row = all_pixels[(top + rows.first + offset) * picture.format.width + left..][..square]
      for x, pixel in row { line[x] += share * F32(pixel) }
    }

    for columns in spans {
      var sum = F32(0)
      for offset, share in columns.shares { sum += share * line[columns.first + offset] }
      values.push(sum / F32(picture.format.white))
    }
  }

  Plane { width: side, height: side, values }
}

pub fn Plane.row(self, y: Int) -> [F32] { @values[y * @width..][..@width] }

pub fn Plane.at(self, x: Int, y: Int) -> F32 { @values[y * @width + x] }

// Reads between pixels. Beyond the border, the nearest pixel is repeated.
pub fn Plane.sample(self, x: F32, y: F32) -> F32 {
  (left, top) = (x.to_int_clamped(0, @width - 1), y.to_int_clamped(0, @height - 1))
  (right, bottom) = (min(left + 1, @width - 1), min(top + 1, @height - 1))
  (across, down) = ((x - F32(left)).clamp(0.0, 1.0), (y - F32(top)).clamp(0.0, 1.0))
  above = @at(left, top) + across * (@at(right, top) - @at(left, top))
  below = @at(left, bottom) + across * (@at(right, bottom) - @at(left, bottom))
  above + down * (below - above)
}

// Returns a Gaussian's weights, out to three deviations on each side. They add up to 1.
fn bell(deviation: F32) -> List<F32> {
  radius = (3.0 * deviation).ceil().to_int() else panic("a deviation is finite")
  heights =
    List.filled_by(2 * radius + 1, i => (-0.5 * (F32(i - radius) / deviation).powi(2)).exp())
  total = heights.sum()
  heights.map(height => height / total)
}

fn add_weighted(edit sums: [F32], values: [F32], weight: F32) {
  require values.size == sums.size

  for x in 0..sums.size { sums[x] += weight * values[x] }
}

// Blurs with a Gaussian. Beyond the border, the nearest pixel is repeated.
pub fn Plane.blurred(self, deviation: F32) -> Plane {
  weights = bell(deviation)
  radius = weights.size / 2
  var values = List.filled(@values.size, F32(0)), line = List.filled(@width + 2 * radius, F32(0))
  for y in 0..@height {
    line.fill(0.0)
    for tap, weight in weights {
      source = @row((y + tap - radius).clamp(0, @height - 1))
      add_weighted(edit line[radius..radius + @width], source, weight)
    }

    (leftmost, rightmost) = (line[radius], line[radius + @width - 1])
    line[..radius].fill(leftmost)
    line[radius + @width..].fill(rightmost)
    for tap, weight in weights {
      add_weighted(edit values[y * @width..(y + 1) * @width], line[tap..tap + @width], weight)
    }
  }

  Plane { width: @width, height: @height, values }
}

const working_side = 256  // Every picture is scaled to this, so lengths here are in its pixels.

// Spots are sought at several blurs, since each size of spot stands out best at one of them.
const level_count = 7
const first_blur: F32 = 1.6
const blur_step: F32 = 1.3

const lighting_blur: F32 = 12.0  // What's broader than this is taken to be lighting.
const min_strength: F32 = 0.001  // A weaker spot is likely to be noise.

// Spots are only taken from this close to the middle, where the shell is. Pebbles make strong spots
// too, and would hide a known animal on new ground, or match two strangers on the same ground.
const shell_radius = 80

// `size` is the blur at which the spot stands out best, and `level` is the nearest one to that.
pub data Spot { x: F32, y: F32, size: F32, level: Size, strength: F32 }

// A picture with its lighting taken out, at each blur.
pub type Levels { pub readonly planes: List<Plane> }

fn blur_at(level: F32) -> F32 { first_blur * blur_step.pow(level) }

// Light multiplies a surface's brightness, so in logarithms it's added, and can be subtracted.
fn without_lighting(take plane: Plane) -> Plane {
  // This keeps the noise in dark parts from being blown up, and the logarithm finite.
  floor = 0.25 * plane.values.sum() / F32(plane.values.size) + 1e-6
  for edit value in plane.values { value = (value + floor).ln() }
  lighting = plane.blurred(lighting_blur)
  for i, light in lighting.values { plane.values[i] -= light }
  plane
}

pub fn Levels.new(picture: Picture) -> Levels {
  surface = without_lighting(Plane.scaled(picture, working_side))
  Levels { planes: List.filled_by(level_count, level => surface.blurred(blur_at(F32(level)))) }
}

// Returns the Hessian's determinant at each pixel. That's large where brightness curves the same
// way in every direction, as in a spot, and not along an edge or a seam.
fn strengths(plane: Plane, blur: F32) -> Plane {
  scale = blur.powi(4)  // This makes the levels comparable.
  var values = List.filled(plane.values.size, F32(0))
  for y in 1..plane.height - 1 {
    (above, row, below) = (plane.row(y - 1), plane.row(y), plane.row(y + 1))
    edit out = values[y * plane.width..][..plane.width]
    for x in 1..plane.width - 1 {
      across = row[x - 1] + row[x + 1] - 2.0 * row[x]
      down = above[x] + below[x] - 2.0 * row[x]
      diagonal = 0.25 * (above[x - 1] + below[x + 1] - above[x + 1] - below[x - 1])
      out[x] = scale * (across * down - diagonal * diagonal)
    }
  }

  Plane { width: plane.width, height: plane.height, values }
}

// Of neighbors that are equally strong, only the first is a peak.
fn is_peak(maps: [Plane], level: Int, x: Int, y: Int) -> Bool {
  strength = maps[level].at(x, y)
  for other in [level, level - 1, level + 1] {
    for row in y - 1..=y + 1 {
      for column in x - 1..=x + 1 {
        rival = maps[other].at(column, row)
        if rival > strength { return false }
        if rival == strength and (other, row, column) < (level, y, x) { return false }
      }
    }
  }

  true
}

// Returns how far the top of a parabola through three values is from the middle one.
fn peak_offset(before: F32, peak: F32, after: F32) -> F32 {
  0.5 * (after - before) / ((peak - before) + (peak - after))
}

fn spot_at(maps: [Plane], level: Size, x: Int, y: Int) -> Spot {
  map = maps[level]
  strength = map.at(x, y)
  level_offset = peak_offset(maps[level - 1].at(x, y), strength, maps[level + 1].at(x, y))
  Spot {
    x: F32(x) + peak_offset(map.at(x - 1, y), strength, map.at(x + 1, y)),
    y: F32(y) + peak_offset(map.at(x, y - 1), strength, map.at(x, y + 1)),
    size: blur_at(F32(level) + level_offset),
    level,
    strength,
  }
}

fn is_on_shell(x: Int, y: Int) -> Bool {
  (x - working_side / 2).pow(2) + (y - working_side / 2).pow(2) <= shell_radius * shell_radius
}

// Returns the spots, strongest first.
pub fn Levels.spots(self) -> List<Spot> {
  maps = List.filled_by(@planes.size, level => strengths(@planes[level], blur_at(F32(level))))
  var spots = List<Spot>()
  for level in 1..maps.size - 1 {
    map = maps[level]
    for y in 2..map.height - 2 {
      row = map.row(y)
      for x in 2..map.width - 2 {
        if row[x] >= min_strength and is_on_shell(x, y) and is_peak(maps, level, x, y) {
          spots.push(spot_at(maps, level, x, y))
        }
      }
    }
  }

  spots.sort_by(spot => -spot.strength)
  spots
}

// The places around a spot whose brightness is compared, in units of the spot's size. They're laid
// out like a sunflower's seeds, which cover a disc evenly.
const place_count = 128
const patch_radius: F32 = 12.0  // At 7, repeats and strangers are a quarter as far apart.
const golden_angle: F32 = 2.399963

const places = List.filled_by(place_count, i => {
  radius = patch_radius * ((F32(i) + 0.5) / F32(place_count)).sqrt()
  (radius * (F32(i) * golden_angle).cos(), radius * (F32(i) * golden_angle).sin())
})

// Each place is compared with two others, which are this far along the spiral from it.
const partner_steps = [20, 51]

// A spot's heading is read from whole rings. The sunflower's places would be too uneven, and would
// give a different heading for each way that the animal faces.
const heading_rings: [F32; 3] = [1.5, 2.75, 4.0]

const compass =
  List.filled_by(24, i => (F32(15 * i).to_radians().cos(), F32(15 * i).to_radians().sin()))

// Returns the cosine and sine of the direction in which a spot's surroundings are palest. That
// turns with the animal, so it doesn't matter which way the animal faces.
fn heading(plane: Plane, spot: Spot) -> (F32, F32) {
  var right = F32(0), down = F32(0)
  for ring in heading_rings {
    for (x, y) in compass {
      brightness = plane.sample(spot.x + spot.size * ring * x, spot.y + spot.size * ring * y)
      right += brightness * x
      down += brightness * y
    }
  }

  angle = down.atan2(right)
  (angle.cos(), angle.sin())
}

// Each bit says which of two places is darker, which a change of light leaves as it was.
fn describe(plane: Plane, spot: Spot) -> [u8; 32] {
  (cosine, sine) = heading(plane, spot)
  brightness = places.map(
    ((x, y)) => plane.sample(
      spot.x + spot.size * (x * cosine - y * sine),
      spot.y + spot.size * (x * sine + y * cosine),
    )
  )

  var descriptor = [u8(0); 32]
  for bit in 0..256 {
    place = bit % place_count
    partner = (place + partner_steps[bit / place_count]) % place_count
    if brightness[place] < brightness[partner] { descriptor[bit / 8] |= u8(1 << (bit % 8)) }
  }

  descriptor
}

// Returns the descriptors of the 128 strongest spots, or of all if there are fewer.
pub fn descriptors(picture: Picture) -> List<[u8; 32]> {
  levels = Levels(picture)
  levels.spots().first_items(128).map(spot => describe(levels.planes[spot.level], spot))
}
