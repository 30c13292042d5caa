// Finds a picture's distinctive spots: small patches that are darker or paler than all around them.
//
// Saved descriptors depend on every number here. After a change, old catalogs no longer match.
import masks
import parallel
import cpu/simd512
import ./plane { Plane, band_size, bell, middle, patch_width, side }

// Spots are sought at several blurs, since each size of spot stands out best at one of them.
const level_count = 7
const first_blur: F32 = 1.6
const blur_step: F32 = 1.3

const lighting_blur: F32 = 12.0  // What's broader than this is taken to be lighting.
const min_strength: F32 = 0.001  // A weaker spot is likely to be noise.

// Spots are only taken from this close to the middle, where the shell is. Pebbles make strong spots
// too, and would hide a known animal on new ground, or match two strangers on the same ground.
const shell_radius = 80

// How far from a spot its surroundings may be read, in units of its size. At 7, repeats and
// strangers are a quarter as far apart.
pub const surroundings: F32 = 12.0

// `size` is the blur at which the spot stands out best, and `level` is the nearest one to that.
pub data Spot { x: F32, y: F32, size: F32, level: Size, strength: F32 }

// A picture with its lighting taken out, and then blurred for each level that can have spots. The
// first and last levels are only rivals to those, so they're blurred just where that's asked.
pub type Levels { surface: Plane, inner: List<Plane> }

pub fn Levels.plane(self, level: Size) -> read Plane { @inner[level - 1] }

fn blur_at(level: F32) -> F32 { first_blur * blur_step.pow(level) }

const lighting_bell = bell(lighting_blur)
const bells = List.filled_by(level_count, level => bell(blur_at(F32(level))))

// These make the levels' strengths comparable.
const scales = List.filled_by(level_count, level => blur_at(F32(level)).powi(4))

// How far from the middle a level can be read. A spot is up to half a level larger than its own,
// and half a pixel off each way, and a sample takes in one more pixel each way.
const reaches = List.filled_by(level_count, level => {
  shell_radius + 3 + (surroundings * blur_at(F32(level) + 0.5)).ceil().to_int_clamped(0, side)
})

simd fn take_logarithms(edit values: [F32], floor: F32) {
  simd512.enable()
  for edit value in values { value = (value + floor).ln() }
}

simd fn subtract_from(edit light: [F32], values: [F32]) {
  require values.size == light.size

  for i in 0..light.size { light[i] = values[i] - light[i] }
}

// Light multiplies a surface's brightness, so in logarithms it's added, and can be subtracted.
fn without_lighting(take plane: Plane) -> Plane {
  // This keeps the noise in dark parts from being blown up, and the logarithm finite.
  floor = 0.25 * plane.values.sum() / F32(plane.values.size) + 1e-6
  plane.values.parallel_chunks(band_size, (_, edit band) => take_logarithms(edit band, floor))
  var surface = plane.blurred(lighting_bell)
  surface.values.parallel_chunks(band_size, (start, edit band) => {
    subtract_from(edit band, plane.values[start..][..band.size])
  })

  surface
}

pub fn Levels.new(take scaled: Plane) -> Levels {
  surface = without_lighting(scaled)
  inner = parallel.filled_by(level_count - 2, i => surface.blurred(bells[i + 1], reaches[i + 1]))
  Levels { surface, inner }
}

// Returns the Hessian's determinant at `near[stride + x + 1]`. That's large where brightness curves
// the same way in every direction, as in a spot, and not along an edge or a seam.
inline fn strength_at(near: [F32], stride: Size, x: Int, scale: F32) -> F32 {
  (above, row, below) = (x + 1, stride + x + 1, 2 * stride + x + 1)
  across = near[row - 1] + near[row + 1] - 2.0 * near[row]
  down = near[above] + near[below] - 2.0 * near[row]
  diagonal = 0.25 * (near[above - 1] + near[below + 1] - near[above + 1] - near[below - 1])
  scale * (across * down - diagonal * diagonal)
}

// How far the shell goes to each side of the middle, for a row that's this far above or below it.
const shell_widths =
  List.filled_by(shell_radius + 1, away => (shell_radius * shell_radius - away * away).isqrt())

// A pixel on the shell that's strong enough, and has no stronger neighbor in its own level.
type Summit { x: u8, y: u8, strength: F32 }

type Row = [F32; side]

inline fn find_strengths(plane: Plane, y: Int, scale: F32, edit strengths: Row) {
  width = shell_widths[max((y - middle).abs() - 1, 0)] + 1
  for x in (middle - width) / 16 * 16..=middle + width by 16 {
    near = plane.values[(y - 1) * side + x - 1..][..2 * side + 18]
    edit out = strengths[x..][..16]
    for k in 0..16 { out[k] = strength_at(near, side, k, scale) }
  }
}

inline fn add_summits(above: Row, row: Row, below: Row, y: Int, edit found: List<Summit>) {
  width = shell_widths[(y - middle).abs()]
  for start in (middle - width) / 16 * 16..=middle + width by 64 {
    var mask = u64(0)
    for at in 0..min(64, middle + width + 1 - start) by 16 {
      x = start + at
      (up, own, down) = (above[x - 1..][..18], row[x - 1..][..18], below[x - 1..][..18])
      block = masks.bitmask_x16(k => {
        strength = own[k + 1]
        (strength >= min_strength)
          & (strength >= own[k])
          & (strength >= own[k + 2])
          & (strength >= up[k])
          & (strength >= up[k + 1])
          & (strength >= up[k + 2])
          & (strength >= down[k])
          & (strength >= down[k + 1])
          & (strength >= down[k + 2])
      })

      mask |= u64(block) << at
    }

    while mask != 0 {
      x = start + masks.first_set_bit(mask)
      if (x - middle).abs() <= width { found.push(Summit { x: u8(x), y: u8(y), strength: row[x] }) }
      mask = masks.clear_first_set_bit(mask)
    }
  }
}

// Returns a level's summits, row by row.
simd fn summits(plane: Plane, scale: F32) -> List<Summit> {
  simd512.enable()

  // Strengths are found two rows ahead, since a row that was just stored is slow to load askew.
  var found = List<Summit>(), rows: [Row; 4] = [[0.0; side]; 4]
  for y in middle - shell_radius - 3..=middle + shell_radius {
    if y < middle + shell_radius { find_strengths(plane, y + 2, scale, edit rows[(y + 2) % 4]) }
    if y >= middle - shell_radius {
      add_summits(rows[(y - 1) % 4], rows[y % 4], rows[(y + 1) % 4], y, edit found)
    }
  }

  found
}

// A pixel's strength at [1][1], and its eight neighbors'. The fourth column isn't used.
type Around = [[F32; 4]; 3]

inline fn around_in(patch: [F32], stride: Size, scale: F32) -> Around {
  var around: Around = [[0.0; 4]; 3]
  for r in 0..3 {
    near = patch[r * stride..][..2 * stride + 6]
    for k in 0..4 { around[r][k] = strength_at(near, stride, k, scale) }
  }

  around
}

inline fn Levels.around(self, level: Size, summit: Summit) -> Around {
  (left, top) = (Int(summit.x) - 2, Int(summit.y) - 2)
  if 0 < level < level_count - 1 {
    around_in(@plane(level).values[top * side + left..][..5 * side], side, scales[level])
  } else {
    around_in(@surface.blurred_patch(bells[level], left, top), patch_width, scales[level])
  }
}

inline fn strongest(around: Around) -> F32 {
  var columns = around[0]
  for r in 1..3 {
    for k in 0..4 {
      columns[k] = if around[r][k] > columns[k] { around[r][k] } else { columns[k] }
    }
  }

  max(columns[0], max(columns[1], columns[2]))
}

// Returns how far the top of a parabola through three values is from the middle one.
fn peak_offset(before: F32, peak: F32, after: F32) -> F32 {
  0.5 * (after - before) / ((peak - before) + (peak - after))
}

// Returns a summit's spot if it's also stronger than its neighbors in the levels on each side. Of
// neighbors that are equally strong, only the first is a spot, by level, row and column.
inline fn Levels.spot_at(self, level: Size, summit: Summit) -> Spot? {
  strength = summit.strength

  // A level that has no plane is the costly one, so it's asked last.
  var rivals = [F32(0); 2]
  for turn in 0..2 {
    is_finer = (turn == 0) == (level > 1)
    other = @around(if is_finer { level - 1 } else { level + 1 }, summit)
    rival = strongest(other)
    if rival > strength or (is_finer and rival == strength) { return none }
    rivals[Int(not is_finer)] = other[1][1]
  }

  own = @around(level, summit)
  if [own[0][0], own[0][1], own[0][2], own[1][0]].has(strength) { return none }
  Spot {
    x: F32(summit.x) + peak_offset(own[1][0], strength, own[1][2]),
    y: F32(summit.y) + peak_offset(own[0][1], strength, own[2][1]),
    size: blur_at(F32(level) + peak_offset(rivals[0], strength, rivals[1])),
    level,
    strength,
  }
}

simd fn Levels.spots_in(self, level: Size) -> List<Spot> {
  var spots = List<Spot>()
  for summit in summits(@plane(level), scales[level]) {
    if @spot_at(level, summit) is some(spot) { spots.push(spot) }
  }

  spots
}

// Returns the spots, strongest first.
pub fn Levels.spots(self) -> List<Spot> {
  var spots = parallel.filled_by(@inner.size, i => @spots_in(i + 1)).flatten()
  spots.sort_by(spot => -spot.strength)
  spots
}
