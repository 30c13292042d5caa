// A picture as a square grid of floats, which can be blurred, and read between its pixels.
//
// Saved descriptors depend on each float's last bit, so every sum here has to keep its order.
import cpu/simd512

pub const side = 256  // Every picture is scaled to this.
pub const middle = side / 2

pub data Plane { values: List<F32> } where values.size == side * side

pub inline fn Plane.row(self, y: Int) -> [F32] { @values[y * side..][..side] }

pub const sample_lanes = 16

pub type Samples = [F32; sample_lanes]

// Reads between pixels, at several places. Beyond the border, the nearest pixel is repeated.
pub inline fn Plane.sample(self, xs: Samples, ys: Samples) -> Samples {
  values = @values[..side * side]
  var samples: Samples = [0.0; sample_lanes]
  for k in 0..sample_lanes {
    left = i32(xs[k].to_int_clamped(0, side - 1))
    top = i32(ys[k].to_int_clamped(0, side - 1))
    (right, bottom) = (min(left + 1, side - 1), min(top + 1, side - 1))
    (across, down) = ((xs[k] - F32(left)).clamp(0.0, 1.0), (ys[k] - F32(top)).clamp(0.0, 1.0))
    (above_left, above_right) = (values[top * side + left], values[top * side + right])
    (below_left, below_right) = (values[bottom * side + left], values[bottom * side + right])
    above = above_left + across * (above_right - above_left)
    below = below_left + across * (below_right - below_left)
    samples[k] = above + down * (below - above)
  }

  samples
}

// A blur is worked out a tile at a time. Its sums stay in registers, and its rows share their
// loads.
const tile_width = 32
const tile_height = 4
const half_tile = tile_width / 2

type Tile = [[F32; tile_width]; tile_height]

const max_radius = 48

// A Gaussian's weights, out to three deviations on each side. They add up to 1.
pub type Bell = List<F32> where tile_height <= it.size <= 2 * max_radius + 1, it.size % 2 == 1

pub fn bell(deviation: F32) -> Bell {
  radius = (3.0 * deviation).ceil().to_int() else panic("a deviation is finite")
  heights =
    List.filled_by(2 * radius + 1, i => (-0.5 * (F32(i - radius) / deviation).powi(2)).exp())
  total = heights.sum()
  heights.map(height => height / total)
}

inline fn add_weighted<n>(edit sums: [F32; n], values: [F32], weight: F32) {
  require values.size == n

  for k in 0..n { sums[k] += weight * values[k] }
}

inline fn Plane.strip(self, x: Int, y: Int) -> [F32] {
  @row(y.clamp(0, side - 1))[x..][..tile_width]
}

// Blurs a tile up and down. Each row that's read goes into all of the rows that it's near.
inline fn Plane.blurred_down(self, weights: Bell, x: Int, y: Int) -> Tile {
  top = y - weights.size / 2
  var sums: Tile = [[0.0; tile_width]; tile_height]
  for tap in 0..tile_height - 1 {
    for r in 0..tile_height {
      if r <= tap {
        add_weighted(edit sums[r], @strip(x, top + tap), weights[tap - r])
      }
    }
  }

  for tap in tile_height - 1..weights.size {
    strip = @strip(x, top + tap)
    for r in 0..tile_height { add_weighted(edit sums[r], strip, weights[tap - r]) }
  }

  for past in 0..tile_height - 1 {
    tap = weights.size + past
    for r in 0..tile_height {
      if r > past {
        add_weighted(edit sums[r], @strip(x, top + tap), weights[tap - r])
      }
    }
  }

  sums
}

// A tile's rows once they've been blurred down, with their end pixels repeated on each side.
type Lines = [[F32; side + 2 * max_radius]; tile_height]

type HalfTile = [[F32; half_tile]; tile_height]

// Blurs a tile from side to side. These loads straddle cache lines, so its two halves share them.
inline fn blurred_across(lines: Lines, weights: Bell, x: Size) -> (HalfTile, HalfTile) {
  require x <= side - tile_width

  start = max_radius - weights.size / 2 + x
  var left: HalfTile = [[0.0; half_tile]; tile_height], right = left
  for tap in 0..min(half_tile, weights.size) {
    for r in 0..tile_height {
      add_weighted(edit left[r], lines[r][start + tap..][..half_tile], weights[tap])
    }
  }

  for tap in half_tile..weights.size {
    for r in 0..tile_height {
      values = lines[r][start + tap..][..half_tile]
      add_weighted(edit left[r], values, weights[tap])
      add_weighted(edit right[r], values, weights[tap - half_tile])
    }
  }

  for tap in max(weights.size - half_tile, 0)..weights.size {
    for r in 0..tile_height {
      add_weighted(edit right[r], lines[r][start + half_tile + tap..][..half_tile], weights[tap])
    }
  }

  (left, right)
}

// Returns how many columns at each end of a tile's rows are farther than `reach` from the middle,
// rounded down to half tiles.
fn unreached_columns(y: Int, reach: Size) -> Size {
  away = (middle.clamp(y, y + tile_height - 1) - middle).abs()
  if away > reach { return middle }
  max(middle - 1 - (reach * reach - away * away).isqrt(), 0) / half_tile * half_tile
}

simd fn Plane.blur_band(self, weights: Bell, reach: Size, top: Size, edit band: [F32]) {
  simd512.enable()
  radius = weights.size / 2
  var lines: Lines = [[0.0; side + 2 * max_radius]; tile_height]
  for index in 0..band.size / (tile_height * side) {
    y = top + index * tile_height
    edit out = band.chunk(index, tile_height * side)
    skipped = unreached_columns(y, reach)
    if skipped == middle { continue }

    skipped_down = max(skipped - radius, 0) / half_tile * half_tile
    for x in skipped_down..side - skipped_down by tile_width {
      sums = @blurred_down(weights, x, y)
      for r in 0..tile_height {
        edit line = lines[r][max_radius + x..][..tile_width]
        for k in 0..tile_width { line[k] = sums[r][k] }
      }
    }

    for r in 0..tile_height {
      (leftmost, rightmost) = (lines[r][max_radius], lines[r][max_radius + side - 1])
      for k in 0..max_radius { lines[r][k] = leftmost }
      for k in 0..max_radius { lines[r][max_radius + side + k] = rightmost }
    }

    for x in skipped..side - skipped by tile_width {
      (left, right) = blurred_across(lines, weights, x)
      for r in 0..tile_height {
        edit row = out[r * side + x..][..tile_width]
        for k in 0..half_tile { row[k] = left[r][k] }
        for k in 0..half_tile { row[half_tile + k] = right[r][k] }
      }
    }
  }
}

// Cores share a plane out in bands of this many values.
pub const band_size = 16 * side

// Blurs the pixels that are within `reach` of the middle, and may leave the others at zero. Beyond
// the border, the nearest pixel is repeated.
pub fn Plane.blurred(self, weights: Bell, reach: Size = side) -> Plane {
  var values = List.filled(side * side, F32(0))
  values.parallel_chunks(band_size, (start, edit band) => {
    @blur_band(weights, reach, start / side, edit band)
  })

  Plane { values }
}

pub const patch_width = 8

// Returns five pixels each way of the blurred plane, without blurring the rest. They have to be far
// from the border. Each row is padded to `patch_width`.
pub simd fn Plane.blurred_patch(self, weights: Bell, x: Int, y: Int) -> [F32; 5 * patch_width] {
  simd512.enable()
  (left, top) = (x - weights.size / 2, y - weights.size / 2)
  var lines = [[F32(0); 2 * max_radius + 16]; 5]
  for at in 0..weights.size + 4 by 16 {
    var sums = [[F32(0); 16]; 5]
    for tap, weight in weights {
      rows = @values[(top + tap) * side + left + at..][..4 * side + 16]
      for r in 0..5 { add_weighted(edit sums[r], rows[r * side..][..16], weight) }
    }

    for r in 0..5 {
      edit line = lines[r][at..][..16]
      for k in 0..16 { line[k] = sums[r][k] }
    }
  }

  var sums = [[F32(0); patch_width]; 5]
  for tap, weight in weights {
    for r in 0..5 {
      add_weighted(edit sums[r], lines[r][tap..][..patch_width], weight)
    }
  }

  var patch = [F32(0); 5 * patch_width]
  for r in 0..5 {
    for k in 0..patch_width { patch[r * patch_width + k] = sums[r][k] }
  }

  patch
}
