// A picture as a grid of floats, which can be blurred, and read between its pixels.
import ./picture { Picture }

pub data Plane { width: Size, height: Size, values: List<F32> }
  where width > 0, height > 0, values.size == width * height

// The old pixels that lie under one new pixel, along one axis, and each one's share of it.
type Footprint { first: Size, shares: List<F32> }

fn footprints(old_size: Size, new_size: Size) -> List<Footprint> {
  require old_size > 0, new_size > 0

  // In these units, an old pixel is `new_size` long and a new one is `old_size` long.
  List.filled_by(new_size, index => {
    (start, end) = (index * old_size, (index + 1) * old_size)
    first = start / new_size
    shares = List.filled_by(end.ceil_div(new_size) - first, offset => {
      pixel_start = (first + offset) * new_size
      F32(min(pixel_start + new_size, end) - max(pixel_start, start)) / F32(old_size)
    })

    Footprint { first, shares }
  })
}

// Scales the square in the middle of a picture to `side`, by averaging. White becomes 1.
pub fn Plane.scaled(picture: Picture, side: Size) -> Plane {
  require side > 0

  square = min(picture.width, picture.height)
  (left, top) = ((picture.width - square) / 2, (picture.height - square) / 2)
  spans = footprints(square, side)
  var values = List<F32>(), line = List.filled(square, F32(0))
  for rows in spans {
    line.fill(0.0)
    for offset, share in rows.shares {
      row = picture.pixels[(top + rows.first + offset) * picture.width + left..][..square]
      for x, pixel in row { line[x] += share * F32(pixel) }
    }

    for columns in spans {
      var sum = F32(0)
      for offset, share in columns.shares { sum += share * line[columns.first + offset] }
      values.push(sum / F32(picture.white))
    }
  }

  Plane { width: side, height: side, values }
}

pub fn Plane.row(self, y: Int) -> [F32] { @values[y * @width..][..@width] }

pub fn Plane.at(self, x: Int, y: Int) -> F32 { @values[y * @width + x] }

// Reads between pixels. Beyond the border, the nearest pixel is repeated.
pub fn Plane.sample(self, x: F32, y: F32) -> F32 {
  (left, top) = (x.to_int_clamped(0, @width - 1), y.to_int_clamped(0, @height - 1))
  (right, bottom) = (min(left + 1, @width - 1), min(top + 1, @height - 1))
  (across, down) = ((x - F32(left)).clamp(0.0, 1.0), (y - F32(top)).clamp(0.0, 1.0))
  above = @at(left, top) + across * (@at(right, top) - @at(left, top))
  below = @at(left, bottom) + across * (@at(right, bottom) - @at(left, bottom))
  above + down * (below - above)
}

// Returns a Gaussian's weights, out to three deviations on each side. They add up to 1.
fn bell(deviation: F32) -> List<F32> {
  radius = (3.0 * deviation).ceil().to_int() else panic("a deviation is finite")
  heights =
    List.filled_by(2 * radius + 1, i => (-0.5 * (F32(i - radius) / deviation).powi(2)).exp())
  total = heights.sum()
  heights.map(height => height / total)
}

simd fn add_weighted(edit sums: [F32], values: [F32], weight: F32) {
  require values.size == sums.size

  for x in 0..sums.size { sums[x] += weight * values[x] }
}

// Blurs with a Gaussian. Beyond the border, the nearest pixel is repeated.
pub fn Plane.blurred(self, deviation: F32) -> Plane {
  weights = bell(deviation)
  radius = weights.size / 2
  var values = List.filled(@values.size, F32(0)), line = List.filled(@width + 2 * radius, F32(0))
  for y in 0..@height {
    line.fill(0.0)
    for tap, weight in weights {
      source = @row((y + tap - radius).clamp(0, @height - 1))
      add_weighted(edit line[radius..radius + @width], source, weight)
    }

    (leftmost, rightmost) = (line[radius], line[radius + @width - 1])
    line[..radius].fill(leftmost)
    line[radius + @width..].fill(rightmost)
    for tap, weight in weights {
      add_weighted(edit values[y * @width..(y + 1) * @width], line[tap..tap + @width], weight)
    }
  }

  Plane { width: @width, height: @height, values }
}
