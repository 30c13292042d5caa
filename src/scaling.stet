// Scales the square in the middle of a picture to a plane, by averaging. White becomes 1.
//
// Saved descriptors depend on each float's last bit, so every sum here has to keep its order.
import cpu/simd
import cpu/simd512
import ./picture { Format, Picture }
import ./plane { Plane, band_size, side }

// Along each axis of the square, new pixel `i` covers the old ones from `firsts[i]` on, and
// `shares[n][i]` is the share that the nth of those has in it. Those that it doesn't reach have
// none.
pub type Scaler { format: Format, square: Size, firsts: [u32; side], shares: List<[F32; side]> }

pub fn Scaler.new(format: Format) -> Scaler {
  square = min(format.width, format.height)
  var firsts = [u32(0); side], shares = List<[F32; side]>()
  for index in 0..side {
    // In these units, an old pixel is `side` long and a new one is `square` long.
    (start, end) = (index * square, (index + 1) * square)
    first = start / side
    firsts[index] = u32(first)
    for offset in 0..end.ceil_div(side) - first {
      if offset == shares.size { shares.push([0.0; side]) }
      pixel_start = (first + offset) * side
      shares[offset][index] =
        F32(min(pixel_start + side, end) - max(pixel_start, start)) / F32(square)
    }
  }

  Scaler { format, square, firsts, shares }
}

fn Scaler.row_bytes(self) -> Size { @format.width * @format.pixel_bytes() }

// Returns where the rows that lie under a new one start and end in the raster.
pub fn Scaler.bytes_under(self, y: Int) -> (Size, Size) {
  top = (@format.height - @square) / 2
  end = ((y + 1) * @square).ceil_div(side)
  ((top + @firsts[y]) * @row_bytes(), (top + end) * @row_bytes())
}

// Returns the scratch space for `scale_row`.
pub fn Scaler.new_line(self) -> List<F32> { List.filled(@square + @shares.size, F32(0)) }

inline fn Scaler.add_row(self, row: [u8], share: F32, edit line: [F32]) {
  pixels = row[(@format.width - @square) / 2 * @format.pixel_bytes()..]
  if @format.pixel_bytes() == 1 {
    for x, pixel in pixels[..line.size] { line[x] += share * F32(pixel) }
  } else {
    pairs = pixels[..2 * line.size]
    for x in 0..line.size { line[x] += share * F32(pairs.load_be16(2 * x)) }
  }
}

// Makes new row `y` from the part of the raster that `bytes_under` names.
pub simd fn Scaler.scale_row(self, y: Int, under: [u8], edit line: [F32], edit out: [F32]) {
  require out.size == side, line.size == @square + @shares.size

  simd512.enable()
  simd.enable_gathers()
  line.fill(0.0)
  for offset in 0..under.size / @row_bytes() {
    @add_row(under.chunk(offset, @row_bytes()), @shares[offset][y], edit line[..@square])
  }

  white = F32(@format.white)
  for x in 0..side by 16 {
    var sums = [F32(0); 16]
    for offset, shares in @shares {
      later = line[offset..]
      for k in 0..16 { sums[k] += shares[x + k] * later[@firsts[x + k]] }
    }

    for k in 0..16 { out[x + k] = sums[k] / white }
  }
}

pub fn scaled(picture: Picture) -> Plane {
  scaler = Scaler(picture.format)
  var values = List.filled(side * side, F32(0))
  values.parallel_chunks(band_size, (first, edit band) => {
    var line = scaler.new_line()
    for row in 0..band.size / side {
      y = first / side + row
      (start, end) = scaler.bytes_under(y)
      scaler.scale_row(y, picture.raster[start..end], edit line, edit band.chunk(row, side))
    }
  })

  Plane { values }
}
