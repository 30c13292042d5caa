// Scales the square in the middle of a picture to a plane, by averaging. White becomes 1.
//
// Saved descriptors depend on each float's last bit, so every sum here has to keep its order.

import cpu/simd
import cpu/simd512
import ./picture { Format, Picture }
import ./plane { Plane, band_size, side }

// Along each axis of the square, new pixel `i` covers the old ones from `firsts[i]` on, and
// `shares[n][i]` is the share that the nth of those has in it. Those that it doesn't reach have
// none.
pub type Scaler {
  pub readonly format: Format,
  square: Size,
  firsts: [u32; side],
  shares: List<[F32; side]>,
}
  claim @square == min(@format.width, @format.height) and @square <= max_square
  claim @format.width * @format.height * @format.depth() <= Size.largest()
  claim @shares.size <= @square
  claim every i in 0..side {
    @firsts[i] == i * @square / side and covered(@square, i) <= @shares.size
  }

// A larger square wouldn't fit in any file.
const max_square = 1 << 28

// How many old pixels a new one covers, along each axis.
spec fn covered(square: Int, index: Int) -> Int {
  ((index + 1) * square).ceil_div(side) - index * square / side
}

pub fn Scaler.new(format: Format) -> Scaler {
  proved require format.width * format.height * format.depth() <= Size.largest()
  claim result.format == format

  square = min(format.width, format.height)
  prove square * square <= format.width * format.height
  prove square <= max_square
  var firsts = [u32(0); side], shares = List<[F32; side]>()
  for index in 0..side {
    invariant shares.size <= square
    invariant every i in 0..index {
      firsts[i] == i * square / side and covered(square, i) <= shares.size
    }

    // In these units, an old pixel is `side` long and a new one is `square` long.
    (start, end) = (index * square, (index + 1) * square)
    first = start / side
    firsts[index] = u32(first)
    for offset in 0..end.ceil_div(side) - first {
      invariant offset <= shares.size <= square
      invariant every i in 0..index { covered(square, i) <= shares.size }

      if offset == shares.size { shares.push([0.0; side]) }
      pixel_start = (first + offset) * side
      shares[offset][index] =
        F32(min(pixel_start + side, end) - max(pixel_start, start)) / F32(square)
    }
  }

  Scaler { format, square, firsts, shares }
}

pub spec fn Scaler.size_under(self, y: Int) -> Int {
  covered(@square, y) * (@format.width * @format.depth())
}

pub spec fn Scaler.line_size(self) -> Int { @square + @shares.size }

// Returns where the rows that lie under a new one start and end in the raster.
pub fn Scaler.bytes_under(self, y: Int) -> (Size, Size) {
  require 0 <= y < side
  claim result.0 <= result.1 <= @format.width * @format.height * @format.depth()
  claim result.1 - result.0 == @size_under(y)

  top = (@format.height - @square) / 2
  end = ((y + 1) * @square).ceil_div(side)
  ((top + @firsts[y]) * @format.row_bytes(), (top + end) * @format.row_bytes())
}

// Returns the scratch space for `scale_row`.
pub fn Scaler.new_line(self) -> List<F32> {
  claim result.size == @line_size()

  List.filled(@square + @shares.size, F32(0))
}

inline fn Scaler.add_row(self, row: [u8], share: F32, edit line: [F32]) {
  pixels = row[(@format.width - @square) / 2 * @format.pixel_bytes()..]
  if @format.pixel_bytes() == 1 {
    for x, pixel in pixels[..line.size] { line[x] += share * F32(pixel) }
  } else {
    pairs = pixels[..2 * line.size]
    for x in 0..line.size { line[x] += share * F32(pairs.load_be16(2 * x)) }
  }
}

// Makes new row `y` from the part of the raster that `bytes_under` names.
pub simd fn Scaler.scale_row(self, y: Int, under: [u8], edit line: [F32], edit out: [F32]) {
  require out.size == side, line.size == @square + @shares.size, 0 <= y < side
  proved require under.size == @size_under(y)

  simd512.enable()
  simd.enable_gathers()
  line.fill(0.0)
  for offset in 0..under.size / @format.row_bytes() {
    @add_row(under.chunk(offset, @format.row_bytes()), @shares[offset][y], edit line[..@square])
  }

  white = F32(@format.white)
  for x in 0..side by 16 {
    var sums = [F32(0); 16]
    for offset, shares in @shares {
      later = line[offset..]
      for k in 0..16 { sums[k] += shares[x + k] * later[@firsts[x + k]] }
    }

    for k in 0..16 { out[x + k] = sums[k] / white }
  }
}

pub fn scaled(picture: Picture) -> Plane {
  claim never panics

  scaler = Scaler(picture.format)
  var values = List.filled(side * side, F32(0))
  values.parallel_chunks(band_size, (first, edit band) => {
    var line = scaler.new_line()
    for row in 0..band.size / side {
      y = first / side + row
      (start, end) = scaler.bytes_under(y)
      scaler.scale_row(y, picture.raster[start..end], edit line, edit band.chunk(row, side))
    }
  })

  Plane { values }
}
