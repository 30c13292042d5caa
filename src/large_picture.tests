import random
import system { FakeDisk }

// A picture that's large enough to be read in pieces.
pub fn large_specks(width: Size, height: Size, white: u16) -> picture.Picture {
  var rng = random.new(1)
  grays = List.filled_by(64 * 64, _ => u16(rng.below(Int(white) + 1)))
  block = max(min(width, height) / 64, 1)
  pixels = List.filled_by(width * height, i => {
    grays[i / width / block % 64 * 64 + i % width / block % 64]
  })

  picture.Picture(width, height, white, pixels)
}

type Side = Int where 64 <= it <= 600

test "the pieces scale any shape as the whole does, and miss no bad pixel" (
  width: Side,
  height: Side,
  place: u32,
) with Fs, Disk, FileInfo, FileControl = FakeDisk.new() {
  shell = large_specks(width, height, each(200, 4095))
  Fs.files["large"] = shell.encode()
  expect scale_in_pieces(io.open("large")) == scaling.scaled(shell)

  var damaged = shell.encode()
  from_end = 1 + Int(place) % (width * height)
  damaged[damaged.size - from_end * shell.format.pixel_bytes()] = 255
  Fs.files["damaged"] = damaged
  expect scale_in_pieces(io.open("damaged")) fails Unusual {}
}
