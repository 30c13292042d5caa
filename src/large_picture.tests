import system { FakeDisk }
import ./fixtures { large_specks }

type Side = Int where 64 <= it <= 600

test "the pieces scale any shape as the whole does, and miss no bad pixel" (
  width: Side,
  height: Side,
  place: u32,
) with Fs, Disk, FileInfo, FileControl = FakeDisk.new() {
  shell = large_specks(width, height, each(200, 4095))
  Fs.files["large"] = shell.encode()
  expect scale_in_pieces(io.open("large")) == scaling.scaled(shell)

  var damaged = shell.encode()
  from_end = 1 + Int(place) % (width * height)
  damaged[damaged.size - from_end * shell.format.pixel_bytes()] = 255
  Fs.files["damaged"] = damaged
  expect scale_in_pieces(io.open("damaged")) fails Unusual {}
}
