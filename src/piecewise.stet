// What the readers of large pictures and of catalogs share. Each reads a file in pieces on all
// cores, and gives up on anything unusual, so that the file is read whole.
import io

// Returns whether a file has more than `size` bytes, and isn't a pipe or the like, which can only
// be read once and in order. If that can't be told, reading the file will say why.
pub fn is_file_over(path: Path, size: Size) -> Bool {
  stat = io.stat(path) catch _ { none }
  stat is some(found) and found.kind is :file and found.size > size
}

// A file that should be read whole, which will say what's wrong with it if anything is.
pub data Unusual {}

pub fn read_piece(file: io.File, start: Size, end: Size) -> List<u8> {
  claim if succeeds { result.size == end - start }
  claim every contents: List<u8> {
    if succeeds and start < end and io.holds(file.name, contents) {
      end <= contents.size and result == contents[start..end]
    }
  }

  file.read_exact(start, end - start) else fail Unusual {}
}
