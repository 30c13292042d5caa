// Reading pictures, which is done in pieces if they're large.
import random
import server/scenarios { run_command, write_file }
import ../fixtures { large_specks, specks }
import ../hamming
import ../large_picture { header_bytes }
import ../layout
import ../pattern
import ../picture
import ./tool { bytes_in, says, trouble, with_tool }

test "a comment that isn't ASCII doesn't make a picture damaged" with scenarios {
  with_tool(() => {
    write_file("zoe.pgm", concat(["P5\n# Zoë, 21°C, Bo’s shell\n", specks(3)[3..]]))
    expect run_command("add site ada.pgm zoe.pgm") == says("Added 2 animals. The catalog has 2.")
    expect run_command("identify site cy").stdout.lines()[2] == "   1      0.00  close  zoe"
  })
}

fn expect_added_as(file: [u8], shell: picture.Picture) {
  write_file("large", file)
  expect run_command("add site large").exit_code == 0
  saved = layout.decode(bytes_in("site"))
  expect saved.patterns.get(0) == hamming.end_to_end(pattern.of_picture(shell))
}

test "a picture that's read in pieces has the pattern that it would whole" with scenarios {
  (width, height, white) = each((700, 401, 255), (401, 700, 200), (200, 701, 4095))
  shell = large_specks(width, height, u16(white))
  with_tool(() => expect_added_as(shell.encode(), shell))
}

test "a large picture may be text, or have a long header" with scenarios {
  shell = large_specks(600, 500, 255)
  file = if each(true, false) {
    concat(["P2 600 500 255\n", shell.raster.map(pixel => "{pixel}").join(" ")])
  } else {
    concat(["P5 600 500 #", "-".repeat(header_bytes), "\n255\n", shell.raster])
  }

  with_tool(() => expect_added_as(file, shell))
}

test "a large picture's comment may hold any bytes, wherever the first piece ends" with scenarios {
  shell = large_specks(600, 500, 255)
  any_bytes = List.filled_by(256, i => u8(i)).filter(byte => byte != '\r' and byte != '\n')

  // The first piece ends in the pixels, in the last number, or in the comment.
  size = each(256, header_bytes - "P5 600 500 #\n25".size, 2 * header_bytes)
  comment = List.filled_by(size, i => any_bytes[i % any_bytes.size])
  with_tool(
    () => expect_added_as(concat(["P5 600 500 #", comment, "\n255\n", shell.raster]), shell)
  )
}

test "a large picture's margins count toward its rows and columns" with scenarios {
  var rng = random.new(1)
  (width, height) = each((500, 600), (600, 500))
  grays = rng.bytes(width * height)
  pixels = List.filled_by(width * height, i => {
    (x, y) = (i % width, i / width)
    is_margin = (if width > height { x } else { y }) >= 560
    u16(grays[if is_margin { i } else { y / 12 * width + x / 12 }])
  })

  shell = picture.Picture(width, height, 255, pixels)
  with_tool(() => expect_added_as(shell.encode(), shell))
}

test "a large picture is refused for what a small one is, wherever the fault lies" with scenarios {
  whole = large_specks(401, 700, 200).encode()
  var bad_pixel = copy whole
  bad_pixel[each(20, whole.size / 2, whole.size - 1)] = 201
  with_tool(() => {
    for (file, message) in [
      (copy bad_pixel, picture.Problem.bad_pixel.message),
      (copy whole[..whole.size - 1], picture.Problem.cut_short.message),
      (whole + [0], picture.Problem.too_long.message),
      (large_specks(63, 5000, 255).encode(), "it has to be at least 64 pixels each way"),
    ] {
      write_file("large", file)
      expect run_command("add site large") == trouble("\"large\": {message}")
    }
  })
}
