// Ranking the known animals against a picture.
import random
import server/scenarios { read_file_bytes, run_command, write_file }
import ../catalog { Catalog, Label }
import ../fixtures { pattern_of }
import ../hamming
import ../layout
import ../picture
import ../plain_pattern
import ./tool { bytes_in, says, trouble, with_tool }

test "a repeat sighting is recognized, and a stranger is neither matched nor added" with scenarios {
  with_tool(() => {
    expect run_command("invent known --animals 2").exit_code == 0
    expect run_command("invent later --first 2 --animals 2 --sighting 2").exit_code == 0
    expect run_command("add site known/shell-0001.pgm known/shell-0002.pgm").exit_code == 0
    before = read_file_bytes("site")

    repeat = run_command("identify site later/shell-0002.pgm")
    expect repeat.exit_code == 0 and repeat.stdout.starts_with("1 known animal looks close")
    expect repeat.stdout.lines()[2].ends_with("close  shell-0002")

    stranger = run_command("identify site later/shell-0003.pgm")
    expect stranger.exit_code == 1 and stranger.stdout.starts_with("No known animal looks close")
    expect read_file_bytes("site") == before
  })
}

test "a picture that's in the catalog is at zero, under each of its names" with scenarios {
  with_tool(() => {
    expect run_command("add site ada.pgm cy").exit_code == 0
    expect run_command("add site cy --name again").exit_code == 0
    expect run_command("identify site cy --top 2") == says("""
      2 known animals look close (distance 55 or less), of 3 in the catalog.
      rank  distance  looks  animal
         1      0.00  close  again
         2      0.00  close  cy
      """)
  })
}

test "there's no verdict without a whole catalog and a usable picture" with scenarios {
  with_tool(() => {
    expect run_command("identify site cy") == trouble(`"site": no such file or folder`)
    expect read_file_bytes("site") is none
    expect run_command("add site cy").exit_code == 0
    expect run_command("identify site blank.pgm")
      == trouble(`"blank.pgm": it shows 0 spots, and 32 are needed`)

    write_file("tiny.pgm", "P2 1 1 9 9")
    expect run_command("identify site tiny.pgm")
      == trouble(`"tiny.pgm": it has to be at least 64 pixels each way`)

    saved = bytes_in("site")
    write_file("site", saved[..saved.size - 1])
    expect run_command(each("identify site cy", "list site", "add site ada.pgm"))
      == trouble(`"site": the catalog is damaged`)
  })
}

test "a picture is at zero from an entry that was saved with its repeats" with scenarios {
  var rng = random.new(1)
  tile = rng.bytes(24 * 64)
  file = concat(["P5 64 64 255\n", List.filled_by(64 * 64, i => tile[i / 64 * 24 + i % 64 % 24])])
  with_repeats = plain_pattern.descriptors(picture.decode(file))
  expect pattern_of(file).size < with_repeats.size

  var known = Catalog()
  known.add(Label { name: "di" }, hamming.end_to_end(with_repeats))
  with_tool(() => {
    write_file("site", layout.encode(known))
    write_file("di.pgm", file)
    expect run_command("identify site di.pgm").stdout.lines()[2] == "   1      0.00  close  di"
  })
}
