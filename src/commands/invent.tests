// Saving pictures of invented shells.
import server/scenarios { read_file, read_file_bytes, run_command }
import ../invent
import ./tool { says, trouble, with_tool }

test "invent saves the animals and the sighting that it's asked for" with scenarios {
  with_tool(() => {
    expect run_command("invent day3 --first 7 --animals 2 --sighting 3")
      == says("Saved 2 pictures.")
    expect read_file_bytes("day3/shell-0007.pgm") is not none
    expect read_file_bytes("day3/shell-0008.pgm") == invent.photograph(8, 3).encode()
    expect read_file_bytes("day3/shell-0009.pgm") is none
  })
}

test "invent never replaces a picture" with scenarios {
  with_tool(() => {
    expect run_command("invent . --animals 1") == trouble(`"./shell-0001.pgm": it already exists`)
    expect read_file("shell-0001.pgm") == "real"
  })
}

test "invent refuses numbers that are out of range" with scenarios {
  with_tool(() => {
    expect run_command("invent a --animals 0").exit_code == 2
    expect run_command("invent a --first 4294967295 --animals 2").exit_code == 2
  })
}
