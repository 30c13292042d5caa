// These tests run the real main on a simulated machine.
import server/scenarios { CommandResult, read_file, read_file_bytes, run_command }

fn with_tool(scene: fn()) {
  scenarios.run(main, autostart: false, files: [("shell-0001.pgm", "real")], scene)
}

fn trouble(message: Str) -> CommandResult {
  CommandResult { exit_code: 2, stderr: "tortoise: {message}\n" }
}

test "invent saves the animals and the sighting that it's asked for" with scenarios {
  with_tool(() => {
    expect run_command("invent day3 --first 7 --animals 2 --sighting 3")
      == CommandResult { stdout: "Saved 2 pictures.\n" }
    expect read_file_bytes("day3/shell-0007.pgm") is not none
    expect read_file_bytes("day3/shell-0008.pgm") == invent.photograph(8, 3).encode()
    expect read_file_bytes("day3/shell-0009.pgm") is none
  })
}

test "invent never replaces a picture" with scenarios {
  with_tool(() => {
    expect run_command("invent . --animals 1") == trouble(`"./shell-0001.pgm": it already exists`)
    expect read_file("shell-0001.pgm") == "real"
  })
}

test "invent refuses numbers that are out of range" with scenarios {
  with_tool(() => {
    expect run_command("invent a --animals 0").exit_code == 2
    expect run_command("invent a --first 4294967295 --animals 2").exit_code == 2
  })
}
