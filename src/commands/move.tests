// Giving sightings to another animal.
import server/scenarios { read_file_bytes, run_command }
import ./tool { says, trouble, with_site }

test "an animal that's left with no sighting is gone, and its name is free" with scenarios {
  with_site(() => {
    expect run_command("move site Di 3 1 2 --new")
      == says("Moved 3 sightings to Di. The catalog has 1 animal.")
    expect run_command("move site ada 1") == trouble(`"site": no animal is named ada`)
    expect run_command("move site ada 2 --new").exit_code == 0
    expect run_command("add site cy --name twin") == says("Added 1 animal. The catalog has 3.")
    expect run_command("list site") == says("Di\nada\ntwin")
  })
}

test "a move that's refused says why, and moves nothing" with scenarios {
  with_site(() => {
    before = read_file_bytes("site")
    for (words, why) in [
      ("ada 2 4", "there's no sighting 4"),
      ("ada 0", "there's no sighting 0"),
      ("ada -9223372036854775808", "there's no sighting -9223372036854775808"),
      ("ada 2 3 2", "sighting 2 was given twice"),
      ("a\u{200b}da 2 1", "sighting 1 already belongs to ada"),
      ("a\u{200b}da 1 --new", "the name a\u{200b}da is taken"),
    ] {
      expect run_command("move site {words}") == trouble("\"site\": {why}, so nothing was moved")
    }

    expect run_command("move site Di\u{a0} 1 --new")
      == trouble("a new name has to be printable, with no space at either end")
    expect run_command("move site ada").exit_code == 2
    expect run_command("move site ada 2 two").exit_code == 2
    expect read_file_bytes("site") == before
  })
}
