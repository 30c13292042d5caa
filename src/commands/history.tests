// Printing the sightings for a spreadsheet.
import server/scenarios { read_file_bytes, run_command, write_file }
import ../fixtures { first_sample, sample_without_repeats, specks }
import ./tool { sheet, trouble, with_tool }

test "history prints every sighting, or one animal's" with scenarios {
  with_tool(() => {
    write_file("day/a\tb.pgm", specks(4))
    expect run_command("add site cy ada.pgm --date 2026-05-03").exit_code == 0
    expect run_command("add site 'day/a\tb.pgm' --name Di").exit_code == 0
    expect run_command("history site")
      == sheet(["3|-|Di|a?b.pgm", "2|2026-05-03|ada|ada.pgm", "1|2026-05-03|cy|cy"])
    expect run_command("history site --name ada") == sheet(["2|2026-05-03|ada|ada.pgm"])
    expect run_command("history site --name Ada") == trouble(`"site": no animal is named Ada`)
  })
}

test "an older catalog's entries are one sighting each, in the order added" with scenarios {
  with_tool(() => {
    write_file("first", first_sample)
    write_file("later", sample_without_repeats)
    expect run_command("history first") == sheet(["2|-|shell-0001|-", "1|-|shell-0002|-"])
    expect run_command("history later") == sheet(["2|-|thumb1|-", "1|-|thumb3|-"])
    expect read_file_bytes("first") == first_sample
  })
}
