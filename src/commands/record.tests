// Recording another sighting. latest.tests has what turns on an animal's five latest.
import server/scenarios { read_file_bytes, run_command, write_file }
import ../fixtures { digits }
import ./tool { bad_dates, says, sheet, too_coarse, trouble, with_site }

test "a recorded picture is at zero from its animal, which is counted once" with scenarios {
  with_site(() => {
    expect run_command("record site twin day/p5.pgm --anyway")
      == says("Recorded twin as sighting 4.")
    expect run_command("identify site day/p5.pgm --top 1") == says("""
      1 known animal looks close (distance 55 or less), of 3 in the catalog.
      rank  distance  looks  animal
         1      0.00  close  twin
      """)
    expect run_command("add site cy") == says("Added 1 animal. The catalog has 4.")
    expect run_command("list site") == says("Old Bo\nada\ncy\ntwin")
    expect run_command("history site --name cy") == sheet(["5|-|cy|cy"])
  })
}

test "a record that's refused says why, and changes nothing" with scenarios {
  with_site(() => {
    before = read_file_bytes("site")
    write_file("rows63", digits(64, (x, y) => (x, max(y, 1))))
    expect run_command("record site ada rows63 --anyway") == too_coarse("rows63")
    expect run_command("record site ada blank.pgm --anyway")
      == trouble(`"blank.pgm": it shows 0 spots, and 32 are needed`)
    expect run_command("record site Ada day/p4.pgm --anyway")
      == trouble(`"site": no animal is named Ada`)
    expect run_command("record site 'Old Bo' twin.pgm")
      == trouble(`"twin.pgm": it's already in the catalog, as sighting 3`)
    expect run_command("record site ada cy")
      == trouble(`"cy": it looks far from ada, so check the name, or give --anyway`)
    for date in bad_dates {
      expect run_command("record site ada day/p4.pgm '--date={date}'").exit_code == 2
    }

    expect read_file_bytes("site") == before
  })
}
