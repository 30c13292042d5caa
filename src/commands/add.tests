// Adding animals, and dating their sightings.
import time { Date }
import server/scenarios { read_file_bytes, run_command }
import ../catalog { Label }
import ../layout
import ./tool { bad_dates, bytes_in, says, taken, trouble, with_tool }

test "animals are named after their pictures, or by --name" with scenarios {
  with_tool(() => {
    expect run_command("add site cy ./bo.2.pgm") == says("Added 2 animals. The catalog has 2.")
    expect run_command("add site ada.pgm --name Zoë") == says("Added 1 animal. The catalog has 3.")
    expect run_command("list site") == says("Zoë\nbo.2\ncy")
  })
}

test "add saves each picture's file name, and the date if there is one" with scenarios {
  with_tool(() => {
    expect run_command("add site cy ./bo.2.pgm --date 2024-02-29").exit_code == 0
    expect run_command("add site ada.pgm --name Di").exit_code == 0
    expect layout.decode(bytes_in("site")).labels == [
      Label { name: "cy", date: Date.of(2024, 2, 29), picture: "cy" },
      Label { name: "bo.2", date: Date.of(2024, 2, 29), picture: "bo.2.pgm" },
      Label { name: "Di", picture: "ada.pgm" },
    ]
  })
}

test "a date has to be a real one, in exactly one form" with scenarios {
  with_tool(() => {
    for date in bad_dates {
      answer = run_command("add site cy '--date={date}'")
      expect answer.exit_code == 2 and answer.stdout == "" and answer.stderr.contains("--date")
    }

    expect read_file_bytes("site") is none
  })
}

test "the help for --date says where an undated sighting goes" with scenarios {
  with_tool(() => {
    words = run_command(each("add --help", "record --help")).stdout.words().list().join(" ")
    expect words.contains("five latest, and an undated sighting is earlier than any dated one")
  })
}

test "an add that's refused adds nothing" with scenarios {
  with_tool(() => {
    expect run_command("add site ada.pgm").exit_code == 0
    before = read_file_bytes("site")
    expect run_command("add site cy ada.pgm") == taken("ada")
    expect run_command("add site cy cy") == taken("cy")
    expect run_command("add site cy blank.pgm")
      == trouble(`"blank.pgm": it shows 0 spots, and 32 are needed`)
    expect run_command("add site cy site") == trouble(`"site": it isn't a grayscale PGM picture`)
    expect run_command("add site cy gone") == trouble(`"gone": no such file or folder`)
    expect run_command("add site cy .pgm") == trouble(`".pgm": its name won't do, so give a --name`)
    expect run_command("add site cy bo.2.pgm --name Di")
      == trouble("--name is for one picture at a time")
    expect read_file_bytes("site") == before
  })
}

test "a first add that's refused starts no catalog" with scenarios {
  with_tool(() => {
    expect run_command("add site cy ada.pgm cy") == taken("cy")
    expect read_file_bytes("site") is none
  })
}
