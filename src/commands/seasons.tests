// Runs of different commands on one catalog, written out or drawn at random.
import random
import server/scenarios { CommandResult, run_command, write_file }
import ../fixtures { board, pattern_of, specks, specks_again }
import ../plain
import ./tool { report_on, says, sheet, trouble, with_site, with_tool }

test "a season of records and a merge shows in identify and in history" with scenarios {
  with_site(() => {
    expect run_command("record site 'Old Bo' day/p4.pgm")
      == trouble(`"day/p4.pgm": it looks far from Old Bo, so check the name, or give --anyway`)
    expect run_command("record site ada day/p4.pgm --date 2024-02-29")
      == says("Recorded ada as sighting 4.")
    expect run_command("record site 'Old Bo' day/p4.pgm --anyway")
      == trouble(`"day/p4.pgm": it's already in the catalog, as sighting 4`)
    expect run_command("record site Old\u{a0}Bo day/p5.pgm --anyway")
      == says("Recorded Old Bo as sighting 5.")
    expect run_command("move site ada 3")
      == says("Moved 1 sighting to ada. The catalog has 2 animals.")

    found = run_command("identify site day/p6.pgm")
    [verdict, _, first, second] = found.stdout.lines() else panic("there are two animals")
    expect verdict == "1 known animal looks close (distance 55 or less), of 2 in the catalog."
    expect found.exit_code == 0
      and first.ends_with("close  ada")
      and second.ends_with("far    Old Bo")
    expect run_command("history site") == sheet([
      "5|-|Old Bo|p5.pgm",
      "2|2026-05-03|Old Bo|Old Bo.pgm",
      "4|2024-02-29|ada|p4.pgm",
      "1|2026-05-03|ada|ada.pgm",
      "3|2026-05-03|ada|twin.pgm",
    ])
  })
}

test "one picture is added under two names, and refused commands leave a merge as it was"
    with scenarios {
  with_tool(() => {
    write_file("Zed.pgm", specks(1))
    write_file("day/cy.2.pgm", specks(3))
    write_file("new.pgm", specks(4))
    write_file("board.pgm", board())
    expect run_command("add site ada.pgm Zed.pgm day/cy.2.pgm")
      == says("Added 3 animals. The catalog has 3.")
    expect run_command("identify site ada.pgm --top 1") == says("""
      2 known animals look close (distance 55 or less), of 3 in the catalog.
      rank  distance  looks  animal
         1      0.00  close  Zed
      """)
    expect run_command("move site Di 3 1 --new")
      == says("Moved 2 sightings to Di. The catalog has 2 animals.")

    for (command, reason) in [
      ("move site Zed 1 3 1", "twice"),
      ("record site Di new.pgm --anyway --date 2025-02-29", "--date"),
      ("record gone Di new.pgm --anyway", "no such file"),
      ("identify site board.pgm", "repeat"),
    ] {
      answer = run_command(command)
      expect answer.exit_code == 2 and answer.stdout == "" and answer.stderr.contains(reason)
    }

    expect run_command("history site")
      == sheet(["1|-|Di|ada.pgm", "3|-|Di|cy.2.pgm", "2|-|Zed|Zed.pgm"])
  })
}

// A sighting in the model, which is a plain list. A picture's name is its animal's seed and its
// day.
data Noted { name: Text, date: Text, picture: Text }

fn noted_sheet(noted: [Noted]) -> CommandResult {
  // A dash sorts before any date.
  rows = List.filled_by(noted.size, i => (copy noted[i].name, copy noted[i].date, i)).sorted()
  lines = rows.map(((name, date, i)) => "{i + 1}|{date}|{name}|{noted[i].picture}")
  sheet(lines.map(line => line[..]))
}

test "drawn adds, records and moves do what a plain list of sightings would" (seed: Int)
    with scenarios {
  set_time_limit(120s)
  var rng = random.new(seed), noted = List<Noted>(), patterns = Map<Text, List<[u8; 32]>>()
  with_tool(() => {
    for i in 0..6 {
      file = specks_again(i / 3, i % 3)
      write_file("{i / 3}-{i % 3}", file)
      patterns["{i / 3}-{i % 3}"] = pattern_of(file)
    }

    for step in 0..12 {
      name: Text = ["a", "B", "ab"][rng.below(3)]
      date: Text = ["-", "2025-12-31", "2026-01-02"][rng.below(3)]
      shell = "{rng.below(2)}-{rng.below(3)}"
      dated = if date == "-" { "" } else { "--date {date}" }
      is_known = noted.any(one => one.name == name)
      has_flag = rng.below(3) == 0
      kind = if step == 0 { 0 } else { rng.below(5) }
      numbers = List.filled_by(1 + rng.below(2), _ => Int(1 + rng.below(noted.size + 1)))
      (command, is_allowed) = match kind {
        0 => ("add site {shell} --name {name} {dated}", not is_known)
        1 | 2 => (
          "record site {name} {shell} {dated} {if has_flag { "--anyway" } else { "" }}",
          is_known
            and noted.all(one => one.picture != shell)
            and (has_flag or noted.any(one => one.name == name and one.picture[0] == shell[0])),
        )
        else => (
          "move site {name} {numbers.map(n => "{n}").join(" ")} {if has_flag { "--new" } else { "" }}",
          is_known != has_flag
            and Set.of(numbers).size == numbers.size
            and numbers.all(n => n <= noted.size and noted[n - 1].name != name),
        )
      }

      expect run_command(command).exit_code == if is_allowed { 0 } else { 2 }
      if is_allowed and kind <= 2 { noted.push(Noted { name, date, picture: shell }) }
      if is_allowed and kind > 2 {
        for n in numbers { noted[n - 1].name = name }
      }

      expect run_command("history site") == noted_sheet(noted)
    }

    seen = noted[rng.below(noted.size)].picture
    all = plain.ranking(
      patterns[seen],
      noted.sorted_by(one => copy one.date).map(one => (copy one.name, copy patterns[one.picture])),
    )
    expect run_command("identify site {seen}") == says(report_on(all, all.size))
  })
}
