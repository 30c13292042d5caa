// These tests run the real main on a simulated machine.
import random
import server/scenarios {
  CommandResult, check_all_or_nothing, check_concurrent, read_file_bytes, run_command, write_file,
}
import ./catalog { Catalog }
import ./commands/tool {
  bad_dates, bytes_in, pattern_in, report_on, says, sheet, too_coarse, trouble, with_site,
  with_tool,
}
import ./fixtures {
  board, digits, first_sample, pattern_of, sample_without_repeats, specks, specks_again,
}
import ./picture
import ./plain
import ./plain_pattern

test "two commands at once act as if one ran after the other" with scenarios {
  set_time_limit(120s)
  other =
    each("add site cy", "add site cy --name bo.2", "add site cy --name b\u{200b}o.2", "list site")
  with_tool(() => {
    if each(true, false) { expect run_command("add site ada.pgm").exit_code == 0 }
    check_concurrent("add site bo.2.pgm", other, reads: ["list site"])
  })
}

test "whatever fails during an add, the catalog is the old one or the new one" with scenarios {
  set_time_limit(120s)
  with_tool(() => {
    expect run_command("add site ada.pgm").exit_code == 0
    check_all_or_nothing("add site bo.2.pgm cy", reads: ["list site"])
  })
}

// Like main, but `add` makes its patterns up. Reading pictures takes so long that the test above
// may run out of time before it has tried every fault.
fn main_without_pictures() -> u8 {
  command = cli.read<Command>("tortoise") catch e { return cli.report(e) }
  :add(file, pictures, _) = command else return main()
  {
    labels = pictures.map(shell => Label { name: name_after(shell) })
    var patterns = Patterns()
    for label in labels { patterns.push(List.filled(32 * 32, label.name[0])) }
    _ = save_animals(file, labels, patterns)
    0
  } catch e {
    io.report(exit_trouble, "tortoise: {e}")
  }
}

test "whatever fails during a save, the catalog is the old one or the new one" with scenarios {
  scenarios.run(main_without_pictures, autostart: false, () => {
    if each(true, false) { expect run_command("add site ada").exit_code == 0 }
    check_all_or_nothing("add site bo cy", reads: ["list site"])
  })
}

test "history prints every sighting, or one animal's" with scenarios {
  with_tool(() => {
    write_file("day/a\tb.pgm", specks(4))
    expect run_command("add site cy ada.pgm --date 2026-05-03").exit_code == 0
    expect run_command("add site 'day/a\tb.pgm' --name Di").exit_code == 0
    expect run_command("history site")
      == sheet(["3|-|Di|a?b.pgm", "2|2026-05-03|ada|ada.pgm", "1|2026-05-03|cy|cy"])
    expect run_command("history site --name ada") == sheet(["2|2026-05-03|ada|ada.pgm"])
    expect run_command("history site --name Ada") == trouble(`"site": no animal is named Ada`)
  })
}

test "an older catalog's entries are one sighting each, in the order added" with scenarios {
  with_tool(() => {
    write_file("first", first_sample)
    write_file("later", sample_without_repeats)
    expect run_command("history first") == sheet(["2|-|shell-0001|-", "1|-|shell-0002|-"])
    expect run_command("history later") == sheet(["2|-|thumb1|-", "1|-|thumb3|-"])
    expect read_file_bytes("first") == first_sample
  })
}

test "a recorded picture is at zero from its animal, which is counted once" with scenarios {
  with_site(() => {
    expect run_command("record site twin day/p5.pgm --anyway")
      == says("Recorded twin as sighting 4.")
    expect run_command("identify site day/p5.pgm --top 1") == says("""
      1 known animal looks close (distance 55 or less), of 3 in the catalog.
      rank  distance  looks  animal
         1      0.00  close  twin
      """)
    expect run_command("add site cy") == says("Added 1 animal. The catalog has 4.")
    expect run_command("list site") == says("Old Bo\nada\ncy\ntwin")
    expect run_command("history site --name cy") == sheet(["5|-|cy|cy"])
  })
}

test "a record that's refused says why, and changes nothing" with scenarios {
  with_site(() => {
    before = read_file_bytes("site")
    write_file("rows63", digits(64, (x, y) => (x, max(y, 1))))
    expect run_command("record site ada rows63 --anyway") == too_coarse("rows63")
    expect run_command("record site ada blank.pgm --anyway")
      == trouble(`"blank.pgm": it shows 0 spots, and 32 are needed`)
    expect run_command("record site Ada day/p4.pgm --anyway")
      == trouble(`"site": no animal is named Ada`)
    expect run_command("record site 'Old Bo' twin.pgm")
      == trouble(`"twin.pgm": it's already in the catalog, as sighting 3`)
    expect run_command("record site ada cy")
      == trouble(`"cy": it looks far from ada, so check the name, or give --anyway`)
    for date in bad_dates {
      expect run_command("record site ada day/p4.pgm '--date={date}'").exit_code == 2
    }

    expect read_file_bytes("site") == before
  })
}

test "a season of records and a merge shows in identify and in history" with scenarios {
  with_site(() => {
    expect run_command("record site 'Old Bo' day/p4.pgm")
      == trouble(`"day/p4.pgm": it looks far from Old Bo, so check the name, or give --anyway`)
    expect run_command("record site ada day/p4.pgm --date 2024-02-29")
      == says("Recorded ada as sighting 4.")
    expect run_command("record site 'Old Bo' day/p4.pgm --anyway")
      == trouble(`"day/p4.pgm": it's already in the catalog, as sighting 4`)
    expect run_command("record site Old\u{a0}Bo day/p5.pgm --anyway")
      == says("Recorded Old Bo as sighting 5.")
    expect run_command("move site ada 3")
      == says("Moved 1 sighting to ada. The catalog has 2 animals.")

    found = run_command("identify site day/p6.pgm")
    [verdict, _, first, second] = found.stdout.lines() else panic("there are two animals")
    expect verdict == "1 known animal looks close (distance 55 or less), of 2 in the catalog."
    expect found.exit_code == 0
      and first.ends_with("close  ada")
      and second.ends_with("far    Old Bo")
    expect run_command("history site") == sheet([
      "5|-|Old Bo|p5.pgm",
      "2|2026-05-03|Old Bo|Old Bo.pgm",
      "4|2024-02-29|ada|p4.pgm",
      "1|2026-05-03|ada|ada.pgm",
      "3|2026-05-03|ada|twin.pgm",
    ])
  })
}

test "an animal that's left with no sighting is gone, and its name is free" with scenarios {
  with_site(() => {
    expect run_command("move site Di 3 1 2 --new")
      == says("Moved 3 sightings to Di. The catalog has 1 animal.")
    expect run_command("move site ada 1") == trouble(`"site": no animal is named ada`)
    expect run_command("move site ada 2 --new").exit_code == 0
    expect run_command("add site cy --name twin") == says("Added 1 animal. The catalog has 3.")
    expect run_command("list site") == says("Di\nada\ntwin")
  })
}

test "a move that's refused says why, and moves nothing" with scenarios {
  with_site(() => {
    before = read_file_bytes("site")
    for (words, why) in [
      ("ada 2 4", "there's no sighting 4"),
      ("ada 0", "there's no sighting 0"),
      ("ada -9223372036854775808", "there's no sighting -9223372036854775808"),
      ("ada 2 3 2", "sighting 2 was given twice"),
      ("a\u{200b}da 2 1", "sighting 1 already belongs to ada"),
      ("a\u{200b}da 1 --new", "the name a\u{200b}da is taken"),
    ] {
      expect run_command("move site {words}") == trouble("\"site\": {why}, so nothing was moved")
    }

    expect run_command("move site Di\u{a0} 1 --new")
      == trouble("a new name has to be printable, with no space at either end")
    expect run_command("move site ada").exit_code == 2
    expect run_command("move site ada 2 two").exit_code == 2
    expect read_file_bytes("site") == before
  })
}

test "one picture is added under two names, and refused commands leave a merge as it was"
    with scenarios {
  with_tool(() => {
    write_file("Zed.pgm", specks(1))
    write_file("day/cy.2.pgm", specks(3))
    write_file("new.pgm", specks(4))
    write_file("board.pgm", board())
    expect run_command("add site ada.pgm Zed.pgm day/cy.2.pgm")
      == says("Added 3 animals. The catalog has 3.")
    expect run_command("identify site ada.pgm --top 1") == says("""
      2 known animals look close (distance 55 or less), of 3 in the catalog.
      rank  distance  looks  animal
         1      0.00  close  Zed
      """)
    expect run_command("move site Di 3 1 --new")
      == says("Moved 2 sightings to Di. The catalog has 2 animals.")

    for (command, reason) in [
      ("move site Zed 1 3 1", "twice"),
      ("record site Di new.pgm --anyway --date 2025-02-29", "--date"),
      ("record gone Di new.pgm --anyway", "no such file"),
      ("identify site board.pgm", "repeat"),
    ] {
      answer = run_command(command)
      expect answer.exit_code == 2 and answer.stdout == "" and answer.stderr.contains(reason)
    }

    expect run_command("history site")
      == sheet(["1|-|Di|ada.pgm", "3|-|Di|cy.2.pgm", "2|-|Zed|Zed.pgm"])
  })
}

// A sighting in the model, which is a plain list. A picture's name is its animal's seed and its
// day.
data Noted { name: Text, date: Text, picture: Text }

fn noted_sheet(noted: [Noted]) -> CommandResult {
  // A dash sorts before any date.
  rows = List.filled_by(noted.size, i => (copy noted[i].name, copy noted[i].date, i)).sorted()
  lines = rows.map(((name, date, i)) => "{i + 1}|{date}|{name}|{noted[i].picture}")
  sheet(lines.map(line => line[..]))
}

test "drawn adds, records and moves do what a plain list of sightings would" (seed: Int)
    with scenarios {
  set_time_limit(120s)
  var rng = random.new(seed), noted = List<Noted>(), patterns = Map<Text, List<[u8; 32]>>()
  with_tool(() => {
    for i in 0..6 {
      file = specks_again(i / 3, i % 3)
      write_file("{i / 3}-{i % 3}", file)
      patterns["{i / 3}-{i % 3}"] = pattern_of(file)
    }

    for step in 0..12 {
      name: Text = ["a", "B", "ab"][rng.below(3)]
      date: Text = ["-", "2025-12-31", "2026-01-02"][rng.below(3)]
      shell = "{rng.below(2)}-{rng.below(3)}"
      dated = if date == "-" { "" } else { "--date {date}" }
      is_known = noted.any(one => one.name == name)
      has_flag = rng.below(3) == 0
      kind = if step == 0 { 0 } else { rng.below(5) }
      numbers = List.filled_by(1 + rng.below(2), _ => Int(1 + rng.below(noted.size + 1)))
      (command, is_allowed) = match kind {
        0 => ("add site {shell} --name {name} {dated}", not is_known)
        1 | 2 => (
          "record site {name} {shell} {dated} {if has_flag { "--anyway" } else { "" }}",
          is_known
            and noted.all(one => one.picture != shell)
            and (has_flag or noted.any(one => one.name == name and one.picture[0] == shell[0])),
        )
        else => (
          "move site {name} {numbers.map(n => "{n}").join(" ")} {if has_flag { "--new" } else { "" }}",
          is_known != has_flag
            and Set.of(numbers).size == numbers.size
            and numbers.all(n => n <= noted.size and noted[n - 1].name != name),
        )
      }

      expect run_command(command).exit_code == if is_allowed { 0 } else { 2 }
      if is_allowed and kind <= 2 { noted.push(Noted { name, date, picture: shell }) }
      if is_allowed and kind > 2 {
        for n in numbers { noted[n - 1].name = name }
      }

      expect run_command("history site") == noted_sheet(noted)
    }

    seen = noted[rng.below(noted.size)].picture
    all = plain.ranking(
      patterns[seen],
      noted.sorted_by(one => copy one.date).map(one => (copy one.name, copy patterns[one.picture])),
    )
    expect run_command("identify site {seen}") == says(report_on(all, all.size))
  })
}

test "a record or a move takes turns with a colleague's change" with scenarios {
  set_time_limit(120s)
  (mine, theirs) = each(
    ("record site ada day/p4.pgm", "record site twin day/p4.pgm"),
    ("record site twin day/p4.pgm", "move site ada 3"),
    ("move site ada 3", "record site twin day/p4.pgm"),
    ("move site ada 3", "move site twin 1"),
    ("move site cy 3 --new", "add site cy"),
  )

  with_site(() => check_concurrent(mine, theirs, reads: ["history site"]))
}

test "whatever fails during a record, the catalog is the old one or the new one" with scenarios {
  set_time_limit(120s)
  var known = Catalog()
  known.add(Label { name: "ada" }, List.filled(32 * 32, u8(1)))
  with_tool(() => {
    write_file("site", known.encode())
    check_all_or_nothing("record site ada cy --anyway", reads: ["history site"])
  })
}

test "whatever fails during a move, the catalog is the old one or the new one" with scenarios {
  scenarios.run(main_without_pictures, autostart: false, () => {
    expect run_command("add site ada bo cy").exit_code == 0
    check_all_or_nothing("move site ada 2 3", reads: ["history site"])
  })
}

// Ada has six sightings of one day. The first looks like like1.pgm, and like none of her others.
fn with_six_of_ada(scene: fn()) {
  with_tool(() => {
    write_file("a1.pgm", specks(7))
    write_file("like1.pgm", specks_again(7, 1))
    for day in 2..=6 { write_file("a{day}.pgm", specks_again(1, day)) }
    write_file("bo.pgm", specks(2))
    expect run_command(
      "add site a1.pgm a2.pgm a3.pgm a4.pgm a5.pgm a6.pgm bo.pgm --date 2026-05-03"
    ) == says("Added 7 animals. The catalog has 7.")
    expect run_command("move site Ada 1 2 3 4 5 6 --new")
      == says("Moved 6 sightings to Ada. The catalog has 2 animals.")
    scene()
  })
}

// What `identify` would give if Ada had just these pictures, and bo his one.
fn judged_by(shell: Str, pictures: [Str]) -> CommandResult {
  sightings = pictures.map(file => (Text("Ada"), pattern_in(file)))
  all = plain.ranking(pattern_in(shell), sightings + [("bo", pattern_in("bo.pgm"))])
  is_any_close = all.any(((score, _)) => score <= 55 * 32)
  CommandResult { exit_code: if is_any_close { 0 } else { 1 }, stdout: report_on(all, 2) + "\n" }
}

const is_undated = "an undated sighting is earlier than any dated one"

fn eighth_is_unused(why: Str) -> CommandResult {
  CommandResult {
    stdout: "Recorded Ada as sighting 8.\n",
    stderr: "tortoise: new pictures won't be matched against sighting 8, "
      + "which isn't among Ada's five latest, since {why}\n",
  }
}

test "an animal is judged by its five latest sightings, as new ones are recorded" with scenarios {
  with_six_of_ada(() => {
    stranger = run_command("identify site like1.pgm")
    expect stranger.exit_code == 1
    expect stranger == judged_by("like1.pgm", ["a2.pgm", "a3.pgm", "a4.pgm", "a5.pgm", "a6.pgm"])
    expect run_command("record site Ada like1.pgm")
      == trouble(`"like1.pgm": it looks far from Ada, so check the name, or give --anyway`)

    // This is much the nearest to her second sighting, which only a dated one pushes out. It isn't
    // at zero from it, or that would count however early it was.
    var like2 = specks_again(1, 2)
    for at in 100..like2.size by 97 { like2[at] ^= 128 }
    write_file("like2.pgm", like2)
    write_file("undated.pgm", specks(1))
    write_file("june.pgm", specks_again(1, 9))
    before = run_command("identify site like2.pgm")
    expect run_command("record site Ada undated.pgm") == eighth_is_unused(is_undated)
    expect run_command("identify site like2.pgm") == before
    expect run_command("record site Ada june.pgm --date 2026-06-10")
      == says("Recorded Ada as sighting 9.")

    after = run_command("identify site like2.pgm")
    expect after.exit_code == 0 and after != before
    expect after == judged_by("like2.pgm", ["a3.pgm", "a4.pgm", "a5.pgm", "a6.pgm", "june.pgm"])
    expect run_command("history site --name Ada") == sheet([
      "8|-|Ada|undated.pgm",
      "1|2026-05-03|Ada|a1.pgm",
      "2|2026-05-03|Ada|a2.pgm",
      "3|2026-05-03|Ada|a3.pgm",
      "4|2026-05-03|Ada|a4.pgm",
      "5|2026-05-03|Ada|a5.pgm",
      "6|2026-05-03|Ada|a6.pgm",
      "9|2026-06-10|Ada|june.pgm",
    ])
  })
}

test "record says when a sighting isn't among the five latest, and why" with scenarios {
  (option, why) = each(("", is_undated), ("--date 2026-05-02", "at least five have later dates"))
  with_six_of_ada(() => {
    write_file("again.pgm", specks_again(1, 9))
    expect run_command("record site Ada again.pgm {option}") == eighth_is_unused(why)
  })
}

test "record warns just when history doesn't end with the sighting among five" (seed: Int)
    with scenarios {
  set_time_limit(120s)
  var known = Catalog(), rng = random.new(seed)
  dates = ["-", "0000-01-01", "2026-01-02", "9999-12-31"]
  for (name, count) in [("ada", 4 + rng.below(5)), ("Ada", rng.below(7))] {
    for _ in 0..count {
      known.add(Label { name, date: Date.parse(dates[rng.below(4)]) }, rng.bytes(32 * 32))
    }
  }

  number = known.labels.size + 1
  with_tool(() => {
    for date in dates {
      write_file("site", known.encode())
      dated = if date == "-" { "" } else { "--date {date}" }
      answer = run_command("record site a\u{200b}da cy --anyway {dated}")
      expect answer.exit_code == 0 and answer.stdout == "Recorded ada as sighting {number}.\n"

      rows = run_command("history site --name ada").stdout
      if rows.lines().last_items(5).any(row => row.starts_with("{number}\t")) {
        expect answer.stderr == ""
      } else {
        expect answer.stderr.lines().size == 1 and answer.stderr.contains("latest")
      }
    }
  })
}

test "an earlier sighting counts again once it or a later one is moved away" with scenarios {
  (number, holder, recorded) =
    each((1, "bo", says("Recorded bo as sighting 8.")), (6, "Ada", eighth_is_unused(is_undated)))
  with_six_of_ada(() => {
    expect run_command("move site bo {number}").exit_code == 0
    expect run_command("identify site like1.pgm").stdout.lines()[2].ends_with("close  {holder}")
    expect run_command("record site {holder} like1.pgm") == recorded
  })
}

test "an earlier sighting's own picture is still at zero, and is already there" with scenarios {
  with_six_of_ada(() => {
    expect run_command("identify site a1.pgm --top 1") == says("""
      1 known animal looks close (distance 55 or less), of 2 in the catalog.
      rank  distance  looks  animal
         1      0.00  close  Ada
      """)
    expect run_command("record site Ada a1.pgm --anyway")
      == trouble(`"a1.pgm": it's already in the catalog, as sighting 1`)
  })
}

test "a turned or 16-bit copy of an earlier sighting is at zero too" with scenarios {
  shell = invent.photograph(1, 1)
  grays = plain_pattern.pixels(shell)
  turned = List.filled_by(320 * 320, i => grays[(319 - i % 320) * 320 + i / 320])
  copies = [
    picture.Picture(320, 320, 255, turned),
    picture.Picture(320, 320, 65_535, grays.map(gray => gray * 257)),
  ]

  with_six_of_ada(() => {
    write_file("first.pgm", shell.encode())
    expect run_command("record site Ada first.pgm --anyway").exit_code == 0
    for seen in copies {
      write_file("copy.pgm", seen.encode())
      expect run_command("record site Ada copy.pgm")
        == trouble(`"copy.pgm": it's already in the catalog, as sighting 8`)
      expect run_command("identify site copy.pgm").stdout.lines()[2] == "   1      0.00  close  Ada"
    }
  })
}

// Returns a1.pgm with a run of its pixels changed.
fn retouched_a1(pixels: Size) -> List<u8> {
  var file = specks(7)
  for at in 2032..2032 + pixels { file[at] ^= 128 }
  file
}

test "a copy of an earlier sighting counts with 32 of its spots, and not with 31" with scenarios {
  with_six_of_ada(() => {
    write_file("copy32.pgm", retouched_a1(128))
    write_file("copy31.pgm", retouched_a1(126))
    own = pattern_in("a1.pgm")
    expect pattern_in("copy32.pgm").count(spot => own.has(spot)) == 32
    expect pattern_in("copy31.pgm").count(spot => own.has(spot)) == 31

    expect run_command("identify site copy31.pgm")
      == judged_by("copy31.pgm", ["a2.pgm", "a3.pgm", "a4.pgm", "a5.pgm", "a6.pgm"])
    expect run_command("identify site copy32.pgm") == judged_by("copy32.pgm", ["a1.pgm"])
  })
}

test "damage to an earlier sighting is noticed, though it doesn't count" with scenarios {
  with_six_of_ada(() => {
    var saved = bytes_in("site")
    saved[catalog.front_size(saved, saved.size)] ^= 4
    write_file("site", saved)
    expect run_command("identify site bo.pgm") == trouble(`"site": the catalog is damaged`)
  })
}
