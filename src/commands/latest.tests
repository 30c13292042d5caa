// An animal is matched by its five latest sightings, and by an earlier one only at zero.
import random
import time { Date }
import server/scenarios { CommandResult, run_command, write_file }
import ../catalog { Catalog, Label }
import ../fixtures { specks, specks_again }
import ../invent
import ../layout
import ../picture
import ../plain
import ../plain_pattern
import ./tool { bytes_in, pattern_in, report_on, says, sheet, trouble, with_tool }

// Ada has six sightings of one day. The first looks like like1.pgm, and like none of her others.
fn with_six_of_ada(scene: fn()) {
  with_tool(() => {
    write_file("a1.pgm", specks(7))
    write_file("like1.pgm", specks_again(7, 1))
    for day in 2..=6 { write_file("a{day}.pgm", specks_again(1, day)) }
    write_file("bo.pgm", specks(2))
    expect run_command(
      "add site a1.pgm a2.pgm a3.pgm a4.pgm a5.pgm a6.pgm bo.pgm --date 2026-05-03"
    ) == says("Added 7 animals. The catalog has 7.")
    expect run_command("move site Ada 1 2 3 4 5 6 --new")
      == says("Moved 6 sightings to Ada. The catalog has 2 animals.")
    scene()
  })
}

// What `identify` would give if Ada had just these pictures, and bo his one.
fn judged_by(shell: Str, pictures: [Str]) -> CommandResult {
  sightings = pictures.map(file => (Text("Ada"), pattern_in(file)))
  all = plain.ranking(pattern_in(shell), sightings + [("bo", pattern_in("bo.pgm"))])
  is_any_close = all.any(((score, _)) => score <= 55 * 32)
  CommandResult { exit_code: if is_any_close { 0 } else { 1 }, stdout: report_on(all, 2) + "\n" }
}

const is_undated = "an undated sighting is earlier than any dated one"

fn eighth_is_unused(why: Str) -> CommandResult {
  CommandResult {
    stdout: "Recorded Ada as sighting 8.\n",
    stderr: "tortoise: new pictures won't be matched against sighting 8, "
      + "which isn't among Ada's five latest, since {why}\n",
  }
}

test "an animal is judged by its five latest sightings, as new ones are recorded" with scenarios {
  with_six_of_ada(() => {
    stranger = run_command("identify site like1.pgm")
    expect stranger.exit_code == 1
    expect stranger == judged_by("like1.pgm", ["a2.pgm", "a3.pgm", "a4.pgm", "a5.pgm", "a6.pgm"])
    expect run_command("record site Ada like1.pgm")
      == trouble(`"like1.pgm": it looks far from Ada, so check the name, or give --anyway`)

    // This is much the nearest to her second sighting, which only a dated one pushes out. It isn't
    // at zero from it, or that would count however early it was.
    var like2 = specks_again(1, 2)
    for at in 100..like2.size by 97 { like2[at] ^= 128 }
    write_file("like2.pgm", like2)
    write_file("undated.pgm", specks(1))
    write_file("june.pgm", specks_again(1, 9))
    before = run_command("identify site like2.pgm")
    expect run_command("record site Ada undated.pgm") == eighth_is_unused(is_undated)
    expect run_command("identify site like2.pgm") == before
    expect run_command("record site Ada june.pgm --date 2026-06-10")
      == says("Recorded Ada as sighting 9.")

    after = run_command("identify site like2.pgm")
    expect after.exit_code == 0 and after != before
    expect after == judged_by("like2.pgm", ["a3.pgm", "a4.pgm", "a5.pgm", "a6.pgm", "june.pgm"])
    expect run_command("history site --name Ada") == sheet([
      "8|-|Ada|undated.pgm",
      "1|2026-05-03|Ada|a1.pgm",
      "2|2026-05-03|Ada|a2.pgm",
      "3|2026-05-03|Ada|a3.pgm",
      "4|2026-05-03|Ada|a4.pgm",
      "5|2026-05-03|Ada|a5.pgm",
      "6|2026-05-03|Ada|a6.pgm",
      "9|2026-06-10|Ada|june.pgm",
    ])
  })
}

test "record says when a sighting isn't among the five latest, and why" with scenarios {
  (option, why) = each(("", is_undated), ("--date 2026-05-02", "at least five have later dates"))
  with_six_of_ada(() => {
    write_file("again.pgm", specks_again(1, 9))
    expect run_command("record site Ada again.pgm {option}") == eighth_is_unused(why)
  })
}

test "record warns just when history doesn't end with the sighting among five" (seed: Int)
    with scenarios {
  set_time_limit(120s)
  var known = Catalog(), rng = random.new(seed)
  dates = ["-", "0000-01-01", "2026-01-02", "9999-12-31"]
  for (name, count) in [("ada", 4 + rng.below(5)), ("Ada", rng.below(7))] {
    for _ in 0..count {
      known.add(Label { name, date: Date.parse(dates[rng.below(4)]) }, rng.bytes(32 * 32))
    }
  }

  number = known.labels.size + 1
  with_tool(() => {
    for date in dates {
      write_file("site", layout.encode(known))
      dated = if date == "-" { "" } else { "--date {date}" }
      answer = run_command("record site a\u{200b}da cy --anyway {dated}")
      expect answer.exit_code == 0 and answer.stdout == "Recorded ada as sighting {number}.\n"

      rows = run_command("history site --name ada").stdout
      if rows.lines().last_items(5).any(row => row.starts_with("{number}\t")) {
        expect answer.stderr == ""
      } else {
        expect answer.stderr.lines().size == 1 and answer.stderr.contains("latest")
      }
    }
  })
}

test "an earlier sighting counts again once it or a later one is moved away" with scenarios {
  (number, holder, recorded) =
    each((1, "bo", says("Recorded bo as sighting 8.")), (6, "Ada", eighth_is_unused(is_undated)))
  with_six_of_ada(() => {
    expect run_command("move site bo {number}").exit_code == 0
    expect run_command("identify site like1.pgm").stdout.lines()[2].ends_with("close  {holder}")
    expect run_command("record site {holder} like1.pgm") == recorded
  })
}

test "an earlier sighting's own picture is still at zero, and is already there" with scenarios {
  with_six_of_ada(() => {
    expect run_command("identify site a1.pgm --top 1") == says("""
      1 known animal looks close (distance 55 or less), of 2 in the catalog.
      rank  distance  looks  animal
         1      0.00  close  Ada
      """)
    expect run_command("record site Ada a1.pgm --anyway")
      == trouble(`"a1.pgm": it's already in the catalog, as sighting 1`)
  })
}

test "a turned or 16-bit copy of an earlier sighting is at zero too" with scenarios {
  shell = invent.photograph(1, 1)
  grays = plain_pattern.pixels(shell)
  turned = List.filled_by(320 * 320, i => grays[(319 - i % 320) * 320 + i / 320])
  copies = [
    picture.Picture(320, 320, 255, turned),
    picture.Picture(320, 320, 65_535, grays.map(gray => gray * 257)),
  ]

  with_six_of_ada(() => {
    write_file("first.pgm", shell.encode())
    expect run_command("record site Ada first.pgm --anyway").exit_code == 0
    for seen in copies {
      write_file("copy.pgm", seen.encode())
      expect run_command("record site Ada copy.pgm")
        == trouble(`"copy.pgm": it's already in the catalog, as sighting 8`)
      expect run_command("identify site copy.pgm").stdout.lines()[2] == "   1      0.00  close  Ada"
    }
  })
}

// Returns a1.pgm with a run of its pixels changed.
fn retouched_a1(pixels: Size) -> List<u8> {
  var file = specks(7)
  for at in 2032..2032 + pixels { file[at] ^= 128 }
  file
}

test "a copy of an earlier sighting counts with 32 of its spots, and not with 31" with scenarios {
  with_six_of_ada(() => {
    write_file("copy32.pgm", retouched_a1(128))
    write_file("copy31.pgm", retouched_a1(126))
    own = pattern_in("a1.pgm")
    expect pattern_in("copy32.pgm").count(spot => own.has(spot)) == 32
    expect pattern_in("copy31.pgm").count(spot => own.has(spot)) == 31

    expect run_command("identify site copy31.pgm")
      == judged_by("copy31.pgm", ["a2.pgm", "a3.pgm", "a4.pgm", "a5.pgm", "a6.pgm"])
    expect run_command("identify site copy32.pgm") == judged_by("copy32.pgm", ["a1.pgm"])
  })
}

test "damage to an earlier sighting is noticed, though it doesn't count" with scenarios {
  with_six_of_ada(() => {
    var saved = bytes_in("site")
    saved[layout.front_size(saved, saved.size)] ^= 4
    write_file("site", saved)
    expect run_command("identify site bo.pgm") == trouble(`"site": the catalog is damaged`)
  })
}
