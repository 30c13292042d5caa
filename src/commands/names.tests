// Which new names are allowed, which are taken, and which animal a name means.
import random
import server/scenarios { read_file_bytes, run_command, write_file }
import ../catalog { Catalog, Label }
import ../fixtures { pattern_of, specks }
import ../hamming
import ../layout { as_older }
import ../naming { name_rule }
import ./tool { says, sheet, taken, trouble, with_tool }

test "a name that's blank, or pasted with a space that doesn't show, is refused" with scenarios {
  name = each("ada\u{a0}", "\u{feff}ada", "\u{3000}", "\u{200b}")
  with_tool(() => {
    expect run_command("add site ada.pgm").exit_code == 0
    write_file("{name}.pgm", specks(2))
    expect run_command(each("add site cy --name {name}", "add site {name}.pgm")).exit_code == 2
    expect run_command("list site") == says("ada")
  })
}

// The spaces beyond ASCII, and the marks that take no room and stand by themselves.
fn blanks() -> List<Char> {
  codes = List.filled_by(0x1_0000, i => u32(128 + i))
  spaces = codes.filter_map(code => Char.of(code)).filter(c => c.is_space())
  spaces + "\u{ad}\u{180e}\u{200b}\u{2060}\u{3164}\u{feff}".char_list()
}

test "no new name starts or ends with a blank of any kind" with scenarios {
  with_tool(() => {
    for name in blanks().flat_map(c => ["{c}", "{c}a", "a{c}"]) {
      write_file("{name}.pgm", specks(2))
      expect run_command("add site cy --name {name}").exit_code == 2
      expect run_command("add site {name}.pgm").exit_code == 2
    }

    expect read_file_bytes("site") is none
  })
}

test "a new name can't end in a mark that hides behind its last letter, or be blank Braille"
    with scenarios {
  with_tool(() => {
    expect run_command("add site ada.pgm").exit_code == 0
    before = read_file_bytes("site")
    for name in ["Bo\u{200c}", "Bo\u{200d}", "Bo\u{34f}", "Bo\u{e0041}", "\u{2800}"] {
      added = run_command("add site cy --name {name}")
      expect added.exit_code == 2 and added.stdout == "" and added.stderr.contains("printable")
      expect run_command("move site {name} 1 --new") == run_command("move site 'Bo ' 1 --new")
      write_file("{name}.pgm", specks(2))
      expect run_command("add site {name}.pgm").stderr.contains("its name won't do")
    }

    expect read_file_bytes("site") == before
  })
}

test "add and move refuse a new name in the same words" with scenarios {
  with_tool(() => {
    expect run_command("add site ada.pgm").exit_code == 0
    expect run_command("add site cy --name 'Bo '") == trouble("--name: {name_rule} (see --help)")
    expect run_command("move site 'Bo ' 1 --new") == trouble("a new name {name_rule}")
  })
}

test "a new name may have a space inside, or end in an accent or an emoji" with scenarios {
  name = each("Old\u{a0}Bo", "Zoe\u{308}", "\u{2764}\u{fe0f}", "亀")
  with_tool(() => {
    expect run_command("add site cy --name {name}").exit_code == 0
    expect run_command("list site") == says("{name}")
  })
}

test "a catalog that already has a name with a blank end can still be used" with scenarios {
  var known = Catalog()
  known.add(Label { name: "cy\u{a0}" }, hamming.end_to_end(pattern_of(specks(3))))
  with_tool(() => {
    write_file("site", layout.encode(known))
    expect run_command("identify site cy").exit_code == 0
    expect run_command("add site ada.pgm").exit_code == 0
    expect run_command("list site") == says("ada\ncy\u{a0}")
  })
}

test "an animal that was saved with an invisible end still takes sightings" with scenarios {
  name = each("Bo\u{200c}", "\u{2800}")
  var known = Catalog()
  known.add(Label { name }, List.filled(32 * 32, u8(1)))
  with_tool(() => {
    write_file("site", layout.encode(known))
    expect run_command("record site {name} cy --anyway") == says("Recorded {name} as sighting 2.")
    expect run_command("add site ada.pgm").exit_code == 0
    expect run_command("move site {name} 3").exit_code == 0
    expect run_command("identify site ada.pgm").stdout.lines()[2..]
      == ["   1      0.00  close  {name}"]
  })
}

test "a name that reads the same as another is taken" with scenarios {
  with_tool(() => {
    write_file("Old Bo.pgm", specks(1))
    write_file("Old\u{a0}B\u{200b}o.pgm", specks(2))
    expect run_command("add site ada.pgm --name Zo\u{eb}").exit_code == 0
    expect run_command("add site cy --name Zoe\u{308}") == taken("Zoe\u{308}")
    expect run_command("add site 'Old Bo.pgm' Old\u{a0}B\u{200b}o.pgm")
      == taken("Old\u{a0}B\u{200b}o")
    expect run_command("add site cy --name zoe\u{308}")
      == says("Added 1 animal. The catalog has 2.")
    expect run_command("list site") == says("Zo\u{eb}\nzoe\u{308}")
  })
}

// The names in a row all read the same, and those in different rows don't.
const spellings: List<List<Text>> = [
  ["Zo\u{eb}", "Zoe\u{308}", "Zoe\u{34f}\u{308}", "Z\u{ad}o\u{eb}\u{fe0f}"],
  ["Zoe", "Zo\u{200d}e", "Z\u{e0041}oe"],
  ["zoe", "z\u{3164}oe"],
  ["Old Bo", "Old\u{a0}Bo", "Old\u{3000}Bo", "Old\u{1680}Bo", "Old\u{2000}\u{200b}Bo"],
  ["OldBo", "Old\u{200b}Bo", "Old\u{feff}Bo", "Old\u{180e}Bo"],
  ["Old  Bo", "Old\u{202f}\u{2009}Bo"],
  ["\u{1ead}", "a\u{323}\u{302}", "a\u{302}\u{323}", "\u{e2}\u{200c}\u{323}"],
  ["\u{ac00}", "\u{1100}\u{1161}"],
  ["Kfi", "\u{212a}fi"],
  ["K\u{fb01}"],
]

test "add refuses just the names that read the same, even if the catalog has two such" (seed: Int)
    with scenarios {
  set_time_limit(120s)
  var rng = random.new(seed), known = Catalog(), used = List<Int>()
  if rng.below(2) == 0 {
    used.push(rng.below(spellings.size))
    for name in spellings[used[0]].last_items(2) { known.add(Label { name }, rng.bytes(32 * 32)) }
  }

  var listed = known.animals()
  with_tool(() => {
    if not used.is_empty() { write_file("site", layout.encode(known)) }
    for _ in 0..4 {
      rows = List.filled_by(1 + rng.below(3), _ => Int(rng.below(spellings.size)))
      names = rows.map(row => copy spellings[row][rng.below(spellings[row].size)])
      for name in names { write_file(name, specks(1)) }
      answer = run_command("add site '{names.join("' '")}'")
      is_taken = List.filled_by(rows.size, i => used.has(rows[i]) or rows[..i].has(rows[i]))
      if is_taken.find(true) is some(first) {
        expect answer == taken(names[first])
      } else {
        expect answer.exit_code == 0
        used.extend(rows)
        listed.extend(names)
      }

      expect run_command("list site").stdout == listed.sorted().map(name => "{name}\n").join("")
    }

    if not used.is_empty() {
      expect run_command("identify site cy --top 99").stdout.lines().size == 2 + listed.size
    }
  })
}

test "a name means the animal with exactly it, or else the only one that reads the same"
    with scenarios {
  var known = Catalog()
  for name in ["Zo\u{eb}", "Zoe\u{308}", "cy\u{a0}"] {
    known.add(Label { name }, List.filled(32 * 32, u8(1)))
  }

  with_tool(() => {
    write_file("site", as_older(known))
    expect run_command("history site --name Zo\u{eb}") == sheet(["1|-|Zo\u{eb}|-"])
    expect run_command("history site --name Zoe\u{308}") == sheet(["2|-|Zoe\u{308}|-"])
    expect run_command("history site --name cy\u{a0}") == sheet(["3|-|cy\u{a0}|-"])
    expect run_command("history site --name 'cy '") == sheet(["3|-|cy\u{a0}|-"])
    expect run_command("history site --name Z\u{ad}o\u{eb}") == trouble(
      "\"site\": several animals' names read the same as Z\u{ad}o\u{eb}, so copy one from `list`"
    )
  })
}
