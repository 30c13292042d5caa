// Pictures that show too little, and the entries that earlier releases made from them.
import random
import server/scenarios { read_file_bytes, run_command, write_file }
import ../catalog { Catalog, Label }
import ../fixtures { board, digits, sample_with_repeats, sample_without_repeats, thumbnail }
import ../hamming
import ../invent
import ../layout
import ../picture
import ../plain
import ../plain_pattern
import ./tool { report_on, says, too_coarse, trouble, with_tool }

// A board's squares all look alike, and one of this animal's spots happens to look like them.
test "a checkered calibration board isn't taken for a known animal" with scenarios {
  with_tool(() => {
    write_file("board.pgm", board(dark: 60, pale: 180))
    write_file("di.pgm", invent.photograph(1893, 1).encode())
    expect run_command("add site di.pgm").exit_code == 0
    expect run_command(each("identify site board.pgm", "add site board.pgm"))
      == trouble(`"board.pgm": its spots repeat, so it shows 2 different ones, and 32 are needed`)
  })
}

test "an enlarged thumbnail isn't taken for another animal's" with scenarios {
  with_tool(() => {
    write_file("site", sample_with_repeats)
    write_file("stranger", thumbnail(27))
    expect run_command("identify site stranger") == too_coarse("stranger")
    expect run_command("add site stranger") == too_coarse("stranger")
  })
}

test "64 rows and columns are enough, and 63 of either are too few" with scenarios {
  with_tool(() => {
    write_file("edge", digits(65, (x, y) => (x - Int(x >= 30), y - Int(y >= 11))))
    write_file("columns63", digits(64, (x, y) => (min(x, 62), y)))
    write_file("rows63", digits(64, (x, y) => (x, max(y, 1))))
    write_file("blocks", digits(72, (x, y) => (x / 3, y / 3)))
    expect run_command("add site edge") == says("Added 1 animal. The catalog has 1.")
    expect run_command("add site cy columns63") == too_coarse("columns63")
    expect run_command("identify site rows63") == too_coarse("rows63")
    expect run_command("identify site blocks") == too_coarse("blocks")

    // A copy only fails to count if it comes just after its original.
    write_file("apart", digits(64, (x, y) => (x % 60, y % 60)))
    expect run_command("add site apart") == says("Added 1 animal. The catalog has 2.")
  })
}

// Returns which of `count` lines each of `size` is a copy of, in runs of uneven lengths.
fn stretch(edit rng: random.Rng, count: Size, size: Size) -> List<Int> {
  var lines = List.filled_by(count, i => Int(i))
  for _ in count..size { lines.push(rng.below(count)) }
  lines.sorted()
}

test "a picture is refused just when it's coarse, whatever its shape, depth or size" (seed: Int)
    with scenarios {
  set_time_limit(120s)
  var rng = random.new(seed)
  (columns, rows) = [(63, 90), (90, 63), (64, 64), (63, 63), (90, 90)][rng.below(5)]
  (width, height) = [(90, 90), (300, 95), (520, 520), (900, 300), (300, 900)][rng.below(5)]
  white = [9, 255, 256, 65_535][rng.below(4)]
  grays = List.filled_by(columns * rows, _ => u16(rng.below(white + 1)))
  xs = stretch(edit rng, columns, width)
  ys = stretch(edit rng, rows, height)
  var pixels = List.filled_by(width * height, i => grays[ys[i / width] * columns + xs[i % width]])

  // One odd pixel can make a new row and a new column, even outside the square that's matched.
  if (columns, rows) == (63, 63) {
    at = [0, pixels.size - 1, rng.below(pixels.size)][rng.below(3)]
    pixels[at] = if pixels[at] == 0 { 1 } else { pixels[at] - 1 }
  }

  with_tool(() => {
    write_file("seen", picture.Picture(width, height, u16(white), pixels).encode())
    expect run_command("add site cy").exit_code == 0
    if plain.is_coarse(width, pixels) {
      expect run_command("add site seen") == too_coarse("seen")
      expect run_command("identify site seen") == too_coarse("seen")
    } else {
      expect run_command("add site seen").exit_code == 0
      expect run_command("identify site seen").stdout.lines().size == 4
    }
  })
}

test "a board that an earlier release added matches its own entries alone" with scenarios {
  with_tool(() => {
    write_file("site", sample_with_repeats)
    write_file("board.pgm", board())
    expect run_command("identify site board.pgm") == says("""
      2 known animals look close (distance 55 or less), of 4 in the catalog.
      rank  distance  looks  animal
         1      0.00  close  again
         2      0.00  close  board
      """)

    expect run_command("add site board.pgm --name third").exit_code == 2
    expect read_file_bytes("site") == sample_with_repeats
  })
}

test "a thumbnail that an earlier release added matches its own entry alone" with scenarios {
  (saved, animals) = each((sample_with_repeats, 4), (sample_without_repeats, 2))
  with_tool(() => {
    write_file("site", saved)
    write_file("seen", thumbnail(3))
    expect run_command("identify site seen") == says("""
      1 known animal looks close (distance 55 or less), of {animals} in the catalog.
      rank  distance  looks  animal
         1      0.00  close  thumb3
      """)

    expect run_command("add site seen") == too_coarse("seen")
  })
}

test "a refused picture is shown just the animals that now hold its own entries" with scenarios {
  with_tool(() => {
    write_file("site", sample_with_repeats)
    write_file("board.pgm", board())
    for name in ["board", "again"] {
      shown = run_command("history site --name {name}")
      number = shown.stdout.lines()[1].cut('\t').0
      expect run_command("move site thumb1 {number}").exit_code == 0
    }

    expect run_command("record site thumb3 cy --anyway") == says("Recorded thumb3 as sighting 5.")
    expect run_command("identify site board.pgm") == says("""
      1 known animal looks close (distance 55 or less), of 2 in the catalog.
      rank  distance  looks  animal
         1      0.00  close  thumb1
      """)
  })
}

test "a refused picture still finds its own entry among the earlier sightings" with scenarios {
  var known = layout.decode(sample_without_repeats), rng = random.new(1)
  for _ in 0..5 { known.add(Label { name: "thumb3" }, rng.bytes(32 * 32)) }
  with_tool(() => {
    write_file("site", layout.encode(known))
    write_file("seen", thumbnail(3))
    expect run_command("identify site seen").stdout.lines()[2..]
      == ["   1      0.00  close  thumb3"]
  })
}

test "a refused picture gets no match from a catalog that's missing or damaged" with scenarios {
  refusal = `"board.pgm": its spots repeat, so it shows 2 different ones, and 32 are needed`
  var damaged = copy sample_with_repeats
  damaged[each(40, damaged.size / 2, damaged.size - 1)] ^= 4
  with_tool(() => {
    write_file("board.pgm", board())
    expect run_command("identify site board.pgm")
      == trouble("{refusal}\ntortoise: \"site\": no such file or folder")
    write_file("site", damaged)
    expect run_command("identify site board.pgm")
      == trouble("{refusal}\ntortoise: \"site\": the catalog is damaged")

    // No release added this one, so the catalog isn't asked.
    expect run_command("identify site blank.pgm")
      == trouble(`"blank.pgm": it shows 0 spots, and 32 are needed`)
  })
}

// Random gray blocks, which start again after `period` of them each way.
fn tiles(seed: Int, block: Size, period: Size) -> picture.Picture {
  var rng = random.new(seed)
  grays = rng.bytes(period * period)
  pixels = List.filled_by(96 * 96, i => {
    u16(grays[i / 96 / block % period * period + i % 96 / block % period])
  })

  picture.Picture(96, 96, 255, pixels)
}

test "whichever release added a picture, it's at zero, and a refused one is shown no other entry" (
  seed: Int,
) with scenarios {
  set_time_limit(120s)
  var rng = random.new(seed)
  (block, period) = [(1, 7), (1, 40), (2, 3), (2, 20)][rng.below(4)]
  shell = tiles(seed, block, period)
  all = plain_pattern.descriptors(shell)
  if all.size < 32 { return }  // No release added such a picture.
  different = plain.without_repeats(all)

  // The first three are at zero too, or nearly, but no release made them from this picture.
  var nearly = copy all
  nearly[rng.below(all.size)][rng.below(32)] ^= 1
  var animals: List<(Text, List<[u8; 32]>)> = [
    ("a bit off", nearly),
    ("backward", all.reversed()),
    ("more", (different + plain.random_descriptors(edit rng, 32)).last_items(128)),
  ]

  var own = List<Text>()
  for (name, saved) in [("old", copy all), ("new", copy different), ("Old", copy all)] {
    if saved.size >= 32 and rng.below(3) > 0 {
      animals.push((name, copy saved))
      own.push(name)
    }
  }

  is_refused = different.size < 32 or plain.is_coarse(96, plain_pattern.pixels(shell))
  shown = if is_refused {
    own.sorted().map(name => (0, copy name))
  } else {
    plain.ranking(different, animals)
  }

  expect own.all(name => shown.has((0, copy name)))

  top = 1 + rng.below(6)
  expected = report_on(shown, animals.size, top)
  var known = Catalog()
  for (name, saved) in animals { known.add(Label { name }, hamming.end_to_end(saved)) }
  with_tool(() => {
    write_file("site", layout.encode(known))
    write_file("seen", shell.encode())
    answer = run_command("identify site seen --top {top}")
    expect answer.exit_code == if shown.is_empty() { 2 } else { 0 }
    expect answer.stdout == if shown.is_empty() { "" } else { expected + "\n" }
    expect run_command("add site seen").exit_code == if is_refused { 2 } else { 0 }
  })
}
