// Catalogs that are missing, damaged, read in pieces or from an earlier release.
import crc
import random
import server/scenarios { read_file, read_file_bytes, run_command, write_file }
import ../catalog { Catalog, Label }
import ../catalog_pieces { sightings_in_piece }
import ../fixtures { blank, first_release_answer, first_sample, pattern_of, specks }
import ../hamming
import ../invent
import ../layout { as_older }
import ../ranking
import ../report
import ./tool { bytes_in, says, trouble, with_tool }

test "a file that isn't a catalog is never written over" with scenarios {
  with_tool(() => {
    expect run_command("add blank.pgm cy")
      == trouble(`"blank.pgm": it isn't a catalog that this version can read`)
    expect read_file("blank.pgm") == blank
  })
}

test "a missing or damaged catalog is refused, and left as it was" with scenarios {
  command =
    each("record site ada cy --anyway", "move site ada 2", "move site Di 1 --new", "history site")
  with_tool(() => {
    expect run_command(command) == trouble(`"site": no such file or folder`)
    expect read_file_bytes("site") is none
    expect run_command("add site ada.pgm bo.2.pgm").exit_code == 0
    var damaged = bytes_in("site")
    damaged[damaged.size - 1] ^= 4
    write_file("site", damaged)
    expect run_command(command) == trouble(`"site": the catalog is damaged`)
    expect read_file_bytes("site") == damaged
  })
}

// A catalog of three pieces. Only its last animal is from a picture, which is the one in `cy`.
fn crowd() -> Catalog {
  var known = Catalog(), rng = random.new(1)
  for i in 0..2 * sightings_in_piece {
    known.add(Label { name: "animal {i}" }, rng.bytes(32 * (32 + 3 * i % 97)))
  }

  known.add(Label { name: "cy" }, hamming.end_to_end(pattern_of(specks(3))))
  known
}

test "a catalog that's read in pieces is ranked as it would be whole" with scenarios {
  with_tool(() => {
    write_file("site", layout.encode(crowd()))
    whole = ranking.rank(crowd(), pattern_of(specks(3)), 99)
    expect run_command("identify site cy --top 99") == says(report.text(whole))
  })
}

test "right checksums don't excuse a bad name in a catalog that's read in pieces" with scenarios {
  // A name that's there twice is only wrong in an older catalog.
  last: u8 = each('2', '\n', ' ')
  var saved = if last == '2' { as_older(crowd()) } else { layout.encode(crowd()) }
  at = saved.find_bytes("animal 63") else panic("the crowd has that many")
  saved[at + 8] = last
  checked = layout.head_size - 8
  checksum = crc.crc32(0, saved[checked..layout.front_size(saved, saved.size)])
  saved[..].store_le32(checked - 4, checksum)
  with_tool(() => {
    write_file("site", saved)
    expect run_command("identify site cy")
      == trouble(`"site": it isn't a catalog that this version can read`)
  })
}

test "damage to any piece of a catalog is noticed" with scenarios {
  with_tool(() => {
    var saved = layout.encode(crowd())
    saved[each(20, 25, 40, 2000, saved.size / 2, saved.size - 1)] ^= 4
    write_file("site", saved)
    expect run_command("identify site cy") == trouble(`"site": the catalog is damaged`)
  })
}

test "a catalog in the first layout can be searched and added to" with scenarios {
  with_tool(() => {
    write_file("site", first_sample)
    write_file("seen", invent.photograph(1, 2).encode())
    expect run_command("identify site seen --top 1").stdout.lines()[2] == first_release_answer
    expect run_command("add site cy") == says("Added 1 animal. The catalog has 3.")
    expect run_command("identify site seen --top 1").stdout.lines()[2] == first_release_answer
    expect run_command("list site") == says("cy\nshell-0001\nshell-0002")
  })
}

test "a catalog in the first layout takes a record or a move" with scenarios {
  with_tool(() => {
    write_file("site", first_sample)
    write_file("seen", invent.photograph(1, 2).encode())
    expect run_command("record site shell-0001 seen") == says("Recorded shell-0001 as sighting 3.")
    write_file("site", first_sample)
    expect run_command("move site shell-0001 1").exit_code == 0
    expect run_command("identify site seen").stdout.lines()[2..] == [first_release_answer]
  })
}
