// Saving a change while a colleague makes another, or while things fail. The commands' other tests
// are in commands/.
import server/scenarios { check_all_or_nothing, check_concurrent, run_command, write_file }
import ./catalog { Catalog }
import ./commands/tool { with_site, with_tool }

test "two commands at once act as if one ran after the other" with scenarios {
  set_time_limit(120s)
  other =
    each("add site cy", "add site cy --name bo.2", "add site cy --name b\u{200b}o.2", "list site")
  with_tool(() => {
    if each(true, false) { expect run_command("add site ada.pgm").exit_code == 0 }
    check_concurrent("add site bo.2.pgm", other, reads: ["list site"])
  })
}

test "a record or a move takes turns with a colleague's change" with scenarios {
  set_time_limit(120s)
  (mine, theirs) = each(
    ("record site ada day/p4.pgm", "record site twin day/p4.pgm"),
    ("record site twin day/p4.pgm", "move site ada 3"),
    ("move site ada 3", "record site twin day/p4.pgm"),
    ("move site ada 3", "move site twin 1"),
    ("move site cy 3 --new", "add site cy"),
  )

  with_site(() => check_concurrent(mine, theirs, reads: ["history site"]))
}

test "whatever fails during an add, the catalog is the old one or the new one" with scenarios {
  set_time_limit(120s)
  with_tool(() => {
    expect run_command("add site ada.pgm").exit_code == 0
    check_all_or_nothing("add site bo.2.pgm cy", reads: ["list site"])
  })
}

test "whatever fails during a record, the catalog is the old one or the new one" with scenarios {
  set_time_limit(120s)
  var known = Catalog()
  known.add(Label { name: "ada" }, List.filled(32 * 32, u8(1)))
  with_tool(() => {
    write_file("site", layout.encode(known))
    check_all_or_nothing("record site ada cy --anyway", reads: ["history site"])
  })
}

// Like main, but `add` makes its patterns up. Reading pictures takes so long that the tests above
// may run out of time before they have tried every fault.
fn main_without_pictures() -> u8 {
  command = cli.read<Command>("tortoise") catch e { return cli.report(e) }
  :add(file, pictures, _) = command else return main()
  {
    labels = pictures.map(shell => Label { name: name_after(shell) })
    var patterns = Patterns()
    for label in labels { patterns.push(List.filled(32 * 32, label.name[0])) }
    _ = save_animals(file, labels, patterns)
    0
  } catch e {
    io.report(exit_trouble, "tortoise: {e}")
  }
}

test "whatever fails during a save, the catalog is the old one or the new one" with scenarios {
  scenarios.run(main_without_pictures, autostart: false, () => {
    if each(true, false) { expect run_command("add site ada").exit_code == 0 }
    check_all_or_nothing("add site bo cy", reads: ["list site"])
  })
}

test "whatever fails during a move, the catalog is the old one or the new one" with scenarios {
  scenarios.run(main_without_pictures, autostart: false, () => {
    expect run_command("add site ada bo cy").exit_code == 0
    check_all_or_nothing("move site ada 2 3", reads: ["history site"])
  })
}
