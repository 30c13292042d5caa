// What the tests in this folder share. They run the real main on a simulated machine.
import server/scenarios { CommandResult, read_file_bytes, run_command, write_file }
import ../fixtures { blank, pattern_of, specks, specks_again }
import ../main
import ../ranking { Candidate, Ranking }
import ../report

// Runs a test's commands on a machine with three pictures that have patterns, and a blank one.
pub fn with_tool(scene: fn()) {
  scenarios.run(main.main, autostart: false, files: [("shell-0001.pgm", "real")], () => {
    write_file("ada.pgm", specks(1))
    write_file("bo.2.pgm", specks(2))
    write_file("cy", specks(3))
    write_file("blank.pgm", blank)
    scene()
  })
}

// Runs a test's commands on a catalog of ada, Old Bo and twin. "twin" is really ada, as are the
// pictures p4 and p6.
pub fn with_site(scene: fn()) {
  with_tool(() => {
    write_file("Old Bo.pgm", specks(2))
    write_file("twin.pgm", specks_again(1, 3))
    write_file("day/p4.pgm", specks_again(1, 4))
    write_file("day/p5.pgm", specks(5))
    write_file("day/p6.pgm", specks_again(1, 6))
    expect run_command("add site ada.pgm 'Old Bo.pgm' twin.pgm --date 2026-05-03")
      == says("Added 3 animals. The catalog has 3.")
    scene()
  })
}

pub fn bytes_in(file: Str) -> List<u8> {
  read_file_bytes(file) else panic("the test made that file")
}

pub fn pattern_in(file: Str) -> List<[u8; 32]> { pattern_of(bytes_in(file)) }

pub fn says(line: Str) -> CommandResult { CommandResult { stdout: "{line}\n" } }

pub fn trouble(message: Str) -> CommandResult {
  CommandResult { exit_code: 2, stderr: "tortoise: {message}\n" }
}

pub fn taken(name: Str) -> CommandResult {
  trouble("\"site\": the name {name} is taken, so nothing was added")
}

pub fn too_coarse(file: Str) -> CommandResult {
  trouble("\"{file}\": it's too coarse, with fewer than 64 rows or columns that aren't copies")
}

// What `history` prints, given its rows with a bar for each tab.
pub fn sheet(rows: [Str]) -> CommandResult {
  lines = rows.map(row => row.replace("|", "\t") + "\n")
  CommandResult { stdout: "sighting\tdate\tanimal\tpicture\n" + lines.join("") }
}

// The report on a ranking from `plain.ranking`, for a catalog of this many animals.
pub fn report_on(ranked: [(Int, Text)], animals: Size, top: Size = 5) -> Text {
  report.text(Ranking {
    animals,
    close: ranked.count(((score, _)) => score <= 55 * 32),
    likeliest: ranked.first_items(top).map(((score, name)) => Candidate { score, name }),
  })
}

pub const bad_dates: List<Text> = [
  "2025-02-29", "1900-02-29", "2026-04-31", "2026-13-01", "2026-00-10", "2026-05-00", "2026-5-3",
  "20260503", "2026/05/03", "26-05-03", "+026-05-03", "2026-+5-03", "12026-05-03", " 2026-05-03",
  "2026-05-03 ", "2026-05-03T00:00:00Z", "today", "",
]
