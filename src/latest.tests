import ./catalog { Label }
import ./history

// Returns the numbers of the sightings that aren't chosen. A date may be "-".
fn left_out(sightings: [(Str, Str)]) -> List<Int> {
  chosen = Herd(sightings.map(one => one.0), sightings.map(one => Date.parse(one.1))).is_latest
  List.filled_by(chosen.size, i => Int(i + 1)).filter(number => not chosen[number - 1])
}

test "five or fewer sightings are all among the latest" {
  expect left_out(List.filled(each(0..=5), ("a", "-"))).is_empty()
}

test "sightings of one day go by number, and each animal has five of its own" {
  date = each("-", "2026-05-03")
  expect left_out(List.filled_by(13, i => (["a", "A"][i % 2], date))) == [1, 2, 3]
}

test "the date comes before the number, and an undated sighting is earlier than any" {
  dates = ["9999-12-31", "2026-01-01", "2025-12-31", "0000-01-01", "2025-02-01", "2025-01-31", "-"]
  expect left_out(dates.map(date => ("a", date))) == [4, 7]
  expect left_out((dates[..4] + ["-", "-"]).map(date => ("a", date))) == [5]
}

test "the latest are the last five that history prints for each animal" (draws: List<u8>) {
  dates = ["-", "0000-01-01", "2025-12-31", "2026-01-02", "2026-02-01"]
  var known = Catalog()
  for draw in draws {
    label = Label { name: "{draw % 2}", date: Date.parse(dates[draw % 5]) }
    known.add(label, List.filled(32 * 32, u8(0)))
  }

  printed = known.animals().flat_map(name => {
    history.text(known.labels, name).lines()[1..].last_items(5).map(row => copy row.cut('\t').0)
  })

  expect Herd.of_catalog(known).is_latest == List.filled_by(draws.size, i => printed.has("{i + 1}"))
}
