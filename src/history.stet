// Lays out sightings for a spreadsheet.
import ./catalog { Label, date_order }

data Row { number: Size, label: Label }

// Rows go by name, then by date with the undated first, and then by number.
spec fn Row.may_precede(self, next: Row) -> Bool {
  if @label.name != next.label.name { return @label.name.bytes < next.label.name.bytes }
  if @label.date == next.label.date { return @number <= next.number }
  later = next.label.date else return false
  date = @label.date else return true
  (date.year, date.month, date.day) < (later.year, later.month, later.day)
}

fn Row.order(self) -> (Str, Int, Size) { (@label.name[..], date_order(@label.date), @number) }

// Returns a row for each of one animal's sightings, or of all.
fn rows(labels: [Label], only: Str?) -> List<Row> {
  // Each of those sightings is there once, under its own number.
  claim result.all_distinct(row => row.number)
  claim every row in result {
    labels.get(row.number - 1) == row.label and (only is none or only == row.label.name)
  }

  claim every i, label in labels {
    if only is none or only == label.name {
      any row in result { row.number == i + 1 }
    }
  }

  claim every i in 1..result.size { result[i - 1].may_precede(result[i]) }

  List
    .filled_by(labels.size, i => Row { number: i + 1, label: labels[i] })
    .filter(row => only is none or only == row.label.name)
    .sorted_by(row => row.order())
}

fn Row.line(self) -> Text {
  date = @label.date?.text() else "-"
  "{@number}\t{date}\t{@label.name}\t{@label.picture else "-"}"
}

pub fn text(labels: [Label], only: Str?) -> Text {
  lines: List<Text> = ["sighting\tdate\tanimal\tpicture"]
  (lines + rows(labels, only).map(row => row.line())).join("\n")
}
