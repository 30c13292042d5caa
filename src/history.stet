// Lays out sightings for a spreadsheet.
import ./catalog { Label }

data Row { number: Size, label: Label }

// Rows go by name, then by date with the undated first, and then by number.
fn Row.order(self) -> (Str, Int, Size) {
  day = if @label.date is some(date) { date.year * 10_000 + date.month * 100 + date.day } else { 0 }
  (@label.name[..], day, @number)
}

// Returns a row for each of one animal's sightings, or of all.
fn rows(labels: [Label], only: Str?) -> List<Row> {
  List
    .filled_by(labels.size, i => Row { number: i + 1, label: labels[i] })
    .filter(row => only is none or only == row.label.name)
    .sorted_by(row => row.order())
}

fn Row.line(self) -> Text {
  date = @label.date?.text() else "-"
  "{@number}\t{date}\t{@label.name}\t{@label.picture else "-"}"
}

pub fn text(labels: [Label], only: Str?) -> Text {
  lines: List<Text> = ["sighting\tdate\tanimal\tpicture"]
  (lines + rows(labels, only).map(row => row.line())).join("\n")
}
