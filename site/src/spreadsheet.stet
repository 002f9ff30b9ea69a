// A month's closings as a spreadsheet, in CSV.
import csv
import locale
import time
import ../../share/money { Usd }
import ../../src/summaries { Summary }

// In a `:words` column, a name such as 007 is kept from being read as a number.
data Column { heading: Text, format: csv.ColumnFormat, cells: List<Text> }

fn columns_for(closings: [Summary]) -> List<Column> {
  [
    column("Date", :general, closings.map(it => day(it.started_at))),
    column("Drawer", :words, closings.map(it => it.drawer)),
    column("Cashier", :words, closings.map(it => it.cashier)),
    column("Status", :words, closings.map(it => it.stage.label)),
    amounts("Expected", closings.map(it => it.figures?.expected)),
    amounts("Counted", closings.map(it => it.figures?.counted)),
    amounts("Difference", closings.map(it => it.figures?.difference)),
    amounts("Deposit", closings.map(it => it.figures?.deposit)),
    column("Mark", :general, closings.map(it => it.marks.map(mark => mark.label).join("; "))),
    amounts("Expected at first count", closings.map(it => it.figures?.expected_at_first_count)),
    column("Checked by", :words, closings.map(it => it.figures?.checked_by else "")),
    amounts("Cashier counted", closings.map(it => it.figures?.cashier_counted)),
  ]
}

pub fn of(closings: [Summary]) -> Text {
  columns = columns_for(closings)
  var sheet = csv.Writer.for_people(',', columns.map(it => it.format))
  sheet.write_row(columns.map(it => it.heading))
  for row in 0..closings.size { sheet.write_row(columns.map(it => it.cells[row])) }
  "\u{feff}{sheet.take_text()}"  // Excel needs this mark to read it as UTF-8.
}

fn column(heading: Str, format: csv.ColumnFormat, take cells: List<Text>) -> Column {
  Column { heading, format, cells }
}

// These have no dollar sign, so that they can be added up.
fn amounts(heading: Str, cells: [Usd?]) -> Column {
  column(heading, :general, cells.map(cell => cell.map(amount => "{amount}") else ""))
}

fn day(moment: Moment) -> Text { "{locale.local_date(moment) else time.date(moment)}" }
