// Every count of a drawer side by side, and how the checked count is divided.
import fields
import extra/data_table
import ../../share/cash { Denomination, Pieces }
import ../../src/closing { FirstCount }
import ../../src/records { Record }
import ./cash_views { Piece, dollars }

data PileRow {
  denomination: Denomination,
  first: Pieces,
  recount: Pieces?,
  checked: Pieces?,  // if this pile has been checked
  leave: Pieces?,
  deposit: Pieces?,
}

PileRow is fields.Fields

pub view CountsTable(first: FirstCount, record: Record) {
  live rows = Denomination.all
    .map(it => row_for(it, first, record))
    .filter(row => row.first > 0 or first.asked.has(row.denomination) or row.checked is not none)
  live columns = [
    data_table.column("denomination", "Pile", sortable: false),
    data_table.column("first", "Count", sortable: false),
    data_table.column("recount", "Recount", sortable: false, hidden: first.asked.is_empty()),
    data_table.column("checked", "Check", sortable: false, hidden: record.checks.is_empty()),
    data_table.column("value", "Value", numeric: true, has_data: false),
    data_table.column("leave", "Leave", sortable: false, hidden: record.final_count is none),
    data_table.column("deposit", "Deposit", sortable: false, hidden: record.final_count is none),
  ]
  live table = data_table.table(@rows, row => row.denomination.name, @columns)

  <data_table.Table table={@table} label="Counts" empty="The drawer was empty." cards={false}>
    view cell(row, field) {
      match field {
        "denomination" => <Piece denomination={row.denomination}/>
        "recount" => <RecountCell row={row} is_asked={first.asked.has(row.denomination)}/>
        "checked" => <CheckCell row={row}/>
        "value" => "{dollars(row.denomination.times(row.checked else row.recount else row.first))}"
        else => "{@table.cell_text(row, field)}"
      }
    }
  </data_table.Table>
}

fn row_for(denomination: Denomination, first: FirstCount, record: Record) -> PileRow {
  is_checked = record.checks.any(check => check.found.of(denomination) is not none)
  PileRow {
    denomination,
    first: first.tally.of(denomination),
    recount: if first.asked.has(denomination) {
      record.final_count?.tally.of(denomination)
    } else {
      none
    },
    checked: if is_checked { record.checked_count?.tally.of(denomination) } else { none },
    leave: record.checked_count?.split.change.of(denomination),
    deposit: record.checked_count?.split.deposit.of(denomination),
  }
}

view RecountCell(row: PileRow, is_asked: Bool) {
  match row.recount {
    some(pieces) if pieces != row.first => <mark title="Changed in the recount">"{pieces}"</mark>
    some(pieces) => "{pieces}"
    none => if is_asked { <span class="muted">"asked"</span> }
  }
}

view CheckCell(row: PileRow) {
  pieces = row.checked else return

  if pieces == (row.recount else row.first) {
    "{pieces}"
  } else {
    <mark title="Changed by check">"{pieces}"</mark>
  }
}
