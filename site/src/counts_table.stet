// Every count of a drawer side by side, and how the final one was divided.
import fields
import extra/data_table
import ../../share/cash { Denomination, Pieces }
import ../../src/closing { FinalCount, FirstCount }
import ./cash_views { Piece, dollars }

data PileRow {
  denomination: Denomination,
  first: Pieces,
  recount: Pieces?,
  leave: Pieces?,
  deposit: Pieces?,
}

PileRow is fields.Fields

pub view CountsTable(first: FirstCount, final_count: FinalCount?) {
  live rows = Denomination.all
    .filter(it => first.tally.of(it) > 0 or first.asked.has(it))
    .map(it => row_for(it, first, final_count))
  live columns = [
    data_table.column("denomination", "Pile", sortable: false),
    data_table.column("first", "Count", sortable: false),
    data_table.column("recount", "Recount", sortable: false, hidden: first.asked.is_empty()),
    data_table.column("value", "Value", numeric: true, has_data: false),
    data_table.column("leave", "Leave", sortable: false, hidden: final_count is none),
    data_table.column("deposit", "Deposit", sortable: false, hidden: final_count is none),
  ]
  live table = data_table.table(@rows, row => row.denomination.name, @columns)

  <data_table.Table table={@table} label="Counts" empty="The drawer was empty." cards={false}>
    view cell(row, field) {
      match field {
        "denomination" => <Piece denomination={row.denomination}/>
        "recount" => <RecountCell row={row} is_asked={first.asked.has(row.denomination)}/>
        "value" => "{dollars(row.denomination.times(row.recount else row.first))}"
        else => "{@table.cell_text(row, field)}"
      }
    }
  </data_table.Table>
}

fn row_for(denomination: Denomination, first: FirstCount, final_count: FinalCount?) -> PileRow {
  PileRow {
    denomination,
    first: first.tally.of(denomination),
    recount: if first.asked.has(denomination) { final_count?.tally.of(denomination) } else { none },
    leave: final_count?.split.change.of(denomination),
    deposit: final_count?.split.deposit.of(denomination),
  }
}

view RecountCell(row: PileRow, is_asked: Bool) {
  match row.recount {
    some(pieces) if pieces != row.first => <mark title="Changed in the recount">"{pieces}"</mark>
    some(pieces) => "{pieces}"
    none => if is_asked { <span class="muted">"asked"</span> }
  }
}
