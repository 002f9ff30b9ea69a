// The tables of a month's closings.
import fields
import locale
import extra/data_table
import extra/data_table { DataTable, FilterOption }
import ../../share/marks { Mark }
import ../../share/money { Usd }
import ../../share/stages { Stage }
import ../../src/summaries { Summary }
import ./cash_views { StageBadge, closing_address, dollars, over_or_short, tone }
import ./totals

data ClosingRow {
  id: Text,
  started_at: Moment,
  drawer: Text,
  cashier: Text,
  is_mine: Bool,
  stage: Stage,
  difference: Usd?,
  deposit: Usd?,
  result_text: Text,  // These two are drawn and searched, and the amounts are sorted by.
  deposit_text: Text,
  marks: List<Mark>,
  expected_at_first_count: Usd?,
  cashier_counted: Usd?,
}

ClosingRow is fields.Fields

pub view ClosingsTable(closings: List<Summary>) {
  live rows = closings.map(it => ClosingRow {
    id: it.id,
    started_at: it.started_at,
    drawer: it.drawer,
    cashier: it.cashier,
    is_mine: it.is_mine,
    stage: it.stage,
    difference: it.figures?.difference,
    deposit: it.figures?.deposit,
    result_text: it.figures.map(figures => over_or_short(figures.difference)) else "",
    deposit_text: it.figures.map(figures => dollars(figures.deposit)) else "",
    marks: it.marks,
    expected_at_first_count: it.figures?.expected_at_first_count,
    cashier_counted: it.figures?.cashier_counted,
  })

  live marks = Mark.all.map(it => FilterOption { value: it.name, label: it.label })
  live columns = [
    data_table.column("drawer", "Drawer", filter: true),
    data_table.column("started_at", "Started", searchable: false),
    data_table.column("cashier", "Cashier", filter: true),
    data_table.column("stage", "Status", searchable: false),
    data_table.column("difference", "Result", searchable: false, also_shows: ["result_text"]),
    data_table.column("deposit", "Deposit", searchable: false, also_shows: ["deposit_text"]),
    data_table.column("marks", "Mark", options: @marks, searchable: false),
  ]
  live table = data_table.table(@rows, row => row.id, @columns)

  <DataTable table={@table} label="Closings" id="closings">
    view cell(row, field) {
      match field {
        "drawer" => {
          <a class="row-link" href={closing_address(row.id, row.is_mine)}>{row.drawer}</a>
        }
        "started_at" => "{locale.date_time(row.started_at)}"
        "stage" => <StageBadge stage={row.stage}/>
        "difference" => if row.difference is some(amount) {
          <span class={tone(amount)}>{row.result_text}</span>
        }
        "deposit" => "{row.deposit_text}"
        "marks" => if not row.marks.is_empty() { <Marks row={row}/> }
        else => "{@table.cell_text(row, field)}"
      }
    }
  </DataTable>
}

view Marks(row: ClosingRow) {
  <div class="marking">
    for mark in row.marks {
      <span class="badge warning">{mark.label}</span>
      if mark is :corrected and row.expected_at_first_count is some(amount) {
        <small class="muted">"{dollars(amount)} expected at first count"</small>
      }
      if mark is :changed and row.cashier_counted is some(amount) {
        <small class="muted">"{dollars(amount)} counted by the cashier"</small>
      }
    }
  </div>
}

data CashierRow { id: Text, name: Text, counts: Int, balanced: Int, short: Usd, over: Usd }

CashierRow is fields.Fields

pub view CashiersTable(closings: List<Summary>) {
  live columns = [
    data_table.column("name", "Cashier"),
    data_table.column("counts", "Final counts"),
    data_table.column("balanced", "Balanced"),
    data_table.column("short", "Short"),
    data_table.column("over", "Over"),
  ]
  live rows = by_cashier(closings)
  live table =
    data_table.table(@rows, row => row.id, @columns, default_sort: "name", is_paged: false)

  <data_table.Table table={@table} label="Cashiers" id="cashiers">
    view cell(row, field) {
      match field {
        "short" => "{dollars(row.short)}"
        "over" => "{dollars(row.over)}"
        else => "{@table.cell_text(row, field)}"
      }
    }
  </data_table.Table>
}

fn by_cashier(closings: [Summary]) -> List<CashierRow> {
  names = Map.of(closings, it => (it.cashier_id, it.cashier))
  names.map((id, name) => {
    totals.Totals { counts, balanced, short, over, .. } =
      totals.add_up(closings.filter(it => it.cashier_id == id))
    CashierRow { id, name, counts, balanced, short, over }
  })
}
