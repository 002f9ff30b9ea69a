// The claims in main.stet say which files can reach a total, but can't stop one export there from
// calling another on a copy of the data. So these tests fail until each has a proof in
// blindness.stet, which is refused if the export tells her anything.
import server/scenarios { served_routes }
import ./main { play }

with scenarios

fn exports_of(file: Str) -> List<Text> {
  served_routes()
    .filter_map(((_, path)) => path.strip_prefix("/_calls/{file}/").map(it => Text(it)))
}

test "each export of counting.stet is proved to keep the total from her" {
  play(() => {
    proved = CashierCall.all.map(it => Text(it.name)) + ["count"]
    expect exports_of("counting").sorted() == proved.sorted()
  })
}

test "so is each that she can call once she's promoted, if it can reach a total" {
  play(() => {
    // Each of these has a `claim never uses access.expected`.
    without_totals: List<Text> = ["cashiers", "free_drawers", "start", "waiting_counts"]
    proved = StaffCall.all.map(it => Text(it.name))
    served = exports_of("board") + exports_of("history") + exports_of("review")
    expect served.sorted() == (proved + without_totals).sorted()
  })
}
