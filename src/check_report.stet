// What a cashier is told about the checks of her drawer. Their reasons are for supervisors only.
import ../share/cash { Denomination, Pieces }
import ../share/money { Usd }
import ./account
import ./closing { Closing }
import ./state { State }

// A pile that the latest check of it found to differ from her count.
pub data Difference { key denomination: Denomination, found: Pieces, by: Text }

pub data CheckReport {
  checkers: List<Text>,
  differences: List<Difference>,
  total: Usd,
  replaced_by: Text?,  // whose lists replace hers, if they differ
}

// Returns none if nobody has checked it.
pub fn of(db: State, closing: Closing) -> CheckReport? {
  claim (result is none) == (closing.checks.is_empty() or closing.final_count is none)
  claim if result is some(report) {
    closing.final_count is some(hers)
      and closing.checked_count() is some(checked)
      and report.total == checked.tally.total()
      and (report.replaced_by is none)
        == (checked.tally == hers.tally and checked.split == hers.split)
  }

  claim if result is some(report) {
    every pile: Denomination {
      report.differences.any(it => it.denomination == pile)
        == (closing.checked_count()?.tally.of(pile) != closing.final_count?.tally.of(pile))
    }
  }

  claim if result is some(report) {
    every it in report.differences {
      it.found == closing.checked_count()?.tally.of(it.denomination)
    }
  }

  latest = try closing.checks.last()
  hers = try closing.final_count
  checked = try closing.checked_count()
  differences = Denomination.all.filter_map(pile => {
    check = try closing.latest_check_of(pile)
    found = checked.tally.of(pile)
    if found == hers.tally.of(pile) { return none }
    Difference { denomination: pile, found, by: account.name_of(db, check.by.person_id) }
  })

  names = Map.of(closing.checks, it => (it.by.person_id, account.name_of(db, it.by.person_id)))
  is_replaced = checked.tally != hers.tally or checked.split != hers.split
  CheckReport {
    checkers: names.values(),
    differences,
    total: checked.tally.total(),
    replaced_by: if is_replaced { account.name_of(db, latest.by.person_id) } else { none },
  }
}
