// A closing as it's listed for supervisors.
import server/backend { Staff, User }
import ../share/marks { Mark }
import ../share/money { Usd }
import ../share/stages { Stage }
import ./access
import ./account
import ./closing { Closing }
import ./state { State }

pub data Figures {
  expected: Usd,
  counted: Usd,
  difference: Usd,
  deposit: Usd,
  expected_at_first_count: Usd?,  // if the total has been corrected since
}

// A list may be on a screen that cashiers walk past, so it has no figures until a count is final.
pub data Summary {
  key id: Text,
  drawer: Text,
  cashier_id: Text,
  cashier: Text,
  is_mine: Bool,
  started_at: Moment,
  stage: Stage,
  figures: Figures?,
  mark: Mark?,
}

// This takes a list, since blindness.stet's proof can't follow a total that's read during a walk.
pub fn of_each(db: State, staff: Staff, closings: [(Text, Closing)]) -> List<Summary> {
  closings.map(((id, closing)) => of(db, staff, id, closing))
}

fn of(db: State, staff: Staff, id: Str, closing: Closing) -> Summary {
  claim if closing.final_count is none { result.figures is none }
  claim if result.figures is some(shown) {
    closing.final_count is some(final_count)
      and shown.expected == access.latest_total(db, id)
      and shown.counted == final_count.tally.total()
      and shown.difference.units == shown.counted.units - shown.expected.units
      and shown.deposit == final_count.split.deposit.total()
  }

  listed = figures(db, User.of_staff(staff), id, closing)
  Summary {
    id,
    drawer: closing.drawer,
    cashier_id: closing.cashier_id,
    cashier: account.name_of(db, closing.cashier_id),
    is_mine: closing.cashier_id == staff.id,
    started_at: closing.started.at,
    stage: closing.stage(),
    mark: mark(closing, listed),
    figures: listed,
  }
}

fn figures(db: State, user: User, id: Str, closing: Closing) -> Figures? {
  final_count = try closing.final_count
  totals = try access.expected(db, user, id)
  expected = totals.latest.amount
  counted = final_count.tally.total()
  Figures {
    expected,
    counted,
    difference: counted - expected,
    deposit: final_count.split.deposit.total(),
    expected_at_first_count: totals.replaced_since(closing.first_count),
  }
}

fn mark(closing: Closing, listed: Figures?) -> Mark? {
  if listed?.expected_at_first_count is not none { return :corrected }
  if closing.stage() is :canceled and closing.first_count is not none { return :canceled }
  none
}
