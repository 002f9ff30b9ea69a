// A closing as it's listed for supervisors.
import server/backend { Staff, User }
import ../share/money { Usd }
import ../share/stages { Stage }
import ./access
import ./account
import ./closing { Closing }
import ./state { State }

pub data Figures { expected: Usd, counted: Usd, difference: Usd, deposit: Usd }

// A list may be on a screen that cashiers walk past, so it has no figures until a count is final.
pub data Summary {
  key id: Text,
  drawer: Text,
  cashier_id: Text,
  cashier: Text,
  is_mine: Bool,
  started_at: Moment,
  stage: Stage,
  figures: Figures?,
}

// This takes a list, since blindness.stet's proof can't follow a total that's read during a walk.
pub fn of_each(db: State, staff: Staff, closings: [(Text, Closing)]) -> List<Summary> {
  closings.map(((id, closing)) => of(db, staff, id, closing))
}

fn of(db: State, staff: Staff, id: Str, closing: Closing) -> Summary {
  claim if closing.final_count is none { result.figures is none }
  claim if result.figures is some(shown) {
    closing.final_count is some(final_count)
      and shown.expected == access.latest_total(db, id)
      and shown.counted == final_count.tally.total()
      and shown.difference.units == shown.counted.units - shown.expected.units
      and shown.deposit == final_count.split.deposit.total()
  }

  Summary {
    id,
    drawer: closing.drawer,
    cashier_id: closing.cashier_id,
    cashier: account.name_of(db, closing.cashier_id),
    is_mine: closing.cashier_id == staff.id,
    started_at: closing.started.at,
    stage: closing.stage(),
    figures: figures(db, User.of_staff(staff), id, closing),
  }
}

fn figures(db: State, user: User, id: Str, closing: Closing) -> Figures? {
  final_count = try closing.final_count
  expected = try access.expected(db, user, id)?.latest.amount
  counted = final_count.tally.total()
  Figures {
    expected,
    counted,
    difference: counted - expected,
    deposit: final_count.split.deposit.total(),
  }
}
