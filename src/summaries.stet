// A closing as it's listed for supervisors.
import server/backend { Staff, User }
import ../share/marks { Mark }
import ../share/money { Usd }
import ../share/stages { Stage }
import ./access
import ./account
import ./closing { Closing }
import ./state { State }

// How a closing came out, going by its checked count.
pub data Figures {
  expected: Usd,
  counted: Usd,
  difference: Usd,
  deposit: Usd,
  expected_at_first_count: Usd?,  // if the total has been corrected since
  checked_by: Text?,              // who made the latest check
  cashier_counted: Usd?,          // if a check has changed a pile
}

// A list may be on a screen that cashiers walk past, so it has no figures until a count is final.
pub data Summary {
  key id: Text,
  drawer: Text,
  cashier_id: Text,
  cashier: Text,
  is_mine: Bool,
  started_at: Moment,
  stage: Stage,
  figures: Figures?,
  marks: List<Mark>,
}

// Whether the closing has just the marks that are due to it, with the total that goes with each.
pub spec fn is_marked_right(listed: Summary, db: State, closing: Closing) -> Bool {
  totals = access.saved_totals(db, listed.id)
  is_corrected = closing.final_count is not none
    and closing.first_count is some(first)
    and totals is some(entered)
    and entered.is_corrected_since(first)
  is_canceled = closing.stage() is :canceled and closing.first_count is not none
  is_changed = closing.is_changed_by_check() and totals is not none  // Every closing has a total.
  listed.marks.has(:corrected) == is_corrected
    and listed.marks.has(:canceled) == is_canceled
    and listed.marks.has(:changed) == is_changed
    and listed.figures?.cashier_counted
      == (if is_changed { closing.final_count?.tally.total() } else { none })
    and listed.figures?.expected_at_first_count
      == if is_corrected { totals?.replaced_since(closing.first_count) } else { none }
}

// This takes a list, since blindness.stet's proof can't follow a total that's read during a walk.
pub fn of_each(db: State, staff: Staff, closings: [(Text, Closing)]) -> List<Summary> {
  closings.map(((id, closing)) => of(db, staff, id, closing))
}

fn of(db: State, staff: Staff, id: Str, closing: Closing) -> Summary {
  claim if closing.final_count is none { result.figures is none }
  claim result.id == id
  claim if access.may_see_others_totals(db, User.of_staff(staff))
      and db.closings.row(id) == closing {
    is_marked_right(result, db, closing)
  }

  claim if result.figures is some(shown) {
    closing.checked_count() is some(checked)
      and shown.expected == access.latest_total(db, id)
      and shown.counted == checked.tally.total()
      and shown.difference.units == shown.counted.units - shown.expected.units
      and shown.deposit == checked.split.deposit.total()
  }

  listed = figures(db, User.of_staff(staff), id, closing)
  Summary {
    id,
    drawer: closing.drawer,
    cashier_id: closing.cashier_id,
    cashier: account.name_of(db, closing.cashier_id),
    is_mine: closing.cashier_id == staff.id,
    started_at: closing.started.at,
    stage: closing.stage(),
    marks: marks(closing, listed),
    figures: listed,
  }
}

fn figures(db: State, user: User, id: Str, closing: Closing) -> Figures? {
  checked = try closing.checked_count()
  totals = try access.expected(db, user, id)
  expected = totals.latest.amount
  counted = checked.tally.total()
  Figures {
    expected,
    counted,
    difference: counted - expected,
    deposit: checked.split.deposit.total(),
    expected_at_first_count: totals.replaced_since(closing.first_count),
    checked_by: closing.checks.last().map(check => account.name_of(db, check.by.person_id)),
    cashier_counted: if closing.is_changed_by_check() {
      closing.final_count?.tally.total()
    } else {
      none
    },
  }
}

fn marks(closing: Closing, listed: Figures?) -> List<Mark> {
  Mark.all.filter(mark => match mark {
    :corrected => listed?.expected_at_first_count is not none
    :canceled => closing.stage() is :canceled and closing.first_count is not none
    :changed => listed?.cashier_counted is not none
  })
}
