// Who may see and do what. Queries and mutations get their rows from these functions, and don't
// test the user themselves.
import calls
import server/backend { Staff, Tx, User }
import server/members { Member }
import server/private_rows
import ../share/cash { Denomination, Tally }
import ../share/money { Usd }
import ./closing { Closing, Expected }
import ./recount
import ./roles
import ./roles { Role }
import ./state { State }

// Supervisors see every total, so a drawer is only ever given to a cashier.
pub fn may_be_given_a_drawer(member: Member) -> Bool {
  roles.with_rank(member.role) is :cashier and not member.disabled
}

pub fn may_give_a_drawer_to(tx: Tx, cashier_id: Str) -> Bool {
  is_cashier = tx.members.get(cashier_id) is some(member) and may_be_given_a_drawer(member)
  is_cashier and cashier_id != tx.user_id
}

// ## A cashier's own closings

// Someone else's closing gets the same answer as one that doesn't exist, unless it was once hers.
pub fn own_closing(db: State, user: User, id: Str) -> Closing {
  claim if succeeds { result.cashier_id == user.id }

  if db.closings.get(id) is some(closing) {
    if closing.cashier_id == user.id { return closing }
    if closing.handovers.any(it => it.from_id == user.id) {
      fail calls.forbidden(
        "This drawer is no longer yours. A supervisor has handed it to another cashier."
      )
    }
  }

  fail calls.not_found("That isn't one of your drawers.")
}

// The ids of the user's latest closings, newest first, and of any older one that she has yet to
// count.
pub fn own_closing_ids(db: State, user: User, limit: Size) -> List<Text> {
  var ids = db.closings.all_with_key(it => it.cashier, user.id).reversed().limit(limit).keys()
  for id in db.closings.all_with_key(it => it.to_count, user.id).keys() {
    if not ids.has(id) { ids.push(id) }
  }

  ids
}

pub fn has_drawer_to_count(db: State, person_id: Text) -> Bool {
  claim result == any id: Text { is_to_count(db, id, person_id) }

  db.closings.count_by(it => it.to_count, person_id) > 0
}

// Whether this person has yet to finish counting this closing's drawer.
spec fn is_to_count(db: State, id: Text, person_id: Text) -> Bool {
  db.closings.row(id) is some(row) and row.cashier_id == person_id and row.stage().is_under_way()
}

// ## Expected totals

pub spec fn may_see_others_totals(db: State, user: User) -> Bool {
  user.role >= Role.supervisor.rank() and not has_drawer_to_count(db, user.id)
}

// What the drawer should hold, for claims to speak of. Running code can't call this.
pub spec fn latest_total(db: State, id: Text) -> Usd? {
  db.expected.row(id)?.read(private_rows.read_as(id))?.latest.amount
}

// All that has been entered for the drawer, likewise.
pub spec fn saved_totals(db: State, id: Text) -> Expected? {
  db.expected.row(id)?.read(private_rows.read_as(id))
}

// Returns none if the user may not see this closing's total, or not yet.
pub fn expected(db: State, user: User, id: Str) -> Expected? {
  claim if result is not none {
    db.closings.row(id) is some(row)
      and if row.cashier_id == user.id {
        row.final_count is not none
      } else {
        user.role >= Role.supervisor.rank()
      }
  }

  // Any other closing may have her total too, as when it was canceled and started again for her.
  claim if result is not none and db.closings.row(id)?.cashier_id != user.id {
    every other: Text { not is_to_count(db, other, user.id) }
  }

  closing = try db.closings.get(id)
  if not may_see_total(db, user, closing) { return none }
  try db.expected.get(id)?.read(private_rows.read_as(id))
}

// Her own count stays blind even if she's been promoted since she was given the drawer.
fn may_see_total(db: State, user: User, closing: Closing) -> Bool {
  if closing.cashier_id == user.id {
    closing.final_count is not none
  } else {
    user.role >= Role.supervisor.rank() and not has_drawer_to_count(db, user.id)
  }
}

// This is all that a cashier learns from the total before her count is final. It's refused once she
// has sent a first count, so she can't close in on the total by guessing. main.stet makes sure that
// whoever asks goes on to save that count.
pub fn to_recount(db: State, user: User, id: Str, counted: Tally) -> List<Denomination> {
  claim if succeeds {
    db.closings.row(id) is some(row) and row.cashier_id == user.id and row.first_count is none
  }

  if own_closing(db, user, id).first_count is not none {
    fail calls.invalid("You've already sent this count, and it can't be changed.")
  }

  totals = db.expected.get(id)?.read(private_rows.read_as(id)) else total_is_missing()
  recount.to_recount(counted, totals.latest.amount)
}

fn total_is_missing() -> never { panic("a closing is saved with its total") }

// ## Supervising

// Returns a closing and its totals, to review or to change.
pub fn supervised(db: State, staff: Staff, id: Str) -> (Closing, Expected) {
  claim if succeeds { result.0.cashier_id != staff.id }

  closing = db.closings.get(id) else fail calls.not_found("There's no such closing.")
  check_not_own(closing, staff.id)
  check_done_counting(db, staff)
  totals = expected(db, User.of_staff(staff), id) else total_is_missing()
  (closing, totals)
}

// The same, for a change. The rules go by `tx.user_id`, which a proof can't tell is `staff.id`.
pub fn supervised_in(db: State, staff: Staff, tx: Tx, id: Str) -> (Closing, Expected) {
  (closing, totals) = supervised(db, staff, id)
  check_not_own(closing, tx.user_id)
  (closing, totals)
}

// A cashier who has been promoted gets no totals to review until she has counted her own drawers.
pub fn check_done_counting(db: State, staff: Staff) {
  if has_drawer_to_count(db, staff.id) {
    fail calls.forbidden("Finish counting your own drawer first.")
  }
}

fn check_not_own(closing: Closing, person_id: Str) {
  if closing.cashier_id == person_id {
    fail calls.forbidden("This is your own drawer, so another supervisor has to review it.")
  }
}
