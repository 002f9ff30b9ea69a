// Proves that nothing a cashier calls says anything about a total until her count is final, apart
// from the piles that she's asked to recount. Each call is made twice, with any other total saved
// the second time. The closing may be at any stage, or canceled. Nothing calls this code.
import calls { Edit, Seen }
import server/backend { Staff, Tx, User }
import server/private_rows { Private }
import ../share/cash { PartialTally, Tally }
import ./board
import ./closing { Expected, Note }
import ./counting
import ./history
import ./review
import ./records { Amounts }
import ./state { State }
import ./stops { Basis }

// Every export of counting.stet but the first count, which has its own proof. blindness.tests fails
// until a new one has a case, by its name.
pub type CashierCall = mine | sheet | recount | leave_note

// Every other export that main.stet lets reach a total. She can call these once she's promoted.
pub type StaffCall =
  | open_closings
  | between
  | record
  | correct
  | hand_over
  | check
  | sign_off
  | cancel

// Whatever she might send. Each call takes the parts that it needs.
pub data Arguments {
  id: Text,
  again: Tally,
  edited_note: Edit<Note>,
  from: Moment,
  before: Moment,
  typed: Edit<Amounts>,
  seen: Seen<Basis>,
  cashier_id: Text,
  found: PartialTally,
  note: Note,
}

pub fn cashier_calls_ignore_hidden_total(
  db: State,
  edit tx: Tx,
  user: User,
  call: CashierCall,
  sent: Arguments,
  hidden_id: Text,
  other: Private<Expected>,
) -> ProofOnly<Bool> fails nothing {
  claim result

  if db.closings.get(hidden_id)?.final_count is not none { return proof_only(true) }
  Arguments { id, again, edited_note, .. } = sent
  match call {
    :mine => is_alike(db, hidden_id, other, (edit it) => counting.mine(user, it))
    :sheet => is_alike(db, hidden_id, other, (edit it) => counting.sheet(user, it, id))
    :recount => is_alike(
      db,
      hidden_id,
      other,
      (edit it) => counting.recount(user, edit it, edit tx, id, again),
    )
    :leave_note => is_alike(
      db,
      hidden_id,
      other,
      (edit it) => counting.leave_note(user, edit it, id, edited_note),
    )
  }
}

pub fn promotion_reveals_no_hidden_total(
  db: State,
  edit tx: Tx,
  staff: Staff,
  call: StaffCall,
  sent: Arguments,
  hidden_id: Text,
  other: Private<Expected>,
) -> ProofOnly<Bool> fails nothing {
  claim result

  hidden = db.closings.get(hidden_id) else return proof_only(true)
  if hidden.cashier_id != staff.id or hidden.final_count is not none { return proof_only(true) }
  Arguments { id, from, before, typed, seen, cashier_id, found, note, .. } = sent
  match call {
    :open_closings => is_alike(db, hidden_id, other, (edit it) => board.open_closings(staff, it))
    :between => history_reveals_no_hidden_total(db, staff, from, before, hidden_id, other)
    :record => is_alike(db, hidden_id, other, (edit it) => review.record(staff, it, id))
    :correct => is_alike(
      db,
      hidden_id,
      other,
      (edit it) => review.correct(staff, edit it, edit tx, id, typed, note),
    )
    :hand_over => is_alike(
      db,
      hidden_id,
      other,
      (edit it) => review.hand_over(staff, edit it, edit tx, seen, cashier_id),
    )
    :check => is_alike(
      db,
      hidden_id,
      other,
      (edit it) => review.check(staff, edit it, edit tx, seen, found, note),
    )
    :sign_off => is_alike(
      db,
      hidden_id,
      other,
      (edit it) => review.sign_off(staff, edit it, edit tx, seen, note),
    )
    :cancel => is_alike(
      db,
      hidden_id,
      other,
      (edit it) => review.cancel(staff, edit it, edit tx, seen, note),
    )
  }
}

// This case takes the longest search, which doesn't finish if it's made together with the others.
fn history_reveals_no_hidden_total(
  db: State,
  staff: Staff,
  from: Moment,
  before: Moment,
  hidden_id: Text,
  other: Private<Expected>,
) -> ProofOnly<Bool> fails nothing {
  proved require db.closings.row(hidden_id) is some(hidden)
    and hidden.cashier_id == staff.id
    and hidden.final_count is none
  claim result

  is_alike(db, hidden_id, other, (edit it) => history.between(staff, it, from, before))
}

// A first count gets the same reply whatever the total is. What it saves is the same too, unless
// the two totals have her recount different piles.
pub fn first_count_reveals_only_what_to_recount(
  db: State,
  edit tx: Tx,
  user: User,
  id: Text,
  counted: Tally,
  hidden_id: Text,
  other: Private<Expected>,
) -> ProofOnly<Bool> fails nothing {
  claim result

  (one, two) = in_both_worlds(
    db,
    hidden_id,
    other,
    (edit it) => counting.count(user, edit it, edit tx, id, counted),
  )
  (asked, other_asked) = (
    one.db.closings.get(hidden_id)?.first_count?.asked,
    two.db.closings.get(hidden_id)?.first_count?.asked,
  )
  proof_only(
    identical(one.reply, two.reply)
      and (asked != other_asked or agree_but_for_total(one.db, two.db, hidden_id))
  )
}

// A refusal could give a secret away too, so that's compared as well.
type Reply<T, E> = answered(T) | refused(E)

// A call's reply, and the data that it leaves.
data World<T, E> { reply: Reply<T, E>, db: State }

// Whether the call gets the same reply, and copies nothing about the total into another row.
fn is_alike<T, E>(
  db: State,
  hidden_id: Text,
  other: Private<Expected>,
  call: fn(edit State) -> T fails E,
) -> ProofOnly<Bool> {
  (one, two) = in_both_worlds(db, hidden_id, other, call)
  proof_only(identical(one.reply, two.reply) and agree_but_for_total(one.db, two.db, hidden_id))
}

spec fn agree_but_for_total(one: State, two: State, hidden_id: Text) -> Bool {
  every id: Text {
    identical(one.names.row(id), two.names.row(id))
      and identical(one.closings.row(id), two.closings.row(id))
      and (id == hidden_id or identical(one.expected.row(id), two.expected.row(id)))
  }
}

fn in_both_worlds<T, E>(
  db: State,
  hidden_id: Text,
  other: Private<Expected>,
  call: fn(edit State) -> T fails E,
) -> (World<T, E>, World<T, E>) {
  var changed = copy db
  changed.expected.put(hidden_id, other)
  (after_call(copy db, call), after_call(changed, call))
}

fn after_call<T, E>(take db: State, call: fn(edit State) -> T fails E) -> World<T, E> {
  answer = call(edit db) catch refusal { return World { reply: :refused(refusal), db } }
  World { reply: :answered(answer), db }
}
