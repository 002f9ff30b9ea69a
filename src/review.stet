// What a supervisor can do with one closing: read its record, correct it, hand it over, check its
// cash, and sign it off or cancel it. records.stet builds the record, and stops.stet says what
// stops an action.
import calls { Edit, Seen }
import server/backend { Staff, Tx }
import server/private_rows { Private }
import ../share/cash { Denomination, PartialTally }
import ./access
import ./account
import ./change
import ./closing {
  Check, Closing, Ending, Expected, ExpectedTotal, Handover, Note, Stamp, Verdict,
  check_replaces_its_piles, late_correction_keeps_first_total,
}
import ./records
import ./records { Amounts, Record }
import ./state { State }
import ./stops
import ./stops { Basis }

export query record(staff: Staff, db: State, id: Text) -> Record {
  claim succeeds
    == (db.closings.row(id) is some(saved)
      and saved.cashier_id != staff.id
      and not access.has_drawer_to_count(db, staff.id))
  claim if succeeds {
    db.closings.row(id) is some(saved)
      and access.saved_totals(db, id) is some(totals)
      and result == records.of(db, id, saved, totals, staff.id)
      and result.amounts.expected == access.latest_total(db, id)
      and misses_no_entry(result.basis, db, staff)
  }

  (closing, expected) = access.supervised(db, staff, id)
  records.of(db, id, closing, expected, staff.id)
}

// Whether this takes in every note, total and check of anyone else's that's saved.
spec fn misses_no_entry(basis: Basis, db: State, staff: Staff) -> Bool {
  db.closings.row(basis.id) is some(saved)
    and access.saved_totals(db, basis.id) is some(totals)
    and basis.by_others.entries == stops.entries_by_others(saved, totals, staff.id)
}

// The reason goes with the total, so it isn't kept if only the change is corrected.
export mutation correct(
  staff: Staff,
  edit db: State,
  edit tx: Tx,
  id: Text,
  typed: Edit<Amounts>,
  reason: Note = "",
) -> Amounts {
  claim if succeeds {
    db.closings.row(id)?.change_wanted == result.change_wanted
      and access.latest_total(db, id) == result.expected
  }

  // A correction can't hide the total that her first count was held against, even by putting it
  // back.
  claim if succeeds
      and (old db).closings.row(id)?.first_count is some(first)
      and access.saved_totals(old db, id) is some(was) {
    access.saved_totals(db, id) is some(now)
      and if result.expected == was.latest.amount {
        now == was
      } else {
        now.latest.reason == reason
          and now.replaced_since(first) == (was.replaced_since(first) else was.latest.amount)
      }
  }

  (closing, expected) = unfinished(db, staff, tx, id)
  corrected = typed.over(records.amounts(closing, expected))
  if corrected.change_wanted != closing.change_wanted {
    if closing.final_count is not none {
      fail calls.invalid("The cashier already has the lists, so the change has to stay as it is.")
    }

    db.closings.put(id, Closing {
      ..closing,
      change_wanted: corrected.change_wanted,
      change_corrected_by: closing.change_corrected_by + [tx.user_id],
    })
  }

  if corrected.expected != expected.latest.amount {
    is_after_count = closing.first_count is not none
    if is_after_count and reason.is_blank() {
      fail calls.invalid(
        "A count has been sent, so say why the total is changing.",
        field: "reason",
      )
    }

    latest = ExpectedTotal {
      amount: corrected.expected,
      entered: stamp(tx),
      reason,
      is_after_count,
    }

    totals = Expected { latest, earlier: expected.totals() }
    if closing.first_count is some(first) {
      proof late_correction_keeps_first_total(expected, totals, first)
    }

    db.expected.put(id, Private(id, totals))
    _ = db.closings.update(id, saved => saved.order.push(:total))
  }

  corrected
}

export mutation hand_over(
  staff: Staff,
  edit db: State,
  edit tx: Tx,
  seen: Seen<Basis>,
  cashier_id: Text,
) {
  // It goes to the cashier that she chose, after the handovers that she has seen, and nothing else
  // changes.
  claim if succeeds {
    (old db).closings.row(seen.value.id) is some(was)
      and was.handovers.size == seen.value.on_screen.handover_count
      and stops.handovers_by_others(was, staff.id) == seen.value.by_others.handovers
      and db.closings.row(seen.value.id) is some(saved)
      and saved.handovers.last() is some(added)
      and (added.from_id, added.to_id) == (was.cashier_id, cashier_id)
      and (added.by.person_id, added.by.at) == (tx.user_id, tx.now)
      and saved
        == Closing { ..was, cashier_id, handovers: saved.handovers, order: was.order + [:handover] }
      and saved.handovers == was.handovers + [added]
      and db.closings.differs_only_at(old db.closings, seen.value.id)
  }

  claim every id: Text { identical(db.expected.row(id), (old db).expected.row(id)) }

  // She may review it, by the same test as `record`.
  claim if succeeds {
    (old db).closings.row(seen.value.id)?.cashier_id != staff.id
      and not access.has_drawer_to_count(old db, staff.id)
  }

  // Nobody is left to answer for another's count, or given a total that they typed themselves.
  claim if succeeds {
    db.closings.row(seen.value.id) is some(saved)
      and saved.first_count is none
      and saved.final_count is none
      and access.saved_totals(db, seen.value.id) is some(totals)
      and totals.latest.entered.person_id != cashier_id
      and every total in totals.earlier { total.entered.person_id != cashier_id }
  }

  id = seen.value.id
  (closing, expected) = access.supervised_in(db, staff, tx, id)
  if closing.stage().why_not_handed_over() is some(why) { fail calls.invalid(why) }
  stops.refuse_if_stopped(:hand_over, seen, stops.basis(id, closing, expected, staff.id))

  // This names no field, since a field's message is dropped when its choice leaves the list.
  if not access.may_give_a_drawer_to(tx, cashier_id) {
    fail calls.invalid("Choose one of the cashiers who work here now.")
  }

  name = account.name_of(db, cashier_id)
  if cashier_id == closing.cashier_id {
    fail calls.invalid("{name} already has this drawer.", field: "cashier_id")
  }

  // A supervisor may have been demoted since.
  if closing.has_amounts_from(expected, cashier_id) {
    fail calls.invalid(
      "{name} entered this drawer's total or its change, so someone else has to count it.",
      field: "cashier_id",
    )
  }

  made = Handover { from_id: closing.cashier_id, to_id: cashier_id, by: stamp(tx) }
  db.closings.put(id, Closing {
    ..closing,
    cashier_id,
    handovers: closing.handovers + [made],
    order: closing.order + [:handover],
  })
}

export mutation check(
  staff: Staff,
  edit db: State,
  edit tx: Tx,
  seen: Seen<Basis>,
  found: PartialTally,
  reason: Note,
) {
  // It adds just what she entered, after the checks that she has seen, and changes nothing else.
  claim if succeeds {
    (old db).closings.row(seen.value.id) is some(was)
      and was.stage() is :to_review
      and was.checks.size == seen.value.on_screen.check_count
      and db.closings.row(seen.value.id) is some(saved)
      and saved.checks.last() is some(added)
      and (added.found, added.reason, added.by.person_id) == (found, reason, tx.user_id)
      and saved == Closing { ..was, checks: saved.checks, order: was.order + [:check] }
      and saved.checks == was.checks + [added]
      and db.closings.differs_only_at(old db.closings, seen.value.id)
  }

  claim if succeeds {
    (old db).closings.row(seen.value.id) is some(was)
      and db.closings.row(seen.value.id) is some(saved)
      and follows_from_check(was, saved, found, reason)
  }

  claim if succeeds { misses_no_entry(seen.value, old db, staff) }

  id = seen.value.id
  (closing, expected) = unfinished(db, staff, tx, id)
  before = closing.checked_count() else fail calls.invalid("The count isn't final yet.")
  stops.refuse_if_stopped(:check, seen, stops.basis(id, closing, expected, staff.id))
  if found.is_empty() {
    fail calls.invalid("Enter at least one pile that you counted.")
  }

  if found.differs_from(before.tally) and reason.is_blank() {
    fail calls.invalid("That changes the count, so say why.", field: "reason")
  }

  split = change.split_again(found.over(before.tally), closing.change_wanted, before.split.change)
  made = Check { found, reason, by: stamp(tx), split }
  spec was = closing
  checked = Closing { ..closing, checks: closing.checks + [made], order: closing.order + [:check] }
  proof check_replaces_its_piles(was, checked)
  db.closings.put(id, checked)
}

// What a check does to the checked count, the lists and the mark.
spec fn follows_from_check(was: Closing, now: Closing, found: PartialTally, reason: Note) -> Bool {
  before = was.checked_count() else return false
  after = now.checked_count() else return false
  is_change = after.tally != before.tally
  (every it: Denomination {
    after.tally.of(it) == (found.of(it) else before.tally.of(it))
      and after.split.change.of(it) + after.split.deposit.of(it) == after.tally.of(it)
  })
    and change.is_closest(after.split.change, after.tally, now.change_wanted)
    and (if change.is_closest(before.split.change, after.tally, now.change_wanted) {
      after.split.change == before.split.change
    } else {
      after.split == change.split(after.tally, now.change_wanted)
    })
    and not (is_change and reason.is_blank())
    and now.is_changed_by_check() == (was.is_changed_by_check() or is_change)
}

export mutation sign_off(staff: Staff, edit db: State, edit tx: Tx, seen: Seen<Basis>, note: Note) {
  // What's signed off is the total, the checks and the cashier's note that the supervisor was
  // looking at.
  claim if succeeds {
    db.closings.row(seen.value.id) is some(saved)
      and saved.stage() is :signed_off
      and saved.ending?.note == note
      and saved.cashier_note == seen.value.on_screen.cashier_note
      and saved.checks.size == seen.value.on_screen.check_count
      and access.latest_total(db, seen.value.id) == seen.value.on_screen.expected
  }

  claim if succeeds { misses_no_entry(seen.value, old db, staff) }

  id = seen.value.id
  (closing, expected) = unfinished(db, staff, tx, id)
  checked = closing.checked_count() else fail calls.invalid("The count isn't final yet.")
  stops.refuse_if_stopped(:sign_off, seen, stops.basis(id, closing, expected, staff.id))
  if checked.tally.total() != expected.latest.amount and note.is_blank() {
    fail calls.invalid("Say what you found out about the difference.", field: "note")
  }

  db.closings.put(id, ended(closing, :signed_off, tx, note))
}

export mutation cancel(staff: Staff, edit db: State, edit tx: Tx, seen: Seen<Basis>, note: Note) {
  id = seen.value.id
  (closing, expected) = unfinished(db, staff, tx, id)
  if closing.final_count is not none {
    fail calls.invalid("The count is final now, so it has to be reviewed and can't be canceled.")
  }

  stops.refuse_if_stopped(:cancel, seen, stops.basis(id, closing, expected, staff.id))
  if note.is_blank() {
    fail calls.invalid("Say why it's being canceled.", field: "note")
  }

  db.closings.put(id, ended(closing, :canceled, tx, note))
}

fn unfinished(db: State, staff: Staff, tx: Tx, id: Str) -> (Closing, Expected) {
  (closing, expected) = access.supervised_in(db, staff, tx, id)
  if closing.ending is some(ending) {
    done = if ending.verdict is :signed_off { "signed off" } else { "canceled" }
    fail calls.invalid(
      "{account.name_of(db, ending.by.person_id)} has already {done} this closing."
    )
  }

  (closing, expected)
}

fn ended(closing: Closing, verdict: Verdict, tx: Tx, note: Note) -> Closing {
  Closing {
    ..closing,
    ending: Ending { verdict, by: stamp(tx), note },
    order: closing.order + [:ending],
  }
}

fn stamp(tx: Tx) -> Stamp { Stamp { person_id: tx.user_id, at: tx.now } }
