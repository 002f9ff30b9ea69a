// A closing's whole record, as a supervisor reads it on the review.
import ../share/cash { PartialTally }
import ../share/money { ChangeAmount, DrawerTotal, Usd }
import ../share/stages { Stage }
import ./account
import ./closing { CheckedCount, Closing, Event, Expected, FinalCount, FirstCount, Verdict }
import ./record_order
import ./recount
import ./recount { Explanation }
import ./state { State }
import ./stops
import ./stops { Basis }

// What a supervisor entered, and may correct.
pub data Amounts { expected: DrawerTotal, change_wanted: ChangeAmount }

// These four are what's saved, with each person's name in place of their id.
pub data EnteredTotal { amount: Usd, by: Text, at: Moment, reason: Text }

pub data EnteredCheck { found: PartialTally, by: Text, at: Moment, reason: Text }

pub data EnteredHandover { from: Text, to: Text, by: Text, at: Moment }

pub data EnteredEnding { verdict: Verdict, by: Text, at: Moment, note: Text }

pub data Record {
  id: Text,
  drawer: Text,
  stage: Stage,
  cashier_id: Text,
  cashier: Text,
  cashier_note: Text,
  amounts: Amounts,
  totals: List<EnteredTotal>,        // oldest first
  expected_at_first_count: Usd?,     // if the total has been corrected since
  handovers: List<EnteredHandover>,  // oldest first
  first_count: FirstCount?,
  final_count: FinalCount?,
  checks: List<EnteredCheck>,       // oldest first
  checked_count: CheckedCount?,     // from when her count is final, even with no check
  explanations: List<Explanation>,  // of the difference that's left in the checked count
  ending: EnteredEnding?,
  order: List<Event>,  // Each stands for the next one of its kind, above.
  basis: Basis,        // The page sends this with an action, and shows none of it.
}

// This can't open a total itself. `review.record` passes one that its reader may see.
pub fn of(db: State, id: Str, closing: Closing, expected: Expected, reader_id: Text) -> Record {
  claim result.first_count == closing.first_count
    and result.final_count == closing.final_count
    and result.checked_count == closing.checked_count()
    and result.cashier_note == closing.cashier_note
    and result.amounts.expected == expected.latest.amount
    and result.amounts.change_wanted == closing.change_wanted
  claim result.totals.size == expected.totals().size and every i, total in expected.totals() {
    result.totals[i].amount == total.amount and result.totals[i].reason == total.reason
  }

  claim result.checks.size == closing.checks.size and every i, made in closing.checks {
    result.checks[i].found == made.found
      and result.checks[i].reason == made.reason
      and result.checks[i].at == made.by.at
  }

  claim result.handovers.size == closing.handovers.size and every i, made in closing.handovers {
    result.handovers[i].from == account.name_of(db, made.from_id)
      and result.handovers[i].to == account.name_of(db, made.to_id)
      and result.handovers[i].by == account.name_of(db, made.by.person_id)
      and result.handovers[i].at == made.by.at
  }

  // Whatever was saved in order is listed in that order, after anything that's older.
  claim result.order.size >= closing.order.size
    and result.order[result.order.size - closing.order.size..] == closing.order

  // An action rests on just what she's shown.
  claim result.basis.on_screen.expected == result.amounts.expected
    and result.basis.on_screen.cashier_note == result.cashier_note
    and result.basis.on_screen.check_count == result.checks.size
    and result.basis.on_screen.handover_count == result.handovers.size

  Record {
    id,
    drawer: closing.drawer,
    stage: closing.stage(),
    cashier_id: closing.cashier_id,
    cashier: account.name_of(db, closing.cashier_id),
    cashier_note: closing.cashier_note,
    amounts: amounts(closing, expected),
    totals: expected.totals().map(total => EnteredTotal {
      amount: total.amount,
      by: account.name_of(db, total.entered.person_id),
      at: total.entered.at,
      reason: total.reason,
    }),
    expected_at_first_count: expected.replaced_since(closing.first_count),
    handovers: closing.handovers.map(made => EnteredHandover {
      from: account.name_of(db, made.from_id),
      to: account.name_of(db, made.to_id),
      by: account.name_of(db, made.by.person_id),
      at: made.by.at,
    }),
    first_count: closing.first_count,
    final_count: closing.final_count,
    checks: closing.checks.map(made => EnteredCheck {
      found: made.found,
      by: account.name_of(db, made.by.person_id),
      at: made.by.at,
      reason: made.reason,
    }),
    checked_count: closing.checked_count(),
    explanations: closing.checked_count()
        .map(it => recount.explanations(it.tally, expected.latest.amount))
      else [],
    ending: closing.ending.map(ending => EnteredEnding {
      verdict: ending.verdict,
      by: account.name_of(db, ending.by.person_id),
      at: ending.by.at,
      note: ending.note,
    }),
    order: record_order.of(closing, expected),
    basis: stops.basis(id, closing, expected, reader_id),
  }
}

pub fn amounts(closing: Closing, expected: Expected) -> Amounts {
  Amounts { expected: expected.latest.amount, change_wanted: closing.change_wanted }
}
