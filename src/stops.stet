// What stops a supervisor's action on the review, because the closing has changed since she saw it.
//
// Her page sends a `Basis` with each action, and `is_stopped` compares it with what's saved. She
// can then press again, since the refusal brings her page up to date (site/src/stopping.stet).
// A correction needs none of this, since its `calls.Edit` refuses amounts that have changed.
import calls { Seen }
import ../share/money { Usd }
import ../share/stages { Stage }
import ./closing { Check, Closing, Expected, ExpectedTotal }

// What an action rests on. It takes both parts, since each catches what the other misses.
pub data Basis { key id: Text, on_screen: OnScreen, by_others: ByOthers }

// What her page shows as she presses. This catches a page that's out of date, even if the change
// was her own, from another device. It misses a change that the page took in without her noticing.
pub data OnScreen {
  stage: Stage,
  expected: Usd,
  cashier_note: Text,
  check_count: Int,     // Checks are only ever added, so this says which was the latest.
  handover_count: Int,  // likewise
}

// How much other people had done when she opened the review, or was last stopped. This catches
// whatever they've done since, even if it's on her screen or was put back. It leaves out her own
// work, so that her own save doesn't stop her.
pub data ByOthers { entries: Int, handovers: Int, has_first_count: Bool }

pub type Action = check | sign_off | cancel | hand_over

fn is_stopped(action: Action, seen: Basis, saved: Basis) -> Bool {
  match action {
    // A note, a total or a check. The count doesn't stop her, since it's what she was waiting for.
    :check | :sign_off =>
      seen.on_screen != saved.on_screen or seen.by_others.entries != saved.by_others.entries

    // A total, a handover or a first count, which is all that can come before the count is final.
    :cancel => seen.on_screen != saved.on_screen or seen.by_others != saved.by_others

    // Only a handover, since the amounts go with the drawer whatever they are.
    :hand_over => seen.on_screen.handover_count != saved.on_screen.handover_count
      or seen.by_others.handovers != saved.by_others.handovers
  }
}

pub fn refuse_if_stopped(action: Action, seen: Seen<Basis>, saved: Basis) {
  claim fails == is_stopped(action, seen.value, saved)

  // The two differ, so this refuses the call, in Stet's words and with "changed_elsewhere".
  if is_stopped(action, seen.value, saved) { seen.check_unchanged(saved) }
}

// The basis of a supervisor who has seen all that's saved.
pub fn basis(id: Str, closing: Closing, expected: Expected, person_id: Text) -> Basis {
  Basis {
    id,
    on_screen: OnScreen {
      stage: closing.stage(),
      expected: expected.latest.amount,
      cashier_note: closing.cashier_note,
      check_count: closing.checks.size,
      handover_count: closing.handovers.size,
    },
    by_others: ByOthers {
      entries: entries_by_others(closing, expected, person_id),
      handovers: handovers_by_others(closing, person_id),
      has_first_count: closing.first_count is not none,
    },
  }
}

pub fn handovers_by_others(closing: Closing, person_id: Text) -> Int {
  closing.handovers.count(it => it.by.person_id != person_id)
}

// How many notes, totals and checks came from anyone but this supervisor. It never goes down.
pub fn entries_by_others(closing: Closing, expected: Expected, person_id: Text) -> Int {
  closing.note_count
    + expected.totals().count(it => it.entered.person_id != person_id)
    + closing.checks.count(it => it.by.person_id != person_id)
}

// However much is added to a closing, that number stays the same just when it's all her own work.
pub proof fn only_her_own_entries_go_uncounted(
  was: Closing,
  had: Expected,
  now: Closing,
  has: Expected,
  totals: List<ExpectedTotal>,
  checks: List<Check>,
  person_id: Text,
) {
  require now.note_count >= was.note_count
  require has.totals() == had.totals() + totals and now.checks == was.checks + checks
  claim (entries_by_others(now, has, person_id) == entries_by_others(was, had, person_id))
    == (now.note_count == was.note_count
      and (every it in totals { it.entered.person_id == person_id })
      and every it in checks { it.by.person_id == person_id })
}
