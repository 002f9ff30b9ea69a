// How a saved closing may change. `State.rules` holds every change to these. Each takes the row as
// it was and as it's about to be saved.
import ../share/cash { Denomination }
import ./change
import ./closing { Check, Closing, Event, Expected }
import ./recount

// Who is making the change.
pub data Author { id: Text, is_supervisor: Bool }

pub fn Author.may_supervise(self, closing: Closing) -> Bool {
  @is_supervisor and @id != closing.cashier_id
}

// ## Starting

pub fn is_properly_started(was: Closing?, now: Closing?, author: Author) -> Bool {
  closing = now else return false
  if was is some(earlier) {
    closing.drawer == earlier.drawer and closing.started == earlier.started
  } else {
    author.may_supervise(closing)
      and closing.started.person_id == author.id
      and closing.handovers.is_empty()
  }
}

// ## The amounts

// A supervisor enters it in their own name, before the closing ends, and earlier ones are kept.
pub fn is_properly_entered(
  was: Expected?,
  now: Expected?,
  saved: Closing?,
  author: Author,
) -> Bool {
  (some(expected), some(closing)) = (now, saved) else return false
  closing.ending is none
    and author.may_supervise(closing)
    and expected.latest.entered.person_id == author.id
    and if was is some(before) {
      expected.earlier == before.earlier + [before.latest]
    } else {
      expected.earlier.is_empty()
    }
}

// A new total says whether the first count was in, and if it was, comes with a reason.
pub fn explains_late_total(now: Expected?, closing: Closing?) -> Bool {
  expected = now else return true
  is_late = closing?.first_count is not none
  expected.latest.is_after_count == is_late and not (is_late and expected.latest.reason.is_blank())
}

pub fn only_supervisor_sets_change(was: Closing?, now: Closing?, author: Author) -> Bool {
  closing = now else return true
  was?.change_wanted == closing.change_wanted or author.may_supervise(closing)
}

pub fn records_who_corrects_change(was: Closing?, now: Closing?, author: Author) -> Bool {
  (some(earlier), some(closing)) = (was, now) else return true
  if closing.change_wanted == earlier.change_wanted {
    closing.change_corrected_by == earlier.change_corrected_by
  } else {
    closing.change_corrected_by == earlier.change_corrected_by + [author.id]
  }
}

// ## Handovers

// Whether this changes a closing's cashier, or its record of them.
pub fn is_handover(was: Closing?, now: Closing?) -> Bool {
  was is some(earlier)
    and now is some(closing)
    and (closing.cashier_id != earlier.cashier_id or closing.handovers != earlier.handovers)
}

// A handover comes before any count, is added to the record truly, and changes nothing else.
pub fn is_properly_handed_over(was: Closing?, now: Closing?, author: Author) -> Bool {
  if not is_handover(was, now) { return true }
  (some(earlier), some(closing)) = (was, now) else return false
  added = closing.handovers.last() else return false
  author.may_supervise(earlier)
    and author.may_supervise(closing)
    and earlier.stage() is :counting
    and closing.cashier_id != earlier.cashier_id
    and added.from_id == earlier.cashier_id
    and added.to_id == closing.cashier_id
    and added.by.person_id == author.id
    and closing.handovers == earlier.handovers + [added]
    and closing == Closing {
      ..earlier,
      cashier_id: added.to_id,
      handovers: closing.handovers,
      order: earlier.order + [:handover],
    }
}

pub fn is_kept_from_its_authors(was: Closing?, now: Closing?, expected: Expected?) -> Bool {
  not is_handover(was, now)
    or (now is some(closing)
      and expected is some(totals)
      and not closing.has_amounts_from(totals, closing.cashier_id))
}

// ## Counts

pub fn only_cashier_counts(was: Closing?, now: Closing?, author: Author) -> Bool {
  now?.cashier_id == author.id
    or (now?.first_count == was?.first_count
      and now?.final_count == was?.final_count
      and (now?.cashier_note else "") == (was?.cashier_note else ""))
}

pub fn keeps_counts(was: Closing?, now: Closing?) -> Bool {
  (was?.first_count is none or now?.first_count == was?.first_count)
    and (was?.final_count is none
      or (now?.final_count == was?.final_count and now?.change_wanted == was?.change_wanted))
}

// A first count is final at once if it matches, and otherwise leads to a recount of the piles
// that could explain the difference.
pub fn is_recounted_if_off(was: Closing?, now: Closing?, expected: Expected?) -> Bool {
  first = now?.first_count else return true
  if was?.first_count is not none { return true }
  amount = expected?.latest.amount else return false
  is_match = first.tally.total() == amount
  first.asked.is_empty() == is_match
    and (now?.final_count is not none) == is_match
    and first.asked == recount.to_recount(first.tally, amount)
}

pub fn recounts_only_what_was_asked(was: Closing?, now: Closing?) -> Bool {
  final_count = now?.final_count else return true
  if was?.final_count is not none { return true }
  first = now?.first_count else return false
  Denomination.all.all(it => first.asked.has(it) or final_count.tally.of(it) == first.tally.of(it))
}

pub fn is_split_right(was: Closing?, now: Closing?) -> Bool {
  closing = now else return true
  final_count = closing.final_count else return true
  if was?.final_count is not none { return true }
  final_count.split.adds_up_to(final_count.tally)
    and final_count.split == change.split(final_count.tally, closing.change_wanted)
}

// ## Her note

pub fn is_note_in_time(was: Closing?, now: Closing?) -> Bool {
  was?.stage() == :to_review or (now?.cashier_note else "") == (was?.cashier_note else "")
}

pub fn counts_each_note(was: Closing?, now: Closing?) -> Bool {
  (some(earlier), some(closing)) = (was, now) else return true
  if closing.cashier_note == earlier.cashier_note {
    closing.note_count == earlier.note_count
  } else {
    closing.note_count > earlier.note_count
  }
}

// ## Checks

// Checks are only ever added, one at a time.
pub fn keeps_checks(was: Closing?, now: Closing?) -> Bool {
  (earlier, checks) = (was?.checks else [], now?.checks else [])
  checks == earlier or (checks.last() is some(latest) and checks == earlier + [latest])
}

// A new check is in its author's name, has a pile, and has a reason if it changes one.
pub fn is_properly_checked(was: Closing?, now: Closing?, author: Author) -> Bool {
  check = added_check(was, now) else return true
  closing = was else return false
  before = closing.checked_count() else return false
  author.may_supervise(closing)
    and check.by.person_id == author.id
    and not check.found.is_empty()
    and not (check.found.differs_from(before.tally) and check.reason.is_blank())
}

pub fn is_checked_split_right(was: Closing?, now: Closing?) -> Bool {
  if added_check(was, now) is none { return true }
  closing = was else return false
  before = closing.checked_count() else return false
  after = now?.checked_count() else return false
  after.split.adds_up_to(after.tally)
    and after.split == change.split_again(after.tally, closing.change_wanted, before.split.change)
}

fn added_check(was: Closing?, now: Closing?) -> Check? {
  closing = try now
  if closing.checks.size == (was?.checks.size else 0) { return none }
  closing.checks.last()
}

// ## Ending

// Only a final count is signed off, and only an unfinished one is canceled, with a reason. Nothing
// changes after.
pub fn is_properly_ended(
  was: Closing?,
  now: Closing?,
  author: Author,
  expected: Expected?,
) -> Bool {
  if was?.ending is not none { return false }
  closing = now else return true
  ending = closing.ending else return true
  author.may_supervise(closing) and ending.by.person_id == author.id and match ending.verdict {
    :canceled => closing.final_count is none and not ending.note.is_blank()
    :signed_off => closing.checked_count() is some(checked)
      and (checked.tally.total() == expected?.latest.amount or not ending.note.is_blank())
  }
}

// ## The order of events

// The order gains just the events that this change adds, and is never rearranged. `had` and `has`
// are the closing's totals, before and after.
pub fn keeps_order(was: Closing?, now: Closing?, had: Expected?, has: Expected?) -> Bool {
  closing = now else return true
  has_new_total = has?.earlier.size != had?.earlier.size
  closing.order == (was?.order else []) + added_events(was, closing, has_new_total)
}

pub fn added_events(was: Closing?, now: Closing, has_new_total: Bool) -> List<Event> {
  had_first = was?.first_count is not none
  var added = List<Event>()
  if has_new_total { added.push(:total) }
  if now.handovers.size > (was?.handovers.size else 0) { added.push(:handover) }
  if not had_first and now.first_count is not none { added.push(:first_count) }
  if had_first and was?.final_count is none and now.final_count is not none { added.push(:recount) }
  if now.checks.size > (was?.checks.size else 0) { added.push(:check) }
  if was?.ending is none and now.ending is not none { added.push(:ending) }
  added
}

// Once the order has changed at all, `keeps_order` sees to it that the change is right.
pub fn is_order_changed(was: Closing?, now: Closing?) -> Bool { now?.order.size != was?.order.size }
