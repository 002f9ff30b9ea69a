// A cashier's side of a closing: she counts, perhaps recounts, and then gets her lists.
import calls { Edit }
import server/backend { Tx, User }
import server/saved_state
import server/store
import ../share/cash { Denomination, Tally }
import ../share/money { Usd }
import ../share/stages { Stage }
import ./access
import ./change
import ./change { Split }
import ./check_report
import ./check_report { CheckReport }
import ./closing { Closing, FinalCount, FirstCount, Note }
import ./state { State }

pub data MyDrawer { key id: Text, drawer: Text, started_at: Moment, stage: Stage }

// What she's shown once her count is final.
pub data Outcome {
  counted: Tally,
  expected: Usd,
  change_wanted: Usd,
  split: Split,
  note: Note,
  is_signed_off: Bool,
  checked: CheckReport?,
}

pub type Step = count | recount(asked: List<Denomination>) | set_aside(Outcome) | canceled

pub data Sheet { drawer: Text, started_at: Moment, handover_count: Int, step: Step }

const listed_closings = 30

export query mine(user: User, db: State) -> List<MyDrawer> {
  claim if succeeds {
    every listed in result {
      db.closings.row(listed.id) is some(saved)
        and saved.cashier_id == user.id
        and listed.drawer == saved.drawer
        and listed.stage == saved.stage()
    }
  }

  access.own_closing_ids(db, user, listed_closings).map(id => {
    closing = access.own_closing(db, user, id)
    MyDrawer { id, drawer: closing.drawer, started_at: closing.started.at, stage: closing.stage() }
  })
}

export query sheet(user: User, db: State, id: Text) -> Sheet {
  claim succeeds == (db.closings.row(id)?.cashier_id == user.id)
  claim if succeeds {
    db.closings.row(id) is some(saved)
      and result.drawer == saved.drawer
      and is_step_of(result.step, saved)
  }

  claim if succeeds and result.step is :set_aside(outcome) {
    outcome.expected == access.latest_total(db, id)
      and db.closings.row(id) is some(saved)
      and outcome.checked == check_report.of(db, saved)
  }

  closing = access.own_closing(db, user, id)
  step: Step = if closing.final_count is some(final_count) {
    :set_aside(Outcome {
      counted: final_count.tally,
      expected: access.expected(db, user, id)?.latest.amount else panic("her count is final"),
      change_wanted: closing.change_wanted,
      split: final_count.split,
      note: closing.cashier_note,
      is_signed_off: closing.stage() is :signed_off,
      checked: check_report.of(db, closing),
    })
  } else if closing.ending is not none {
    :canceled
  } else if closing.first_count is some(first) {
    :recount(first.asked)
  } else {
    :count
  }

  Sheet {
    drawer: closing.drawer,
    started_at: closing.started.at,
    handover_count: closing.handovers.size,
    step,
  }
}

// Whether this is the step that she's at, with the lists that were saved with her count.
spec fn is_step_of(step: Step, saved: Closing) -> Bool {
  match step {
    :count => saved.stage() is :counting
    :recount(asked) => saved.stage() is :recounting and saved.first_count?.asked == asked
    :canceled => saved.ending is not none and saved.final_count is none
    :set_aside(outcome) => saved.final_count is some(final_count)
      and outcome.counted == final_count.tally
      and outcome.split == final_count.split
      and outcome.change_wanted == saved.change_wanted
  }
}

// Whether the closing is this user's own, and has come just this far.
spec fn is_hers_at(db: State, user: User, id: Text, stage: Stage) -> Bool {
  db.closings.row(id) is some(saved) and saved.cashier_id == user.id and saved.stage() == stage
}

export mutation count(user: User, edit db: State, edit tx: Tx, id: Text, counted: Tally) {
  claim succeeds == is_hers_at(old db, user, id, :counting)
  claim if succeeds {
    db.closings.row(id) is some(saved)
      and saved.first_count?.tally == counted
      and (saved.final_count is none or saved.final_count?.tally == counted)
      and saved.change_wanted == (old db).closings.row(id)?.change_wanted
      and db.closings.differs_only_at(old db.closings, id)
  }

  // An answer that wasn't saved would be a free guess at the total. So this asks once, about the
  // count that she sent, and nothing afterward refuses the call, panics or undoes it.
  claim access.to_recount.calls.size <= 1
  claim every access.to_recount(_, _, asked_id, guess) returned answer {
    succeeds
      and (asked_id, guess) == (id, counted)
      and db.closings.row(id)?.first_count?.asked == answer
  }

  // The first panic comes before there's an answer. The second is the store's own test of a key.
  claim never panics except [access.total_is_missing, store.panic_key_has_wrong_type]
  claim never uses saved_state.Tx.rollback
  claim never uses saved_state.Tx.dry_run

  var closing = countable(db, user, id)
  asked = access.to_recount(db, user, id, counted)
  if asked.is_empty() { make_final(edit closing, counted, tx.now) }
  closing.first_count = FirstCount { tally: counted, at: tx.now, asked }
  closing.order.push(:first_count)
  db.closings.put(id, closing)
}

// Only the denominations that she was asked for are read from `again`.
export mutation recount(user: User, edit db: State, edit tx: Tx, id: Text, again: Tally) {
  claim succeeds == is_hers_at(old db, user, id, :recounting)
  claim if succeeds {
    (old db).closings.row(id) is some(was)
      and was.first_count is some(first)
      and db.closings.row(id) is some(saved)
      and saved.final_count is some(final_count)
      and saved.change_wanted == was.change_wanted
      and db.closings.differs_only_at(old db.closings, id)
      and every it: Denomination {
        final_count.tally.of(it)
          == if first.asked.has(it) { again.of(it) } else { first.tally.of(it) }
      }
  }

  var closing = countable(db, user, id)
  first = closing.first_count else fail calls.invalid("Count the whole drawer first.")
  counted = Tally.from(it => if first.asked.has(it) { again.of(it) } else { first.tally.of(it) })
  make_final(edit closing, counted, tx.now)
  closing.order.push(:recount)
  db.closings.put(id, closing)
}

// She can't change her count, but she can say what she knows about it.
export mutation leave_note(user: User, edit db: State, id: Text, note: Edit<Note>) -> Note {
  var closing = access.own_closing(db, user, id)
  if closing.stage() is not :to_review {
    fail calls.invalid("You can only leave a note while your count is waiting for review.")
  }

  written = note.over(closing.cashier_note)
  if written != closing.cashier_note { closing.note_count += 1 }
  closing.cashier_note = written
  db.closings.put(id, closing)
  closing.cashier_note
}

fn countable(db: State, user: User, id: Str) -> Closing {
  closing = access.own_closing(db, user, id)
  if closing.final_count is not none {
    fail calls.invalid("Your count is already final, and it can't be changed.")
  }

  if closing.ending is not none {
    fail calls.invalid("A supervisor has canceled this closing.")
  }

  closing
}

fn make_final(edit closing: Closing, counted: Tally, at: Moment) {
  closing.final_count = FinalCount {
    tally: counted,
    at,
    split: change.split(counted, closing.change_wanted),
  }
}
