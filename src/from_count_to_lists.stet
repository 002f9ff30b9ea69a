// Proves that the lists which a cashier is given are for the numbers that she sent. It calls the
// exports one after another, as her page does. Nothing calls this code.
import server/backend { Tx, User }
import ../share/cash { Denomination, Tally }
import ../share/money { Usd }
import ./counting
import ./counting { Step }
import ./state { State }

// She's told to move each piece that she counted and no other, and to leave the best change there
// is.
spec fn sets_aside(step: Step, counted: Tally, wanted: Usd) -> Bool {
  step is :set_aside(outcome)
    and outcome.counted == counted
    and (every it: Denomination {
      outcome.split.change.of(it) + outcome.split.deposit.of(it) == counted.of(it)
    })
    and outcome.split.change.total() <= wanted
    and every other: Tally {
      if (every it: Denomination { other.of(it) <= counted.of(it) }) and other.total() <= wanted {
        other.total() <= outcome.split.change.total()
      }
    }
}

pub fn her_lists_are_for_what_she_sent(
  edit db: State,
  edit tx: Tx,
  user: User,
  id: Text,
  counted: Tally,
  again: Tally,
) -> ProofOnly<Bool> {
  claim if (old db).closings.row(id) is some(was)
      and was.cashier_id == user.id
      and was.stage() is :counting {
    succeeds and result
  }

  wanted = db.closings.get(id)?.change_wanted else return proof_only(true)
  counting.count(user, edit db, edit tx, id, counted)
  step = counting.sheet(user, db, id).step
  :recount(asked) = step else return proof_only(sets_aside(step, counted, wanted))

  counting.recount(user, edit db, edit tx, id, again)
  recounted = Tally.from(it => if asked.has(it) { again.of(it) } else { counted.of(it) })
  last_step = counting.sheet(user, db, id).step
  proof_only(sets_aside(last_step, recounted, wanted))
}
