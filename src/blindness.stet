// Proves that a cashier's screens say nothing about a total until her count is final. Nothing calls
// this code.
import server/backend { User }
import server/private_rows { Private }
import ./closing { Expected }
import ./counting
import ./state { State }

type Reply<T, E> = answered(T) | refused(E)

// A refusal could give a secret away too, so that's compared as well.
fn reply<T, E>(ask: fn() -> T fails E) -> Reply<T, E> {
  :answered(ask() catch refusal { return :refused(refusal) })
}

// Until a count is final, putting any other total in its place changes no sheet that anyone opens.
pub fn sheet_ignores_hidden_total(
  edit db: State,
  user: User,
  asked_id: Text,
  id: Text,
  other: Private<Expected>,
) -> ProofOnly<Bool> fails nothing {
  claim result

  if db.closings.get(id)?.final_count is not none { return proof_only(true) }
  before = reply(() => counting.sheet(user, db, asked_id))
  db.expected.put(id, other)
  after = reply(() => counting.sheet(user, db, asked_id))
  proof_only(identical(before, after))
}
