// The steps of a closing, taken by calling the server. screens.tests takes them on the page.
import calls { Edit, Seen }
import server/scenarios { TestClient }
import ../../share/cash { Denomination, Pieces, only, tally }
import ../../share/money { ChangeAmount, DrawerTotal }
import ../board
import ../closing { DrawerName, Note }
import ../counting { Outcome }
import ../records { Amounts }
import ../review
import ../stops { Basis }
import ./accounts { Shift }
import ./sample_drawers { miscounted, usual_drawer }

// ## Starting and counting

// Sue gives Ann a drawer with $150.00 of change, and goes ahead if she's told of an earlier count.
// This returns the closing's id, as do those that start or finish one of the two drawers.
pub fn start_for_ann(shift: Shift, drawer: DrawerName, expected: DrawerTotal) -> Text {
  told_of = shift.sue.send(Server.board.waiting_counts(drawer)).map(it => it.id)
  shift.sue.send(Server.board.start(drawer, shift.ann_id, expected, 150, told_of))
}

pub fn start_usual_drawer(shift: Shift, drawer: DrawerName = "Lane 1") -> Text {
  start_for_ann(shift, drawer, 1_040)
}

pub fn start_busy_drawer(shift: Shift, drawer: DrawerName = "Lane 1") -> Text {
  start_for_ann(shift, drawer, 1_146.92)
}

// Ann's first count of the usual drawer, with two twenties too few.
pub fn count_forty_short(shift: Shift, id: Str) {
  shift.ann.send(Server.counting.count(id, usual_drawer(twenties: 40)))
}

// Ann's final count has this many twenties. So does her first, unless `at_first` says otherwise.
pub fn finish_usual_drawer(
  shift: Shift,
  twenties: Pieces,
  at_first: Pieces? = none,
  drawer: DrawerName = "Lane 1",
) -> Text {
  id = start_usual_drawer(shift, drawer: drawer)
  first = usual_drawer(twenties: at_first else twenties)
  shift.ann.send(Server.counting.count(id, first))
  if first != usual_drawer() {
    shift.ann.send(Server.counting.recount(id, usual_drawer(twenties: twenties)))
  }

  id
}

// Ann enters 54 ones where there should be 45, and then recounts them as `ones`.
pub fn finish_busy_drawer(shift: Shift, ones: Pieces, drawer: DrawerName = "Lane 1") -> Text {
  id = start_busy_drawer(shift, drawer: drawer)
  shift.ann.send(Server.counting.count(id, miscounted(:one, 54)))
  shift.ann.send(Server.counting.recount(id, tally([(:one, ones)])))
  id
}

pub fn leave_note(shift: Shift, id: Str, was: Note, now: Note) {
  _ = shift.ann.send(Server.counting.leave_note(id, Edit.of(was, now)))
}

pub fn outcome(cashier: TestClient, id: Str) -> Outcome {
  :set_aside(found) =
    cashier.send(Server.counting.sheet(id)).step else panic("the count isn't final")
  found
}

// ## Supervising
// A helper that ends in -ing returns its call unsent, for a test to send late or as someone else.

pub fn seen_by(supervisor: TestClient, id: Str) -> Seen<Basis> {
  Seen.of(supervisor.send(Server.review.record(id)).basis)
}

// A correction by someone who is looking at the amounts as they're saved now. One that's left out
// stays as it is.
pub fn correcting(
  supervisor: TestClient,
  id: Str,
  total: DrawerTotal? = none,
  change: ChangeAmount? = none,
  reason: Note = "",
) -> calls.ExportCall<Amounts> {
  was = copy supervisor.send(Server.review.record(id)).amounts
  now = Amounts { expected: total else was.expected, change_wanted: change else was.change_wanted }
  Server.review.correct(id, Edit.of(was, now), reason)
}

pub fn correct(
  supervisor: TestClient,
  id: Str,
  total: DrawerTotal? = none,
  change: ChangeAmount? = none,
  reason: Note = "",
) {
  _ = supervisor.send(correcting(supervisor, id, total, change, reason))
}

// A handover by someone who is looking at the closing as it's saved now.
pub fn handing_over(supervisor: TestClient, id: Str, to_id: Str) -> calls.ExportCall<()> {
  Server.review.hand_over(seen_by(supervisor, id), to_id)
}

pub fn hand_over(supervisor: TestClient, id: Str, to_id: Str) {
  supervisor.send(handing_over(supervisor, id, to_id))
}

// Who has the drawer, and then each of its handovers.
pub fn custody_of(supervisor: TestClient, id: Str) -> Text {
  saved = supervisor.send(Server.review.record(id))
  ([copy saved.cashier] + saved.handovers.map(it => "{it.from} to {it.to} by {it.by}")).join("; ")
}

// A check by someone who has seen all the earlier ones.
pub fn check(supervisor: TestClient, id: Str, piles: [(Denomination, Pieces)], reason: Note = "") {
  supervisor.send(Server.review.check(seen_by(supervisor, id), only(piles), reason))
}
