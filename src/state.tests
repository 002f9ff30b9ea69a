// These tests break each rule in `State.rules` on purpose. The mutations never do, so nothing else
// would notice if a rule were weakened or removed.
import ./closing { Stamp }

// Ann and Bo are cashiers. Anyone else is a supervisor.
fn is_allowed(user_id: Str, before: State, make_edit: fn(edit State)) -> Bool {
  role: Role = if user_id is "ann" | "bo" { :cashier } else { :supervisor }
  var after = copy before, tx = saved_state.fake_tx(user_id, Moment.epoch(), role.rank())
  make_edit(edit after)
  saved_state.run_rules(before, after, edit tx)
  tx.broken_rule is none
}

// Returns whether the rules let this user turn one closing into another.
fn may_save(user_id: Str, was: Closing?, now: Closing?) -> Bool {
  var before = State {}
  if was is some(closing) { before.closings.put("1", closing) }
  is_allowed(user_id, before, db => {
    if now is some(closing) { db.closings.put("1", closing) } else { db.closings.remove("1") }
  })
}

fn stamp(person_id: Str) -> Stamp { Stamp { person_id, at: Moment.epoch() } }

fn started() -> Closing {
  Closing { drawer: "Lane 1", cashier_id: "ann", started: stamp("sue"), change_wanted: 20 }
}

test "only a supervisor can set someone else's name" {
  expect is_allowed(each("ann", "sue"), State {}, db => db.names.put("ann", "Ann"))
  expect not is_allowed("bo", State {}, db => db.names.put("ann", "Ann"))
}

test "a supervisor starts a closing in their own name, for someone else" {
  expect may_save("sue", none, started())
  expect not may_save("sam", none, started())
  expect not may_save("bo", none, Closing { ..started(), started: stamp("bo") })
  expect not may_save("sue", none, Closing { ..started(), cashier_id: "sue" })
}

test "a closing is never reassigned or deleted" {
  expect not may_save("sue", started(), Closing { ..started(), cashier_id: "bo" })
  expect not may_save("sue", started(), Closing { ..started(), drawer: "Lane 2" })
  expect not may_save("sue", started(), none)
}
