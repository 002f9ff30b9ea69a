// These tests break each rule in `State.rules` on purpose. The mutations never do, so nothing else
// would notice if a rule were weakened or removed.
import ../share/cash { PartialTally, Tally, only, tally }
import ../share/money { DrawerTotal }
import ./change { Split }
import ./closing {
  Check, Ending, Event, ExpectedTotal, FinalCount, FirstCount, Handover, Note, Stamp, Verdict,
}

// Ann and Bo are cashiers. Anyone else is a supervisor.
fn passes_rules(user_id: Str, before: State, make_edit: fn(edit State)) -> Bool {
  role: Role = if user_id is "ann" | "bo" { :cashier } else { :supervisor }
  var after = copy before, tx = saved_state.fake_tx(user_id, Moment.epoch(), role.rank())
  make_edit(edit after)
  saved_state.run_rules(before, after, edit tx)
  tx.broken_rule is none
}

// The same, with the edit's events put in their order, so that a test breaks only its own rule.
fn is_allowed(user_id: Str, before: State, make_edit: fn(edit State)) -> Bool {
  passes_rules(user_id, before, db => {
    make_edit(edit db)
    for (id, now) in db.closings.all().to_list() {
      (was, has_new_total) =
        (before.closings.get(id), db.expected.get(id) != before.expected.get(id))
      order = (was?.order else []) + closing_rules.added_events(was, now, has_new_total)
      db.closings.put(id, Closing { ..now, order })
    }
  })
}

// Returns whether the rules let this user turn one closing into another. It should hold $30.
fn may_save(user_id: Str, was: Closing?, now: Closing?) -> Bool {
  var before = State {}
  before.expected.put("1", Private("1", Expected { latest: total_of(30, "sue") }))
  if was is some(closing) { before.closings.put("1", closing) }
  is_allowed(user_id, before, db => {
    if now is some(closing) { db.closings.put("1", closing) } else { db.closings.remove("1") }
  })
}

fn stamp(person_id: Str) -> Stamp { Stamp { person_id, at: Moment.epoch() } }

fn started() -> Closing {
  Closing { drawer: "Lane 1", cashier_id: "ann", started: stamp("sue"), change_wanted: 20 }
}

fn total_of(amount: DrawerTotal, person_id: Str) -> ExpectedTotal {
  ExpectedTotal { amount, entered: stamp(person_id), is_after_count: false }
}

// The piles that could hold the missing $10, if she counts two tens and nothing else.
const suspects: List<cash.Denomination> = [
  :ten, :five, :one, :quarter_roll, :dime_roll, :quarter, :dime,
]

// Ann first counted two tens, and was asked to count those piles again.
fn recounting() -> Closing {
  first = FirstCount { tally: tally([(:ten, 2)]), at: Moment.epoch(), asked: suspects }
  Closing { ..started(), first_count: first }
}

fn final_count(counted: Tally) -> FinalCount {
  FinalCount { tally: counted, at: Moment.epoch(), split: change.split(counted, 20) }
}

fn recounted(counted: Tally) -> Closing {
  Closing { ..recounting(), final_count: final_count(counted) }
}

test "only a supervisor can set someone else's name" {
  expect is_allowed(each("ann", "sue"), State {}, db => db.names.put("ann", "Ann"))
  expect not is_allowed("bo", State {}, db => db.names.put("ann", "Ann"))
}

test "a name is never removed" {
  var before = State {}
  before.names.put("ann", "Ann")
  expect is_allowed("sue", before, db => db.names.put("ann", "Annie"))
  expect not is_allowed(each("ann", "sue"), before, db => db.names.remove("ann"))
}

test "a name never changes once a closing shows it" {
  var before = State {}
  passed_on = handed(handed(started(), "cy", "sam"), "bo", "sam")
  done = Closing { ..recounted(tally([(:ten, 3)])), cashier_id: "dee" }
  before.closings.put("1", passed_on)
  before.closings.put("2", ended(checked(done, only([(:ten, 3)]), "tom"), :signed_off, "val"))
  id = each("ann", "bo", "cy", "dee", "sam", "sue", "tom", "val", "eve")
  before.names.put(id, "Old")
  expect is_allowed("sue", before, db => db.names.put(id, "Old"))
  expect is_allowed("sue", before, db => db.names.put(id, "New")) == (id == "eve")
}

test "a supervisor starts a closing in their own name, for someone else" {
  expect may_save("sue", none, started())
  expect not may_save("sam", none, started())
  expect not may_save("bo", none, Closing { ..started(), started: stamp("bo") })
  expect not may_save("sue", none, Closing { ..started(), cashier_id: "sue" })
}

test "a closing is never renamed or deleted, nor reassigned off the record" {
  expect not may_save("sue", started(), Closing { ..started(), cashier_id: "bo" })
  expect not may_save("sue", started(), Closing { ..started(), drawer: "Lane 2" })
  expect not may_save("sue", started(), none)
}

test "a drawer isn't started while it's being counted" {
  (earlier, is_free) =
    each((started(), false), (recounting(), false), (recounted(tally([(:ten, 3)])), true))
  drawer: closing.DrawerName = each("Lane 1", "LANE  1", "Lane 10")
  var before = State {}
  before.closings.put("1", earlier)
  is_saved = is_allowed("sue", before, db => {
    db.closings.put("2", Closing { ..started(), drawer })
    db.expected.put("2", Private("2", Expected { latest: total_of(30, "sue") }))
  })

  expect is_saved == (is_free or drawer == "Lane 10")
}

fn handed(closing: Closing, to_id: Str, person_id: Str) -> Closing {
  made = Handover { from_id: closing.cashier_id, to_id, by: stamp(person_id) }
  Closing { ..closing, cashier_id: to_id, handovers: closing.handovers + [made] }
}

test "only a supervisor hands a drawer over, in their own name, between two other people" {
  expect may_save("sam", started(), handed(started(), "bo", "sam"))
  expect not may_save("sam", started(), handed(started(), "bo", "sue"))
  expect not may_save("sam", started(), handed(started(), each("ann", "sam"), "sam"))
  expect not may_save("ann", started(), handed(started(), "bo", "ann"))
  expect not may_save("bo", started(), handed(started(), "cy", "bo"))
  own = Closing { ..started(), cashier_id: "sam" }
  expect not may_save("sam", own, handed(own, "bo", "sam"))
}

test "a drawer isn't handed over once a count is in, or it's canceled" {
  closing = each(
    recounting(),
    recounted(tally([(:ten, 3)])),
    ended(started(), :canceled, "sue", note: "Oops"),
  )
  expect not may_save("sue", closing, handed(closing, "bo", "sue"))
}

test "a handover is recorded truly, and never changed, removed or slipped in behind another" {
  once = handed(started(), "bo", "sue")
  (from_id, to_id): (Text, Text) = each(("cy", "bo"), ("ann", "cy"))
  untrue = Closing { ..once, handovers: [Handover { from_id, to_id, by: stamp("sue") }] }
  expect not may_save("sue", started(), untrue) and not may_save("sue", once, untrue)
  expect not may_save("sue", once, handed(untrue, "ann", "sue"))
  expect not may_save("sue", once, started())
  expect not may_save("sue", once, Closing { ..once, handovers: [] })
  expect not may_save("sue", started(), handed(once, "cy", "sue"))
  expect not may_save("sue", none, once)
}

test "a handover changes neither the total nor the change" {
  once = handed(started(), "bo", "sam")
  expect not may_save("sam", started(), with_less_change(once, "sam"))
  var before = State {}
  before.closings.put("1", started())
  before.expected.put("1", Private("1", Expected { latest: total_of(30, "sue") }))
  expect not is_allowed("sam", before, db => {
    db.closings.put("1", once)
    db.expected.put("1", Private("1", corrected_by("sam")))
  })
}

test "only a drawer's cashier enters its counts and her note" {
  done = recounted(tally([(:ten, 3)]))
  for (was, now) in [
    (started(), recounting()),
    (recounting(), copy done),
    (copy done, Closing { ..done, cashier_note: "Hi", note_count: 1 }),
  ] {
    expect may_save("ann", was, now) and not may_save(each("bo", "sue"), was, now)
  }
}

test "her note waits until her count is final" {
  closing = each(started(), recounting())
  expect not may_save("ann", closing, Closing { ..closing, cashier_note: "Hi", note_count: 1 })
}

test "each change to her note is counted, and nothing else is" {
  was = Closing { ..recounted(tally([(:ten, 3)])), cashier_note: "Hi", note_count: 1 }
  (cashier_note, note_count): (Note, Int) = (each("Hi", ""), each(0, 1, 2))
  expect may_save("ann", was, Closing { ..was, cashier_note, note_count })
    == ((cashier_note, note_count) == ("Hi", 1) or (cashier_note, note_count) == ("", 2))
}

fn with_less_change(closing: Closing, person_id: Text) -> Closing {
  Closing { ..closing, change_wanted: 10, change_corrected_by: [person_id] }
}

test "only a supervisor who isn't its cashier corrects the change" {
  (was, own) = (started(), Closing { ..started(), cashier_id: "sam" })
  expect may_save("sam", was, with_less_change(was, "sam"))
  cashier = each("ann", "bo")
  expect not may_save(cashier, was, with_less_change(was, cashier))
  expect not may_save("sam", own, with_less_change(own, "sam"))
}

test "whoever corrects the change stays on record" {
  corrected = with_less_change(started(), "sam")
  unsigned = Closing { ..corrected, change_corrected_by: [] }
  expect not may_save("sam", each(started(), copy corrected), unsigned)
  expect not may_save("sue", started(), corrected)
}

test "a drawer isn't handed to someone who entered its total or its change" {
  was = with_less_change(started(), "sam")
  to_id = each("sue", "sam", "bo")
  expect may_save("tom", was, handed(was, to_id, "tom")) == (to_id == "bo")
}

test "a closing isn't started without its total" {
  has_total = each(true, false)
  is_saved = is_allowed("sue", State {}, db => {
    db.closings.put("1", started())
    if has_total {
      db.expected.put("1", Private("1", Expected { latest: total_of(30, "sue") }))
    }
  })

  expect is_saved == has_total
}

test "a count never changes once it's sent" {
  done = recounted(tally([(:ten, 3)]))
  expect not may_save("ann", recounting(), started())
  expect not may_save("ann", done, recounting())
  expect not may_save("ann", done, recounted(tally([(:ten, 4)])))
  expect not may_save("sue", done, with_less_change(done, "sue"))
}

test "a first count is final if it matches, and recounted if it doesn't" {
  tens: cash.Pieces = each(2, 3)
  (is_asked, is_final, counted) = (each(true, false), each(true, false), tally([(:ten, tens)]))
  var now = started()
  now.first_count = FirstCount {
    tally: counted,
    at: Moment.epoch(),
    asked: if is_asked { suspects } else { [] },
  }

  if is_final { now.final_count = final_count(counted) }
  expect may_save("ann", started(), now)
    == ((tens, is_asked, is_final) is (2, true, false) | (3, false, true))
}

test "a recount that asks for other piles than could explain the difference isn't saved" {
  asked: List<cash.Denomination> =
    each([:ten], suspects + [:penny], suspects.reversed(), cash.Denomination.all)
  first = FirstCount { tally: tally([(:ten, 2)]), at: Moment.epoch(), asked }
  expect not may_save("ann", started(), Closing { ..started(), first_count: first })
}

test "a recount changes only the denominations that were asked for" {
  expect not may_save("ann", recounting(), recounted(tally([(:ten, 2), (:two, 5)])))
  expect not may_save("ann", started(), Closing { ..started(), final_count: final_count(Tally {}) })
}

test "a split that loses a bill, or isn't exact, isn't saved" {
  counted = tally([(:ten, 3)])
  split = each(
    Split { change: tally([(:ten, 2)]), deposit: Tally {} },
    Split { change: tally([(:ten, 1)]), deposit: tally([(:ten, 2)]) },
  )
  wrong = FinalCount { ..final_count(counted), split }
  expect not may_save("ann", recounting(), Closing { ..recounting(), final_count: wrong })
}

// Returns whether the rules let this user put `now` in place of Sue's total of $30.
fn may_enter(user_id: Str, closing: Closing, now: Expected?) -> Bool {
  var before = State {}
  before.closings.put("1", closing)
  before.expected.put("1", Private("1", Expected { latest: total_of(30, "sue") }))
  is_allowed(user_id, before, db => {
    if now is some(row) { db.expected.put("1", Private("1", row)) } else { db.expected.remove("1") }
  })
}

fn corrected_by(person_id: Str) -> Expected {
  Expected { latest: total_of(40, person_id), earlier: [total_of(30, "sue")] }
}

test "only a supervisor who isn't its cashier enters a total, and earlier totals are kept" {
  expect may_enter("sam", started(), corrected_by("sam"))
  expect not may_enter("bo", started(), corrected_by("bo"))
  expect not may_enter("sam", Closing { ..started(), cashier_id: "sam" }, corrected_by("sam"))
  expect not may_enter("sam", started(), corrected_by("sue"))
  expect not may_enter("sam", started(), Expected { latest: total_of(40, "sam") })
  expect not may_enter("sam", started(), none)
}

test "once a count has been sent, its total is only corrected with a reason" {
  closing = each(recounting(), recounted(tally([(:ten, 3)])))
  reason: Note = each("Missed a refund.", "", " \n")
  var corrected = corrected_by("sam")
  corrected.latest = ExpectedTotal { ..corrected.latest, reason, is_after_count: true }
  expect may_enter("sam", closing, corrected) == (reason == "Missed a refund.")
}

test "a correction says truly whether the count was in" {
  (closing, is_counted) = each((started(), false), (recounting(), true))
  is_after_count: Bool? = each(none, some(false), some(true))
  var corrected = corrected_by("sam")
  corrected.latest = ExpectedTotal { ..corrected.latest, reason: "Mistyped.", is_after_count }
  expect may_enter("sam", closing, corrected) == (is_after_count == is_counted)
}

// Adds a check with the lists that are due.
fn checked(closing: Closing, found: PartialTally, person_id: Str, reason: Note = "") -> Closing {
  before = closing.checked_count()
  counted = found.over(before?.tally else Tally {})
  split = change.split_again(counted, 20, before?.split.change else Tally {})
  Closing {
    ..closing,
    checks: closing.checks + [Check { found, reason, by: stamp(person_id), split }],
  }
}

test "only a supervisor who didn't count it checks a drawer, in their own name" {
  (done, found) = (recounted(tally([(:ten, 3)])), only([(:ten, 3)]))
  expect may_save("sam", done, checked(done, found, "sam"))
  expect not may_save("bo", done, checked(done, found, "bo"))
  expect not may_save("sam", done, checked(done, found, "sue"))
  own = Closing { ..done, cashier_id: "sam" }
  expect not may_save("sam", own, checked(own, found, "sam"))
}

test "a drawer is only checked while it waits for review" {
  closing = each(
    started(),
    recounting(),
    ended(recounting(), :canceled, "sue", note: "Oops"),
    ended(recounted(tally([(:ten, 3)])), :signed_off, "sue"),
  )
  expect not may_save("sue", closing, checked(closing, only([(:ten, 3)]), "sue", reason: "Found."))
}

test "a check has a pile, and a reason if it changes the checked count" {
  done = checked(recounted(tally([(:ten, 2)])), only([(:ten, 3)]), "sue", reason: "Stuck.")
  (tens, reason): (cash.Pieces, Note) = (each(2, 3), each("Not stuck.", "", " \n"))
  expect may_save("sam", done, checked(done, only([(:ten, tens)]), "sam", reason: reason))
    == (tens == 3 or reason == "Not stuck.")
  expect not may_save("sam", done, checked(done, only([]), "sam", reason: reason))
}

test "a check is never changed or removed, nor slipped in behind another" {
  (done, found) = (recounted(tally([(:ten, 3)])), only([(:ten, 3)]))
  once = checked(done, found, "sue", reason: "Looked.")
  reworded = checked(done, found, "sue", reason: "Didn't look.")
  expect not may_save(each("ann", "sue"), once, each(copy done, copy reworded))
  expect not may_save("sue", once, checked(reworded, found, "sue"))
  expect not may_save("sue", done, checked(checked(done, found, "sam"), found, "sue"))
}

test "a check's lists aren't saved if they lose a bill, aren't exact, or move the change needlessly" {
  done = recounted(tally([(:ten, 3)]))
  var now = checked(done, only([(:five, 4)]), "sue", reason: "Under the tray.")
  expect may_save("sue", done, now)
  now.checks[0].split = each(
    Split { change: tally([(:ten, 2)]), deposit: tally([(:ten, 1)]) },
    Split { change: tally([(:ten, 1)]), deposit: tally([(:ten, 2), (:five, 4)]) },
    Split { change: tally([(:ten, 1), (:five, 2)]), deposit: tally([(:ten, 2), (:five, 2)]) },
  )
  expect not may_save("sue", done, now)
}

fn ended(closing: Closing, verdict: Verdict, person_id: Str, note: Note = "") -> Closing {
  Closing { ..closing, ending: Ending { verdict, by: stamp(person_id), note } }
}

test "only a supervisor who didn't count it ends a closing, in their own name" {
  done = recounted(tally([(:ten, 3)]))
  expect may_save("sam", done, ended(done, :signed_off, "sam"))
  expect not may_save("bo", done, ended(done, :signed_off, "bo"))
  expect not may_save("sam", done, ended(done, :signed_off, "sue"))
  own = Closing { ..done, cashier_id: "sam" }
  expect not may_save("sam", own, ended(own, :signed_off, "sam"))
}

test "only a final count is signed off, with a note if it's off, and it can't be canceled" {
  short = recounted(tally([(:ten, 2)]))
  expect may_save("sue", short, ended(short, :signed_off, "sue", note: "Looked into it."))
  expect not may_save("sue", short, ended(short, :signed_off, "sue"))
  expect not may_save("sue", short, ended(short, :canceled, "sue", note: "Oops"))
  expect not may_save("sue", recounting(), ended(recounting(), :signed_off, "sue", note: "Fine"))
  expect may_save("sue", recounting(), ended(recounting(), :canceled, "sue", note: "Oops"))
}

test "whether signing off needs a note goes by the checked count" {
  (hers, found): (cash.Pieces, cash.Pieces) = each((2, 3), (3, 2))
  done = checked(recounted(tally([(:ten, hers)])), only([(:ten, found)]), "sue", reason: "Stuck.")
  expect may_save("sue", done, ended(done, :signed_off, "sue")) == (found == 3)
}

test "a closing isn't canceled without a reason" {
  expect not may_save("sue", started(), ended(started(), :canceled, "sue", note: each("", " ")))
}

test "a closing that has ended never changes, and nor does its total" {
  canceled = ended(started(), :canceled, "sue", note: "Oops")
  expect not may_save("sue", canceled, started())
  expect not may_save("sue", canceled, with_less_change(canceled, "sue"))
  expect not may_enter("sam", canceled, corrected_by("sam"))
}

test "each event is put at the end of the order, and nothing else changes that" {
  done = recounted(tally([(:ten, 3)]))
  (user_id, was, now, event): (Str, Closing, Closing, Event) = each(
    ("sam", started(), started(), :total),
    ("sam", started(), handed(started(), "bo", "sam"), :handover),
    ("ann", started(), recounting(), :first_count),
    ("ann", recounting(), copy done, :recount),
    ("sam", copy done, checked(done, only([(:ten, 3)]), "sam"), :check),
    ("sam", copy done, ended(done, :signed_off, "sam"), :ending),
  )
  earlier: List<Event> = [:total, :handover]
  order =
    each(earlier + [event], copy earlier, [event] + earlier, earlier + [event, event], [event])
  var before = State {}
  before.closings.put("1", Closing { ..was, order: earlier })
  before.expected.put("1", Private("1", Expected { latest: total_of(30, "sue") }))
  is_saved = passes_rules(user_id, before, db => {
    db.closings.put("1", Closing { ..now, order })
    if event is :total { db.expected.put("1", Private("1", corrected_by("sam"))) }
  })

  expect is_saved == (order == earlier + [event])
  expect not passes_rules(user_id, before, db => {
    db.closings.put("1", Closing { ..was, order: earlier + [event] })
  })
}
