// The order of a closing's record, whatever the clock does.
import test_tabs { BrowserTab, css }
import server/scenarios { kill, move_clock, start, wait }
import ../share/cash { Tally, only }
import ../share/money { DrawerTotal, Usd }
import ../share/stages { Stage }
import ./change { Split }
import ./closing { Check, Ending, FinalCount, Handover, Stamp }
import ./counting
import ./main { play }
import ./review
import ./helpers/accounts { invited, new_shift, signed_in }
import ./helpers/earlier_builds { before_order, play_after_upgrade }
import ./helpers/sample_drawers { usual_drawer }
import ./helpers/steps { check, correct, count_forty_short, hand_over, seen_by, start_usual_drawer }

with scenarios, test_tabs

// Each event's time of day, and then what happened.
fn events(tab: BrowserTab) -> List<Text> {
  times =
    tab.texts(css(".timeline small")).map(it => Text(it.replace("\u{202f}", " ").words().list()[3]))
  texts = tab.texts(css(".timeline li > p"))
  List.filled_by(texts.size, i => "{times[i]} {texts[i]}")
}

const eleven_events: List<Text> = [
  "10:00 sue entered an expected total of $1,040.00.",
  "9:55 sue handed it from ann to bo.",
  "9:50 sue corrected the expected total to $1,400.00.",
  "9:45 sue handed it from bo to ann.",
  "9:40 sue corrected the expected total to $1,040.00.",
  "9:35 ann counted $1,000.00 ($40.00 short), and was asked to recount $20 bills.",
  "9:30 sue corrected the expected total to $1,020.00.",
  "9:25 ann's recount came to $1,000.00.",
  "9:20 tom checked the cash, and found $20 bills × 41.",
  "9:15 sue corrected the expected total to $1,000.00.",
  "9:10 sue signed it off.",
]

test "the record keeps its order though the clock is set back before each step, and after a restart" {
  play(() => {
    (shift, (tom, _)) = (new_shift(), invited("tom", :supervisor))
    wait(1h)
    (sue, id) = (copy shift.sue, start_usual_drawer(shift))
    for step in 2..=11 {
      move_clock(-5m)
      match step {
        2 => hand_over(sue, id, shift.bo_id)
        3 => correct(sue, id, total: 1_400, reason: "Mistyped.")
        4 => hand_over(sue, id, shift.ann_id)
        5 => correct(sue, id, total: 1_040, reason: "Mistyped.")
        6 => count_forty_short(shift, id)
        7 => correct(sue, id, total: 1_020, reason: "Mistyped.")
        8 => shift.ann.send(Server.counting.recount(id, usual_drawer(twenties: 40)))
        9 => check(tom, id, [(:twenty, 41)], reason: "One was stuck.")
        10 => correct(sue, id, total: 1_000, reason: "Mistyped.")
        else => sue.send(Server.review.sign_off(seen_by(sue, id), "Looked into it."))
      }
    }

    tab = sue.open_tab("/closings/{id}")
    expect events(tab) == eleven_events
    kill()
    start([])
    tab.reload()
    expect events(tab) == eleven_events
  })
}

// Each is skipped if the closing isn't at a stage that allows it.
type Step = correct | hand_over | count | check

// The server's clock stands still through a small step back.
table ClockMove | by: Duration {
  forward       | 7m
  still         | -1s
  back          | -5m
}

type Steps = List<(Step, ClockMove)> where it.size <= 16

test "the record lists any steps in the order that they were taken" (
  steps: Steps,
  end: ClockMove?,
) {
  set_time_limit(5m)
  play(() => {
    shift = new_shift()
    wait(2h)
    (sue, id) = (copy shift.sue, start_usual_drawer(shift))
    var taken: List<Text> = ["entered an expected total"], stage = Stage.counting, is_anns = true
    for i, (step, clock) in steps {
      move_clock(clock.by)
      cashier = if is_anns { shift.ann } else { shift.bo }
      match (step, stage) {
        (:correct, _) => {
          total = DrawerTotal.of(Usd.units(100 * i)) else never
          correct(sue, id, total: total, reason: "Mistyped.")
          taken.push("corrected the expected total to ${i}.00")
        }
        (:hand_over, :counting) => {
          hand_over(sue, id, if is_anns { shift.bo_id } else { shift.ann_id })
          taken.push(if is_anns { "from ann to bo" } else { "from bo to ann" })
          is_anns = not is_anns
        }
        (:count, :counting) => {
          cashier.send(Server.counting.count(id, usual_drawer(twenties: 40)))
          taken.push("counted $1,000.00")
          stage = :recounting
        }
        (:count, :recounting) => {
          cashier.send(Server.counting.recount(id, usual_drawer(twenties: 40)))
          taken.push("recount came to")
          stage = :to_review
        }
        (:check, :to_review) => {
          check(sue, id, [(:dime, i)], reason: "Dimes.")
          taken.push("found dimes × {i}.")
        }
        else => {}
      }
    }

    if end is some(clock) {
      move_clock(clock.by)
      seen = seen_by(sue, id)
      if stage is :to_review {
        sue.send(Server.review.sign_off(seen, "Off."))
        taken.push("signed it off")
      } else {
        sue.send(Server.review.cancel(seen, "Wrong lane"))
        taken.push("canceled it")
      }
    }

    listed = events(sue.open_tab("/closings/{id}"))
    expect listed.map(event => taken.first_where(it => event.contains(it)) else event) == taken
  })
}

// ## Closings that were saved before their order was

fn without_times(events: [Text]) -> List<Text> { events.map(it => Text(it.cut(' ').1 else never)) }

// Lane 1 took the eleven steps above, with the clock set back before each. Lane 2 took the first
// seven, five minutes apart, from 11:00.
test "an old closing goes by its times where nothing else settles it, and new steps come last" {
  play_after_upgrade(before_order, () => {
    (sue, tom, ann) = (signed_in("sue"), signed_in("tom"), signed_in("ann"))
    [lane_2, lane_1] = ann.send(Server.counting.mine()).map(it => it.id) else never
    expect events(sue.open_tab("/closings/{lane_1}"))
      == [0, 2, 4, 1, 3, 5, 7, 8, 6, 9, 10].map(i => eleven_events[i])

    move_clock(-48h)
    ann.send(Server.counting.recount(lane_2, usual_drawer(twenties: 40)))
    check(tom, lane_2, [(:twenty, 41)], reason: "One was stuck.")
    correct(sue, lane_2, total: 1_000, reason: "Mistyped.")
    listed = events(sue.open_tab("/closings/{lane_2}"))
    expect without_times(listed) == without_times(eleven_events[..10])
    expect listed[6].starts_with("11:30") and listed[7].starts_with("9:00")
  })
}

// A closing that took these steps, with its whole order.
fn after_steps(steps: [(Step, ClockMove)], knows_lateness: Bool) -> (Closing, Expected) {
  var by = Stamp { person_id: "sue", at: Moment.epoch() }
  var closing = Closing {
    drawer: "Lane 1",
    cashier_id: "ann",
    started: by,
    change_wanted: 0,
    order: [:total],
  }

  var expected = Expected { latest: ExpectedTotal { amount: 1, entered: by } }
  split = Split { change: Tally {}, deposit: Tally {} }
  for (step, clock) in steps {
    by.at += clock.by
    match (step, closing.stage()) {
      (:correct, _) => {
        is_after_count = if knows_lateness { some(closing.first_count is not none) } else { none }
        latest = ExpectedTotal { amount: 1, entered: by, is_after_count }
        expected = Expected { latest, earlier: expected.totals() }
        closing.order.push(:total)
      }
      (:hand_over, :counting) => {
        closing.handovers.push(Handover { from_id: "ann", to_id: "bo", by })
        closing.order.push(:handover)
      }
      (:count, :counting) => {
        closing.first_count = FirstCount { tally: Tally {}, at: by.at, asked: [:one] }
        closing.order.push(:first_count)
      }
      (:count, :recounting) => {
        closing.final_count = FinalCount { tally: Tally {}, at: by.at, split }
        closing.order.push(:recount)
      }
      (:check, :to_review) => {
        closing.checks.push(Check { found: only([(:one, 0)]), reason: "", by, split })
        closing.order.push(:check)
      }
      else => {}
    }
  }

  closing.ending = Ending { verdict: :canceled, by: closing.started, note: "" }
  closing.order.push(:ending)
  (closing, expected)
}

test "if the clock only went forward, an old closing's order is the true one" (
  steps: List<Step>,
  knows_lateness: Bool,
  lost: u8,
) {
  (closing, expected) = after_steps(steps.map(it => (it, ClockMove.forward)), knows_lateness)
  kept = closing.order[Int(lost) % (closing.order.size + 1)..]
  expect of(Closing { ..closing, order: kept }, expected) == closing.order
}

test "whatever it did, only a correction can be misplaced, and never across the first count" (
  steps: List<(Step, ClockMove)>,
  lost: u8,
) {
  (closing, expected) = after_steps(steps, true)
  kept = closing.order[Int(lost) % (closing.order.size + 1)..]
  listed = of(Closing { ..closing, order: kept }, expected)
  expect listed.size == closing.order.size and listed[listed.size - kept.size..] == kept
  expect listed.filter(it => it is not :total) == closing.order.filter(it => it is not :total)
  expect listed.first() == :total and listed.last() == :ending
  expect listed.find(:first_count) == closing.order.find(:first_count)
}
