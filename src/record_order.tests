// The order of a closing's record, whatever the clock does.
import test_tabs { BrowserTab, css }
import server/scenarios
import server/scenarios { kill, move_clock, wait }
import ../share/money { DrawerTotal, Usd }
import ../share/stages { Stage }
import ./board { new_shift }
import ./checks { check }
import ./corrections { count, start, thousand_dollars }
import ./counting
import ./handovers { hand_over }
import ./main { play }
import ./missed_changes { correct }
import ./people { invited }
import ./review { seen_by }

with scenarios, test_tabs

// Each event's time of day, and then what happened.
fn events(tab: BrowserTab) -> List<Text> {
  times =
    tab.texts(css(".timeline small")).map(it => Text(it.replace("\u{202f}", " ").words().list()[3]))
  texts = tab.texts(css(".timeline li > p"))
  List.filled_by(texts.size, i => "{times[i]} {texts[i]}")
}

const eleven_events: List<Text> = [
  "10:00 sue entered an expected total of $1,040.00.",
  "9:55 sue handed it from ann to bo.",
  "9:50 sue corrected the expected total to $1,400.00.",
  "9:45 sue handed it from bo to ann.",
  "9:40 sue corrected the expected total to $1,040.00.",
  "9:35 ann counted $1,000.00 ($40.00 short), and was asked to recount $20 bills.",
  "9:30 sue corrected the expected total to $1,020.00.",
  "9:25 ann's recount came to $1,000.00.",
  "9:20 tom checked the cash, and found $20 bills × 41.",
  "9:15 sue corrected the expected total to $1,000.00.",
  "9:10 sue signed it off.",
]

test "the record keeps its order though the clock is set back before each step, and after a restart" {
  play(() => {
    (shift, (tom, _)) = (new_shift(), invited("tom", :supervisor))
    wait(1h)
    (sue, id) = (copy shift.sue, start(shift))
    for step in 2..=11 {
      move_clock(-5m)
      match step {
        2 => hand_over(sue, id, shift.bo_id)
        3 => correct(sue, id, 1_400)
        4 => hand_over(sue, id, shift.ann_id)
        5 => correct(sue, id, 1_040)
        6 => count(shift, id)
        7 => correct(sue, id, 1_020)
        8 => shift.ann.send(Server.counting.recount(id, thousand_dollars()))
        9 => check(tom, id, [(:twenty, 41)], reason: "One was stuck.")
        10 => correct(sue, id, 1_000)
        else => sue.send(Server.review.sign_off(seen_by(sue, id), "Looked into it."))
      }
    }

    tab = sue.open_tab("/closings/{id}")
    expect events(tab) == eleven_events
    kill()
    scenarios.start([])
    tab.reload()
    expect events(tab) == eleven_events
  })
}

// Each is skipped if the closing isn't at a stage that allows it.
type Step = correct | hand_over | count | check

// The server's clock stands still through a small step back.
table ClockMove | by: Duration {
  forward       | 7m
  still         | -1s
  back          | -5m
}

type Steps = List<(Step, ClockMove)> where it.size <= 16

test "the record lists any steps in the order that they were taken" (
  steps: Steps,
  end: ClockMove?,
) {
  set_time_limit(5m)
  play(() => {
    shift = new_shift()
    wait(2h)
    (sue, id) = (copy shift.sue, start(shift))
    var taken: List<Text> = ["entered an expected total"], stage = Stage.counting, is_anns = true
    for i, (step, clock) in steps {
      move_clock(clock.by)
      cashier = if is_anns { shift.ann } else { shift.bo }
      match (step, stage) {
        (:correct, _) => {
          correct(sue, id, DrawerTotal.of(Usd.units(100 * i)) else never)
          taken.push("corrected the expected total to ${i}.00")
        }
        (:hand_over, :counting) => {
          hand_over(sue, id, if is_anns { shift.bo_id } else { shift.ann_id })
          taken.push(if is_anns { "from ann to bo" } else { "from bo to ann" })
          is_anns = not is_anns
        }
        (:count, :counting) => {
          cashier.send(Server.counting.count(id, thousand_dollars()))
          taken.push("counted $1,000.00")
          stage = :recounting
        }
        (:count, :recounting) => {
          cashier.send(Server.counting.recount(id, thousand_dollars()))
          taken.push("recount came to")
          stage = :to_review
        }
        (:check, :to_review) => {
          check(sue, id, [(:dime, i)], reason: "Dimes.")
          taken.push("found dimes × {i}.")
        }
        else => {}
      }
    }

    if end is some(clock) {
      move_clock(clock.by)
      seen = seen_by(sue, id)
      if stage is :to_review {
        sue.send(Server.review.sign_off(seen, "Off."))
        taken.push("signed it off")
      } else {
        sue.send(Server.review.cancel(seen, "Wrong lane"))
        taken.push("canceled it")
      }
    }

    listed = events(sue.open_tab("/closings/{id}"))
    expect listed.map(event => taken.first_where(it => event.contains(it)) else event) == taken
  })
}
