// A supervisor checks the cash, through the server's calls. check_screens.tests has the page.
import calls
import tasks
import server/scenarios { TestClient }
import ../share/cash { Denomination, Pieces, only, tally }
import ./change { Split }
import ./main { play }
import ./people
import ./review
import ./helpers/accounts { invited, new_shift, signed_in }
import ./helpers/sample_drawers { usual_drawer }
import ./helpers/steps {
  check, count_forty_short, finish_usual_drawer, outcome, seen_by, start_usual_drawer,
}

with scenarios

fn lists(supervisor: TestClient, id: Str) -> Split {
  supervisor.send(Server.review.record(id)).checked_count?.split else panic("the count isn't final")
}

test "each check replaces just its own piles, and the change stays for as long as it can" {
  play(() => {
    (shift, (tom, _)) = (new_shift(), invited("tom", :supervisor))
    id = finish_usual_drawer(shift, twenties: 40)
    hers = copy outcome(shift.ann, id).split
    check(shift.sue, id, [(:one, 60)], reason: "A strap of ones.")
    expect lists(tom, id) == Split {
      change: tally([(:ten, 5), (:five, 12), (:one, 35), (:quarter, 20)]),
      deposit: tally([(:twenty, 40), (:ten, 5), (:one, 25)]),
    }

    check(tom, id, [(:five, 2)], reason: "Only two fives.")
    expect lists(tom, id) == Split {
      change: tally([(:ten, 8), (:five, 2), (:one, 55), (:quarter, 20)]),
      deposit: tally([(:twenty, 40), (:ten, 2), (:one, 5)]),
    }

    saved = tom.send(Server.review.record(id))
    expect saved.checked_count?.tally.total() == 975
    expect saved.checks.map(it => (it.by, it.found, it.reason)) == [
      ("sue", only([(:one, 60)]), "A strap of ones."),
      ("tom", only([(:five, 2)]), "Only two fives."),
    ]
    expect saved.final_count?.tally == usual_drawer(twenties: 40)
      and saved.final_count?.split == hers
  })
}

test "a check needs a reason just when it changes the checked count, even back to hers" {
  play(() => {
    shift = new_shift()
    id = finish_usual_drawer(shift, twenties: 40)
    for (twenties, is_change) in [(40, false), (42, true), (42, false), (40, true), (0, true)] {
      piles = [(Denomination.twenty, Pieces.of(twenties) else never)]
      if is_change {
        expect check(shift.sue, id, piles, reason: " ") fails e and e.field == "reason"
      }

      check(shift.sue, id, piles, reason: if is_change { "Counted again." } else { "" })
    }

    expect shift.sue.send(Server.review.record(id)).checks.size == 5
  })
}

test "a check with no pile, or with one that no drawer could hold, is refused" {
  play(() => {
    shift = new_shift()
    id = finish_usual_drawer(shift, twenties: 40)
    call = shift.sue.new_call(
      Server.review.check(seen_by(shift.sue, id), only([(:one, 9_999)]), "So many.")
    )
    ones = each("9999", "10000", "-1", "1.5", "null", "1,1")
    reply = shift.sue.post("/_calls/review/check", call.body.replace("9999", ones))
    expect (reply.status() == 200) == (ones == "9999")
    expect shift.sue.send(Server.review.record(id)).checks.size
      == if ones == "9999" { 1 } else { 0 }
  })
}

test "a drawer isn't checked before its count is final, or once it's canceled or signed off" {
  play(() => {
    shift = new_shift()
    (uncounted, recounting) =
      (start_usual_drawer(shift, drawer: "Lane 1"), start_usual_drawer(shift, drawer: "Lane 2"))
    (canceled, signed_off) = (
      start_usual_drawer(shift, drawer: "Lane 3"),
      finish_usual_drawer(shift, twenties: 40, drawer: "Lane 4"),
    )
    count_forty_short(shift, recounting)
    count_forty_short(shift, canceled)
    shift.sue.send(Server.review.cancel(seen_by(shift.sue, canceled), "Wrong lane"))
    shift.sue.send(Server.review.sign_off(seen_by(shift.sue, signed_off), "Not found."))
    for (id, why) in [
      (uncounted, "The count isn't final yet."),
      (recounting, "The count isn't final yet."),
      (canceled, "sue has already canceled this closing."),
      (signed_off, "sue has already signed off this closing."),
    ] {
      before = shift.sue.send(Server.review.record(id))
      expect check(shift.sue, id, [(:twenty, 42)], reason: "Found.") fails e and e.message == why
      expect shift.sue.send(Server.review.record(id)) == before
    }
  })
}

test "no cashier checks a drawer, nor does its own once she's been promoted" {
  play(() => {
    shift = new_shift()
    id = finish_usual_drawer(shift, twenties: 40)
    checking = Server.review.check(seen_by(shift.sue, id), only([(:twenty, 42)]), "Found.")
    expect each(shift.ann, shift.bo).send(checking) fails e and e.kind is :forbidden
    signed_in("manager").send(Server.people.set_role(shift.ann_id, :supervisor))
    expect shift.ann.send(checking) fails e and e.message.starts_with("This is your own drawer")
    expect shift.sue.send(Server.review.record(id)).checks.is_empty()
  })
}

test "of two checks and a sign-off at once, just one is taken, even if the checks agree" {
  play(() => {
    simulate(only: [], () => {
      shift = new_shift()
      id = finish_usual_drawer(shift, twenties: 40)
      manager = signed_in("manager")
      (sues, seen) = (seen_by(shift.sue, id), seen_by(manager, id))
      replies = tasks.map_index(3, i => match i {
        0 => shift.sue.post_call(Server.review.check(sues, only([(:twenty, 40)]), ""))
        1 => manager.post_call(Server.review.check(seen, only([(:one, 35)]), ""))
        else => manager.post_call(Server.review.sign_off(seen, "Not found."))
      })

      saved = shift.sue.send(Server.review.record(id))
      is_signed_off = replies[2].status() == 200
      refusal = if is_signed_off { "has already signed off" } else { "changed_elsewhere" }
      expect replies.count(reply => reply.status() == 200) == 1
      expect replies.count(reply => reply.contains(refusal)) == 2
      expect (saved.ending is not none) == is_signed_off
      expect saved.checks.size == if is_signed_off { 0 } else { 1 }
    })
  })
}
