// Handing a drawer to another cashier, as the server sees it.
import calls
import tasks
import server/scenarios { anonymous, kill, start }
import ../share/money { ChangeAmount, DrawerTotal }
import ./board
import ./counting
import ./main { play }
import ./people
import ./review
import ./helpers/accounts { id_of, invited, new_shift, signed_in }
import ./helpers/sample_drawers { usual_drawer }
import ./helpers/steps {
  correct, correcting, count_forty_short, custody_of, hand_over, handing_over, outcome, seen_by,
  start_usual_drawer,
}

with scenarios

test "a drawer keeps its corrected amounts and its handovers, on and back and through a restart" {
  play(() => {
    (shift, (tom, _), (cy, cy_id)) = (new_shift(), invited("tom", :supervisor), invited("cy"))
    id = start_usual_drawer(shift)
    correct(shift.sue, id, total: 1_000, change: 100)
    hand_over(shift.sue, id, shift.bo_id)
    hand_over(tom, id, cy_id)
    hand_over(tom, id, shift.ann_id)
    kill()
    start([])
    expect custody_of(tom, id) == "ann; ann to bo by sue; bo to cy by tom; cy to ann by tom"
    expect tom.send(Server.review.record(id)).totals.map(it => it.amount) == [1_040, 1_000]
    expect [shift.ann, shift.bo, cy].map(it => it.send(Server.counting.mine()).size) == [1, 0, 0]

    count_forty_short(shift, id)
    expect outcome(shift.ann, id).split.deposit.total() == 900
    expect tom.send(Server.board.open_closings()).map(it => it.marks.size) == [0]
  })
}

test "a drawer is only handed to another cashier who still works here" {
  play(() => {
    (shift, (_, tom_id), (_, cy_id)) = (new_shift(), invited("tom", :supervisor), invited("cy"))
    id = start_usual_drawer(shift)
    shift.sue.send(Server.people.set_disabled(cy_id, true))
    expect hand_over(shift.sue, id, shift.ann_id) fails e
      and e.message == "ann already has this drawer."
    for to_id in [cy_id, tom_id, "nobody", ""] {
      expect hand_over(shift.sue, id, to_id) fails e
        and e.message == "Choose one of the cashiers who work here now."
    }

    expect custody_of(shift.sue, id) == "ann"
  })
}

test "a demoted supervisor is handed a drawer only if she entered none of its amounts" {
  play(() => {
    (shift, manager) = (new_shift(), signed_in("manager"))
    ((tom, tom_id), id) = (invited("tom", :supervisor), start_usual_drawer(shift))
    (total, change): (DrawerTotal, ChangeAmount) = each((1_040, 150), (1_000, 150), (1_040, 100))
    correct(tom, id, total, change)
    correct(manager, id, total: 1_040, change: 150)
    sue_id = id_of(manager, "sue")
    for demoted in [sue_id, tom_id] { manager.send(Server.people.set_role(demoted, :cashier)) }
    expect hand_over(manager, id, sue_id) fails e
      and e.message
        == "sue entered this drawer's total or its change, so someone else has to count it."
    if total == 1_040 and change == 150 {
      hand_over(manager, id, tom_id)
    } else {
      expect hand_over(manager, id, tom_id) fails e and e.message.starts_with("tom entered")
      expect custody_of(manager, id) == "ann"
    }
  })
}

test "only a supervisor who may review the closing hands it over" {
  play(() => {
    (shift, (cy, cy_id)) = (new_shift(), invited("cy"))
    id = start_usual_drawer(shift)
    _ = shift.sue.send(Server.board.start("Deli", cy_id, 900, 150))
    handing = handing_over(shift.sue, id, shift.bo_id)
    expect anonymous().send(handing) fails e and e.kind is :signed_out
    for cashier in [shift.ann, shift.bo] {
      expect cashier.send(handing) fails e and e.kind is :forbidden
    }

    for promoted in [shift.ann_id, cy_id] {
      signed_in("manager").send(Server.people.set_role(promoted, :supervisor))
    }

    expect shift.ann.send(handing) fails e and e.message.starts_with("This is your own drawer")
    expect cy.send(handing) fails e and e.message == "Finish counting your own drawer first."
    expect custody_of(shift.sue, id) == "ann"
  })
}

test "a drawer isn't handed over once it's canceled or a count is in, and she's told why" {
  play(() => {
    shift = new_shift()
    (sue, id) = (copy shift.sue, start_usual_drawer(shift))
    handing = handing_over(sue, id, shift.bo_id)
    (stage, why) = each(
      ("Canceled", "has been canceled"),
      ("Recounting", "only the cashier who sent it can recount it"),
      ("To review", "The count is final"),
      ("Signed off", "The count is final"),
    )
    match stage {
      "Canceled" => sue.send(Server.review.cancel(seen_by(sue, id), "Wrong lane"))
      "Recounting" => count_forty_short(shift, id)
      else => shift.ann.send(Server.counting.count(id, usual_drawer()))
    }

    if stage == "Signed off" { sue.send(Server.review.sign_off(seen_by(sue, id), "")) }
    expect sue.send(handing) fails e and e.message.contains(why)
    expect custody_of(sue, id) == "ann" and seen_by(sue, id).value.on_screen.stage.label == stage
  })
}

test "a handover that she hasn't seen stops hers, and her canceling, even if it was handed back" {
  play(() => {
    (shift, (tom, _), (_, cy_id)) = (new_shift(), invited("tom", :supervisor), invited("cy"))
    id = start_usual_drawer(shift)
    (handing, seen) = (handing_over(shift.sue, id, shift.bo_id), seen_by(shift.sue, id))
    for to_id in [cy_id, shift.ann_id] {
      hand_over(tom, id, to_id)
      expect shift.sue.send(handing) fails e and e.code == "changed_elsewhere"
      expect shift.sue.send(Server.review.cancel(seen, "Not Ann's")) fails e
        and e.code == "changed_elsewhere"
    }

    expect custody_of(tom, id) == "ann; ann to cy by tom; cy to ann by tom"
  })
}

test "of two handovers at once, just one is taken" {
  play(() => {
    simulate(only: [], () => {
      (shift, (tom, _), (_, cy_id)) = (new_shift(), invited("tom", :supervisor), invited("cy"))
      id = start_usual_drawer(shift)
      both = [
        shift.sue.new_call(handing_over(shift.sue, id, shift.bo_id)),
        tom.new_call(handing_over(tom, id, cy_id)),
      ]
      replies = tasks.map_index(2, i => both[i].send())
      expect replies.count(reply => reply.contains("changed_elsewhere")) == 1
      expect custody_of(tom, id)
        == if replies[0].status() == 200 { "bo; ann to bo by sue" } else { "cy; ann to cy by tom" }
    })
  })
}

test "if a handover races a count, just one is taken, and a correction is kept either way" {
  play(() => {
    simulate(only: [], () => {
      (shift, (tom, _)) = (new_shift(), invited("tom", :supervisor))
      id = start_usual_drawer(shift)
      all = [
        shift.sue.new_call(handing_over(shift.sue, id, shift.bo_id)),
        shift.ann.new_call(Server.counting.count(id, usual_drawer(twenties: 40))),
        tom.new_call(correcting(tom, id, total: 1_020, reason: "Missed a refund.")),
      ]
      are_taken = tasks.map_index(3, i => all[i].send().status() == 200)
      saved = tom.send(Server.review.record(id))
      expect are_taken[0] != are_taken[1] and are_taken[2] and saved.amounts.expected == 1_020
      expect custody_of(tom, id) == if are_taken[0] { "bo; ann to bo by sue" } else { "ann" }
      expect (saved.first_count is not none) == are_taken[1]
    })
  })
}
