import tasks
import server/scenarios
import ../share/money { Usd }
import ./board
import ./counting
import ./main { play }
import ./people
import ./helpers/accounts { new_shift, signed_in }
import ./helpers/sample_drawers { busy_drawer, miscounted }
import ./helpers/steps {
  correct, correcting, finish_busy_drawer, outcome, seen_by, start_busy_drawer,
}

with scenarios

test "the record has both counts, and what could explain the difference that's left" {
  play(() => {
    shift = new_shift()
    found = shift.sue.send(Server.review.record(finish_busy_drawer(shift, ones: 44)))
    expect found.first_count?.tally == miscounted(:one, 54)
    expect found.final_count?.tally == miscounted(:one, 44)
    expect found.explanations.map(it => (it.denomination, it.actual))
      == [(:one, 45), (:penny_roll, 2), (:dollar_coin, 1), (:half_dollar, 2)]
  })
}

test "a difference isn't signed off without a note, though a balanced count is" {
  play(() => {
    shift = new_shift()
    (sue, short, balanced) =
      (copy shift.sue, finish_busy_drawer(shift, ones: 44), finish_busy_drawer(shift, ones: 45))
    sue.send(Server.review.sign_off(seen_by(sue, balanced), ""))
    expect sue.send(Server.review.sign_off(seen_by(sue, short), " ")) fails e and e.field == "note"
    sue.send(Server.review.sign_off(seen_by(sue, short), "Gave a dollar too much."))
    expect sue.send(Server.review.record(short)).ending?.note == "Gave a dollar too much."
    expect sue.send(Server.board.open_closings()).is_empty()
  })
}

test "a count is signed off only when it's final, and canceled only until then" {
  play(() => {
    shift = new_shift()
    id = start_busy_drawer(shift)
    before = seen_by(shift.sue, id)
    expect shift.sue.send(Server.review.sign_off(before, "Fine")) fails e
      and e.message == "The count isn't final yet."
    shift.ann.send(Server.counting.count(id, busy_drawer()))
    expect shift.sue.send(Server.review.cancel(before, "Wrong lane")) fails e
      and e.message.contains("can't be canceled")
  })
}

test "a canceled closing keeps its count, takes no more, and frees its drawer" {
  play(() => {
    shift = new_shift()
    (sue, id) = (copy shift.sue, start_busy_drawer(shift))
    shift.ann.send(Server.counting.count(id, miscounted(:one, 54)))
    expect sue.send(Server.review.cancel(seen_by(sue, id), "")) fails e and e.field == "note"
    sue.send(Server.review.cancel(seen_by(sue, id), "Ann went home."))
    expect shift.ann.send(Server.counting.sheet(id)).step is :canceled
    expect shift.ann.send(Server.counting.recount(id, busy_drawer())) fails e
      and e.message == "A supervisor has canceled this closing."
    expect sue.send(Server.review.record(id)).first_count?.tally == miscounted(:one, 54)
    _ = start_busy_drawer(shift)
  })
}

test "of two supervisors who sign off at once, the second is told who did" {
  play(() => {
    simulate(only: [], () => {
      shift = new_shift()
      id = finish_busy_drawer(shift, ones: 45)
      both = [copy shift.sue, signed_in("manager")].map(
        it => it.new_call(Server.review.sign_off(seen_by(it, id), ""))
      )
      replies = tasks.map_index(2, i => both[i].send())
      expect replies.count(reply => reply.status() == 200) == 1
      expect replies.count(reply => reply.contains("has already signed off this closing")) == 1
    })
  })
}

test "if a count races a cancellation, just one is taken, and a canceled total stays hidden" {
  play(() => {
    simulate(only: [], () => {
      shift = new_shift()
      id = start_busy_drawer(shift)
      canceling = Server.review.cancel(seen_by(shift.sue, id), "Wrong lane")
      replies = tasks.map_index(2, i => {
        if i == 0 {
          shift.ann.post_call(Server.counting.count(id, busy_drawer()))
        } else {
          shift.sue.post_call(canceling)
        }
      })

      step = shift.ann.send(Server.counting.sheet(id)).step
      if replies[0].status() == 200 {
        expect replies[1].contains("can't be canceled") and step is :set_aside(_)
      } else {
        expect replies[0].contains("has canceled this closing")
        expect replies[1].status() == 200 and step is :canceled
      }
    })
  })
}

test "if a count races a correction of the change, her lists are for the amount on record" {
  play(() => {
    simulate(only: [], () => {
      shift = new_shift()
      id = start_busy_drawer(shift)
      correction = correcting(shift.sue, id, change: 200)
      replies = tasks.map_index(2, i => {
        if i == 0 {
          shift.ann.post_call(Server.counting.count(id, busy_drawer()))
        } else {
          shift.sue.post_call(correction)
        }
      })

      is_corrected = replies[1].status() == 200
      expect replies[0].status() == 200
      expect is_corrected or replies[1].contains("already has the lists")
      wanted: Usd = if is_corrected { 200 } else { 150 }
      expect shift.sue.send(Server.review.record(id)).amounts.change_wanted == wanted
      expect outcome(shift.ann, id).split.change.total() == wanted
    })
  })
}

test "a cashier can't review her own drawer, even once she's been promoted" {
  play(() => {
    shift = new_shift()
    (done, open) = (finish_busy_drawer(shift, ones: 45), start_busy_drawer(shift))
    if each(false, true) {
      signed_in("manager").send(Server.people.set_role(shift.ann_id, :supervisor))
    }

    expect shift.ann.send(Server.review.record(open)) fails e and e.kind is :forbidden
    expect shift.ann.send(Server.review.cancel(seen_by(shift.sue, open), "No")) fails e
      and e.kind is :forbidden
    expect shift.ann.send(Server.review.sign_off(seen_by(shift.sue, done), "")) fails e
      and e.kind is :forbidden
    expect shift.ann.send(correcting(shift.sue, open, total: 1)) fails e and e.kind is :forbidden
    shift.ann.send(Server.counting.count(open, busy_drawer()))
  })
}

test "a promoted cashier can't read her total in the closing that hers replaced" {
  play(() => {
    shift = new_shift()
    replaced = shift.sue.send(Server.board.start("Lane 1", shift.bo_id, 1_146.92, 150))
    shift.sue.send(Server.review.cancel(seen_by(shift.sue, replaced), "Bo went home."))
    id = start_busy_drawer(shift)
    signed_in("manager").send(Server.people.set_role(shift.ann_id, :supervisor))
    expect shift.ann.send(Server.review.record(replaced)) fails e and e.kind is :forbidden

    shift.ann.send(Server.counting.count(id, busy_drawer()))
    expect shift.ann.send(Server.review.record(replaced)).amounts.expected == 1_146.92
  })
}

test "a closing still names its cashier once her invitation has been deleted" {
  play(() => {
    sue = copy new_shift().sue
    sue.send(Server.people.invite("Cy", "cy@example.com", :cashier))
    cy = sue.send(Server.board.cashiers()).first_where(it => it.name == "Cy") else never
    id = sue.send(Server.board.start("Deli", cy.id, 900, 150))
    sue.send(Server.review.cancel(seen_by(sue, id), "She never turned up."))
    sue.send(Server.people.withdraw(cy.id))
    expect sue.send(Server.review.record(id)).cashier == "Cy"
    expect not sue.send(Server.board.cashiers()).any(it => it.name == "Cy")
  })
}

test "a count is checked against the corrected amounts" {
  play(() => {
    shift = new_shift()
    id = start_busy_drawer(shift)
    correct(shift.sue, id, total: 1_145.92, change: 200)
    shift.ann.send(Server.counting.count(id, miscounted(:one, 44)))
    expect outcome(shift.ann, id).split.change.total() == 200
    expect shift.sue.send(Server.review.record(id)).totals.map(it => it.amount)
      == [1_146.92, 1_145.92]
  })
}

test "the change can't be corrected once the count is final, nor the total once it's signed off" {
  play(() => {
    shift = new_shift()
    id = finish_busy_drawer(shift, ones: 45)
    expect correct(shift.sue, id, change: 200) fails e
      and e.message.contains("already has the lists")
    shift.sue.send(Server.review.sign_off(seen_by(shift.sue, id), ""))
    expect correct(shift.sue, id, total: 1_000) fails e
      and e.message == "sue has already signed off this closing."
  })
}

test "a total that someone else has corrected isn't signed off or overwritten unseen" {
  play(() => {
    shift = new_shift()
    id = finish_busy_drawer(shift, ones: 45)
    (balanced, stale) = (seen_by(shift.sue, id), correcting(shift.sue, id, total: 1_000))
    correct(signed_in("manager"), id, total: 1_246.92, reason: "Missed a pickup.")
    expect shift.sue.send(Server.review.sign_off(balanced, "All there.")) fails e
      and e.code == "changed_elsewhere"
    expect shift.sue.send(stale) fails e and e.code == "changed_elsewhere"
  })
}

test "only the cashier leaves a note, and a supervisor can't sign off without seeing it" {
  play(() => {
    shift = new_shift()
    id = finish_busy_drawer(shift, ones: 44)
    without_note = seen_by(shift.sue, id)
    noting = Server.counting.leave_note(id, Edit.of("", "One was torn."))
    expect shift.sue.send(noting) fails e and e.kind is :not_found
    _ = shift.ann.send(noting)
    expect shift.sue.send(Server.review.sign_off(without_note, "Unknown")) fails e
      and e.code == "changed_elsewhere"

    shift.sue.send(Server.review.sign_off(seen_by(shift.sue, id), "Found the torn one."))
    for too_late_or_early in [id, start_busy_drawer(shift)] {
      expect shift.ann.send(
        Server.counting.leave_note(too_late_or_early, Edit.of("", "Hi"))
      ) fails e and e.message.contains("waiting for review")
    }
  })
}
