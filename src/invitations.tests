// Inviting an address again, once a closing names whoever was first invited there.
import tasks
import test_tabs { css }
import server/scenarios { anonymous, checkpoint, wait }
import ./account
import ./board
import ./counting
import ./main { play }
import ./people
import ./reset
import ./review
import ./helpers/accounts { Shift, id_of, mailed_code, new_shift, signed_in }
import ./helpers/sample_drawers { usual_drawer }
import ./helpers/steps { custody_of, hand_over, seen_by, start_usual_drawer }

with scenarios, test_tabs

const delete_first = "A closing names Cy, who was invited at that address. To use it for someone else, delete Cy's invitation first."

fn invite(shift: Shift, name: account.UserName, email: Str = "temp@example.com") {
  shift.sue.send(Server.people.invite(name, email, :cashier))
}

// Cy never accepts. Returns his drawer's closing.
fn give_cy_a_drawer(shift: Shift) -> Text {
  invite(shift, "Cy")
  wait(1m)
  shift.sue.send(Server.board.start("Lane 1", id_of(shift.sue, "temp"), 1_040, 150))
}

fn have_ann_close(shift: Shift, id: Str) {
  hand_over(shift.sue, id, shift.ann_id)
  shift.ann.send(Server.counting.count(id, usual_drawer()))
  shift.sue.send(Server.review.sign_off(seen_by(shift.sue, id), ""))
}

test "Dee isn't invited at the address of someone whom a closing names, and no mail goes" {
  play(() => {
    (shift, at_first) = (new_shift(), checkpoint())
    id = give_cy_a_drawer(shift)
    match each("signed off", "canceled", "to count") {
      "signed off" => have_ann_close(shift, id)
      "canceled" => shift.sue.send(Server.review.cancel(seen_by(shift.sue, id), "No show"))
      else => {}
    }

    (was, since, tab) = (custody_of(shift.sue, id), checkpoint(), shift.sue.open_tab("/people"))
    tab.type("Their name", "Dee")
    tab.type("Their email", "temp@example.com")
    tab.click("Invite")
    wait(1m)
    expect custody_of(shift.sue, id) == was and since.outgoing_calls("MAIL").is_empty()
    expect tab.texts(css(".field-error")) == [delete_first]
    anonymous().send(Server.reset.set_password(mailed_code("temp", at_first), "a-password"))
  })
}

test "Cy can be invited again, and Dee can once his invitation is deleted" {
  play(() => {
    shift = new_shift()
    id = give_cy_a_drawer(shift)
    have_ann_close(shift, id)
    name: account.UserName = each("Cy", "Dee")
    since = checkpoint()
    if name == "Dee" {
      shift.sue.send(Server.people.withdraw(id_of(shift.sue, "temp")))
    }

    invite(shift, name)
    anonymous().send(Server.reset.set_password(mailed_code("temp", since), "a-password"))
    expect signed_in("temp").send(Server.account.me()).name == name
    expect shift.sue.open_tab("/closings/{id}").is_visible("sue handed it from Cy to ann.")
  })
}

test "someone who is on no closing can be invited again under another name" {
  play(() => {
    shift = new_shift()
    _ = give_cy_a_drawer(shift)
    for name in ["Eev", "Eve"] { invite(shift, name, email: "eve@example.com") }
    expect shift.sue.send(Server.board.cashiers()).map(it => it.name) == ["ann", "bo", "Cy", "Eve"]
  })
}

test "a handover names him too, and neither a name's case nor an address's gets round that" {
  play(() => {
    shift = new_shift()
    invite(shift, "Cy")
    id = start_usual_drawer(shift)
    hand_over(shift.sue, id, id_of(shift.sue, "temp"))
    if each(false, true) { hand_over(shift.sue, id, shift.bo_id) }
    for (name, email) in [("cy", "temp@example.com"), ("Dee", "TEMP@example.com")] {
      expect invite(shift, name, email: email) fails e and e.message == delete_first
    }
  })
}

test "if a new name races a first drawer, the closing keeps the name that it began with" {
  play(() => {
    simulate(only: [], () => {
      shift = new_shift()
      invite(shift, "Cy")
      both = [
        shift.sue.new_call(Server.board.start("Lane 1", id_of(shift.sue, "temp"), 1_040, 150)),
        shift.sue.new_call(Server.people.invite("Dee", "temp@example.com", :cashier)),
      ]
      replies = tasks.map_index(2, i => both[i].send())
      expect replies[1].status() == 200 or replies[1].contains("invitation first")
      expect shift.sue.send(Server.board.open_closings()).map(it => it.cashier)
        == [if replies[1].status() == 200 { "Dee" } else { "Cy" }]
    })
  })
}
