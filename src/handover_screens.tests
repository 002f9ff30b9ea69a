// Handing a drawer to another cashier, read back from each screen that shows it.
import calls
import test_tabs { BrowserTab, css }
import server/scenarios { wait }
import ../share/cash { Denomination }
import ./counting
import ./main { play }
import ./people
import ./review
import ./helpers/accounts { invited, new_shift }
import ./helpers/sample_drawers { usual_drawer }
import ./helpers/screens {
  Timing, correct_by_form, fill_in_handover, press_around, sign_in_by_form,
}
import ./helpers/steps {
  correct, count_forty_short, custody_of, hand_over, seen_by, start_usual_drawer,
}

with scenarios, test_tabs

fn offered(tab: BrowserTab) -> List<Text> { tab.texts(css("dialog option"))[1..] }

test "the record shows each handover, among the totals, with who made it and when" {
  play(() => {
    (shift, (tom, _), _) = (new_shift(), invited("tom", :supervisor), invited("cy"))
    id = start_usual_drawer(shift)
    (sues, toms) = (shift.sue.open_tab("/closings/{id}"), tom.open_tab("/closings/{id}"))
    wait(10m)
    correct_by_form(sues, "Expected total", "1,000.00")
    fill_in_handover(sues, "bo")
    sues.click("Hand it over")
    wait(10m)
    toms.reload()
    for name in ["cy", "ann"] {
      fill_in_handover(toms, name)
      toms.click("Hand it over")
      expect toms.count(css("dialog")) == 0 and toms.texts(css("hgroup p"))[0].starts_with(name)
    }

    expect toms.texts(css(".timeline li")).map(it => it.replace("\u{202f}", " ")) == [
      "sue entered an expected total of $1,040.00. Mar 1, 2027, 9:00 AM",
      "sue corrected the expected total to $1,000.00. Mar 1, 2027, 9:10 AM",
      "sue handed it from ann to bo. Mar 1, 2027, 9:10 AM",
      "tom handed it from bo to cy. Mar 1, 2027, 9:20 AM",
      "tom handed it from cy to ann. Mar 1, 2027, 9:20 AM",
    ]
  })
}

test "she's offered the other cashiers who work here, and one who's disabled meanwhile is refused" {
  play(() => {
    (shift, _, (_, cy_id)) = (new_shift(), invited("tom", :supervisor), invited("cy"))
    id = start_usual_drawer(shift)
    shift.sue.send(Server.people.set_disabled(cy_id, true))
    tab = shift.sue.open_tab("/closings/{id}")
    fill_in_handover(tab, "bo")
    expect offered(tab) == ["bo"]
    timing: Timing = each(:on_its_way, :well_before)
    press_around(tab, "Hand it over", timing, () => {
      shift.sue.send(Server.people.set_disabled(shift.bo_id, true))
    })

    expect tab.value("New cashier") == ""
    why = if timing is :well_before { "no other cashier" } else { "work here now" }
    expect tab.has_text(css("dialog"), why)
    expect custody_of(shift.sue, id) == "ann"
  })
}

test "a supervisor who hasn't seen the latest handover is stopped once, and shown it" {
  play(() => {
    (shift, (tom, _), (_, cy_id)) = (new_shift(), invited("tom", :supervisor), invited("cy"))
    id = start_usual_drawer(shift)
    tab = shift.sue.open_tab("/closings/{id}")
    (timing, is_open_first): (Timing, Bool) =
      each((:on_its_way, true), (:well_before, true), (:well_before, false))
    if is_open_first { fill_in_handover(tab, "bo") }
    press_around(tab, "Hand it over", timing, () => {
      hand_over(tom, id, cy_id)
      wait(1s)
      if not is_open_first { fill_in_handover(tab, "bo") }
    })

    expect custody_of(tom, id) == "cy; ann to cy by tom"
    expect tab.texts(css("dialog .latest-handover p")) == ["tom handed it from ann to cy."]
    expect offered(tab) == ["ann", "bo"]

    tab.click("Hand it over")
    expect custody_of(tom, id) == "bo; ann to cy by tom; cy to bo by sue"
  })
}

test "if it has gone to the cashier that she chose, nobody else is chosen for her" {
  play(() => {
    (shift, (tom, _), _) = (new_shift(), invited("tom", :supervisor), invited("cy"))
    id = start_usual_drawer(shift)
    tab = shift.sue.open_tab("/closings/{id}")
    fill_in_handover(tab, "bo")
    hand_over(tom, id, shift.bo_id)
    wait(5s)
    for _ in 0..2 { tab.click("Hand it over") }
    expect tab.value("New cashier") == "" and custody_of(tom, id) == "bo; ann to bo by tom"
  })
}

test "a handover is taken once, whatever the network does, and a correction doesn't stop it" {
  play(() => {
    (shift, (tom, _)) = (new_shift(), invited("tom", :supervisor))
    id = start_usual_drawer(shift)
    tab = shift.sue.open_tab("/closings/{id}")
    fill_in_handover(tab, "bo")
    correct(tom, id, total: 1_000)
    tab.set_network(each(:ok, :lost_request(1), :lost_reply(1), :repeat(5s)))
    tab.click("Hand it over")
    wait(45s)
    expect custody_of(tom, id) == "bo; ann to bo by sue" and tab.count(css("dialog")) == 0
    expect tab.texts(css(".stats dd")) == ["$1,000.00", "$150.00"]
  })
}

test "if a count comes in or it's canceled while she's choosing, she's told why it stays put" {
  play(() => {
    shift = new_shift()
    id = start_usual_drawer(shift)
    tab = shift.sue.open_tab("/closings/{id}")
    fill_in_handover(tab, "bo")
    why = each("only the cashier who sent it can recount", "count is final", "has been canceled")
    press_around(tab, "Hand it over", :on_its_way, () => match why {
      "count is final" => shift.ann.send(Server.counting.count(id, usual_drawer()))
      "has been canceled" => shift.sue.send(Server.review.cancel(seen_by(shift.sue, id), "Oops"))
      else => count_forty_short(shift, id)
    })

    expect tab.has_text(css("dialog"), why) and custody_of(shift.sue, id) == "ann"
    tab.click("Close")
    expect tab.is_visible("Hand to another cashier") == why.contains("recount")
  })
}

const not_hers = "This drawer is no longer yours. A supervisor has handed it to another cashier."

fn is_untouched(till: BrowserTab) -> Bool {
  Denomination.all.all(it => till.value(it.label) == "") and till.texts(css("output")) == ["$0.00"]
}

test "her open page says that it's no longer hers, and Bo's fields are empty on her device" {
  play(() => {
    shift = new_shift()
    id = start_usual_drawer(shift)
    till = shift.ann.open_tab("/count/{id}")
    till.type("$20 bills", "40")
    wait(2s)
    moment = each("typing", "confirming", "sending")
    if moment != "typing" { till.click("Finish count") }
    if moment == "sending" {
      press_around(till, "Send it", :on_its_way, () => hand_over(shift.sue, id, shift.bo_id))
    } else {
      hand_over(shift.sue, id, shift.bo_id)
      wait(5s)
    }

    expect till.texts(css("h1")) == [not_hers] and till.count(css("dialog, input")) == 0
    expect shift.ann.send(Server.counting.count(id, usual_drawer())) fails e
      and e.message == not_hers
    expect shift.sue.send(Server.review.record(id)).first_count is none

    till.click("Go to the closings")
    expect till.has_text(css("main"), "You have nothing to count.")
    till.click("Sign out")
    sign_in_by_form(till, "bo", "a-password")
    till.click("Count Lane 1")
    expect is_untouched(till) and not till.screen().contains("“40”")
  })
}

test "a drawer that's handed back has empty fields too, and then keeps her new typing" {
  play(() => {
    shift = new_shift()
    id = start_usual_drawer(shift)
    till = shift.ann.open_tab("/count/{id}")
    till.type("$20 bills", "40")
    wait(2s)
    has_heard = each(true, false)
    if not has_heard { till.set_network(:offline) }
    for to_id in [shift.bo_id, shift.ann_id] {
      hand_over(shift.sue, id, to_id)
      wait(5s)
    }

    till.set_network(:ok)
    wait(10s)
    expect is_untouched(till)
    till.reload()
    expect is_untouched(till)
    till.type("$20 bills", "42")
    wait(2s)
    till.reload()
    expect till.value("$20 bills") == "42"
  })
}

test "a cashier who never had the drawer isn't told that it exists" {
  play(() => {
    (shift, (cy, _)) = (new_shift(), invited("cy"))
    id = start_usual_drawer(shift)
    hand_over(shift.sue, id, shift.bo_id)
    expect cy.open_tab("/count/{id}").texts(css("h1")) == ["That isn't one of your drawers."]
  })
}
