// What someone else does while a supervisor has the review open stops her once, even if it comes
// in with a save of her own.
import calls { Edit }
import test_tabs { BrowserTab, css }
import server/scenarios { wait }
import ./board { Shift, new_shift }
import ./checks { check }
import ./corrections { forty_short, start }
import ./counting
import ./handovers { custody_of, hand_over }
import ./main { play }
import ./people { invited }
import ./review
import ./closing

with scenarios, test_tabs

const stopped =
  "That wasn't saved, because this has changed since you opened it. Please check it and try again."

type Timing = well_before | just_before | on_its_way | before_the_reply

// Presses a button that saves something, and has `change` happen at that time.
fn press_around(tab: BrowserTab, button: Str, timing: Timing, change: fn()) {
  if timing is :well_before | :just_before { change() }
  match timing {
    :well_before => wait(5s)
    :just_before => {}
    :on_its_way => tab.set_network(:late_request(2s))
    :before_the_reply => tab.set_network(:late_reply(2s))
  }

  tab.click(button)
  if timing is :on_its_way | :before_the_reply { change() }
  wait(10s)
  tab.set_network(:ok)
}

fn type_correction(tab: BrowserTab) {
  tab.click("Correct amounts")
  tab.type("Expected total", "1,000.00")
  if tab.count(css("dialog textarea")) == 1 {
    tab.type("Reason for correcting the total", "Missed a refund.")
  }
}

fn leave_note(shift: Shift, id: Str, was: closing.Note, now: closing.Note) {
  _ = shift.ann.send(Server.counting.leave_note(id, Edit.of(was, now)))
}

fn has_ended(shift: Shift, id: Str) -> Bool {
  shift.sue.send(Server.review.record(id)).decision is not none
}

test "a note that comes as she saves a correction stops her once, and with none she isn't stopped" {
  play(() => {
    shift = new_shift()
    id = forty_short(shift)
    tab = shift.sue.open_tab("/closings/{id}")
    type_correction(tab)
    has_note = each(true, false)
    press_around(tab, "Save", each(Timing.all), () => {
      if has_note { leave_note(shift, id, "", "I took 40") }
    })

    expect tab.texts(css(".stats dd"))[2] == "Balanced"
    if has_note {
      tab.click("Sign off")
      expect not has_ended(shift, id) and tab.is_visible(stopped) and tab.is_visible("I took 40")
    }

    tab.click("Sign off")
    expect has_ended(shift, id)
  })
}

test "so does Tom's check, and she keeps her typing" {
  play(() => {
    (shift, (tom, _)) = (new_shift(), invited("tom", :supervisor))
    id = forty_short(shift)
    tab = shift.sue.open_tab("/closings/{id}")
    tab.type("What explains the difference?", "A refund.")
    type_correction(tab)
    press_around(tab, "Save", each(Timing.all), () => {
      check(tom, id, [(:twenty, 39)], reason: "Only 39.")
    })

    tab.click("Sign off")
    expect not has_ended(shift, id) and tab.is_visible(stopped)
    expect tab.texts(css(".latest-check > *"))
      == ["Latest check, by tom", "Found $20 bills × 39.", "Only 39."]
    expect tab.texts(css(".stats dd"))[2] == "$20.00 short"
    expect tab.value("What explains the difference?") == "A refund."
    tab.click("Sign off")
    expect tom.send(Server.review.record(id)).decision?.note == "A refund."
  })
}

test "and his handover stops hers" {
  play(() => {
    (shift, (tom, _), (_, cy_id)) = (new_shift(), invited("tom", :supervisor), invited("cy"))
    id = start(shift)
    tab = shift.sue.open_tab("/closings/{id}")
    type_correction(tab)
    press_around(tab, "Save", each(Timing.all), () => hand_over(tom, id, cy_id))
    tab.click("Hand to another cashier")
    tab.type("New cashier", "bo")
    tab.click("Hand it over")
    expect custody_of(tom, id) == "cy; ann to cy by tom" and tab.is_visible(stopped)
    tab.click("Hand it over")
    expect custody_of(tom, id) == "bo; ann to cy by tom; cy to bo by sue"
  })
}
