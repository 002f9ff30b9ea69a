// What someone else does while a supervisor has the review open stops her once, even if it comes
// in with a save of her own.
import calls
import test_tabs { BrowserTab, css }
import server/scenarios { wait }
import ../share/cash
import ./counting
import ./main { play }
import ./review
import ./helpers/accounts { Shift, invited, new_shift }
import ./helpers/sample_drawers { usual_drawer }
import ./helpers/screens { Timing, correction_reason, fill_in_handover, press_around }
import ./helpers/steps {
  check, correct, custody_of, finish_usual_drawer, hand_over, leave_note, start_usual_drawer,
}

with scenarios, test_tabs

const stopped = "That didn't go through, because this has changed since you saw it. Please check it and try again."

fn type_correction(tab: BrowserTab) {
  tab.click("Correct amounts")
  tab.type("Expected total", "1,000.00")
  if tab.count(css("dialog textarea")) == 1 { tab.type(correction_reason, "Missed a refund.") }
}

fn has_ended(shift: Shift, id: Str) -> Bool {
  shift.sue.send(Server.review.record(id)).ending is not none
}

test "a note that comes as she saves a correction stops her once, and with none she isn't stopped" {
  play(() => {
    shift = new_shift()
    id = finish_usual_drawer(shift, twenties: 40)
    tab = shift.sue.open_tab("/closings/{id}")
    type_correction(tab)
    has_note = each(true, false)
    press_around(tab, "Save", each(Timing.all), () => {
      if has_note { leave_note(shift, id, "", "I took 40") }
    })

    expect tab.texts(css(".stats dd"))[2] == "Balanced"
    if has_note {
      tab.click("Sign off")
      expect not has_ended(shift, id) and tab.is_visible(stopped) and tab.is_visible("I took 40")
    }

    tab.click("Sign off")
    expect has_ended(shift, id)
  })
}

test "so does Tom's check, and she keeps her typing" {
  play(() => {
    (shift, (tom, _)) = (new_shift(), invited("tom", :supervisor))
    id = finish_usual_drawer(shift, twenties: 40)
    tab = shift.sue.open_tab("/closings/{id}")
    tab.type("What explains the difference?", "A refund.")
    type_correction(tab)
    press_around(tab, "Save", each(Timing.all), () => {
      check(tom, id, [(:twenty, 39)], reason: "Only 39.")
    })

    tab.click("Sign off")
    expect not has_ended(shift, id) and tab.is_visible(stopped)
    expect tab.texts(css(".latest-check > *"))
      == ["Latest check, by tom", "Found $20 bills × 39.", "Only 39."]
    expect tab.texts(css(".stats dd"))[2] == "$20.00 short"
    expect tab.value("What explains the difference?") == "A refund."
    tab.click("Sign off")
    expect tom.send(Server.review.record(id)).ending?.note == "A refund."
  })
}

test "and his handover stops hers" {
  play(() => {
    (shift, (tom, _), (_, cy_id)) = (new_shift(), invited("tom", :supervisor), invited("cy"))
    id = start_usual_drawer(shift)
    tab = shift.sue.open_tab("/closings/{id}")
    type_correction(tab)
    press_around(tab, "Save", each(Timing.all), () => hand_over(tom, id, cy_id))
    fill_in_handover(tab, "bo")
    tab.click("Hand it over")
    expect custody_of(tom, id) == "cy; ann to cy by tom" and tab.is_visible(stopped)
    tab.click("Hand it over")
    expect custody_of(tom, id) == "bo; ann to cy by tom; cy to bo by sue"
  })
}

// ## Every save of hers, with every change of theirs, at every time

fn close_any_dialog(tab: BrowserTab) {
  if tab.count(css("dialog")) == 1 { tab.click("Cancel") }
}

// Those that she leaves blank are refused, which also brings her page up to date.
type ReviewSave = correction | blank_correction | check | blank_check | blank_sign_off
type ReviewChange = nothing | note | note_taken_back | total | total_put_back | check

test "a note, a total or a check stops her exactly once before she checks or signs off" {
  set_time_limit(5m)
  play(() => {
    (shift, (tom, _)) = (new_shift(), invited("tom", :supervisor))
    id = finish_usual_drawer(shift, twenties: 40)
    tab = shift.sue.open_tab("/closings/{id}")
    (save, change) = (each(ReviewSave.all), each(ReviewChange.all))
    if save is :correction | :blank_correction { type_correction(tab) }
    if save is :blank_correction { tab.type(correction_reason, "") }
    if save is :check | :blank_check { tab.click("Check the cash") }
    if save is :check { tab.type("$1 bills", "35") }
    button = match save {
      :correction | :blank_correction => "Save"
      :check | :blank_check => "Save check"
      :blank_sign_off => "Sign off"
    }

    press_around(tab, button, each(Timing.all), () => {
      if change is :note | :note_taken_back { leave_note(shift, id, "", "I took 40") }
      if change is :note_taken_back { leave_note(shift, id, "I took 40", "") }
      if change is :total | :total_put_back { correct(tom, id, total: 1_020, reason: "Mistyped.") }
      if change is :total_put_back { correct(tom, id, total: 1_040, reason: "Mistyped.") }
      if change is :check { check(tom, id, [(:twenty, 39)], reason: "Only 39.") }
    })

    var stops = if button != "Save" and tab.is_visible(stopped) { 1 } else { 0 }
    close_any_dialog(tab)
    if save is :blank_check {
      tab.click("Check the cash")
      tab.type("$1 bills", "35")
      stops += stops_before(tab, "Save check", () => tab.count(css("dialog")) == 0)
    }

    tab.type(css("textarea[name=note]"), "Looked into it.")
    stops += stops_before(tab, "Sign off", () => has_ended(shift, id))
    expect stops == if change is :nothing { 0 } else { 1 }
  })
}

// Presses the button until it works, and returns how often she was stopped.
fn stops_before(tab: BrowserTab, button: Str, has_worked: fn() -> Bool) -> Int {
  for stops in 0..3 {
    tab.click(button)
    if has_worked() { return stops }
    expect tab.is_visible(stopped)
  }

  panic("she can't get past")
}

type CountingChange = nothing | handover | total | first_count

test "before the count is final, anything stops her canceling once, and a handover her handover" {
  set_time_limit(5m)
  play(() => {
    (shift, (tom, _), (_, cy_id)) = (new_shift(), invited("tom", :supervisor), invited("cy"))
    id = start_usual_drawer(shift)
    tab = shift.sue.open_tab("/closings/{id}")
    tab.click("Cancel this closing")
    (button, change) = (each("Save", "Cancel it"), each(CountingChange.all))
    if button == "Save" { type_correction(tab) }
    press_around(tab, button, each(Timing.all), () => match change {
      :nothing => {}
      :handover => hand_over(tom, id, cy_id)
      :total => correct(tom, id, total: 1_020, reason: "Mistyped.")
      :first_count => shift.ann.send(Server.counting.count(id, cash.Tally {}))
    })

    var stops = if button != "Save" and tab.is_visible(stopped) { 1 } else { 0 }
    close_any_dialog(tab)
    if change is not :first_count {
      fill_in_handover(tab, "bo")
      expect stops_before(tab, "Hand it over", () => custody_of(tom, id).starts_with("bo"))
        == if change is :handover { 1 } else { 0 }
    }

    tab.type("Reason", "Wrong lane")
    stops += stops_before(tab, "Cancel it", () => has_ended(shift, id))
    expect stops == if change is :nothing { 0 } else { 1 }
  })
}

test "what came before the Sign off button did stops her too, but the count itself doesn't" {
  play(() => {
    (shift, (tom, _)) = (new_shift(), invited("tom", :supervisor))
    id = start_usual_drawer(shift)
    tab = shift.sue.open_tab("/closings/{id}")
    change: ReviewChange = each(:nothing, :total_put_back, :note, :check)
    if each(false, true) { tab.set_network(:offline) }
    if change is :total_put_back {
      correct(tom, id, total: 1_020, reason: "Mistyped.")
      correct(tom, id, total: 1_040, reason: "Mistyped.")
    }

    shift.ann.send(Server.counting.count(id, usual_drawer()))
    if change is :note { leave_note(shift, id, "", "I took 40") }
    if change is :check { check(tom, id, [(:one, 35)]) }
    wait(5s)
    tab.set_network(:ok)
    wait(10s)
    expect stops_before(tab, "Sign off", () => has_ended(shift, id))
      == if change is :nothing { 0 } else { 1 }
  })
}

test "a second note stops her again, and neither her own changes nor an earlier note stop her" {
  play(() => {
    shift = new_shift()
    id = finish_usual_drawer(shift, twenties: 40)
    leave_note(shift, id, "", "One was torn.")
    tab = shift.sue.open_tab("/closings/{id}")
    correct(shift.sue, id, total: 1_000, reason: "Mistyped.")  // as from another device
    check(shift.sue, id, [(:one, 35)])
    wait(5s)
    if each(false, true) {
      for (was, now) in [("One was torn.", "I took 20"), ("I took 20", "I took 40")] {
        leave_note(shift, id, was, now)
        tab.double_click("Sign off")
        expect not has_ended(shift, id) and tab.is_visible(now)
      }
    }

    tab.click("Sign off")
    expect has_ended(shift, id)
  })
}

test "her own change from another device stops her once, if this page hasn't heard of it" {
  set_time_limit(120s)
  play(() => {
    (shift, (_, cy_id)) = (new_shift(), invited("cy"))
    (id, button) = (start_usual_drawer(shift), each("Sign off", "Cancel it", "Hand it over"))
    if button == "Sign off" { shift.ann.send(Server.counting.count(id, usual_drawer())) }
    tab = shift.sue.open_tab("/closings/{id}")
    match button {
      "Sign off" => tab.type("Note, if you have one", "Looked into it.")
      "Cancel it" => {
        tab.click("Cancel this closing")
        tab.type("Reason", "Wrong lane")
      }
      else => fill_in_handover(tab, "bo")
    }

    timing: Timing = each(:well_before, :on_its_way)
    press_around(tab, button, timing, () => match button {
      "Hand it over" => hand_over(shift.sue, id, cy_id)
      else => correct(shift.sue, id, total: 1_020, reason: "Mistyped.")
    })

    if timing is :on_its_way {
      expect tab.is_visible(stopped)
      tab.click(button)
    }

    expect has_ended(shift, id) or custody_of(shift.sue, id).starts_with("bo")
  })
}
