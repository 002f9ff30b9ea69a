// Checking the cash, read back from each screen that shows it.
import calls
import test_tabs { BrowserTab, css }
import server/scenarios { wait }
import ../share/cash { Denomination, PartialTally }
import ./main { play }
import ./review
import ./helpers/accounts { Shift, invited, new_shift }
import ./helpers/sample_drawers { usual_change }
import ./helpers/screens {
  Timing, check_by_form, check_reason, counts_column, fill_in_check, press_around,
}
import ./helpers/steps {
  check, count_forty_short, finish_usual_drawer, leave_note, seen_by, start_for_ann,
}

with scenarios, test_tabs

const asks_why = "That changes the count, so say why."

fn check_count(shift: Shift, id: Str) -> Int {
  shift.sue.send(Server.review.record(id)).checks.size
}

test "the review shows every check, and it and the board go by the checked count" {
  play(() => {
    (shift, (tom, _)) = (new_shift(), invited("tom", :supervisor))
    id = finish_usual_drawer(shift, twenties: 40)
    wait(90m)
    check(shift.sue, id, [(:one, 60)], reason: "A strap of ones.")
    tab = tom.open_tab("/closings/{id}")
    expect tab.texts(css(".stats dd"))
      == ["$1,040.00", "$1,025.00", "$15.00 short", "$150.00", "$875.00"]

    wait(10m)
    check(tom, id, [(:five, 2), (:twenty, 40), (:dime, 0)], reason: "Only two fives.")
    wait(5s)
    expect tab.texts(css(".stats dd"))
      == ["$1,040.00", "$975.00", "$65.00 short", "$150.00", "$825.00"]
    expect tab.texts(css("thead th"))
      == ["Pile", "Count", "Recount", "Check", "Value", "Leave", "Deposit"]
    expect counts_column(tab, 2) == "40,10,12,35,20,0" and counts_column(tab, 4) == "40,,2,60,,0"
    expect tab.texts(css("mark")) == ["2", "60"]
    expect counts_column(tab, 5) == "$800.00,$100.00,$10.00,$60.00,$5.00,$0.00"
    expect counts_column(tab, 6) == "0,8,2,55,20,0" and counts_column(tab, 7) == "40,2,0,5,0,0"
    expect tab.texts(css(".timeline li:nth-child(n + 4) > *"))
        .map(it => it.replace("\u{202f}", " "))
      == [
        "sue checked the cash, and found $1 bills × 60.",
        "A strap of ones.",
        "Mar 1, 2027, 10:30 AM",
        "tom checked the cash, and found $20 bills × 40, $5 bills × 2, and dimes × 0.",
        "Only two fives.",
        "Mar 1, 2027, 10:40 AM",
      ]

    tab.visit("/")
    expect tab.texts(css(".result, .deposit")) == ["$65.00 short", "$825.00 to deposit"]
  })
}

test "a check that finds less brings possible slips, and signing off then needs a note" {
  play(() => {
    shift = new_shift()
    id = finish_usual_drawer(shift, twenties: 42, at_first: 40)
    check(shift.sue, id, [(:twenty, 40)], reason: "There are only 40.")
    tab = shift.sue.open_tab("/closings/{id}")
    expect tab.texts(css(".explanations li")) == ["$20 bills: 42 and not 40 (a miscount)"]
    expect tab.is_visible("What explains the difference?")
    tab.click("Sign off")
    expect tab.is_visible("Say what you found out about the difference.")
  })
}

test "a check that changes a pile needs a reason, and once it balances, signing off needs no note" {
  play(() => {
    shift = new_shift()
    id = finish_usual_drawer(shift, twenties: 40)
    tab = shift.sue.open_tab("/closings/{id}")
    check_by_form(tab, [("$20 bills", "42")], reason: each("", "   "))
    expect tab.is_visible(asks_why) and tab.value("$20 bills") == "42"
    expect check_count(shift, id) == 0 and tab.texts(css(".stats dd"))[2] == "$40.00 short"

    tab.type(check_reason, "Two were under the tray.")
    tab.click("Save check")
    expect tab.texts(css(".stats dd"))
      == ["$1,040.00", "$1,040.00", "Balanced", "$150.00", "$890.00"]
    tab.click("Sign off")
    expect tab.is_visible("No count is waiting for you.")
    tab.visit("/closings/{id}")
    expect tab.is_visible("Two were under the tray.") and not tab.is_visible("Check the cash")
  })
}

test "a check needs a pile within the limits, and one that agrees needs no reason" {
  play(() => {
    shift = new_shift()
    id = finish_usual_drawer(shift, twenties: 40)
    tab = shift.sue.open_tab("/closings/{id}")
    check_by_form(tab, [("Dimes", " ")])
    expect tab.has_text(css("dialog"), "Empty means unchecked, and 0 means none.")
    expect tab.is_visible("Enter at least one pile that you counted.")
    tab.type("$20 bills", "40")
    for ones in ["10000", "10,000", "-1", "3.5", "x"] {
      tab.type("$1 bills", ones)
      tab.click("Save check")
      expect tab.attribute("$1 bills", "aria-invalid") == "true" and check_count(shift, id) == 0
    }

    tab.type("$1 bills", "35")
    tab.click("Save check")
    expect tab.is_visible("sue checked the cash, and found $20 bills × 40 and $1 bills × 35.")
    expect tab.texts(css(".stats dd"))[2..] == ["$40.00 short", "$150.00", "$850.00"]
    tab.click("Sign off")
    expect tab.is_visible("Say what you found out about the difference.")
  })
}

test "each field of a check is saved under its own denomination, and the next check starts empty" {
  play(() => {
    shift = new_shift()
    id = finish_usual_drawer(shift, twenties: 40)
    tab = shift.sue.open_tab("/closings/{id}")
    fill_in_check(tab, [], reason: "Wrong drawer.")
    for it in Denomination.all { tab.type(it.label, "{Int(it)}") }
    tab.press_in("Pennies", "enter")
    expect tab.is_focused(check_reason)
    tab.click("Save check")
    expect shift.sue.send(Server.review.record(id)).checks.map(it => it.found)
      == [PartialTally.from(it => some(Int(it)))]

    tab.click("Check the cash")
    expect Denomination.all.all(it => tab.value(it.label) == "") and tab.value(check_reason) == ""
    expect tab.attribute("$20 bills", "placeholder") is none
      and not tab.has_text(css("dialog .trays"), "$0.00")
  })
}

test "the form's buttons stay in view, and never cover the field that she's in" {
  set_time_limit(120s)
  play(() => {
    shift = new_shift()
    tab = shift.sue.open_tab("/closings/{finish_usual_drawer(shift, twenties: 40)}")
    (width, height) = each((1_280, 800), (390, 660))
    tab.resize(width, height)
    tab.click("Check the cash")
    for label in Denomination.all.map(it => it.label) + [check_reason] {
      expect tab.is_focused(label)
      (frame, field) = (tab.bounding_box(css("dialog")), tab.bounding_box(label))
      expect field.y + field.height <= tab.bounding_box(css("dialog footer")).y
      for button in [tab.bounding_box("Cancel"), tab.bounding_box("Save check")] {
        expect button.y + button.height <= min(frame.y + frame.height, F64(height))
      }

      tab.press("enter")
    }
  })
}

// Sue finds two twenties too few, which Tom's page shows unless it's offline.
fn check_as_sue(shift: Shift, id: Str, toms: BrowserTab, timing: Timing) {
  check(shift.sue, id, [(:twenty, 40)], reason: "There are only 40.")
  wait(5s)
  expect toms.is_visible("Latest check, by sue") == (timing is :well_before)
}

const sues_check: List<Text> = [
  "Latest check, by sue",
  "Found $20 bills × 40.",
  "There are only 40.",
]

test "a supervisor who hasn't seen the latest check is stopped once before signing off" {
  play(() => {
    (shift, (tom, _)) = (new_shift(), invited("tom", :supervisor))
    id = finish_usual_drawer(shift, twenties: 42, at_first: 40)
    tab = tom.open_tab("/closings/{id}")
    tab.type("Note, if you have one", "Fine.")
    timing: Timing = each(:while_offline, :well_before)
    press_around(tab, "Sign off", timing, () => check_as_sue(shift, id, tab, timing))
    expect tom.send(Server.review.record(id)).ending is none
    expect tab.texts(css(".latest-check > *")) == sues_check
    expect tab.value("What explains the difference?") == "Fine."
    expect tab.texts(css(".stats dd"))[2..] == ["$40.00 short", "$150.00", "$850.00"]

    tab.click("Sign off")
    expect tom.send(Server.review.record(id)).ending?.note == "Fine."
  })
}

test "or before checking, and then neither another check nor the sign-off is stopped" {
  play(() => {
    (shift, (tom, _)) = (new_shift(), invited("tom", :supervisor))
    id = finish_usual_drawer(shift, twenties: 42, at_first: 40)
    tab = tom.open_tab("/closings/{id}")
    (timing, is_open_first): (Timing, Bool) =
      each((:while_offline, true), (:well_before, true), (:well_before, false))
    if is_open_first {
      fill_in_check(tab, [("$20 bills", "42")], reason: "All there.")
    }

    press_around(tab, "Save check", timing, () => {
      check_as_sue(shift, id, tab, timing)
      if not is_open_first {
        fill_in_check(tab, [("$20 bills", "42")], reason: "All there.")
      }
    })

    expect check_count(shift, id) == 1 and tab.texts(css("dialog .latest-check > *")) == sues_check
    expect tab.value("$20 bills") == "42" and tab.value(check_reason) == "All there."

    checks_too = each(true, false)
    tab.click(if checks_too { "Save check" } else { "Cancel" })
    expect check_count(shift, id) == if checks_too { 2 } else { 1 }
    tab.type(css("textarea[name=note]"), "Seen.")
    tab.click("Sign off")
    expect tab.is_visible("No count is waiting for you.")
  })
}

test "a note that the cashier leaves during a check stops it once, and is shown in the form" {
  play(() => {
    shift = new_shift()
    id = finish_usual_drawer(shift, twenties: 42, at_first: 40)
    tab = shift.sue.open_tab("/closings/{id}")
    fill_in_check(tab, [("$20 bills", "42")])
    leave_note(shift, id, "", "One was torn.")
    tab.click("Save check")
    expect check_count(shift, id) == 0 and tab.has_text(css("dialog"), "One was torn.")
    expect tab.is_visible("The expected total is $1,040.00.")
    tab.click("Save check")
    expect check_count(shift, id) == 1
  })
}

test "a drawer can be checked from the moment that its count comes in, whatever the network does" {
  play(() => {
    shift = new_shift()
    id = start_for_ann(shift, "Lane 1", 1_000)
    tab = shift.sue.open_tab("/closings/{id}")
    expect not tab.is_visible("Check the cash")
    count_forty_short(shift, id)
    wait(5s)
    fill_in_check(tab, [("$20 bills", "42")], reason: "Under the tray.")
    tab.set_network(each(:ok, :lost_request(1), :lost_reply(1), :repeat(5s)))
    tab.click("Save check")
    wait(45s)
    expect check_count(shift, id) == 1 and tab.count(css("dialog")) == 0
  })
}

test "the checked lists are printed with the drawer, the date and both names, and no reason" {
  set_time_limit(120s)
  play(() => {
    (shift, (tom, _)) = (new_shift(), invited("tom", :supervisor))
    id = finish_usual_drawer(shift, twenties: 40)
    tab = shift.sue.open_tab("/closings/{id}")
    expect not tab.is_visible("Print these lists")
    wait(24h)
    check(tom, id, [(:one, 35)])
    check(shift.sue, id, [(:twenty, 42)], reason: "Two were under the tray.")
    if each(false, true) {
      tom.send(Server.review.sign_off(seen_by(tom, id), "Careless."))
    }

    tab.reload()
    tab.click("Print these lists")
    tab.set_printing(true)
    expect tab.texts(css(".checked-lists hgroup > *"))
      == ["Checked lists for Lane 1", "Monday, March 1, 2027", "Counted by ann, and checked by sue"]
    expect tab.texts(css(".tray h2")) == ["Leave in the drawer $150.00", "Deposit $890.00"]
    expect tab.texts(css("#change .pile")) == usual_change
    expect tab.texts(css("#deposit .pile")) == ["$20 bills × 42 $840.00", "$10 bills × 5 $50.00"]
    expect tab.is_visible("Counted by ann, and checked by sue")
    expect not ["under the tray", "Careless"].any(it => tab.screen().contains(it))
  })
}

test "the cashier keeps her count and lists, and is told what a check found, but not why" {
  play(() => {
    shift = new_shift()
    id = finish_usual_drawer(shift, twenties: 40)
    till = shift.ann.open_tab("/count/{id}")
    expect till.count(css("#checked")) == 0
    check(shift.sue, id, [(:twenty, 42), (:one, 35)], reason: "Two were under the tray.")
    expect told(till) == [
      "Checked by sue",
      "$20 bills: sue found 42, and you counted 40.",
      "sue's lists replace yours. The ones below are your own.",
    ]
    expect till.texts(css(".stats dd"))
      == ["$1,000.00", "$1,040.00", "$40.00 short", "$1,040.00", "Balanced"]
    expect till.texts(css(".tray h2")) == ["Leave in the drawer $150.00", "Deposit $850.00"]
    expect till.texts(css("#change .pile")) == usual_change
    expect till.texts(css("#deposit .pile")) == ["$20 bills × 40 $800.00", "$10 bills × 5 $50.00"]

    till.type("Anything that the supervisor should know?", "I missed those.")
    till.click("Save note")
    expect shift.sue.send(Server.review.record(id)).cashier_note == "I missed those."
    expect not till.received_text().contains("under the tray")
  })
}

test "her lists are replaced just when a pile or a list differs, even once every pile is put back" {
  play(() => {
    (shift, (tom, _)) = (new_shift(), invited("tom", :supervisor))
    id = finish_usual_drawer(shift, twenties: 40)
    till = shift.ann.open_tab("/count/{id}")
    check(shift.sue, id, [(:twenty, 40)])
    expect told(till) == ["Checked by sue", "No pile differs from your count."]

    check(shift.sue, id, [(:one, 60)], reason: "A strap of ones.")
    check(tom, id, [(:five, 2)], reason: "Only two fives.")
    expect told(till) == [
      "Checked by sue and tom",
      "$5 bills: tom found 2, and you counted 12.",
      "$1 bills: sue found 60, and you counted 35.",
      "tom's lists replace yours. The ones below are your own.",
    ]

    // With no quarters the change is chosen afresh, and it stays that way when they turn up.
    check(tom, id, [(:five, 12), (:one, 35), (:quarter, 0)], reason: "Mixed up two drawers.")
    check(shift.sue, id, [(:quarter, 20)], reason: "There they are.")
    expect told(till) == [
      "Checked by sue and tom",
      "No pile differs from your count.",
      "sue's lists replace yours. The ones below are your own.",
    ]
  })
}

fn told(till: BrowserTab) -> List<Text> {
  wait(5s)
  till.texts(css("#checked > :is(h2, p)"))
}
