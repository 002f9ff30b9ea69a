// What the history and its spreadsheet say about checks.
import test_tabs { css, role }
import server/scenarios { kill, start, wait }
import ../share/cash { tally }
import ./board
import ./counting
import ./main { play }
import ./review
import ./helpers/accounts { invited, new_shift, signed_in }
import ./helpers/earlier_builds { before_checks, play_after_upgrade }
import ./helpers/sample_drawers { usual_change, usual_drawer }
import ./helpers/screens {
  check_by_form, check_reason, correct_by_form, corrected_from_1040, fill_in_count, history_rows,
  send_count, spreadsheet_rows,
}
import ./helpers/steps {
  check, count_forty_short, finish_usual_drawer, seen_by, start_for_ann, start_usual_drawer,
}

with scenarios, test_tabs

const changed_from_1000 = "Changed by check $1,000.00 counted by the cashier"
const cashier_cells = "#cashiers tbody :is(td, th)"

test "a shortage that a check clears is marked, with what the cashier counted" {
  play(() => {
    shift = new_shift()
    id = finish_usual_drawer(shift, twenties: 40)
    check(shift.sue, id, [(:twenty, 42)], reason: "Two were under the tray.")
    shift.sue.send(Server.review.sign_off(seen_by(shift.sue, id), ""))
    tab = shift.sue.open_tab("/")
    expect history_rows(tab) == ["Balanced|$890.00|{changed_from_1000}"]
    expect tab.texts(css(".stats dd")) == ["$890.00", "1 of 1", "$0.00", "$0.00"]
    expect tab.texts(css(cashier_cells)) == ["ann", "1", "1", "$0.00", "$0.00"]
    expect spreadsheet_rows(tab)[1]
      == "2027-03-01,Lane 1,ann,Signed off,1040.00,1040.00,0.00,890.00,Changed by check,,sue,1000.00"
  })
}

test "so is one that a check puts on her" {
  play(() => {
    shift = new_shift()
    id = finish_usual_drawer(shift, twenties: 42, at_first: 40)
    check(shift.sue, id, [(:twenty, 40)], reason: "There are only 40.")
    tab = shift.sue.open_tab("/")
    expect history_rows(tab)
      == ["$40.00 short|$850.00|Changed by check $1,040.00 counted by the cashier"]
    expect tab.texts(css(cashier_cells)) == ["ann", "1", "0", "$40.00", "$0.00"]
  })
}

test "rolls that she skipped aren't recounted, and a check that finds them adds them to the deposit" {
  set_time_limit(120s)
  play(() => {
    shift = new_shift()
    id = start_for_ann(shift, "Lane 1", 1_080)
    till = shift.ann.open_tab("/count/{id}")
    fill_in_count(till, usual_drawer())
    send_count(till, "count")
    expect till.texts(css(".pile label")) == ["$20 bills"]
    till.type("$20 bills", "42")
    send_count(till, "recount")

    tab = shift.sue.open_tab("/closings/{id}")
    expect tab.texts(css(".stats dd"))[2..] == ["$40.00 short", "$150.00", "$890.00"]
    check_by_form(tab, [("Quarter rolls", "4")], reason: "She skipped the rolls.")
    expect tab.texts(css(".stats dd"))[2..] == ["Balanced", "$150.00", "$930.00"]
    expect tab.texts(css("#change .pile")) == usual_change
    expect tab.texts(css("#deposit .pile"))
      == ["$20 bills × 42 $840.00", "$10 bills × 5 $50.00", "Quarter rolls × 4 $40.00"]
    expect history_rows(tab)
      == ["Balanced|$930.00|Changed by check $1,040.00 counted by the cashier"]
  })
}

test "a check that agrees leaves no mark, and the spreadsheet names whoever checked last" {
  play(() => {
    (shift, (tom, _)) = (new_shift(), invited("tom", :supervisor))
    id = finish_usual_drawer(shift, twenties: 40)
    check(shift.sue, id, [(:twenty, 40), (:one, 35)])
    tab = shift.sue.open_tab("/")
    expect history_rows(tab) == ["$40.00 short|$850.00|"]
    expect spreadsheet_rows(tab)[1]
      == "2027-03-01,Lane 1,ann,To review,1040.00,1000.00,-40.00,850.00,,,sue,"

    check(shift.sue, id, [(:one, 60)], reason: "A strap of ones.")
    check(tom, id, [(:five, 2)], reason: "Only two fives.")
    expect history_rows(tab) == ["$65.00 short|$825.00|{changed_from_1000}"]
    expect spreadsheet_rows(tab)[1]
      == "2027-03-01,Lane 1,ann,To review,1040.00,975.00,-65.00,825.00,Changed by check,,tom,1000.00"
  })
}

test "a pile that's changed is marked though the total is the same, and stays so once it's put back" {
  play(() => {
    shift = new_shift()
    id = shift.sue.send(Server.board.start("Lane 1", shift.ann_id, 100, 30))
    shift.ann.send(Server.counting.count(id, tally([(:twenty, 5)])))
    (tab, till) = (shift.sue.open_tab("/"), shift.ann.open_tab("/count/{id}"))
    expect till.texts(css("#change .pile")) == ["$20 bills × 1 $20.00"]
    for (twenties, tens, change, deposit, is_exact) in [
      ("4", "2", "$20 bills × 1 $20.00, $10 bills × 1 $10.00", "$70.00", true),
      ("5", "0", "$20 bills × 1 $20.00", "$80.00", false),
    ] {
      tab.visit("/closings/{id}")
      check_by_form(tab, [("$20 bills", twenties), ("$10 bills", tens)])
      tab.type(check_reason, "Counted again.")
      expect tab.count(css("dialog")) == 1
      tab.click("Save check")
      wait(5s)
      expect tab.texts(css("#change .pile")).join(", ") == change
      expect [tab, till].all(it => it.screen().contains("can't make exactly") != is_exact)
      expect history_rows(tab)
        == ["Balanced|{deposit}|Changed by check $100.00 counted by the cashier"]
    }

    kill()
    start([])
    expect history_rows(tab) == ["Balanced|$80.00|Changed by check $100.00 counted by the cashier"]
    tab.click("Lane 1")
    expect tab.texts(css(".timeline p"))[2..] == [
      "sue checked the cash, and found $20 bills × 4 and $10 bills × 2.",
      "sue checked the cash, and found $20 bills × 5 and $10 bills × 0.",
    ]
  })
}

test "a closing that's corrected and checked has both marks, and either finds it once" {
  set_time_limit(120s)
  play(() => {
    shift = new_shift()
    _ = finish_usual_drawer(shift, twenties: 40, drawer: "Lane 4")
    lane_3 = finish_usual_drawer(shift, twenties: 40, drawer: "Lane 3")
    tab = shift.sue.open_tab("/closings/{lane_3}")
    correct_by_form(tab, "Expected total", "1,010.00", reason: "Missed a refund.")
    lane_2 = finish_usual_drawer(shift, twenties: 40, drawer: "Lane 2")
    check(shift.sue, lane_2, [(:one, 36)], reason: "Stuck.")
    tab.visit("/closings/{finish_usual_drawer(shift, twenties: 40)}")
    correct_by_form(tab, "Expected total", "1,020.00", reason: "Missed a refund.")
    check_by_form(tab, [("$20 bills", "41")], reason: "One was under the tray.")
    expect history_rows(tab)[0] == "Balanced|$870.00|{corrected_from_1040} {changed_from_1000}"
    expect spreadsheet_rows(tab)[1]
      .ends_with(",870.00,Corrected after count; Changed by check,1040.00,sue,1000.00")

    tab.click("Filter by Mark")
    for (mark, drawers) in [
      ("Corrected after count", "Lane 1, Lane 3"),
      ("Changed by check", "Lane 1, Lane 2, Lane 3"),
      ("Corrected after count", "Lane 1, Lane 2"),
    ] {
      tab.click(role(:checkbox, mark))
      expect tab.texts(css("#closings .row-link")).join(", ") == drawers
    }
  })
}

test "sorting by mark keeps each mark's closings together" {
  play(() => {
    shift = new_shift()
    for _ in 0..2 {
      check(shift.sue, finish_usual_drawer(shift, twenties: 40), [(:one, 36)], reason: "Stuck.")
      _ = finish_usual_drawer(shift, twenties: 40)
      id = start_usual_drawer(shift)
      count_forty_short(shift, id)
      shift.sue.send(Server.review.cancel(seen_by(shift.sue, id), "Wrong lane"))
    }

    tab = shift.sue.open_tab("/history")
    tab.click(css("#closings th button", text: "Mark"))
    expect tab.texts(css("#closings tbody tr > :last-child")).map(it => Text(it.cut(' ').0))
      == ["Canceled", "Canceled", "Changed", "Changed", "", ""]
  })
}

// Ann was $40 short in two drawers. Lane 1 was signed off, and Lane 2 is waiting for review.
test "closings that were saved before there were checks still open, and can be checked" {
  set_time_limit(120s)
  play_after_upgrade(before_checks, () => {
    tab = signed_in("sue").open_tab("/")
    expect history_rows(tab) == ["$40.00 short|$850.00|", "$40.00 short|$850.00|"]
    tab.click("Lane 1")
    expect tab.texts(css(".stats dd"))
      == ["$1,040.00", "$1,000.00", "$40.00 short", "$150.00", "$850.00"]
    expect tab.is_visible("sue signed it off.") and not tab.screen().contains("Check")

    tab.visit("/")
    tab.click("Lane 2")
    check_by_form(tab, [("$20 bills", "42")], reason: "Two were under the tray.")
    expect tab.texts(css("#change .pile")) == usual_change
    expect tab.texts(css("#deposit .pile")) == ["$20 bills × 42 $840.00", "$10 bills × 5 $50.00"]
    tab.click("Sign off")
    expect history_rows(tab) == ["Balanced|$890.00|{changed_from_1000}", "$40.00 short|$850.00|"]
    expect spreadsheet_rows(tab)[1..] == [
      "2027-03-01,Lane 2,ann,Signed off,1040.00,1040.00,0.00,890.00,Changed by check,,sue,1000.00",
      "2027-03-01,Lane 1,ann,Signed off,1040.00,1000.00,-40.00,850.00,,,,",
    ]

    till = signed_in("ann").open_tab("/")
    till.click("Lane 2")
    expect till.texts(css(".tray h2")) == ["Leave in the drawer $150.00", "Deposit $850.00"]
    expect till.is_visible("$20 bills: sue found 42, and you counted 40.")
  })
}
