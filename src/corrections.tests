// Correcting a total, or canceling a closing, once its count is in.
import calls
import tasks
import test_tabs { css, role }
import server/scenarios { move_clock, wait }
import ../share/cash { Denomination }
import ../share/cash { tally }
import ./counting
import ./main { play }
import ./review
import ./helpers/accounts { Shift, new_shift, signed_in }
import ./helpers/earlier_builds { before_reasons, play_after_upgrade }
import ./helpers/sample_drawers { usual_drawer }
import ./helpers/screens {
  Timing, correct_by_form, corrected_from_1040, correction_reason, history_column, history_rows,
  press_around, send_count, spreadsheet_rows,
}
import ./helpers/steps {
  correct, correcting, count_forty_short, finish_usual_drawer, seen_by, start_for_ann,
  start_usual_drawer,
}

with scenarios, test_tabs

const asks_why = "A count has been sent, so say why the total is changing."

fn recount_forty_short(shift: Shift, id: Str) {
  expect shift.ann.send(Server.counting.sheet(id)).step == :recount([:twenty])
  shift.ann.send(Server.counting.recount(id, tally([(:twenty, 40)])))
}

fn saved_amounts(shift: Shift, id: Str) -> Text {
  saved = shift.sue.send(Server.review.record(id)).amounts
  "{saved.expected} {saved.change_wanted}"
}

test "a total that's corrected to match a short count needs a reason, and is marked in the history" {
  play(() => {
    shift = new_shift()
    id = finish_usual_drawer(shift, twenties: 40)
    wait(90m)
    tab = shift.sue.open_tab("/closings/{id}")
    correct_by_form(tab, "Expected total", "1,000.00", reason: each("", "   "))
    expect tab.is_visible(asks_why) and saved_amounts(shift, id) == "1040.00 150.00"
    tab.type(correction_reason, "Missed a $40 refund.")
    tab.click("Save")
    tab.click("Sign off")

    tab.visit("/closings/{id}")
    expect tab.texts(css(".timeline li:nth-child(4) > *")).map(it => it.replace("\u{202f}", " "))
      == [
        "sue corrected the expected total to $1,000.00.",
        "Missed a $40 refund.",
        "Mar 1, 2027, 10:30 AM",
      ]
    expect tab.count(css(".timeline .note")) == 1 and tab.is_visible("sue signed it off.")

    expect history_rows(tab) == ["Balanced|$850.00|{corrected_from_1040}"]
    expect tab.texts(css(".stats dd")) == ["$850.00", "1 of 1", "$0.00", "$0.00"]
    expect spreadsheet_rows(tab) == [
      "Date,Drawer,Cashier,Status,Expected,Counted,Difference,Deposit,Mark,Expected at first count,Checked by,Cashier counted",
      "2027-03-01,Lane 1,ann,Signed off,1000.00,1000.00,0.00,850.00,Corrected after count,1040.00,,",
    ]
  })
}

test "a correction before the count, or of the change alone, needs no reason and leaves no mark" {
  play(() => {
    shift = new_shift()
    id = start_for_ann(shift, "Lane 1", 1_400)
    tab = shift.sue.open_tab("/closings/{id}")
    correct_by_form(tab, "Expected total", "1,040.00")
    count_forty_short(shift, id)
    tab.reload()
    correct_by_form(tab, "Change to leave", "200.00")
    recount_forty_short(shift, id)
    expect saved_amounts(shift, id) == "1040.00 200.00"
    expect history_rows(tab) == ["$40.00 short|$800.00|"]
    expect spreadsheet_rows(tab)[1]
      == "2027-03-01,Lane 1,ann,To review,1040.00,1000.00,-40.00,800.00,,,,"
  })
}

test "a count that comes in during a correction makes it need a reason, and keeps the typing" {
  play(() => {
    shift = new_shift()
    id = start_usual_drawer(shift)
    (office, till) = (shift.sue.open_tab("/closings/{id}"), shift.ann.open_tab("/count/{id}"))
    office.click("Correct amounts")
    office.type("Expected total", "1,020.00")
    office.type("Change to leave", "200.00")

    // Her page may not have heard of the count by the time that she saves.
    timing: Timing = each(:well_before, :while_offline)
    press_around(office, "Save", timing, () => {
      count_forty_short(shift, id)
      wait(5s)
      expect office.count(css("dialog textarea")) == if timing is :well_before { 1 } else { 0 }
    })

    expect office.has_text(css("dialog"), asks_why) and saved_amounts(shift, id) == "1040.00 150.00"
    expect office.value("Expected total") == "1,020.00"
    expect office.value("Change to leave") == "200.00"

    office.type(correction_reason, "It's really $1,020.")
    office.click("Save")
    expect saved_amounts(shift, id) == "1020.00 200.00"
    expect history_rows(office) == ["||"]
    expect spreadsheet_rows(office)[1] == "2027-03-01,Lane 1,ann,Recounting,,,,,,,,"
    recount_forty_short(shift, id)
    wait(5s)
    expect history_rows(office) == ["$20.00 short|$800.00|{corrected_from_1040}"]
    expect till.is_visible("$20.00 short") and not till.received_text().contains("really")
  })
}

test "correcting a mistyped total doesn't undo the recount that it brought" {
  set_time_limit(120s)
  play(() => {
    shift = new_shift()
    id = start_for_ann(shift, "Lane 1", 10_400)
    shift.ann.send(Server.counting.count(id, usual_drawer()))
    tab = shift.sue.open_tab("/closings/{id}")
    correct_by_form(tab, "Expected total", "1,040.00", reason: "Mistyped.")

    till = shift.ann.open_tab("/count/{id}")
    expect till.count(css(".pile")) == 17
    for it in Denomination.all { till.type(it.label, "{usual_drawer().of(it)}") }
    send_count(till, "recount")

    tab.reload()
    expect tab.texts(css(".stats dd"))[2..] == ["Balanced", "$150.00", "$890.00"]
    expect tab.is_visible(
      "ann counted $1,040.00 ($9,360.00 short), and was asked to recount the whole drawer."
    )
    expect history_rows(tab)
      == ["Balanced|$890.00|Corrected after count $10,400.00 expected at first count"]
  })
}

test "a total that's put back keeps both reasons and its mark, and its difference still needs a note" {
  play(() => {
    shift = new_shift()
    id = finish_usual_drawer(shift, twenties: 40)
    tab = shift.sue.open_tab("/closings/{id}")
    correct_by_form(tab, "Expected total", "1,000.00", reason: "Missed a refund.")
    correct_by_form(tab, "Expected total", "1,040.00", reason: "That was Lane 2's.")
    expect tab.texts(css(".timeline .note")) == ["Missed a refund.", "That was Lane 2's."]
    tab.click("Sign off")
    expect tab.is_visible("Say what you found out about the difference.")
    expect history_rows(tab) == ["$40.00 short|$850.00|{corrected_from_1040}"]
  })
}

test "a closing that's canceled after its count is marked, and either mark narrows the history" {
  play(() => {
    shift = new_shift()
    _ = finish_usual_drawer(shift, twenties: 40, drawer: "Lane 4")
    corrected = finish_usual_drawer(shift, twenties: 40, drawer: "Lane 3")
    correct(shift.sue, corrected, total: 1_010, reason: "A refund.")
    (uncounted, counted) =
      (start_usual_drawer(shift, drawer: "Lane 2"), start_usual_drawer(shift, drawer: "Lane 1"))
    count_forty_short(shift, counted)
    if each(false, true) {
      correct(shift.sue, counted, total: 1_000, reason: "A refund.")
    }

    for id in [counted, uncounted] {
      shift.sue.send(Server.review.cancel(seen_by(shift.sue, id), "Wrong lane"))
    }

    tab = shift.sue.open_tab("/")
    expect history_rows(tab) == [
      "||Canceled after count",
      "||",
      "$10.00 short|$850.00|{corrected_from_1040}",
      "$40.00 short|$850.00|",
    ]
    expect tab.texts(css(".stats dd")) == ["$1,700.00", "0 of 2", "$50.00", "$0.00"]
    expect spreadsheet_rows(tab)[1..3] == [
      "2027-03-01,Lane 1,ann,Canceled,,,,,Canceled after count,,,",
      "2027-03-01,Lane 2,ann,Canceled,,,,,,,,",
    ]

    // A search for a cashier named Ted shouldn't find everything that was corrected.
    tab.type(css("input[type=search]"), "ted")
    wait(1s)
    expect tab.count(css("#closings .row-link")) == 0
    tab.reload()

    (mark, drawer) = each(("Canceled after count", "Lane 1"), ("Corrected after count", "Lane 3"))
    tab.click("Filter by Mark")
    tab.click(role(:checkbox, mark))
    expect history_column(tab, 1) == [drawer]
  })
}

test "a mark goes by what came first, even if the clock stands still or is set back" {
  play(() => {
    shift = new_shift()
    step = each(-30s, -2h)
    id = start_for_ann(shift, "Lane 1", 1_400)
    correct(shift.sue, id, total: 1_040, reason: "Mistyped.")
    move_clock(step)
    count_forty_short(shift, id)
    recount_forty_short(shift, id)
    tab = shift.sue.open_tab("/")
    expect history_rows(tab) == ["$40.00 short|$850.00|"]

    move_clock(step)
    correct(shift.sue, id, total: 1_000, reason: "Missed a refund.")
    expect history_rows(tab) == ["Balanced|$850.00|{corrected_from_1040}"]
    tab.click("Lane 1")
    expect tab.is_visible(
      "ann counted $1,000.00 ($40.00 short), and was asked to recount $20 bills."
    )
  })
}

test "a reason has up to 1,000 characters" {
  play(() => {
    shift = new_shift()
    id = finish_usual_drawer(shift, twenties: 40)
    tab = shift.sue.open_tab("/closings/{id}")
    correct_by_form(tab, "Expected total", "1,000.00", reason: "é".repeat(1_001))
    expect tab.is_visible("Keep the note to 1,000 characters.")
    expect saved_amounts(shift, id) == "1040.00 150.00"
    tab.type(correction_reason, "é".repeat(1_000))
    tab.click("Save")
    expect tab.texts(css(".timeline .note")) == ["é".repeat(1_000)]
  })
}

test "if a count races a correction that has no reason, the total only changes ahead of the count" {
  play(() => {
    simulate(only: [], () => {
      shift = new_shift()
      id = start_usual_drawer(shift)
      correction = correcting(shift.sue, id, total: 1_000)
      replies = tasks.map_index(2, i => {
        if i == 0 {
          shift.ann.post_call(Server.counting.count(id, usual_drawer(twenties: 40)))
        } else {
          shift.sue.post_call(correction)
        }
      })

      saved = shift.sue.send(Server.review.record(id))
      expect replies[0].status() == 200
      if replies[1].status() == 200 {
        expect saved.stage is :to_review and saved.amounts.expected == 1_000
      } else {
        expect replies[1].contains(asks_why)
        expect saved.stage is :recounting and saved.amounts.expected == 1_040
      }
    })
  })
}

// Ann counted $1,000 in each of three drawers. Lane 1 went from $1,040 to $1,000 after her recount,
// and was signed off. Lane 2 went from $1,400 to $1,040 before she counted. Lane 3 was canceled
// after her first count.
test "closings that were saved before there were reasons still open, and get their marks" {
  play_after_upgrade(before_reasons, () => {
    tab = signed_in("sue").open_tab("/")
    expect history_rows(tab) == [
      "||Canceled after count",
      "$40.00 short|$850.00|",
      "Balanced|$850.00|{corrected_from_1040}",
    ]
    tab.click("Lane 1")
    expect tab.is_visible("sue corrected the expected total to $1,000.00.")
    expect tab.is_visible("sue signed it off.") and tab.count(css(".timeline .note")) == 0

    tab.visit("/")
    tab.click("Lane 2")
    correct_by_form(tab, "Expected total", "1,010.00", reason: "Missed a refund.")
    expect history_rows(tab)[1] == "$10.00 short|$850.00|{corrected_from_1040}"
  })
}
