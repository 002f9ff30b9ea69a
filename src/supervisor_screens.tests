// A supervisor's screens, read back figure by figure.
import test_tabs { css }
import server/scenarios { becomes_true, wait }
import ../share/cash { tally }
import ./board
import ./counting
import ./history
import ./main { play }
import ./people
import ./review
import ./helpers/accounts { new_shift, signed_in }
import ./helpers/sample_drawers { busy_drawer, miscounted, usual_drawer }
import ./helpers/screens { correction_reason, counts_column, fill_in_count, send_count }
import ./helpers/steps { finish_busy_drawer, start_busy_drawer, start_usual_drawer }

with scenarios, test_tabs

test "the board follows each drawer, and shows figures only for a final count" {
  play(() => {
    shift = new_shift()
    _ = (finish_busy_drawer(shift, ones: 47), finish_busy_drawer(shift, ones: 45, drawer: "Lane 2"))
    (tab, id) = (shift.sue.open_tab("/"), start_busy_drawer(shift, drawer: "Lane 3"))
    expect tab.texts(css("#to-review h3")) == ["Lane 1", "Lane 2"]
    expect tab.texts(css(".result")) == ["$2.00 over", "Balanced"]
    expect tab.texts(css(".deposit")) == ["$998.92 to deposit", "$996.92 to deposit"]
    expect becomes_true(5s, () => tab.texts(css("#under-way .badge")) == ["Counting"])
    shift.ann.send(Server.counting.count(id, miscounted(:one, 54)))
    expect becomes_true(5s, () => tab.texts(css("#under-way .badge")) == ["Recounting"])
    expect not tab.has_text(css("#under-way"), "$")
  })
}

test "a supervisor sees every count and the difference, explains it, and signs off" {
  play(() => {
    shift = new_shift()
    id = start_busy_drawer(shift)
    shift.ann.send(Server.counting.count(id, miscounted(:twenty, 30)))
    shift.ann.send(Server.counting.recount(id, tally([
      (:twenty, 30), (:ten, 13), (:quarter_roll, 1),
    ])))
    tab = shift.sue.open_tab("/")
    tab.click("Lane 1")
    expect tab.texts(css(".stats dd"))
      == ["$1,146.92", "$1,136.92", "$10.00 short", "$150.00", "$986.92"]
    expect counts_column(tab, 2) == "2,1,30,12,17,45,1,1,30,29,22,42"
    expect counts_column(tab, 3) == ",,30,13,,,1,,,,," and tab.texts(css("mark")) == ["13"]
    expect counts_column(tab, 4).starts_with("$200.00,$50.00,$600.00,$130.00,$85.00,")
    expect counts_column(tab, 5) == "0,0,0,2,12,44,1,1,28,25,22,40"
    expect counts_column(tab, 6) == "2,1,30,11,5,1,0,0,2,4,0,2"
    expect tab.texts(css(".explanations li")) == [
      "$10 bills: 14 and not 13 (a miscount)",
      "$5 bills: 19 and not 17 (a miscount)",
      "Quarter rolls: 2 and not 1 (a miscount)",
      "Dime rolls: 3 and not 1 (a miscount)",
    ]

    tab.click("Sign off")
    expect tab.is_visible("Say what you found out about the difference.")
    tab.type("What explains the difference?", "A ten was given as a one.")
    tab.click("Sign off")
    expect tab.is_visible("No count is waiting for you.")

    tab.visit("/closings/{id}")
    expect tab.texts(css(".note p")) == ["A ten was given as a one."]
      and not tab.is_visible("Sign off")
    expect tab.texts(css(".timeline p")) == [
      "sue entered an expected total of $1,146.92.",
      "ann counted $1,126.92 ($20.00 short), and was asked to recount $20 bills, $10 bills, and quarter rolls.",
      "ann's recount came to $1,136.92.",
      "sue signed it off.",
    ]
  })
}

test "a pile that she skips in her recount too is among the possible slips" {
  set_time_limit(120s)
  play(() => {
    shift = new_shift()
    id = start_usual_drawer(shift)
    var counted = usual_drawer()
    counted.set(:ten, 0)
    till = shift.ann.open_tab("/count/{id}")
    fill_in_count(till, counted)
    send_count(till, "count")
    asked = till.texts(css(".pile label"))
    expect asked == ["$100 bills", "$50 bills", "$10 bills"]
    for label in asked { till.type(label, "0") }
    send_count(till, "recount")

    tab = shift.sue.open_tab("/closings/{id}")
    expect tab.texts(css(".stats dd"))[2..] == ["$100.00 short", "$150.00", "$790.00"]
    expect tab.texts(css(".explanations li")) == [
      "$100 bills: 1 and not 0 (a miscount)",
      "$50 bills: 2 and not 0 (a miscount)",
      "$10 bills: 10 and not 0 (a skipped pile)",
    ]
  })
}

test "the review follows a count that comes in, even days late" {
  play(() => {
    shift = new_shift()
    id = start_busy_drawer(shift)
    wait(72h)
    tab = shift.sue.open_tab("/closings/{id}")
    expect tab.texts(css(".stats dd")) == ["$1,146.92", "$150.00"]
    shift.ann.send(Server.counting.count(id, busy_drawer()))
    expect becomes_true(5s, () => tab.is_visible("ann counted $1,146.92, which matched."))
    expect tab.texts(css("thead th")) == ["Pile", "Count", "Value", "Leave", "Deposit"]
    expect tab.is_visible("Sign off") and not tab.is_visible("Cancel this closing")
  })
}

test "a supervisor cancels a closing, and its cashier is told, though not why" {
  play(() => {
    shift = new_shift()
    id = start_busy_drawer(shift)
    (office, till) = (shift.sue.open_tab("/closings/{id}"), shift.ann.open_tab("/count/{id}"))
    office.click("Cancel this closing")
    office.type("Reason", "That total is Lane 2's.")
    office.click("Cancel it")
    expect office.is_visible("sue canceled it.")
    expect becomes_true(5s, () => till.screen().contains("A supervisor has canceled this closing"))
    expect not till.received_text().contains("Lane 2")
  })
}

test "a cashier who opens the supervisor's address is refused" {
  play(() => {
    shift = new_shift()
    tab = shift.ann.open_tab("/closings/{start_busy_drawer(shift)}")
    expect tab.is_visible("Go to the closings") and not tab.received_text().contains("146.92")
  })
}

test "a promoted cashier sees nobody else's figures until her own count is final" {
  play(() => {
    shift = new_shift()
    earlier = shift.sue.send(Server.board.start("Lane 1", shift.bo_id, 1_146.92, 150))
    shift.bo.send(Server.counting.count(earlier, busy_drawer()))
    id = start_busy_drawer(shift)
    shift.ann.send(Server.counting.count(id, miscounted(:one, 54)))
    signed_in("manager").send(Server.people.set_role(shift.ann_id, :supervisor))
    tab = shift.ann.open_tab("/")
    expect tab.count(css(".tile")) == 2 and not tab.has_text(css("main"), "$")
    for address in ["/closings/{earlier}", "/history"] {
      tab.visit(address)
      expect tab.is_visible("Finish counting your own drawer first.")
    }

    expect not tab.received_text().contains("146.92")
    expect shift.ann.send(Server.history.between(Moment.epoch(), Clock.now())) fails e
      and e.kind is :forbidden

    shift.ann.send(Server.counting.recount(id, busy_drawer()))
    expect becomes_true(5s, () => tab.is_visible("2 of 2"))
  })
}

test "a supervisor corrects a mistyped total, and both figures stay on record" {
  play(() => {
    shift = new_shift()
    tab = shift.sue.open_tab("/closings/{finish_busy_drawer(shift, ones: 54)}")
    tab.click("Correct amounts")
    expect tab.count(css("dialog input")) == 1
    tab.type("Expected total", "1,155.92")
    tab.type(correction_reason, "Mistyped.")
    tab.click("Save")
    expect tab.texts(css(".stats dd"))[..3] == ["$1,155.92", "$1,155.92", "Balanced"]
    expect tab.texts(css(".timeline p")) == [
      "sue entered an expected total of $1,146.92.",
      "ann counted $1,155.92 ($9.00 over), and was asked to recount $1 bills.",
      "ann's recount came to $1,155.92.",
      "sue corrected the expected total to $1,155.92.",
    ]
  })
}

test "the total can still be corrected if the count comes in while the change is being retyped" {
  play(() => {
    shift = new_shift()
    id = start_busy_drawer(shift)
    tab = shift.sue.open_tab("/closings/{id}")
    tab.click("Correct amounts")
    tab.type("Expected total", "1,156.92")
    tab.type("Change to leave", "200")
    shift.ann.send(Server.counting.count(id, busy_drawer()))
    wait(5s)
    expect tab.is_visible("The count is final, so the change stays at $150.00.")
    tab.type(correction_reason, "Mistyped.")
    tab.click("Save")
    expect tab.count(css("dialog")) == 0
    expect tab.texts(css(".stats dd"))[..4] == ["$1,156.92", "$1,146.92", "$10.00 short", "$150.00"]
  })
}

test "a correction saves just what its dialog shows, whatever happens while it's open" {
  play(() => {
    shift = new_shift()
    id = start_busy_drawer(shift)
    tab = shift.sue.open_tab("/closings/{id}")
    tab.click("Correct amounts")
    tab.type("Expected total", "1,156.92")
    typed = each("150", "200", "", "2,001")
    tab.type("Change to leave", typed)
    counts_sent = each(0, 1, 2)
    if counts_sent >= 1 {
      shift.ann.send(Server.counting.count(id, miscounted(:one, 54)))
    }

    if counts_sent == 2 { shift.ann.send(Server.counting.recount(id, busy_drawer())) }
    wait(5s)
    is_final = counts_sent == 2
    expect tab.count(css("dialog input")) == if is_final { 1 } else { 2 }
    if counts_sent >= 1 { tab.type(correction_reason, "Mistyped.") }
    tab.click("Save")

    saved = shift.sue.send(Server.review.record(id)).amounts
    expect "{saved.expected} {saved.change_wanted}" == match (is_final, typed) {
      (true, _) | (_, "150") => "1156.92 150.00"
      (_, "200") => "1156.92 200.00"
      else => "1146.92 150.00"
    }
  })
}

test "the supervisor reads the cashier's note, and she sees that it's been signed off" {
  play(() => {
    shift = new_shift()
    id = finish_busy_drawer(shift, ones: 45)
    till = shift.ann.open_tab("/count/{id}")
    till.type("Anything that the supervisor should know?", "We're low on fives.")
    till.click("Save note")
    office = shift.sue.open_tab("/closings/{id}")
    expect office.texts(css(".note p")) == ["We're low on fives."]
    office.click("Sign off")
    expect becomes_true(5s, () => till.is_visible("A supervisor has signed off this count."))
    expect not till.is_visible("Save note")
  })
}

test "the review shows the change that was really left, when it couldn't be exact" {
  play(() => {
    shift = new_shift()
    id = shift.sue.send(Server.board.start("Lane 1", shift.ann_id, 160, 150))
    shift.ann.send(Server.counting.count(id, tally([(:twenty, 8)])))
    tab = shift.sue.open_tab("/closings/{id}")
    expect tab.texts(css(".stats dd")) == ["$160.00", "$160.00", "Balanced", "$140.00", "$20.00"]
    expect tab.has_text(css(".alert"), "$10.00 less")
  })
}
