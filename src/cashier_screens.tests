// A cashier's screens, read back figure by figure.
import test_tabs { css }
import server/scenarios { becomes_true, wait }
import ../share/cash { Denomination, Pieces, Tally, tally }
import ./board
import ./counting
import ./main { play }
import ./review
import ./helpers/accounts { new_shift }
import ./helpers/sample_drawers { busy_drawer, miscounted }
import ./helpers/screens { fill_in_count, send_count }
import ./helpers/steps { outcome, start_busy_drawer, start_for_ann }

with scenarios, test_tabs

test "her drawer appears, and she counts it and gets her lists" {
  play(() => {
    shift = new_shift()
    tab = shift.ann.open_tab("/")
    expect tab.has_text(css("main"), "You have nothing to count.")
    _ = start_busy_drawer(shift)
    expect becomes_true(5s, () => tab.is_visible("Count Lane 1"))
    wait(1s)
    tab.click("Count Lane 1")
    fill_in_count(tab, busy_drawer())
    expect tab.texts(css(".subtotal")) == [
      "$200.00", "$50.00", "$620.00", "$120.00", "$85.00", "$0.00", "$45.00", "$10.00", "$5.00",
      "$0.00", "$0.00", "$0.00", "$0.00", "$7.50", "$2.90", "$1.10", "$0.42",
    ]
    expect tab.texts(css("output")) == ["$1,146.92"]

    send_count(tab, "count")
    expect tab.texts(css(".stats dd")) == ["$1,146.92", "$1,146.92", "Balanced"]
    expect tab.texts(css(".tray h2")) == ["Leave in the drawer $150.00", "Deposit $996.92"]
    expect tab.texts(css("#change .pile")) == [
      "$10 bills × 2 $20.00", "$5 bills × 12 $60.00", "$1 bills × 44 $44.00",
      "Quarter rolls × 1 $10.00", "Dime rolls × 1 $5.00", "Quarters × 28 $7.00", "Dimes × 25 $2.50",
      "Nickels × 22 $1.10", "Pennies × 40 $0.40",
    ]
    expect tab.texts(css("#deposit .pile")) == [
      "$100 bills × 2 $200.00", "$50 bills × 1 $50.00", "$20 bills × 31 $620.00",
      "$10 bills × 10 $100.00", "$5 bills × 5 $25.00", "$1 bills × 1 $1.00", "Quarters × 2 $0.50",
      "Dimes × 4 $0.40", "Pennies × 2 $0.02",
    ]
    expect tab.count(css(".alert")) == 0
  })
}

// The busy drawer has none of five denominations, so it wouldn't show a mix-up among those.
test "each field is saved under its own denomination, in a count and in a recount" {
  play(() => {
    shift = new_shift()
    id = shift.sue.send(Server.board.start("Lane 1", shift.ann_id, 90_000, 0))
    (first, again) = (Tally.from(it => Int(it) + 1), Tally.from(it => Int(it) + 21))
    tab = shift.ann.open_tab("/count/{id}")
    fill_in_count(tab, first)
    send_count(tab, "count")
    fill_in_count(tab, again)
    send_count(tab, "recount")
    saved = shift.sue.send(Server.review.record(id))
    expect saved.first_count?.tally == first and saved.final_count?.tally == again
    expect tab.texts(css("#deposit .pile strong")) == List.filled_by(17, i => "× {i + 21}")
  })
}

test "she recounts the piles that could explain a difference, and sees it only afterward" {
  play(() => {
    shift = new_shift()
    tab = shift.ann.open_tab("/count/{start_busy_drawer(shift)}")
    fill_in_count(tab, miscounted(:twenty, 30))
    send_count(tab, "count")
    expect tab.texts(css(".pile label")) == ["$20 bills", "$10 bills", "Quarter rolls"]
    expect tab.value("$20 bills") == "" and tab.texts(css("[aria-current=step]")) == ["Confirm"]
    expect not ["1146.92", "1,146.92", "114692"].any(it => tab.received_text().contains(it))

    fill_in_count(tab, tally([(:twenty, 30), (:ten, 13), (:quarter_roll, 1)]))
    send_count(tab, "recount")
    expect tab.texts(css(".stats dd")) == ["$1,136.92", "$1,146.92", "$10.00 short"]
  })
}

test "a recount isn't sent while one of its piles is left empty" {
  play(() => {
    shift = new_shift()
    id = start_busy_drawer(shift)
    shift.ann.send(Server.counting.count(id, miscounted(:twenty, 30)))
    tab = shift.ann.open_tab("/")
    tab.click("Recount Lane 1")
    fill_in_count(tab, tally([(:twenty, 31), (:ten, 12)]))
    tab.click("Finish recount")
    expect not tab.is_visible("Send it") and tab.is_focused("Quarter rolls")
    tab.type("Quarter rolls", "0")
    send_count(tab, "recount")
    expect outcome(shift.ann, id).counted == miscounted(:quarter_roll, 0)
  })
}

test "a space isn't sent as a recount of none" {
  play(() => {
    shift = new_shift()
    id = start_busy_drawer(shift)
    shift.ann.send(Server.counting.count(id, miscounted(:twenty, 30)))
    tab = shift.ann.open_tab("/count/{id}")
    fill_in_count(tab, tally([(:twenty, 31), (:ten, 12)]))
    tab.type("Quarter rolls", " ")
    tab.click("Finish recount")
    expect not tab.is_visible("Send it") and tab.is_focused("Quarter rolls")
    tab.type("Quarter rolls", "1")
    send_count(tab, "recount")
    expect outcome(shift.ann, id).counted == busy_drawer()
  })
}

test "a pile is recounted just when a number is typed for it, whatever is around that" {
  play(() => {
    shift = new_shift()
    id = start_busy_drawer(shift)
    shift.ann.send(Server.counting.count(id, miscounted(:twenty, 30)))
    tab = shift.ann.open_tab("/count/{id}")
    pile = each(Denomination.twenty, :ten, :quarter_roll)
    for other in [Denomination.twenty, :ten, :quarter_roll] { tab.type(other.label, "0") }
    for filler in ["", " ", "  ", "\t", "\u{a0}", "\u{3000}", "\u{200b}", "\u{feff}", "-", ","] {
      for pieces in [none, Pieces.of(0), Pieces.of(7)] {
        tab.type(pile.label, "{filler}{pieces.map(it => "{it}") else ""}")
        tab.click("Finish recount")
        if tab.is_visible("Send it") {
          expect pieces is some(typed)
            and tab.is_visible("Send your recount of ${pile.times(typed)}?")
          tab.click("Keep counting")
        } else {
          expect pieces is none or not filler.is_empty()
          expect tab.attribute(pile.label, "aria-invalid") == "true"
        }
      }
    }
  })
}

test "she's told when the change can't be exact" {
  play(() => {
    shift = new_shift()
    id = shift.sue.send(Server.board.start("Lane 1", shift.ann_id, 160, 150))
    shift.ann.send(Server.counting.count(id, tally([(:twenty, 8)])))
    tab = shift.ann.open_tab("/count/{id}")
    expect tab.texts(css(".alert"))
      == ["These pieces can't make exactly $150.00, so tomorrow's change is $10.00 less than that."]
    expect tab.texts(css(".pile")) == ["$20 bills × 7 $140.00", "$20 bills × 1 $20.00"]
  })
}

test "an empty drawer that should be empty balances, with nothing on either list" {
  set_time_limit(120s)
  play(() => {
    shift = new_shift()
    id = start_for_ann(shift, "Lane 1", 0)
    tab = shift.ann.open_tab("/count/{id}")
    send_count(tab, "count")
    expect tab.texts(css(".stats dd")) == ["$0.00", "$0.00", "Balanced"]
    expect tab.texts(css("#change .empty, #deposit .empty")) == ["Nothing.", "Nothing."]
    expect tab.texts(css(".alert")) == [
      "These pieces can't make exactly $150.00, so tomorrow's change is $150.00 less than that.",
    ]
    expect shift.sue.open_tab("/closings/{id}").is_visible("The drawer was empty.")
  })
}

test "Enter goes to the next pile, and she's warned of piles that she skipped" {
  play(() => {
    shift = new_shift()
    tab = shift.ann.open_tab("/count/{start_busy_drawer(shift)}")
    fill_in_count(tab, tally([
      (:twenty, 1), (:ten, 1), (:one, 1), (:quarter, 1), (:dime, 1), (:penny, 1),
    ]))
    tab.press_in("$20 bills", "enter")
    expect tab.is_focused("$10 bills")
    tab.press_in("Pennies", "enter")
    expect tab.is_focused("Finish count")
    tab.click("Finish count")
    expect tab.has_text(css("dialog"), "Send your count of $31.36?")
    expect tab.has_text(css("dialog"), "You've entered no $5 bills or nickels.")
    tab.click("Keep counting")
    expect tab.value("$20 bills") == "1"
    expect shift.ann.send(Server.counting.mine())[0].stage is :counting
  })
}

test "something that isn't a number of pieces stops the count" {
  play(() => {
    shift = new_shift()
    tab = shift.ann.open_tab("/count/{start_busy_drawer(shift)}")
    tab.type("Quarters", each("-1", "7.50", "10000", "x"))
    tab.click("Finish count")
    expect not tab.is_visible("Send it") and tab.attribute("Quarters", "aria-invalid") == "true"
  })
}

test "a half-finished count survives a reload" {
  play(() => {
    shift = new_shift()
    tab = shift.ann.open_tab("/count/{start_busy_drawer(shift)}")
    fill_in_count(tab, tally([(:twenty, 31), (:dime, 29)]))
    wait(2s)
    tab.reload()
    expect tab.value("$20 bills") == "31" and tab.texts(css("output")) == ["$622.90"]
  })
}

test "it's kept under the name that earlier builds used, so that it survives an upgrade too" {
  play(() => {
    shift = new_shift()
    tab = shift.ann.open_tab("/count/{start_busy_drawer(shift)}")
    tab.type("$20 bills", "31")
    wait(2s)
    kept = tab.stored_keys(:unsent).filter_map(key => tab.stored(:unsent, key))
    expect kept.any(it => it.contains("./site/src/count_form.Entry"))
  })
}

test "a count is taken once, whatever the network does" {
  play(() => {
    shift = new_shift()
    id = start_busy_drawer(shift)
    tab = shift.ann.open_tab("/count/{id}")
    fill_in_count(tab, miscounted(:one, 54))
    tab.click("Finish count")
    tab.set_network(each(:lost_request(1), :lost_reply(1), :repeat(5s)))
    tab.click("Send it")
    wait(45s)
    expect tab.texts(css(".pile label")) == ["$1 bills"] and tab.value("$1 bills") == ""
    expect not tab.screen().contains("already")
  })
}

test "a screen that's out of date can't replace her final count" {
  play(() => {
    shift = new_shift()
    id = start_busy_drawer(shift)
    tab = shift.ann.open_tab("/count/{id}")
    fill_in_count(tab, miscounted(:one, 54))
    tab.click("Finish count")
    tab.set_network(:late_request(2s))
    tab.click("Send it")
    shift.ann.send(Server.counting.count(id, busy_drawer()))
    wait(10s)
    expect tab.screen().contains("Your count is already final, and it can't be changed.")
    expect outcome(shift.ann, id).counted == busy_drawer()
  })
}

test "her first screen keeps what she has to count apart from what she has counted" {
  play(() => {
    shift = new_shift()
    shift.ann.send(Server.counting.count(start_busy_drawer(shift), busy_drawer()))
    _ = start_busy_drawer(shift, drawer: "Deli")
    tab = shift.ann.open_tab("/")
    expect tab.texts(css(".tile a")) == ["Count Deli"]
    expect tab.texts(css(".list a, .list .badge")) == ["Lane 1", "To review"]
  })
}
