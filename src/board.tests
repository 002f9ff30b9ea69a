import tasks
import test_tabs { css, open_tab }
import server/scenarios { anonymous }
import ../share/cash { tally }
import ./counting
import ./main { play }
import ./people
import ./review
import ./helpers/accounts { Shift, invited, new_shift }
import ./helpers/sample_drawers { usual_drawer }
import ./helpers/screens { fill_in_count, fill_in_start, send_count, sign_in_by_form }
import ./helpers/steps { start_usual_drawer }

with scenarios

test "a supervisor starts a closing, and sees it on the board" with test_tabs {
  play(() => {
    tab = new_shift().sue.open_tab("/")
    expect tab.is_visible("No drawer is being counted.")
    fill_in_start(tab, "Lane 1", "bo", total: "1,146.92", change: "150")
    expect tab.texts(css("dialog select option")) == ["Choose…", "ann", "bo"]
    tab.click("Start")
    expect tab.texts(css(".tile h3")) == ["Lane 1"] and tab.has_text(css(".tile"), "bo")
  })
}

test "a closing starts with a name and amounts at their limits, and not just past them"
    with test_tabs {
  set_time_limit(120s)
  play(() => {
    sue = copy new_shift().sue
    tab = sue.open_tab("/")
    fill_in_start(tab, "x".repeat(41), "ann", total: "1,000,000.01", change: "2,000.01")
    tab.click("Start")
    expect sue.send(Server.board.open_closings()).is_empty()
    expect tab.texts(css(".field-error")) == [
      "Name the drawer, in up to 40 characters.",
      "Enter an amount from $0 to $1,000,000.",
      "Enter an amount from $0 to $2,000.",
    ]

    tab.type("Drawer", "x".repeat(40))
    tab.type("Expected total", "1,000,000.00")
    tab.type("Change to leave", "2,000.00")
    tab.click("Start")
    tab.click("x".repeat(40))
    expect tab.texts(css(".stats dd")) == ["$1,000,000.00", "$2,000.00"]
  })
}

test "a drawer that's free is suggested, with the change that it last had" with test_tabs {
  play(() => {
    Shift { sue, ann, ann_id, .. } = new_shift()
    var earlier = List<Text>()
    for change in [ChangeAmount.of(100), ChangeAmount.of(120)] {
      id = sue.send(Server.board.start("Deli", ann_id, 20, change else never, earlier))
      ann.send(Server.counting.count(id, tally([(:twenty, 1)])))
      earlier.push(id)
    }

    _ = sue.send(Server.board.start("Deck", ann_id, 900, 150))
    tab = sue.open_tab("/")
    tab.click("Start a closing")
    tab.type("Drawer", "de")
    expect tab.texts(css("[role=option]")) == ["Deli"]
    tab.click(css("[role=option]"))
    tab.type("Cashier", "bo")
    tab.type("Expected total", "1,146.92")
    for _ in ["is stopped", "goes ahead"] { tab.click("Start") }
    started = sue.send(Server.board.open_closings()).last() else never
    amounts = sue.send(Server.review.record(started.id)).amounts
    expect (started.drawer, started.cashier) == ("Deli", "bo")
    expect amounts.expected == 1_146.92 and amounts.change_wanted == 120
  })
}

test "a drawer's usual change is suggested however its name is typed" with test_tabs {
  play(() => {
    Shift { sue, ann, ann_id, .. } = new_shift()
    id = sue.send(Server.board.start("Café ", ann_id, 20, 120))
    ann.send(Server.counting.count(id, tally([(:twenty, 1)])))
    tab = sue.open_tab("/")
    tab.click("Start a closing")
    for typed in ["Café", " CAFÉ", "cafe\u{301}\u{a0}"] {
      tab.type("Drawer", "Café 2")
      expect tab.value("Change to leave") == ""
      tab.type("Drawer", typed)
      expect tab.value("Change to leave") == "120.00"
    }
  })
}

test "a drawer has one count under way, however its name is typed" {
  play(() => {
    Shift { sue, ann_id, bo_id, .. } = new_shift()
    _ = sue.send(Server.board.start("Lane 1", ann_id, 900, 150))
    expect sue.send(Server.board.start(" lane 1", bo_id, 900, 150)) fails e
      and e.message == "That drawer is already being counted."
  })
}

test "of two closings that are started at once for one drawer, just one is taken" {
  play(() => {
    simulate(only: [], () => {
      Shift { sue, ann_id, bo_id, .. } = new_shift()
      starts = [
        Server.board.start("Lane 1", ann_id, 900, 150),
        Server.board.start("LANE 1", bo_id, 900, 150),
      ]
      replies = tasks.map_index(2, i => sue.post_call(starts[i]))
      expect replies.count(reply => reply.status() == 200) == 1
      expect replies.count(reply => reply.contains("already being counted")) == 1
      expect sue.send(Server.board.open_closings()).size == 1
    })
  })
}

test "a drawer that's being recounted can't be started again" {
  play(() => {
    Shift { sue, ann, ann_id, bo_id, .. } = new_shift()
    id = sue.send(Server.board.start("Lane 1", ann_id, 900, 150))
    ann.send(Server.counting.count(id, tally([(:twenty, 44)])))
    expect sue.send(Server.board.start("Lane 1", bo_id, 900, 150)) fails e
      and e.message == "That drawer is already being counted."
  })
}

test "a drawer is only given to a cashier who still works here" {
  play(() => {
    (shift, (_, sam_id)) = (new_shift(), invited("sam", :supervisor))
    shift.sue.send(Server.people.set_disabled(shift.bo_id, true))
    for id in [sam_id, shift.bo_id, "nobody"] {
      expect shift.sue.send(Server.board.start("Lane 1", id, 900, 150)) fails e
        and e.field == "cashier_id"
    }

    expect shift.sue.send(Server.board.cashiers()).map(it => it.name) == ["ann"]
  })
}

test "a cashier who's disabled keeps her drawer, and counts it once she's enabled" with test_tabs {
  set_time_limit(120s)
  play(() => {
    shift = new_shift()
    _ = start_usual_drawer(shift)
    tab = shift.sue.open_tab("/people")
    tab.click("Disable ann@example.com")
    tab.visit("/")
    expect tab.texts(css(".tile h3")) == ["Lane 1"] and tab.has_text(css(".tile"), "ann")
    tab.click("Start a closing")
    expect tab.texts(css("dialog select option")) == ["Choose…", "bo"]
    tab.visit("/people")
    tab.click("Enable ann@example.com")

    till = open_tab("/")
    sign_in_by_form(till, "ann", "a-password")
    till.click("Count Lane 1")
    fill_in_count(till, usual_drawer())
    send_count(till, "count")
    tab.visit("/")
    expect tab.texts(css(".result, .deposit")) == ["Balanced", "$890.00 to deposit"]
  })
}

test "neither a cashier nor a visitor can start a closing" {
  play(() => {
    shift = new_shift()
    starting = Server.board.start("Lane 1", shift.bo_id, 900, 150)
    expect shift.ann.send(starting) fails e and e.kind is :forbidden
    expect anonymous().send(starting) fails e and e.kind is :signed_out
  })
}
