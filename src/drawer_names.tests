// Spaces in a drawer's name, wherever names are compared.
import test_tabs { css, role }
import server/scenarios { wait }
import ./board
import ./closing { DrawerName }
import ./counting
import ./main { play }
import ./helpers/accounts { new_shift, signed_in }
import ./helpers/earlier_builds { before_spaces, play_after_upgrade }
import ./helpers/sample_drawers { usual_drawer }
import ./helpers/screens { history_column }
import ./helpers/steps { start_usual_drawer }

with scenarios, test_tabs

const being_counted = "That drawer is already being counted."

test "a drawer that's being counted isn't started again with other spaces in its name" {
  play(() => {
    shift = new_shift()
    _ = start_usual_drawer(shift, drawer: "Lane 2")
    same: DrawerName = each("Lane  2", "Lane\u{a0}2")
    expect start_usual_drawer(shift, drawer: same) fails e and e.message == being_counted
    _ = (start_usual_drawer(shift, drawer: "Lane2"), start_usual_drawer(shift, drawer: "Lane 20"))
  })
}

test "the form knows a drawer by either spacing, and the history finds it by either" {
  set_time_limit(120s)
  play(() => {
    shift = new_shift()
    (saved, typed): (DrawerName, Text) =
      each(("Lane\u{a0} 2", "lane 2"), ("Lane 2", "lane \u{a0}2"))
    for drawer in ["LANE   2", saved] {
      shift.ann.send(
        Server.counting.count(start_usual_drawer(shift, drawer: drawer), usual_drawer())
      )
    }

    tab = shift.sue.open_tab("/")
    tab.click("Start a closing")
    tab.type("Drawer", typed)
    expect tab.count(css("[role=option]")) == 1 and tab.value("Change to leave") == "150.00"
    tab.type("Cashier", "bo")
    tab.type("Expected total", "1,040.00")
    tab.click("Start")
    expect tab.count(css("#waiting li")) == 2

    tab.click("Cancel")
    tab.click("History")
    tab.type(css("input[type=search]"), typed)
    wait(1s)
    expect tab.count(css("#closings .row-link")) == 2
  })
}

// Sue had given "Lane 2" to Ann and "Lane  2" to Bo, when those were still two drawers.
test "two that were already being counted can both be finished, and the history has one name" {
  set_time_limit(120s)
  play_after_upgrade(before_spaces, () => {
    (sue, ann, bo) = (signed_in("sue"), signed_in("ann"), signed_in("bo"))
    third = Server.board.start("Lane 2", sue.send(Server.board.cashiers())[0].id, 1_040, 150)
    for cashier in [ann, bo] {
      expect sue.send(third) fails e and e.message == being_counted
      id = copy cashier.send(Server.counting.mine())[0].id
      cashier.send(Server.counting.count(id, usual_drawer(twenties: 40)))
      cashier.send(Server.counting.recount(id, usual_drawer()))
    }

    tab = sue.open_tab("/history")
    expect tab.texts(css(".stats dd"))[..2] == ["$1,780.00", "2 of 2"]
    tab.click("Filter by Drawer")
    expect tab.count(role(:checkbox, "Lane 2")) == 1
    tab.click(role(:checkbox, "Lane 2"))
    expect history_column(tab, 3) == ["bo", "ann"]
  })
}
