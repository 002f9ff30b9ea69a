import test_tabs { css }
import server/scenarios { TestClient, anonymous }
import ./main { play }
import ./people { invited }

with scenarios

// Sue is a supervisor, and Ann and Bo are cashiers.
pub data Shift { sue: TestClient, ann: TestClient, ann_id: Text, bo: TestClient, bo_id: Text }

pub fn new_shift() -> Shift {
  ((sue, _), (ann, ann_id), (bo, bo_id)) =
    (invited("sue", :supervisor), invited("ann"), invited("bo"))
  Shift { sue, ann, ann_id, bo, bo_id }
}

test "a supervisor starts a closing, and sees it on the board" with test_tabs {
  play(() => {
    tab = new_shift().sue.open_tab("/")
    expect tab.is_visible("No drawer is being counted.")
    tab.click("Start a closing")
    expect tab.texts(css("dialog select option")) == ["Choose…", "ann", "bo"]
    tab.type("Drawer", "Lane 1")
    tab.type("Cashier", "bo")
    tab.type("Expected total", "1,146.92")
    tab.type("Change to leave", "150")
    tab.click("Start")
    expect tab.texts(css(".tile h3")) == ["Lane 1"] and tab.has_text(css(".tile"), "bo")
  })
}

test "a drawer has one count under way, however its name is typed" {
  play(() => {
    Shift { sue, ann_id, bo_id, .. } = new_shift()
    _ = sue.send(Server.board.start("Lane 1", ann_id, 900, 150))
    expect sue.send(Server.board.start(" lane 1", bo_id, 900, 150)) fails e
      and e.message == "That drawer is already being counted."
  })
}

test "a drawer is only given to a cashier who still works here" {
  play(() => {
    (shift, (_, sam_id)) = (new_shift(), invited("sam", :supervisor))
    shift.sue.send(Server.people.set_disabled(shift.bo_id, true))
    for id in [sam_id, shift.bo_id, "nobody"] {
      expect shift.sue.send(Server.board.start("Lane 1", id, 900, 150)) fails e
        and e.field == "cashier_id"
    }

    expect shift.sue.send(Server.board.cashiers()).map(it => it.name) == ["ann"]
  })
}

test "neither a cashier nor a visitor can start a closing" {
  play(() => {
    shift = new_shift()
    starting = Server.board.start("Lane 1", shift.bo_id, 900, 150)
    expect shift.ann.send(starting) fails e and e.kind is :forbidden
    expect anonymous().send(starting) fails e and e.kind is :signed_out
  })
}
