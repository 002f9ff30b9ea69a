// Starting a drawer whose earlier closing is waiting for review.
import test_tabs { BrowserTab, css }
import server/scenarios { wait }
import ./board { Shift, new_shift }
import ./corrections { start }
import ./counting
import ./handovers { full_drawer }
import ./main { play }
import ./review { seen_by }

with scenarios, test_tabs

const fields: List<Text> = ["Drawer", "Expected total", "Change to leave"]

fn fill_in_for_bo(tab: BrowserTab, drawer: Str) {
  tab.click("Start a closing")
  tab.type("Drawer", drawer)
  tab.type("Cashier", "bo")
  tab.type("Expected total", "1,040.00")
  tab.type("Change to leave", "150.00")
}

fn waiting(tab: BrowserTab) -> List<Text> {
  tab.texts(css("dialog .waiting li")).map(it => it.replace("\u{202f}", " "))
}

fn open_count(shift: Shift) -> Int { shift.sue.send(Server.board.open_closings()).size }

test "starting a drawer whose count waits for review stops her once, and she may then go ahead" {
  set_time_limit(120s)
  play(() => {
    shift = new_shift()
    id = start(shift)
    wait(10m)
    tab = shift.sue.open_tab("/")
    (is_open_first, has_heard) = each((false, true), (true, true), (true, false))
    if is_open_first { fill_in_for_bo(tab, "lane 1") }
    if not has_heard { tab.set_network(:offline) }
    shift.ann.send(Server.counting.count(id, full_drawer()))
    wait(5s)
    if not is_open_first { fill_in_for_bo(tab, "lane 1") }
    tab.set_network(:ok)
    tab.click("Start")
    expect open_count(shift) == 1
    expect waiting(tab) == ["ann counted Lane 1 on Mar 1, 2027, 9:10 AM."]
    expect not tab.has_text(css("dialog .waiting"), "$")
    expect fields.map(it => tab.value(it)) == ["lane 1", "1,040.00", "150.00"]
    expect tab.value("Cashier") == shift.bo_id

    tab.click("Start")
    expect tab.count(css("dialog")) == 0
    shift.bo.send(Server.counting.count(shift.bo.send(Server.counting.mine())[0].id, full_drawer()))
    tab.visit("/history")
    expect tab.texts(css(".stats dd"))[0] == "$1,780.00"
  })
}

test "she isn't stopped if the earlier closing has ended, or is another drawer's" {
  set_time_limit(120s)
  play(() => {
    shift = new_shift()
    (id, earlier) = (start(shift), each("signed off", "canceled", "waiting"))
    if earlier == "canceled" {
      shift.sue.send(Server.review.cancel(seen_by(shift.sue, id), "Wrong lane"))
    } else {
      shift.ann.send(Server.counting.count(id, full_drawer()))
    }

    if earlier == "signed off" {
      shift.sue.send(Server.review.sign_off(seen_by(shift.sue, id), ""))
    }

    tab = shift.sue.open_tab("/")
    fill_in_for_bo(tab, if earlier == "waiting" { "Lane 2" } else { "Lane 1" })
    tab.click("Start")
    expect tab.count(css("dialog")) == 0 and shift.bo.send(Server.counting.mine()).size == 1
  })
}
