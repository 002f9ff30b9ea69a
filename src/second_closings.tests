// Starting a drawer whose earlier closing is waiting for review.
import tasks
import test_tabs { BrowserTab, css }
import server/scenarios { wait }
import ./board
import ./counting
import ./main { play }
import ./review
import ./helpers/accounts { Shift, new_shift }
import ./helpers/sample_drawers { usual_drawer }
import ./helpers/screens { Timing, fill_in_start, press_around }
import ./helpers/steps { seen_by, start_usual_drawer }

with scenarios, test_tabs

const fields: List<Text> = ["Drawer", "Expected total", "Change to leave"]

fn waiting(tab: BrowserTab) -> List<Text> {
  tab.texts(css("#waiting li")).map(it => it.replace("\u{202f}", " "))
}

fn open_count(shift: Shift) -> Int { shift.sue.send(Server.board.open_closings()).size }

test "starting a drawer whose count waits for review stops her once, and she may then go ahead" {
  set_time_limit(120s)
  play(() => {
    shift = new_shift()
    id = start_usual_drawer(shift)
    wait(10m)
    tab = shift.sue.open_tab("/")
    (timing, is_open_first): (Timing, Bool) =
      each((:while_offline, true), (:well_before, true), (:well_before, false))
    if is_open_first { fill_in_start(tab, "lane 1", "bo") }
    press_around(tab, "Start", timing, () => {
      shift.ann.send(Server.counting.count(id, usual_drawer()))
      wait(5s)
      if not is_open_first { fill_in_start(tab, "lane 1", "bo") }
    })

    expect open_count(shift) == 1
    expect waiting(tab) == ["ann counted Lane 1 on Mar 1, 2027, 9:10 AM."]
    expect not tab.has_text(css("#waiting"), "$")
    expect fields.map(it => tab.value(it)) == ["lane 1", "1,040.00", "150.00"]
    expect tab.value("Cashier") == shift.bo_id

    tab.click("Start")
    expect tab.count(css("dialog")) == 0
    shift.bo.send(
      Server.counting.count(shift.bo.send(Server.counting.mine())[0].id, usual_drawer())
    )
    tab.visit("/history")
    expect tab.texts(css(".stats dd"))[0] == "$1,780.00"
  })
}

test "she isn't stopped if the earlier closing has ended, or is another drawer's" {
  set_time_limit(120s)
  play(() => {
    shift = new_shift()
    (id, earlier) = (start_usual_drawer(shift), each("signed off", "canceled", "waiting"))
    if earlier == "canceled" {
      shift.sue.send(Server.review.cancel(seen_by(shift.sue, id), "Wrong lane"))
    } else {
      shift.ann.send(Server.counting.count(id, usual_drawer()))
    }

    if earlier == "signed off" {
      shift.sue.send(Server.review.sign_off(seen_by(shift.sue, id), ""))
    }

    tab = shift.sue.open_tab("/")
    fill_in_start(tab, if earlier == "waiting" { "Lane 2" } else { "Lane 1" }, "bo")
    tab.click("Start")
    expect tab.count(css("dialog")) == 0 and shift.bo.send(Server.counting.mine()).size == 1
  })
}

test "being told of one count lets her past no other, whether it came later or is another drawer's" {
  set_time_limit(120s)
  play(() => {
    shift = new_shift()
    for id in [start_usual_drawer(shift), start_usual_drawer(shift, drawer: "Lane 2")] {
      shift.ann.send(Server.counting.count(id, usual_drawer()))
    }

    tab = shift.sue.open_tab("/")
    fill_in_start(tab, "Lane 2", "bo")
    tab.double_click("Start")
    expect waiting(tab) == ["ann counted Lane 2 on Mar 1, 2027, 9:00 AM."]
    tab.type("Drawer", "Lane 1")
    expect waiting(tab).is_empty()
    tab.press_in("Expected total", "enter")
    expect waiting(tab) == ["ann counted Lane 1 on Mar 1, 2027, 9:00 AM."]

    wait(10m)
    shift.ann.send(Server.counting.count(start_usual_drawer(shift), usual_drawer()))
    wait(5s)
    tab.click("Start")
    expect open_count(shift) == 3
      and waiting(tab) == [
        "ann counted Lane 1 on Mar 1, 2027, 9:00 AM.",
        "ann counted Lane 1 on Mar 1, 2027, 9:10 AM.",
      ]
    tab.click("Start")
    expect open_count(shift) == 4
  })
}

test "if a start races the count, it's refused either way" {
  play(() => {
    simulate(only: [], () => {
      shift = new_shift()
      both = [
        shift.ann.new_call(Server.counting.count(start_usual_drawer(shift), usual_drawer())),
        shift.sue.new_call(Server.board.start("Lane 1", shift.bo_id, 1_040, 150)),
      ]
      replies = tasks.map_index(2, i => both[i].send())
      expect replies[0].status() == 200 and open_count(shift) == 1
      expect replies[1].contains("already being counted") or replies[1].contains("count_waiting")
    })
  })
}
