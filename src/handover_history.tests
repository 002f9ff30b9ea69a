// A drawer that has been handed over, from its new cashier's count to the history.
import test_tabs { css }
import server/scenarios { TestClient, wait }
import ./board
import ./main { play }
import ./helpers/accounts { id_of, new_shift, signed_in }
import ./helpers/earlier_builds { before_handovers, play_after_upgrade }
import ./helpers/sample_drawers { usual_change, usual_drawer }
import ./helpers/screens {
  fill_in_count, fill_in_handover, history_column, history_rows, send_count, spreadsheet_rows,
}
import ./helpers/steps { hand_over, start_usual_drawer }

with scenarios, test_tabs

// Ann has Lane 1, with nothing counted. Sue hands it to Bo, who closes it.
fn expect_closed_by_bo(sue: TestClient, ann: TestClient, bo: TestClient) {
  (tab, anns, bos) = (sue.open_tab("/"), ann.open_tab("/"), bo.open_tab("/"))
  expect anns.is_visible("Count Lane 1")
  tab.click("Lane 1")
  fill_in_handover(tab, "bo")
  tab.click("Hand it over")
  wait(5s)
  expect not anns.screen().contains("Lane 1")
  tab.visit("/")
  expect tab.texts(css(".tile > p")).map(it => Text(it.cut(' ').0)) == ["bo"]

  bos.click("Count Lane 1")
  fill_in_count(bos, usual_drawer())
  send_count(bos, "count")
  expect bos.texts(css(".tray h2")) == ["Leave in the drawer $150.00", "Deposit $890.00"]
  expect bos.texts(css("#change .pile")) == usual_change
  expect bos.texts(css("#deposit .pile")) == ["$20 bills × 42 $840.00", "$10 bills × 5 $50.00"]

  expect history_rows(tab) == ["Balanced|$890.00|"]
  expect history_column(tab, 3) == ["bo"]
  expect tab.texts(css("#cashiers tbody :is(td, th)")) == ["bo", "1", "1", "$0.00", "$0.00"]
  expect spreadsheet_rows(tab)[1..]
    == ["2027-03-01,Lane 1,bo,To review,1040.00,1040.00,0.00,890.00,,,,"]
}

test "a drawer that's handed over is listed once, under the cashier who counted it, with no mark" {
  set_time_limit(120s)
  play(() => {
    shift = new_shift()
    _ = start_usual_drawer(shift)
    expect_closed_by_bo(shift.sue, shift.ann, shift.bo)
  })
}

// Sue had given Ann Lane 1.
test "so is one that was saved before there were handovers" {
  set_time_limit(120s)
  play_after_upgrade(before_handovers, () => {
    expect_closed_by_bo(signed_in("sue"), signed_in("ann"), signed_in("bo"))
  })
}

test "a drawer that's handed over after midnight stays in the month that it was started" {
  set_time_limit(120s)
  play(() => {
    bo_id = copy new_shift().bo_id
    wait(30 * 24h + 14h + 50m)
    sue = signed_in("sue")
    id = sue.send(Server.board.start("Lane 1", id_of(sue, "ann"), 1_040, 150))
    wait(20m)
    hand_over(sue, id, bo_id)
    tab = sue.open_tab("/closings/{id}")
    expect tab.texts(css(".timeline small")).map(it => it.replace("\u{202f}", " "))
      == ["Mar 31, 2027, 11:50 PM", "Apr 1, 2027, 12:10 AM"]

    tab.click("History")
    expect tab.texts(css("h1")) == ["April 2027"]
    expect tab.is_visible("No closing was started in this month.")
    tab.click("Earlier month")
    expect spreadsheet_rows(tab)[1..] == ["2027-03-31,Lane 1,bo,Counting,,,,,,,,"]
  })
}
