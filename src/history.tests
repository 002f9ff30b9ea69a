import test_tabs { css, open_blank_tab, role }
import server/scenarios { wait }
import ../share/cash { tally }
import ./board
import ./counting
import ./main { play }
import ./people
import ./review
import ./helpers/accounts { Shift, invited, new_shift, signed_in }
import ./helpers/sample_drawers { usual_drawer }
import ./helpers/screens { history_column, sign_in_by_form, spreadsheet_rows }
import ./helpers/steps { check, correct, finish_busy_drawer, seen_by, start_busy_drawer }

with scenarios, test_tabs

// Ann is $1 short, $2 over and then balanced, and has one closing canceled. Bo is $20 short.
fn close_five_drawers(shift: Shift) {
  _ = (
    finish_busy_drawer(shift, ones: 44),
    finish_busy_drawer(shift, ones: 47),
    finish_busy_drawer(shift, ones: 45),
  )
  shift.sue.send(Server.review.cancel(seen_by(shift.sue, start_busy_drawer(shift)), "Wrong lane"))
  id = shift.sue.send(Server.board.start("=Deli", shift.bo_id, 220, 100))
  shift.bo.send(Server.counting.count(id, tally([(:twenty, 10)])))
  shift.bo.send(Server.counting.recount(id, tally([(:twenty, 10)])))
}

test "a month's closings are listed and added up, for the store and for each cashier" {
  play(() => {
    shift = new_shift()
    close_five_drawers(shift)
    tab = shift.sue.open_tab("/")
    tab.click("History")
    expect tab.texts(css("h1")) == ["March 2027"]
    expect tab.texts(css(".stats dd")) == ["$3,091.76", "1 of 4", "$21.00", "$2.00"]
    expect tab.texts(css("#cashiers tbody td, #cashiers tbody th"))
      == ["ann", "3", "1", "$1.00", "$2.00", "bo", "1", "0", "$20.00", "$0.00"]
    expect history_column(tab, 5) == ["$20.00 short", "", "Balanced", "$2.00 over", "$1.00 short"]
    expect history_column(tab, 6) == ["$100.00", "", "$996.92", "$998.92", "$995.92"]

    tab.click("Earlier month")
    expect tab.is_visible("No closing was started in this month.") and tab.is_disabled("Download")
  })
}

test "the spreadsheet has each closing's figures, and no formula" {
  play(() => {
    shift = new_shift()
    close_five_drawers(shift)
    tab = shift.sue.open_tab("/history")
    lines = spreadsheet_rows(tab)
    expect tab.downloads()[0].name == "closings-2027-03.csv" and lines.size == 6
    expect lines[1] == "2027-03-01,'=Deli,bo,To review,220.00,200.00,-20.00,100.00,,,,"
    expect lines[2] == "2027-03-01,Lane 1,ann,Canceled,,,,,,,,"
  })
}

test "the spreadsheet keeps a name that looks like a number as it is, and leaves amounts as numbers" {
  play(() => {
    (shift, (cashier, cashier_id), (checker, _)) =
      (new_shift(), invited("1e5"), invited("042", :supervisor))
    id = shift.sue.send(Server.board.start("007", cashier_id, 1_040, 150))
    cashier.send(Server.counting.count(id, usual_drawer()))
    correct(shift.sue, id, total: 1_020, reason: "Mistyped.")
    check(checker, id, [(:twenty, 40)], reason: "Only 40.")
    expect spreadsheet_rows(shift.sue.open_tab("/history"))[1]
      == "2027-03-01,'007,'1e5,To review,1020.00,1000.00,-20.00,850.00,Corrected after count; Changed by check,1040.00,'042,1040.00"
  })
}

test "a drawer's closings are found together, however its name was typed" {
  play(() => {
    shift = new_shift()
    _ = finish_busy_drawer(shift, ones: 44, drawer: "lane 1")
    _ = finish_busy_drawer(shift, ones: 44, drawer: "Lane 1 ")
    _ = finish_busy_drawer(shift, ones: 45, drawer: "Lane 10")
    _ = finish_busy_drawer(shift, ones: 44, drawer: "Lane 1")
    tab = shift.sue.open_tab("/history")
    expect spreadsheet_rows(tab).count(line => line.contains(",Lane 1,")) == 3

    tab.click("Filter by Drawer")
    tab.click(role(:checkbox, "Lane 1"))
    expect history_column(tab, 1) == ["Lane 1", "Lane 1", "Lane 1"]
  })
}

test "a closing late on a month's last night belongs to that month, by the store's clock" {
  play(() => {
    wait(30 * 24h + 19h)  // It's then 9 in the evening of March 31 in Los Angeles.
    shift = new_shift()
    _ = finish_busy_drawer(shift, ones: 45)
    tab = open_blank_tab()
    tab.set_time_zone("America/Los_Angeles")
    tab.visit("/history?month=2027-03")
    sign_in_by_form(tab, "sue", "a-password")
    expect tab.is_visible("1 of 1")
    tab.click("Later month")
    expect tab.is_visible("No closing was started in this month.")
  })
}

test "a promoted cashier can open her own closing from the history" {
  play(() => {
    shift = new_shift()
    _ = finish_busy_drawer(shift, ones: 44)
    signed_in("manager").send(Server.people.set_role(shift.ann_id, :supervisor))
    tab = shift.ann.open_tab("/history")
    tab.click(css(".row-link"))
    expect tab.texts(css(".stats dd")) == ["$1,145.92", "$1,146.92", "$1.00 short"]
  })
}

test "each link to a closing opens it, whoever counted it and however it ended" {
  set_time_limit(120s)
  play(() => {
    shift = new_shift()
    close_five_drawers(shift)
    shift.sue.send(
      Server.review.sign_off(seen_by(shift.sue, finish_busy_drawer(shift, ones: 45)), "")
    )
    signed_in("manager").send(Server.people.set_role(shift.ann_id, :supervisor))
    tab = each(shift.sue, shift.ann).open_tab("/")
    (screen, rows, count) = each(("/", ".tile", 4), ("/history", "#closings tbody tr", 6))
    for place in 1..=count {
      tab.visit(screen)
      expect tab.count(css(rows)) == count
      link = css("{rows}:nth-child({place}) a")
      drawer = copy tab.texts(link)[0]
      tab.click(link)
      expect tab.address() != screen and tab.has_text(css("h1"), drawer)
    }
  })
}

test "a cashier can't read the history" {
  play(() => {
    shift = new_shift()
    expect shift.ann.open_tab("/history").is_visible("Only supervisors can see the history.")
    expect shift.ann.send(Server.history.between(Moment.epoch(), Clock.now())) fails e
      and e.kind is :forbidden
  })
}
