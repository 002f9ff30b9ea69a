// The closing that README.md leads a newcomer through, from the start to the history.
import test_tabs { css }
import server/scenarios { wait }
import ./main { play }
import ./helpers/accounts { invited, signed_in }
import ./helpers/sample_drawers { usual_change, usual_drawer }
import ./helpers/screens { fill_in_count, fill_in_start, history_column, history_rows, send_count }

with scenarios, test_tabs

test "a first closing goes as README.md says" {
  set_time_limit(120s)
  play(() => {
    (anns, marias) = (invited("ann").0.open_tab("/"), signed_in("manager").open_tab("/"))
    fill_in_start(marias, "Lane 1", "ann")
    marias.click("Start")
    wait(5s)

    anns.click("Count Lane 1")
    fill_in_count(anns, usual_drawer(twenties: 24))
    send_count(anns, "count")
    expect anns.texts(css(".pile label")) == ["$20 bills"]
    anns.type("$20 bills", "42")
    send_count(anns, "recount")
    expect anns.texts(css(".tray h2")) == ["Leave in the drawer $150.00", "Deposit $890.00"]
    expect anns.texts(css("#change .pile")) == usual_change
    expect anns.texts(css("#deposit .pile")) == ["$20 bills × 42 $840.00", "$10 bills × 5 $50.00"]

    wait(5s)
    marias.click("Lane 1")
    marias.click("Sign off")
    expect history_rows(marias) == ["Balanced|$890.00|"]
    expect history_column(marias, 4) == ["Signed off"]
  })
}
