// Checking the cash, read back from each screen that shows it.
import test_tabs { css }
import server/scenarios { wait }
import ../share/cash { tally }
import ./board { Shift, new_shift }
import ./checks { check }
import ./corrections { count, forty_short, start }
import ./counting
import ./main { play }
import ./people { invited }
import ./supervisor_screens { column }

with scenarios, test_tabs

// Returns a closing that balances, since Ann recounted 42 twenties.
fn balanced(shift: Shift) -> Text {
  id = start(shift)
  count(shift, id)
  shift.ann.send(Server.counting.recount(id, tally([(:twenty, 42)])))
  id
}

test "the review shows every check, and it and the board go by the checked count" {
  play(() => {
    (shift, (tom, _)) = (new_shift(), invited("tom", :supervisor))
    id = forty_short(shift)
    wait(90m)
    check(shift.sue, id, [(:one, 60)], reason: "A strap of ones.")
    tab = tom.open_tab("/closings/{id}")
    expect tab.texts(css(".stats dd"))
      == ["$1,040.00", "$1,025.00", "$15.00 short", "$150.00", "$875.00"]

    wait(10m)
    check(tom, id, [(:five, 2), (:twenty, 40), (:dime, 0)], reason: "Only two fives.")
    wait(5s)
    expect tab.texts(css(".stats dd"))
      == ["$1,040.00", "$975.00", "$65.00 short", "$150.00", "$825.00"]
    expect tab.texts(css("thead th"))
      == ["Pile", "Count", "Recount", "Check", "Value", "Leave", "Deposit"]
    expect column(tab, 2) == "40,10,12,35,20,0" and column(tab, 4) == "40,,2,60,,0"
    expect tab.texts(css("mark")) == ["2", "60"]
    expect column(tab, 5) == "$800.00,$100.00,$10.00,$60.00,$5.00,$0.00"
    expect column(tab, 6) == "0,8,2,55,20,0" and column(tab, 7) == "40,2,0,5,0,0"
    expect tab.texts(css(".timeline li:nth-child(n + 4) > *"))
        .map(it => it.replace("\u{202f}", " "))
      == [
        "sue checked the cash, and found $1 bills × 60.",
        "A strap of ones.",
        "Mar 1, 2027, 10:30 AM",
        "tom checked the cash, and found $20 bills × 40, $5 bills × 2, and dimes × 0.",
        "Only two fives.",
        "Mar 1, 2027, 10:40 AM",
      ]

    tab.visit("/")
    expect tab.texts(css(".result, .deposit")) == ["$65.00 short", "$825.00 to deposit"]
  })
}

test "a check that finds less brings possible slips, and signing off then needs a note" {
  play(() => {
    shift = new_shift()
    id = balanced(shift)
    check(shift.sue, id, [(:twenty, 40)], reason: "There are only 40.")
    tab = shift.sue.open_tab("/closings/{id}")
    expect tab.texts(css(".explanations li")) == ["$20 bills: 42 and not 40 (a miscount)"]
    expect tab.is_visible("What explains the difference?")
    tab.click("Sign off")
    expect tab.is_visible("Say what you found out about the difference.")
  })
}
