// Searching and sorting the history's closings.
import test_tabs { BrowserTab, css, open_blank_tab }
import unicode
import server/scenarios { wait }
import ./main { play }
import ./helpers/accounts { Shift, new_shift }
import ./helpers/screens { history_column, sign_in_by_form }
import ./helpers/steps { finish_usual_drawer, start_usual_drawer }

with scenarios, test_tabs

fn close_four_lanes(shift: Shift) {
  for (drawer, twenties) in [("Lane 1", 40), ("Lane 2", 42), ("Lane 3", 43), ("Lane 4", 37)] {
    _ = finish_usual_drawer(shift, twenties: twenties, drawer: drawer)
  }
}

fn found_by(tab: BrowserTab, search: Str) -> List<Text> {
  tab.type(css("input[type=search]"), search)
  wait(1s)
  history_column(tab, 1).sorted()
}

test "the search goes by what Result and Deposit show, and both sort by amount" {
  set_time_limit(120s)
  play(() => {
    shift = new_shift()
    close_four_lanes(shift)
    tab = shift.sue.open_tab("/history")
    expect history_column(tab, 5) == ["$100.00 short", "$20.00 over", "Balanced", "$40.00 short"]
    expect history_column(tab, 6) == ["$790.00", "$910.00", "$890.00", "$850.00"]
    expect found_by(tab, "short") == ["Lane 1", "Lane 4"]
    expect found_by(tab, "$40.00") == ["Lane 1"]
    expect found_by(tab, "balanced") == ["Lane 2"] and found_by(tab, "$890.00") == ["Lane 2"]
    expect found_by(tab, "OVER") == ["Lane 3"]
    expect found_by(tab, "-40").is_empty()
    expect found_by(tab, "ann") == ["Lane 1", "Lane 2", "Lane 3", "Lane 4"]

    tab.click(css("#closings th button", text: "Result"))
    expect history_column(tab, 1) == ["Lane 4", "Lane 1", "Lane 2", "Lane 3"]
    _ = finish_usual_drawer(shift, twenties: 50, drawer: "Lane 5")
    wait(5s)
    tab.click(css("#closings th button", text: "Deposit"))
    expect history_column(tab, 6) == ["$790.00", "$850.00", "$890.00", "$910.00", "$1,050.00"]
  })
}

test "any word or cell finds just the rows that show it as a drawer, cashier, result or deposit" {
  set_time_limit(5m)
  play(() => {
    shift = new_shift()
    close_four_lanes(shift)
    _ = finish_usual_drawer(shift, twenties: 99, drawer: "Deli")
    _ = start_usual_drawer(shift, drawer: "Bakery")
    tab = open_blank_tab()
    tab.set_language(each("en-US", "de-DE"))
    tab.visit("/history")
    sign_in_by_form(tab, "sue", "a-password")
    columns = [1, 2, 3, 4, 5, 6].map(place => history_column(tab, place))

    // These are the amounts as they're saved, which no row shows.
    var searches = Set<Text>.of(["-40", "-100.00", "1140.00", "2030.00"])
    for cell in columns.flat_map(it => copy it) {
      _ = searches.add(cell)
      for word in unicode.words(cell) { _ = searches.add(word.upper_ascii()) }
    }

    for search in searches {
      var showing = List<Text>()
      for row, drawer in columns[0] {
        shown = unicode.lower([0, 2, 4, 5].map(it => copy columns[it][row]).join(" "))
        if unicode.words(search).all(word => shown.contains(unicode.lower(word))) {
          showing.push(drawer)
        }
      }

      expect (search, found_by(tab, search)) == (search, showing.sorted())
    }
  })
}
