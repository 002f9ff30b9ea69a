// Filling in the page's forms, and reading its screens back.
import test_tabs { BrowserTab, css }
import server/scenarios { wait }
import ../../share/cash { Denomination, Tally }

// ## Filling in
// A helper that ends in _by_form sends its form too.

pub fn sign_in_by_form(tab: BrowserTab, name: Str, password: Str) {
  tab.type("Email", "{name}@example.com")
  tab.type("Password", password)
  tab.click("Sign in")
}

pub fn fill_in_start(
  tab: BrowserTab,
  drawer: Str,
  cashier: Str,
  total: Str = "1,040.00",
  change: Str = "150.00",
) {
  tab.click("Start a closing")
  tab.type("Drawer", drawer)
  tab.type("Cashier", cashier)
  tab.type("Expected total", total)
  tab.type("Change to leave", change)
}

pub fn fill_in_handover(tab: BrowserTab, cashier: Str) {
  tab.click("Hand to another cashier")
  tab.type("New cashier", cashier)
}

// This leaves a pile of none empty.
pub fn fill_in_count(tab: BrowserTab, counted: Tally) {
  for it in Denomination.all {
    if counted.of(it) > 0 { tab.type(it.label, "{counted.of(it)}") }
  }
}

// `round` is "count" or "recount".
pub fn send_count(tab: BrowserTab, round: Str) {
  tab.click("Finish {round}")
  tab.click("Send it")
}

pub const correction_reason = "Reason for correcting the total"

pub fn correct_by_form(tab: BrowserTab, field: Str, amount: Str, reason: Str? = none) {
  tab.click("Correct amounts")
  tab.type(field, amount)
  if reason is some(text) { tab.type(correction_reason, text) }
  tab.click("Save")
}

pub const check_reason = "Reason, if a pile has changed"

pub fn fill_in_check(tab: BrowserTab, piles: [(Str, Str)], reason: Str = "") {
  tab.click("Check the cash")
  for (label, pieces) in piles { tab.type(label, pieces) }
  tab.type(check_reason, reason)
}

pub fn check_by_form(tab: BrowserTab, piles: [(Str, Str)], reason: Str = "") {
  fill_in_check(tab, piles, reason: reason)
  tab.click("Save check")
}

// ## Pressing a button as someone else changes something

// When their change comes, from the earliest to the latest.
pub type Timing =
  | well_before    // so her page has heard of it
  | while_offline  // so it hasn't
  | just_before
  | on_its_way        // after the press, but ahead of her request
  | before_the_reply  // after her request

pub fn press_around(tab: BrowserTab, button: Str, timing: Timing, change: fn()) {
  match timing {
    :well_before | :while_offline => {
      if timing is :while_offline { tab.set_network(:offline) }
      change()
      wait(5s)
      tab.set_network(:ok)
      tab.click(button)
    }
    :just_before => {
      change()
      tab.click(button)
      wait(10s)
    }
    :on_its_way | :before_the_reply => {
      tab.set_network(if timing is :on_its_way { :late_request(2s) } else { :late_reply(2s) })
      tab.click(button)
      change()
      wait(10s)
      tab.set_network(:ok)
    }
  }
}

// ## Reading back

// One column of the review's table of counts, where the first is 1.
pub fn counts_column(tab: BrowserTab, place: Int) -> Text {
  tab.texts(css("tbody tr > :nth-child({place})")).join(",")
}

// The same for the history's list of closings.
pub fn history_column(tab: BrowserTab, place: Int) -> List<Text> {
  tab.texts(css("#closings tbody tr:has(.row-link) > :nth-child({place})"))
}

// Each closing's result, deposit and mark as the history shows them, newest first.
pub fn history_rows(tab: BrowserTab) -> List<Text> {
  tab.visit("/history")
  cells = tab.texts(css("#closings tbody tr > :nth-child(n + 5)"))
  cells.chunks(3).map(row => row.join("|").replace("\n", " "))
}

// A row that has a minus sign comes in quotes, which a spreadsheet ignores.
pub fn spreadsheet_rows(tab: BrowserTab) -> List<Text> {
  tab.click("Download")
  (tab.downloads().last() else never).text().replace("\"", "").lines().map(line => Text(line))
}

pub const corrected_from_1040 = "Corrected after count $1,040.00 expected at first count"
