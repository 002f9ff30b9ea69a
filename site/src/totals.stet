// Adds up a list of closings.
import ../../share/money { Usd }
import ../../src/summaries { Summary }

// Shortages and overages are kept apart, since a net figure would let one hide the other.
pub data Totals {
  counts: Int = 0,
  balanced: Int = 0,
  short: Usd = 0,
  over: Usd = 0,
  deposits: Usd = 0,
}

// Only final counts are added.
pub fn add_up(closings: [Summary]) -> Totals {
  var totals = Totals {}
  for closing in closings {
    figures = closing.figures else continue
    totals.counts += 1
    totals.deposits += figures.deposit
    if figures.difference == 0 { totals.balanced += 1 }
    if figures.difference < 0 { totals.short -= figures.difference }
    if figures.difference > 0 { totals.over += figures.difference }
  }

  totals
}
