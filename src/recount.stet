// Works out which slips could explain a difference, and so what to count again.
import ../share/cash { Denomination, Pieces, Tally, max_pieces }
import ../share/money { DrawerTotal, Usd }

pub type Slip = swapped_digits | miscount | skipped

// The drawer would balance if it really had `actual` pieces of this denomination.
pub data Explanation { key denomination: Denomination, actual: Pieces, slip: Slip }

const small_miscount = 3
const largest_skipped_pile = 100

// Returns the denominations to count again, which is none at all only if the count matches.
pub fn to_recount(counted: Tally, expected: DrawerTotal) -> List<Denomination> {
  claim never panics
  claim result.is_empty() == (counted.total() == expected)
  claim every it: Denomination {
    if explain(it, counted.of(it), expected - counted.total()) is not none { result.has(it) }
  }

  missing = expected - counted.total()
  if missing == 0 { return [] }

  alone = Denomination.all.filter(it => explain(it, counted.of(it), missing) is not none)
  if not alone.is_empty() { return alone }

  in_pairs = Denomination.all.filter(it => explains_with_another(it, counted, expected))
  if in_pairs.is_empty() { Denomination.all } else { in_pairs }
}

// Returns each way that a single slip could account for the whole difference.
pub fn explanations(counted: Tally, expected: Usd) -> List<Explanation> {
  Denomination.all.filter_map(it => explain(it, counted.of(it), expected - counted.total()))
}

fn explain(denomination: Denomination, entered: Pieces, missing: Usd) -> Explanation? {
  if missing.units % denomination.cents != 0 { return none }
  actual = try Pieces.of(try (missing.units / denomination.cents).checked_add(entered))
  Explanation { denomination, actual, slip: try slip_between(denomination, entered, actual) }
}

// Whether a slip in this denomination could leave a difference that a slip in another explains.
fn explains_with_another(
  denomination: Denomination,
  counted: Tally,
  expected: DrawerTotal,
) -> Bool {
  claim never panics

  (entered, missing) = (counted.of(denomination), expected - counted.total())
  for actual in 0..=max_pieces {
    if slip_between(denomination, entered, actual) is none { continue }
    rest = missing - denomination.times(actual) + denomination.times(entered)
    others = Denomination.all.filter(it => it != denomination)
    if others.any(it => explain(it, counted.of(it), rest) is not none) { return true }
  }

  false
}

// How someone might come to enter one number for a pile that really has the other.
fn slip_between(denomination: Denomination, entered: Pieces, actual: Pieces) -> Slip? {
  if entered == actual { return none }
  if has_swapped_digits(entered, actual) { return :swapped_digits }
  if (entered - actual).abs() <= max(small_miscount, actual / 10) { return :miscount }
  if entered == 0 and denomination.is_usual and actual <= largest_skipped_pile { return :skipped }
  none
}

// A number under 10 is read with a zero before it, so that 3 may have been 30.
fn has_swapped_digits(entered: Pieces, actual: Pieces) -> Bool {
  shorter = min(entered, actual)
  actual == swap_digits(entered, 1)
    or (shorter >= 100 and actual == swap_digits(entered, 10))
    or (shorter >= 1_000 and actual == swap_digits(entered, 100))
}

type Place = Int where 1 <= it <= 100

// Swaps the digit that's in this place with the one to its left.
fn swap_digits(number: Pieces, place: Place) -> Int {
  (right, left) = (number / place % 10, number / place / 10 % 10)
  number + (right - left) * 9 * place
}

// If the drawer holds what it should and she made one slip, that pile is always recounted.
pub proof fn one_slip_is_always_recounted(
  real: Tally,
  expected: DrawerTotal,
  counted: Tally,
  wrong: Denomination,
) {
  require real.total() == expected
  require slip_between(wrong, counted.of(wrong), real.of(wrong)) is not none
  require every it: Denomination { it == wrong or counted.of(it) == real.of(it) }
  claim to_recount(counted, expected).has(wrong)

  sum_differs_at(
    Denomination.all,
    Int(wrong),
    it => it.cents * real.of(it),
    it => it.cents * counted.of(it),
  )
  prove real.total().units - counted.total().units
    == wrong.cents * (real.of(wrong) - counted.of(wrong))
  prove explain(wrong, counted.of(wrong), real.total() - counted.total()) is not none by {
    cases wrong
  }
}
