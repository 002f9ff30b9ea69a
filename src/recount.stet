// Works out which slips could explain a difference, and so what to count again.
import ../share/cash { Denomination, Pieces, Tally, max_pieces }
import ../share/money { DrawerTotal, Usd }
import ./slips

pub type Slip = swapped_digits | miscount | skipped

// The drawer would balance if it really had `actual` pieces of this denomination.
pub data Explanation { key denomination: Denomination, actual: Pieces, slip: Slip }

const small_miscount = 3
const largest_skipped_pile = 100

// Returns the denominations to count again, which is none at all only if the count matches.
pub fn to_recount(counted: Tally, expected: DrawerTotal) -> List<Denomination> {
  claim never panics
  claim result.is_empty() == (counted.total() == expected)
  claim every it: Denomination {
    if explain(it, counted.of(it), expected - counted.total()) is not none { result.has(it) }
  }

  // She's asked for the piles that could explain the difference and no others, each once, in the
  // drawer's own order. So the list says nothing more about the total than which piles those are.
  claim if counted.total() != expected {
    result == Denomination.all.filter(it => slips.is_to_recount(it, counted, expected))
  }

  missing = expected - counted.total()
  if missing == 0 { return [] }

  alone = Denomination.all.filter(it => explain(it, counted.of(it), missing) is not none)
  prove every it: Denomination { alone.has(it) == slips.explains_alone(it, counted, expected) }
  prove if not alone.is_empty() { slips.explains_alone(alone[0], counted, expected) }
  if not alone.is_empty() { return alone }

  in_pairs = Denomination.all.filter(it => explains_with_another(it, counted, expected))
  prove every it: Denomination {
    in_pairs.has(it) == slips.explains_in_a_pair(it, counted, expected)
  }

  prove if not in_pairs.is_empty() { slips.explains_in_a_pair(in_pairs[0], counted, expected) }
  prove every it: Denomination {
    slips.is_to_recount(it, counted, expected) == (in_pairs.is_empty() or in_pairs.has(it))
  }

  if in_pairs.is_empty() { Denomination.all } else { in_pairs }
}

// Returns each way that a single slip could account for the whole difference.
pub fn explanations(counted: Tally, expected: Usd) -> List<Explanation> {
  Denomination.all.filter_map(it => explain(it, counted.of(it), expected - counted.total()))
}

fn explain(denomination: Denomination, entered: Pieces, missing: Usd) -> Explanation? {
  claim (result is not none) == slips.slip_makes_up(denomination, entered, missing.units)

  if missing.units % denomination.cents != 0 { return none }
  actual = try Pieces.of(try (missing.units / denomination.cents).checked_add(entered))
  Explanation { denomination, actual, slip: try slip_between(denomination, entered, actual) }
}

// Whether a slip in this denomination could leave a difference that a slip in another explains.
fn explains_with_another(
  denomination: Denomination,
  counted: Tally,
  expected: DrawerTotal,
) -> Bool {
  claim never panics
  claim result == slips.explains_in_a_pair(denomination, counted, expected)

  (entered, missing) = (counted.of(denomination), expected - counted.total())
  for actual in 0..=max_pieces {
    invariant every fewer in 0..actual {
      not slips.is_one_of_two_slips(denomination, fewer, counted, expected)
    }

    if slip_between(denomination, entered, actual) is none { continue }
    rest = missing - denomination.times(actual) + denomination.times(entered)
    prove rest.units == missing.units - denomination.cents * (actual - entered)
    if another_explains(denomination, counted, rest) { return true }
  }

  false
}

fn another_explains(denomination: Denomination, counted: Tally, missing: Usd) -> Bool {
  claim result == slips.another_slip_makes_up(denomination, counted, missing.units)

  Denomination.all.any(
    it => it != denomination and explain(it, counted.of(it), missing) is not none
  )
}

// How someone might come to enter one number for a pile that really has the other.
fn slip_between(denomination: Denomination, entered: Pieces, actual: Pieces) -> Slip? {
  claim (result is not none) == slips.is_slip(denomination, entered, actual)

  if entered == actual { return none }
  if has_swapped_digits(entered, actual) { return :swapped_digits }
  if (entered - actual).abs() <= max(small_miscount, actual / 10) { return :miscount }
  if entered == 0 and denomination.is_usual and actual <= largest_skipped_pile { return :skipped }
  none
}

// A number under 10 is read with a zero before it, so that 3 may have been 30.
fn has_swapped_digits(entered: Pieces, actual: Pieces) -> Bool {
  claim result == slips.are_neighbors_swapped(entered, actual)

  shorter = min(entered, actual)
  actual == swap_digits(entered, 1)
    or (shorter >= 100 and actual == swap_digits(entered, 10))
    or (shorter >= 1_000 and actual == swap_digits(entered, 100))
}

type Place = Int where 1 <= it <= 100

// Swaps the digit that's in this place with the one to its left.
fn swap_digits(number: Pieces, place: Place) -> Int {
  (right, left) = (number / place % 10, number / place / 10 % 10)
  number + (right - left) * 9 * place
}

// If the drawer holds what it should and she made one slip, that pile is always recounted.
pub proof fn one_slip_is_always_recounted(
  real: Tally,
  expected: DrawerTotal,
  counted: Tally,
  wrong: Denomination,
) {
  require real.total() == expected
  require slip_between(wrong, counted.of(wrong), real.of(wrong)) is not none
  require every it: Denomination { it == wrong or counted.of(it) == real.of(it) }
  claim to_recount(counted, expected).has(wrong)

  sum_differs_at(
    Denomination.all,
    Int(wrong),
    it => it.cents * real.of(it),
    it => it.cents * counted.of(it),
  )
  prove real.total().units - counted.total().units
    == wrong.cents * (real.of(wrong) - counted.of(wrong))
  prove explain(wrong, counted.of(wrong), real.total() - counted.total()) is not none by {
    cases wrong
  }
}

// If she made two, both piles are, unless they cancel out or one slip could explain it all.
pub proof fn two_slips_are_both_recounted(
  real: Tally,
  expected: DrawerTotal,
  counted: Tally,
  one: Denomination,
  two: Denomination,
) {
  require real.total() == expected and counted.total() != expected and one != two
  require slips.is_slip(one, counted.of(one), real.of(one))
  require slips.is_slip(two, counted.of(two), real.of(two))
  require every it: Denomination { it == one or it == two or counted.of(it) == real.of(it) }
  require every it: Denomination { not slips.explains_alone(it, counted, expected) }
  claim to_recount(counted, expected).has(one)  // and so `two`, with the names swapped

  sum_differs_at(
    Denomination.all,
    Int(one),
    it => it.cents * if it == one { real.of(it) } else { counted.of(it) },
    it => it.cents * counted.of(it),
  )
  sum_differs_at(
    Denomination.all,
    Int(two),
    it => it.cents * real.of(it),
    it => it.cents * if it == one { real.of(it) } else { counted.of(it) },
  )
  prove slips.slip_makes_up(two, counted.of(two), two.cents * (real.of(two) - counted.of(two)))
  prove slips.is_one_of_two_slips(one, real.of(one), counted, expected)
}
