// Which piles could explain a difference, by NOTES.md's kinds of slip. recount.stet is proved
// against this, so keep the two apart: nothing here may call that code.
import ../share/cash { Denomination, Pieces, Tally }
import ../share/money { Usd }

// Whether she has to recount this pile, once her count is off.
pub spec fn is_to_recount(pile: Denomination, counted: Tally, expected: Usd) -> Bool {
  if any it: Denomination { explains_alone(it, counted, expected) } {
    explains_alone(pile, counted, expected)
  } else if any it: Denomination { explains_in_a_pair(it, counted, expected) } {
    explains_in_a_pair(pile, counted, expected)
  } else {
    true
  }
}

pub spec fn explains_alone(pile: Denomination, counted: Tally, expected: Usd) -> Bool {
  slip_makes_up(pile, counted.of(pile), expected.units - counted.total().units)
}

pub spec fn explains_in_a_pair(pile: Denomination, counted: Tally, expected: Usd) -> Bool {
  opaque

  any actual: Pieces { is_one_of_two_slips(pile, actual, counted, expected) }
}

// Whether the pile could really have `actual` pieces, with a slip in another making up the rest.
pub spec fn is_one_of_two_slips(
  pile: Denomination,
  actual: Pieces,
  counted: Tally,
  expected: Usd,
) -> Bool {
  rest = expected.units - counted.total().units - pile.cents * (actual - counted.of(pile))
  is_slip(pile, counted.of(pile), actual) and another_slip_makes_up(pile, counted, rest)
}

pub spec fn another_slip_makes_up(pile: Denomination, counted: Tally, cents: Int) -> Bool {
  opaque

  any other: Denomination {
    other != pile and slip_makes_up(other, counted.of(other), cents)
  }
}

// Whether putting a slip right in this pile could add just this many cents to the count.
pub spec fn slip_makes_up(pile: Denomination, entered: Pieces, cents: Int) -> Bool {
  opaque

  any actual: Pieces {
    is_slip(pile, entered, actual) and pile.cents * (actual - entered) == cents
  }
}

pub spec fn is_slip(pile: Denomination, entered: Pieces, actual: Pieces) -> Bool {
  off_by = (entered - actual).abs()
  is_usual = pile is :one | :five | :ten | :twenty | :penny | :nickel | :dime | :quarter
  off_by > 0
    and (off_by <= 3
      or off_by * 10 <= actual
      or are_neighbors_swapped(entered, actual)
      or (is_usual and entered == 0 and actual <= 100))
}

// A swap never puts a zero in front, except that 3 may have been 30.
pub spec fn are_neighbors_swapped(entered: Pieces, actual: Pieces) -> Bool {
  (a, b, c, d) = (entered / 1_000, entered / 100 % 10, entered / 10 % 10, entered % 10)
  actual == number(a, b, d, c)
    or (actual == number(a, c, b, d) and (a > 0 or (b > 0 and c > 0)))
    or (actual == number(b, a, c, d) and a > 0 and b > 0)
}

spec fn number(thousands: Int, hundreds: Int, tens: Int, ones: Int) -> Int {
  thousands * 1_000 + hundreds * 100 + tens * 10 + ones
}
