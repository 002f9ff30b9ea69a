import ../share/cash { tally }
import ./helpers/sample_drawers { busy_drawer }

// What she's asked to recount, if the busy drawer holds what it should but she enters these.
fn asked_after(slips: [(Denomination, Pieces)]) -> List<Denomination> {
  var counted = busy_drawer()
  for (denomination, entered) in slips { counted.set(denomination, entered) }
  to_recount(counted, busy_drawer().total())
}

test "a count that matches needs no recount" {
  expect asked_after([]) == []
  expect to_recount(Tally {}, 0) == []
}

test "a twenty too few could also be two tens, or two rolls of quarters" {
  expect asked_after([(:twenty, 30)]) == [:twenty, :ten, :quarter_roll]
}

test "a twenty too many can't be two rolls of quarters, if she counted only one" {
  expect asked_after([(:twenty, 32)]) == [:twenty, :ten]
}

test "swapped digits are found" {
  expect asked_after([(:one, 54)]) == [:one]
  expect asked_after([(:twenty, 13)]) == [:twenty]
  expect asked_after([(:quarter, 3)]) == [:quarter]
}

test "a pile that she skipped is found, unless drawers seldom have it" {
  expect asked_after([(:twenty, 0)]) == [:twenty]
  expect slip_between(:two, 0, 20) is none
  expect slip_between(:one, 0, 100) == :skipped and slip_between(:one, 0, 101) is none
}

test "a miscount is up to 3 pieces, or a tenth of a larger pile" {
  expect slip_between(:one, each(9, 15), 12) == :miscount
  expect slip_between(:one, each(8, 16), 12) is none
  expect slip_between(:one, each(72, 88), 80) == :miscount
  expect slip_between(:one, each(71, 89), 80) is none
}

test "two slips are looked for when one won't do" {
  expect asked_after([(:hundred, 1), (:penny, 41)]) == [:hundred, :fifty, :penny]
}

test "two slips are found in a small drawer too, and may be of different kinds" {
  // She entered 54 twenties for 45, and skipped 7 pennies.
  expect to_recount(tally([(:twenty, 54)]), 900.07) == [:twenty, :penny]
}

// A pile that she isn't asked for stays wrong, until a supervisor checks it.
test "two slips that look like one, or like none, aren't both recounted" {
  expect asked_after([(:twenty, 32), (:ten, 11)]) == [:ten, :five, :quarter_roll]
  expect asked_after([(:twenty, 32), (:ten, 10)]) == []
}

test "when nothing explains it, the whole drawer is recounted" {
  expect to_recount(busy_drawer(), each(2_000.01, 0, 1_000_000)) == Denomination.all
}

test "the fullest drawer can be off too" {
  expect to_recount(Tally.from(_ => max_pieces), 0) == Denomination.all
}

test "an explanation says what the pile would have to hold" {
  expect explanations(tally([(:one, 54), (:dime, 5)]), 45.50)
    == [Explanation { denomination: :one, actual: 45, slip: :swapped_digits }]
  expect explanations(busy_drawer(), busy_drawer().total()) == []
}

// This swaps the characters of the number as it's written, and does no arithmetic.
fn written_swaps(number: Pieces) -> Set<Int> {
  var swaps = Set<Int>()
  for i in 1..number.zero_pad(2).size {
    var digits = number.zero_pad(2).into_bytes()
    digits.swap(i - 1, i)
    if digits.size == 2 or digits[0] != '0' { swaps.add(digits.utf8_lossy().to_int() else never) }
  }

  swaps
}

test "swapped digits are just those that come of swapping two neighbors" (entered: Pieces) {
  swaps = written_swaps(entered)
  for actual in 0..=max_pieces {
    expect has_swapped_digits(entered, actual) == swaps.has(actual)
  }
}

expect has_swapped_digits(1_234, each(2_134, 1_324, 1_243)) and not has_swapped_digits(123, 321)
