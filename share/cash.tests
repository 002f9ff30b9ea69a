pub fn tally(piles: [(Denomination, Pieces)]) -> Tally {
  var made = Tally {}
  for (denomination, pieces) in piles { made.set(denomination, pieces) }
  made
}

pub fn only(piles: [(Denomination, Pieces)]) -> PartialTally {
  PartialTally.from(wanted => piles.first_where(((it, _)) => it == wanted).map(((_, n)) => n))
}

test "each denomination is worth what the Mint says" {
  worths = Denomination.all.map(denomination => "{denomination.label} {denomination.times(1)}")
  expect worths == [
    "$100 bills 100.00", "$50 bills 50.00", "$20 bills 20.00", "$10 bills 10.00", "$5 bills 5.00",
    "$2 bills 2.00", "$1 bills 1.00", "Quarter rolls 10.00", "Dime rolls 5.00", "Nickel rolls 2.00",
    "Penny rolls 0.50", "Dollar coins 1.00", "Half dollars 0.50", "Quarters 0.25", "Dimes 0.10",
    "Nickels 0.05", "Pennies 0.01",
  ]
}

test "a tally's total adds up its piles" {
  expect Tally {}.total() == 0
  expect tally([(:twenty, 3), (:dime_roll, 1), (:quarter, 7), (:penny, 4)]).total() == 66.79
  expect Tally.from(_ => max_pieces).total() == 2_073_892.59
}
