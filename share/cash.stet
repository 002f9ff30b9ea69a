// The bills and coins that a drawer can hold, and counts of them.
import ./money { Usd }

pub type Kind = bill | roll | coin

// What one piece is worth, in cents.
pub type Worth = Int where 1 <= it <= 10_000

// `is_usual` marks those that a drawer is hardly ever without. A saved Tally is in this order, so
// don't move a row.
pub table Denomination | kind: Kind | cents: Worth | is_usual: Bool | face: Str | label: Str {
  hundred              | :bill      | 10_000       | false          | "$100"    | "$100 bills"
  fifty                | :bill      | 5_000        | false          | "$50"     | "$50 bills"
  twenty               | :bill      | 2_000        | true           | "$20"     | "$20 bills"
  ten                  | :bill      | 1_000        | true           | "$10"     | "$10 bills"
  five                 | :bill      | 500          | true           | "$5"      | "$5 bills"
  two                  | :bill      | 200          | false          | "$2"      | "$2 bills"
  one                  | :bill      | 100          | true           | "$1"      | "$1 bills"
  quarter_roll         | :roll      | 1_000        | false          | "$10"     | "Quarter rolls"
  dime_roll            | :roll      | 500          | false          | "$5"      | "Dime rolls"
  nickel_roll          | :roll      | 200          | false          | "$2"      | "Nickel rolls"
  penny_roll           | :roll      | 50           | false          | "50¢"     | "Penny rolls"
  dollar_coin          | :coin      | 100          | false          | "$1"      | "Dollar coins"
  half_dollar          | :coin      | 50           | false          | "50¢"     | "Half dollars"
  quarter              | :coin      | 25           | true           | "25¢"     | "Quarters"
  dime                 | :coin      | 10           | true           | "10¢"     | "Dimes"
  nickel               | :coin      | 5            | true           | "5¢"      | "Nickels"
  penny                | :coin      | 1            | true           | "1¢"      | "Pennies"
}

pub const max_pieces = 9_999

pub type Pieces = Int where 0 <= it <= max_pieces, "Enter a whole number from 0 to 9,999."

pub fn Denomination.times(self, pieces: Pieces) -> Usd { Usd.units(@cents * pieces) }

// How many pieces there are of each denomination.
pub data Tally { pieces: List<Pieces> = Denomination.all.map(_ => 0) }
  where pieces.size == Denomination.all.size

pub fn Tally.of(self, denomination: Denomination) -> Pieces { @pieces[Int(denomination)] }

pub fn Tally.set(edit self, denomination: Denomination, pieces: Pieces) {
  @pieces[Int(denomination)] = pieces
}

pub inline fn Tally.from(pieces_of: fn(Denomination) -> Pieces) -> Tally {
  Tally { pieces: Denomination.all.map(pieces_of) }
}

pub fn Tally.total(self) -> Usd {
  Usd.units(Denomination.all.sum(denomination => denomination.cents * @of(denomination)))
}

// A count of some of the piles. Those that weren't counted are none, which isn't the same as 0.
pub data PartialTally { pieces: List<Pieces?> } where pieces.size == Denomination.all.size

pub fn PartialTally.of(self, denomination: Denomination) -> Pieces? { @pieces[Int(denomination)] }

pub inline fn PartialTally.from(pieces_of: fn(Denomination) -> Pieces?) -> PartialTally {
  PartialTally { pieces: Denomination.all.map(pieces_of) }
}

pub fn PartialTally.is_empty(self) -> Bool { Denomination.all.all(it => @of(it) is none) }

// Whether any pile that was counted has another number in `whole`.
pub fn PartialTally.differs_from(self, whole: Tally) -> Bool {
  Denomination.all.any(it => @of(it) is some(pieces) and pieces != whole.of(it))
}

// `whole`, with these piles in place of its own.
pub fn PartialTally.over(self, whole: Tally) -> Tally {
  Tally.from(it => @of(it) else whole.of(it))
}
