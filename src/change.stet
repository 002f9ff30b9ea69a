// Divides a counted drawer into tomorrow's change and the deposit.
import ../share/cash { Denomination, Pieces, Tally, max_pieces }
import ../share/money { ChangeAmount, Usd }
import ./piles { Pile }

pub data Split { change: Tally, deposit: Tally }

pub fn Split.adds_up_to(self, counted: Tally) -> Bool {
  Denomination.all.all(it => @change.of(it) + @deposit.of(it) == counted.of(it))
}

// Earlier denominations get their share of the change first. So large and odd pieces are banked if
// at all possible, coins stay in the drawer, and the ones make up whatever is left.
const in_order: [Denomination; 17] = [
  :hundred, :fifty, :twenty, :two, :dollar_coin, :half_dollar, :quarter_roll, :dime_roll,
  :nickel_roll, :penny_roll, :penny, :nickel, :dime, :quarter, :ten, :five, :one,
]

// How much of the change we'd like to be in each denomination.
table preferred_percent(denomination: Denomination) -> u8 {
  :one                              => 100
  :five                             => 25
  :ten or :quarter or :quarter_roll => 15
  :dime or :dime_roll               => 7
  :nickel or :nickel_roll           => 4
  :penny or :penny_roll             => 2
  else                              => 0
}

pub fn split(counted: Tally, wanted: ChangeAmount) -> Split {
  claim never panics
  claim every it: Denomination {
    result.change.of(it) + result.deposit.of(it) == counted.of(it)
  }

  claim result.change.total() <= wanted

  // No other choice of pieces comes closer. So the change is exact whenever any choice would be.
  claim every other: Tally {
    if is_part_of(other, counted) and other.total() <= wanted {
      other.total() <= result.change.total()
    }
  }

  drawer = in_order.map(it => pile(it, counted.of(it), wanted))
  taken = piles.take_up_to(drawer, wanted.units)
  change = Tally.from(it => taken[place_of(it)])
  proof worth_is_total(drawer, taken, change, in_order.size)
  prove every other: Tally {
    if is_part_of(other, counted) and other.total() <= wanted { other.total() <= change.total() }
  } by {
    worth_is_total(drawer, in_order.map(it => other.of(it)), other, in_order.size)
  }

  Split { change, deposit: Tally.from(it => counted.of(it) - change.of(it)) }
}

// Divides a drawer again after a check. The pieces in `left` are already set aside as change, so
// they stay if they're all still there and nothing comes closer.
pub fn split_again(counted: Tally, wanted: ChangeAmount, left: Tally) -> Split {
  claim never panics
  claim every it: Denomination {
    result.change.of(it) + result.deposit.of(it) == counted.of(it)
  }

  claim is_closest(result.change, counted, wanted)
  claim if is_closest(left, counted, wanted) {
    result.change == left
  } else {
    result == split(counted, wanted)
  }

  afresh = split(counted, wanted)
  is_still_there = Denomination.all.all(it => left.of(it) <= counted.of(it))
  if not is_still_there or left.total() != afresh.change.total() { return afresh }
  Split { change: left, deposit: Tally.from(it => counted.of(it) - left.of(it)) }
}

// Whether the drawer has these pieces, and no other choice comes closer without going over.
pub spec fn is_closest(change: Tally, counted: Tally, wanted: Usd) -> Bool {
  is_part_of(change, counted) and change.total() <= wanted and every other: Tally {
    if is_part_of(other, counted) and other.total() <= wanted { other.total() <= change.total() }
  }
}

spec fn is_part_of(part: Tally, whole: Tally) -> Bool {
  every it: Denomination { part.of(it) <= whole.of(it) }
}

fn pile(denomination: Denomination, size: Pieces, wanted: ChangeAmount) -> Pile {
  share = wanted.units * preferred_percent(denomination) / 100
  Pile { cents: denomination.cents, size, preferred: min(share / denomination.cents, max_pieces) }
}

fn place_of(denomination: Denomination) -> Int {
  claim 0 <= result < in_order.size and in_order[result] == denomination
  claim every i in 0..in_order.size {
    if in_order[i] == denomination { i == result }
  }

  in_order.find(denomination) else panic("every denomination is listed")
}

// The piles are the tally's own, in another order, so they come to the same amount.
proof fn worth_is_total(drawer: [Pile], taken: [Pieces], tally: Tally, count: Int) {
  require drawer.size == in_order.size and taken.size == in_order.size
  require every i, it in in_order { drawer[i].cents == it.cents and taken[i] == tally.of(it) }
  require 0 <= count <= in_order.size
  claim piles.worth(drawer, taken, count) == in_order[..count].sum(it => it.cents * tally.of(it))
  claim if count == in_order.size { piles.worth(drawer, taken, count) == tally.total().units }
  decreases count

  if count > 0 { worth_is_total(drawer, taken, tally, count - 1) }
  permutation_sum(in_order, Denomination.all, it => it.cents * tally.of(it))
}
