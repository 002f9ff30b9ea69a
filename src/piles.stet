// Takes pieces from several piles, to come as close to a target as they can without going over.
//
// Taking the largest piece that fits isn't enough: with a quarter and three dimes, that misses 30
// cents. So this first works out every amount that can be made, and only then chooses.
import ../share/cash { Pieces, Worth }

// Where there's a choice, the number that's taken is as near to `preferred` as it can be.
pub data Pile { cents: Worth, size: Pieces, preferred: Pieces }

pub type Target = Int where 0 <= it <= 200_000

// Whether `taken` says how many to take from each pile, and no pile is short of them.
pub spec fn is_available(piles: [Pile], taken: [Pieces]) -> Bool {
  taken.size == piles.size and every i in 0..piles.size { taken[i] <= piles[i].size }
}

// What the pieces that are taken from the first `count` piles come to.
pub spec fn worth(piles: [Pile], taken: [Pieces], count: Int) -> Int {
  range_list(0, count).sum(i => piles[i].cents * taken[i])
}

// Returns how many to take from each pile. Earlier piles get their preference first.
pub fn take_up_to(piles: [Pile], target: Target) -> List<Pieces> {
  claim never panics
  claim is_available(piles, result) and worth(piles, result, piles.size) <= target
  claim every other: List<Pieces> {
    if is_available(piles, other) and worth(piles, other, piles.size) <= target {
      worth(piles, other, piles.size) <= worth(piles, result, piles.size)
    }
  }

  can_make = amounts_from_each(piles, target)
  best = can_make[0].find_last_where(it => it) else panic("taking nothing makes 0")
  var taken = List<Pieces>(), left = best
  for i, pile in piles {
    invariant is_available(piles[..i], taken) and worth(piles, taken, i) + left == best
    invariant 0 <= left <= best and can_make[i][left]

    pieces = choose(pile, left, can_make[i + 1])
    taken.push(pieces)
    left -= pile.cents * pieces
  }

  prove every other: List<Pieces> {
    if is_available(piles, other) and worth(piles, other, piles.size) <= target {
      worth(piles, other, piles.size) <= best
    }
  } by {
    if is_available(piles, other) and worth(piles, other, piles.size) <= target {
      table_misses_nothing(piles, target, can_make, other, 0)
    }
  }

  taken
}

// Whether taking this many from the pile leaves an amount that the other piles can make.
fn works(pile: Pile, pieces: Pieces, amount: Size, others: [Bool]) -> Bool {
  rest = amount - pile.cents * pieces
  0 <= rest < others.size and others[rest]
}

// Whether `row` marks just the amounts that can be made once this pile is added to the others.
spec fn is_next_row(row: [Bool], pile: Pile, others: [Bool]) -> Bool {
  row.size == others.size and every amount in 0..row.size {
    row[amount] == any pieces in 0..=pile.size { works(pile, pieces, amount, others) }
  }
}

spec fn is_table(rows: [List<Bool>], piles: [Pile], target: Target, from: Int) -> Bool {
  rows.size == piles.size + 1
    and (every i in from..=piles.size { rows[i].size == target + 1 and rows[i][0] })
    and (every amount in 1..=target { not rows[piles.size][amount] })
    and (every i in from..piles.size { is_next_row(rows[i], piles[i], rows[i + 1]) })
}

// Row i says which amounts can be made from pile i and those after it.
fn amounts_from_each(piles: [Pile], target: Target) -> List<List<Bool>> {
  claim is_table(result, piles, target, 0)

  var rows = List.filled(piles.size + 1, List<Bool>())
  rows[piles.size] = List.filled_by(target + 1, amount => amount == 0)
  for i in reverse 0..piles.size {
    invariant is_table(rows, piles, target, i + 1)

    rows[i] = with_pile(piles[i], rows[i + 1])
  }

  rows
}

fn with_pile(pile: Pile, others: [Bool]) -> List<Bool> {
  claim is_next_row(result, pile, others)

  // The fewest of this pile's pieces that each amount needs. More than it has means no way at all.
  var fewest = List<Int>()
  for amount, is_made in others {
    invariant fewest.size == amount
    invariant every done in 0..amount { is_fewest(fewest[done], pile, done, others) }

    needed = if is_made {
      0
    } else if amount < pile.cents {
      pile.size + 1
    } else {
      min(fewest[amount - pile.cents], pile.size) + 1
    }

    fewest.push(needed)
  }

  fewest.map(pieces => pieces <= pile.size)
}

spec fn is_fewest(needed: Int, pile: Pile, amount: Size, others: [Bool]) -> Bool {
  0 <= needed <= pile.size + 1
    and (needed > pile.size or works(pile, needed, amount, others))
    and every fewer in 0..needed { not works(pile, fewer, amount, others) }
}

fn choose(pile: Pile, amount: Size, others: [Bool]) -> Pieces {
  proved require any pieces in 0..=pile.size { works(pile, pieces, amount, others) }
  claim result <= pile.size and works(pile, result, amount, others)

  var best: Pieces? = none
  for pieces in 0..=pile.size {
    invariant if best is some(found) {
      found <= pile.size and works(pile, found, amount, others)
    } else {
      every fewer in 0..pieces { not works(pile, fewer, amount, others) }
    }

    is_closer =
      best is not some(found) or (pieces - pile.preferred).abs() < (found - pile.preferred).abs()
    if is_closer and works(pile, pieces, amount, others) { best = pieces }
  }

  best else panic("the amount is one that can be made")
}

// Whatever is taken from pile `from` and those after it, the table has that amount.
proof fn table_misses_nothing(
  piles: [Pile],
  target: Target,
  rows: [List<Bool>],
  taken: [Pieces],
  from: Int,
) {
  require is_table(rows, piles, target, 0) and is_available(piles, taken)
  require 0 <= from <= piles.size
  require 0 <= worth(piles, taken, from) and worth(piles, taken, piles.size) <= target

  spec rest = worth(piles, taken, piles.size) - worth(piles, taken, from)
  claim 0 <= rest and rows[from][rest]

  decreases piles.size - from

  if from < piles.size {
    table_misses_nothing(piles, target, rows, taken, from + 1)
    prove works(piles[from], taken[from], rest, rows[from + 1])
  }
}
