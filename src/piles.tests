type Few = Int where 0 <= it <= 4
type Small = Int where 1 <= it <= 30

fn pile(cents: Worth, size: Pieces, preferred: Pieces = 0) -> Pile {
  Pile { cents, size, preferred }
}

test "it finds an amount that taking the largest first would miss" {
  expect take_up_to([pile(25, 1, preferred: 1), pile(10, 3)], 30) == [0, 3]
  expect take_up_to([pile(50, 1, preferred: 1), pile(20, 3)], 60) == [0, 3]
}

test "it stays under a target that can't be met" {
  expect take_up_to([pile(25, 2), pile(10, 1)], 49) == [1, 1]
  expect take_up_to([pile(25, 2)], 24) == [0]
  expect take_up_to([], 5) == []
}

test "earlier piles get their preference first" {
  expect take_up_to([pile(10, 9, preferred: 2), pile(5, 9), pile(1, 99)], 50) == [2, 0, 30]
  expect take_up_to([pile(10, 9, preferred: 2), pile(5, 9), pile(1, 12)], 50) == [2, 4, 10]
  expect take_up_to([pile(10, 9, preferred: 2), pile(5, 1), pile(1, 12)], 50) == [4, 0, 10]
}

test "it does as well as trying every combination" (drawn: [(Small, Few, Few); 4], target: u8) {
  piles = drawn.map(((cents, size, preferred)) => pile(cents, size, preferred))
  var sums: List<Int> = [0]
  for it in piles {
    sums = sums.flat_map(sum => List.filled_by(it.size + 1, pieces => sum + pieces * it.cents))
  }

  var made = 0
  for i, pieces in take_up_to(piles, target) {
    expect pieces <= piles[i].size
    made += pieces * piles[i].cents
  }

  expect made == sums.filter(sum => sum <= target).max()
}
