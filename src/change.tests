import ../share/cash { tally }
import ./helpers/sample_drawers { busy_drawer }

test "the coins and small bills stay, and the rest is deposited" {
  Split { change, deposit } = split(busy_drawer(), 150)
  expect change == tally([
    (:ten, 2), (:five, 12), (:one, 44), (:quarter_roll, 1), (:dime_roll, 1),
    (:quarter, 28), (:dime, 25), (:nickel, 22), (:penny, 40),
  ])
  expect change.total() == 150 and deposit.total() == 996.92
}

test "a large bill is left only if the change can't be exact without it" {
  expect split(tally([(:fifty, 1), (:twenty, 5)]), 100).change == tally([(:twenty, 5)])
  expect split(tally([(:fifty, 1), (:twenty, 5)]), 90).change == tally([(:fifty, 1), (:twenty, 2)])
}

test "a drawer that has too little is left whole" {
  counted = tally([(:five, 3), (:dime, 2)])
  expect split(counted, 150) == Split { change: counted, deposit: Tally {} }
  expect split(Tally {}, 150) == Split { change: Tally {}, deposit: Tally {} }
}

test "with no change wanted, everything is deposited" {
  expect split(busy_drawer(), 0) == Split { change: Tally {}, deposit: busy_drawer() }
}

test "the fullest drawer makes the most change" {
  counted = Tally.from(_ => max_pieces)
  divided = split(counted, 2_000)
  expect divided.change.total() == 2_000 and divided.adds_up_to(counted)
}

test "change that's already set aside stays, though a first count would leave other pieces" {
  left = tally([(:ten, 5), (:five, 12), (:one, 35), (:quarter, 20)])
  counted = tally([(:twenty, 40), (:ten, 10), (:five, 12), (:one, 60), (:quarter, 20)])
  expect split(counted, 150).change == tally([(:ten, 3), (:five, 11), (:one, 60), (:quarter, 20)])
  expect split_again(counted, 150, left)
    == Split { change: left, deposit: tally([(:twenty, 40), (:ten, 5), (:one, 25)]) }
}

test "it's chosen afresh if one of its pieces is missing, or if other pieces come closer" {
  counted = tally([(:twenty, 4), (:ten, 2)])
  left = each(tally([(:ten, 3)]), tally([(:twenty, 1)]))
  expect split_again(counted, 30, left)
    == Split { change: tally([(:twenty, 1), (:ten, 1)]), deposit: tally([(:twenty, 3), (:ten, 1)]) }
}

test "change that falls short stays if nothing comes closer without going over" {
  left = each(tally([(:ten, 2)]), tally([(:twenty, 1)]))
  expect split_again(tally([(:twenty, 4), (:ten, 2)]), 29, left).change == left
}
