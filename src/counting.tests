import tasks
import server/scenarios { TestClient, anonymous, kill, start }
import ../share/cash { tally }
import ./main { play }
import ./helpers/accounts { new_shift }
import ./helpers/sample_drawers { busy_drawer, miscounted }
import ./helpers/steps { outcome, start_busy_drawer, start_for_ann }

with scenarios

fn step(cashier: TestClient, id: Str) -> Step { copy cashier.send(Server.counting.sheet(id)).step }

test "a count that matches is final at once" {
  play(() => {
    shift = new_shift()
    id = start_busy_drawer(shift)
    expect step(shift.ann, id) is :count
    shift.ann.send(Server.counting.count(id, busy_drawer()))
    Outcome { counted, expected, split, .. } = outcome(shift.ann, id)
    expect counted == busy_drawer() and expected == 1_146.92
    expect split.change.total() == 150 and split.deposit.total() == 996.92
  })
}

test "a recount replaces just the piles that were asked for, and is final even if it's off" {
  play(() => {
    shift = new_shift()
    id = start_busy_drawer(shift)
    shift.ann.send(Server.counting.count(id, miscounted(:one, 54)))
    expect step(shift.ann, id) == :recount([:one])
    shift.ann.send(Server.counting.recount(id, tally([(:one, 44), (:hundred, 9)])))
    expect outcome(shift.ann, id).counted == miscounted(:one, 44)
    expect outcome(shift.ann, id).split.deposit.total() == 995.92
  })
}

test "she can't send a second first count, or recount before she has counted" {
  play(() => {
    shift = new_shift()
    id = start_busy_drawer(shift)
    expect shift.ann.send(Server.counting.recount(id, busy_drawer())) fails e
      and e.message == "Count the whole drawer first."
    shift.ann.send(Server.counting.count(id, miscounted(:one, 54)))
    expect shift.ann.send(Server.counting.count(id, busy_drawer())) fails e
      and e.message == "You've already sent this count, and it can't be changed."
  })
}

test "a final count can't be changed, even after a restart" {
  play(() => {
    shift = new_shift()
    id = start_busy_drawer(shift)
    shift.ann.send(Server.counting.count(id, miscounted(:one, 54)))
    shift.ann.send(Server.counting.recount(id, tally([(:one, 54)])))
    kill()
    start([])
    for call in [
      Server.counting.count(id, busy_drawer()),
      Server.counting.recount(id, busy_drawer()),
    ] {
      expect shift.ann.send(call) fails e and e.message.contains("already final")
    }

    expect outcome(shift.ann, id).counted == miscounted(:one, 54)
  })
}

test "nobody else can open or count her drawer" {
  play(() => {
    shift = new_shift()
    id = start_busy_drawer(shift)
    for other in [shift.bo, shift.sue] {
      expect other.send(Server.counting.mine()).is_empty()
      expect other.send(Server.counting.sheet(id)) fails e and e.kind is :not_found
      expect other.send(Server.counting.count(id, busy_drawer())) fails e and e.kind is :not_found
      expect other.send(Server.counting.recount(id, busy_drawer())) fails e and e.kind is :not_found
    }

    expect anonymous().send(Server.counting.sheet(id)) fails e and e.kind is :signed_out
  })
}

test "of several counts that are sent at once, just one is taken" {
  play(() => {
    simulate(only: [], () => {
      shift = new_shift()
      id = start_busy_drawer(shift)
      guesses = [miscounted(:one, 54), miscounted(:twenty, 13), miscounted(:quarter, 3)]
      replies = tasks.map_index(3, i => shift.ann.post_call(Server.counting.count(id, guesses[i])))
      expect replies.count(reply => reply.status() == 200) == 1
      winner = replies.find_where(reply => reply.status() == 200) else never
      expect step(shift.ann, id) == :recount([[Denomination.one, :twenty, :quarter][winner]])
    })
  })
}

test "a drawer can be closed again once its count is final" {
  play(() => {
    shift = new_shift()
    first = start_busy_drawer(shift)
    shift.ann.send(Server.counting.count(first, busy_drawer()))
    second = start_busy_drawer(shift)
    expect shift.ann.send(Server.counting.mine()).map(it => (it.id, it.stage))
      == [(second, :counting), (first, :to_review)]
  })
}

test "a drawer that she has yet to count stays on her list, however many came after it" {
  play(() => {
    shift = new_shift()
    forgotten = start_busy_drawer(shift, drawer: "Deli")
    for _ in 0..=listed_closings {
      id = start_for_ann(shift, "Lane 1", 0)
      shift.ann.send(Server.counting.count(id, Tally {}))
    }

    listed = shift.ann.send(Server.counting.mine())
    expect listed.size == listed_closings + 1 and listed.last()?.id == forgotten
    expect shift.bo.send(Server.counting.mine()).is_empty()
  })
}

test "a count that no drawer could hold is refused, and doesn't use up her first count" {
  play(() => {
    shift = new_shift()
    id = start_busy_drawer(shift)
    first_pile = each("1,", "-1,", "10000,", "1.5,", "", "1,1,")
    pieces: Text = "[{first_pile}{"0,".repeat(15)}0]"
    reply = shift.ann.post(
      "/_calls/counting/count",
      `{"id":"` + id + `","counted":{"pieces":` + pieces + "}}",
    )
    is_possible = first_pile == "1,"
    expect (reply.status() == 200) == is_possible
    expect (step(shift.ann, id) is :count) != is_possible
  })
}
