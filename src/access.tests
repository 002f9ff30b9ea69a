import calls { Edit, Seen }
import server/access_test { Customer }
import server/request_search
import server/scenarios { TestClient, anonymous }
import server/two_worlds
import ../share/cash { only }
import ../share/money { Usd }
import ../share/stages { Stage }
import ./board
import ./closing
import ./counting
import ./main { play }
import ./people
import ./records { Amounts }
import ./review
import ./stops { Basis, ByOthers, OnScreen }
import ./helpers/accounts { Shift, invited, new_shift, signed_in }
import ./helpers/sample_drawers { busy_drawer, miscounted }
import ./helpers/steps { correcting, hand_over, handing_over, seen_by, start_busy_drawer }

// This fails if a user can see or change what's another's, or use what's only for supervisors.
// It finds each export by itself. What's meant to be shared is listed here.
test "each route keeps users apart" with scenarios {
  set_time_limit(5m)
  access_test.run(play, set_up_users, [
    :shared("/_calls/account/join"),
    :shared("/_calls/reset/*"),
  ])
}

// The proofs are about calls that return, so this looks for one that panics.
test "no request gets a 500" (seed: request_search.Seed) with scenarios {
  set_time_limit(5m)
  request_search.run(play, seed, set_up_users, requests: 200)
}

// What a supervisor would send for a closing that has this total, and has only been counted.
fn guessing(id: Str, stage: Stage, expected: Usd, has_first_count: Bool) -> Seen<Basis> {
  Seen.of(Basis {
    id,
    on_screen: OnScreen { stage, expected, cashier_note: "", check_count: 0, handover_count: 0 },
    by_others: ByOthers { entries: 1, handovers: 0, has_first_count },
  })
}

// The first test lets a `:shared` route send anything. This one plays a scene twice, changing only
// a secret, and fails if any route then sends an outsider something different.
test "only a supervisor can tell what a member's email address is" with scenarios {
  set_time_limit(5m)
  two_worlds.run(play, worlds => {
    (manager, (bo, _)) = (signed_in("manager"), invited("bo"))
    _ = worlds.secretly_either(
      owner: manager,
      outsiders: [bo, anonymous()],
      () => manager.post_call(Server.people.invite("Ann", "ann@example.com", :cashier)),
      () => manager.post_call(Server.people.invite("Ann", "amy@example.com", :cashier)),
    )

    // The test can't make up a whole tally by itself.
    seen = guessing("none", :to_review, 0, has_first_count: true)
    for outsider in [bo, anonymous()] {
      _ = outsider.post_call(Server.counting.count("none", busy_drawer()))
      _ = outsider.post_call(Server.counting.recount("none", busy_drawer()))
      _ = outsider.post_call(Server.review.check(seen, only([(:one, 44)]), "Torn"))
    }
  })
}

// Plays a closing up to some point with each of two totals, and compares all that she's then sent.
// Either total has her recount the same piles, though she's short of one and over the other.
fn expect_blind(has_counted: Bool, is_canceled: Bool, is_promoted: Bool) {
  is_recount_due = has_counted and not is_canceled
  two_worlds.run(
    play,
    worlds => {
      shift = new_shift()
      _ = worlds.secretly_either(
        owner: shift.sue,
        outsiders: [shift.ann, shift.bo, anonymous()],
        () => shift.sue.post_call(Server.board.start("Lane 1", shift.ann_id, 1_146.93, 150)),
        () => shift.sue.post_call(Server.board.start("Lane 1", shift.ann_id, 1_146.90, 150)),
      )

      id = copy shift.ann.send(Server.counting.mine())[0].id
      if has_counted { shift.ann.send(Server.counting.count(id, busy_drawer())) }
      if is_canceled { cancel_naming_the_total(shift.sue, id) }
      if is_promoted {
        signed_in("manager").send(Server.people.set_role(shift.ann_id, :supervisor))
      }

      // Only one of the worlds has the total that's guessed here, and every guess is refused.
      stage = shift.ann.send(Server.counting.mine())[0].stage
      guess = guessing(id, stage, 1_146.93, has_first_count: has_counted)
      amounts = Amounts { expected: 1_146.93, change_wanted: 150 }
      balanced = miscounted(:penny, 43)
      for outsider in [shift.ann, shift.bo, anonymous()] {
        expect outsider.send(Server.review.sign_off(guess, "Fine")) fails
        expect outsider.send(Server.review.cancel(guess, "Oops")) fails
        expect outsider.send(Server.review.hand_over(guess, shift.bo_id)) fails
        expect outsider.send(Server.review.check(guess, only([(:penny, 43)]), "Found")) fails
        expect outsider.send(Server.review.correct(id, Edit.of(amounts, amounts))) fails
        expect outsider.send(Server.people.withdraw(id)) fails
        expect outsider.send(Server.counting.count("none", balanced)) fails
        expect outsider.send(Server.counting.recount("none", balanced)) fails
        if stage is not :counting {
          expect outsider.send(Server.counting.count(id, balanced)) fails
        }
      }

      for outsider in [shift.bo, anonymous()] {
        expect outsider.send(Server.counting.recount(id, balanced)) fails
      }

      if not is_recount_due {
        expect shift.ann.send(Server.counting.recount(id, balanced)) fails
      }
    },
    // Unless it's canceled, two_worlds can count and recount, and she's then meant to see the
    // total.
    except: if is_canceled { [] } else { ["POST /_calls/counting/recount"] },
  )
}

// The reason is for supervisors only, so it may well give the total.
fn cancel_naming_the_total(supervisor: TestClient, id: Str) {
  seen = seen_by(supervisor, id)
  reason =
    closing.Note.of("It wasn't {seen.value.on_screen.expected}.") else panic("that's short enough")
  supervisor.send(Server.review.cancel(seen, reason))
}

// two_worlds can't make up these calls by itself.
fn expect_every_action_refused(shift: Shift, id: Str) {
  (seen, handing) = (seen_by(shift.sue, id), handing_over(shift.sue, id, shift.bo_id))
  for outsider in [shift.ann, shift.bo, anonymous()] {
    expect outsider.send(Server.review.sign_off(seen, "Fine")) fails
    expect outsider.send(Server.review.cancel(seen, "Oops")) fails
    expect outsider.send(handing) fails
    expect outsider.send(Server.review.check(seen, only([(:one, 44)]), "Torn")) fails
    expect outsider.send(Server.people.withdraw(id)) fails
    expect outsider.send(Server.counting.count("none", busy_drawer())) fails
    expect outsider.send(Server.counting.recount("none", busy_drawer())) fails
  }
}

test "a cashier can't tell why her total was corrected, even once her count is final"
    with scenarios {
  set_time_limit(5m)
  (is_final, is_promoted) = each((false, false), (true, false), (true, true))
  two_worlds.run(play, worlds => {
    shift = new_shift()
    id = start_busy_drawer(shift)
    shift.ann.send(Server.counting.count(id, miscounted(:one, 54)))
    kind = correcting(shift.sue, id, total: 1_155.92, reason: "Missed a sale.")
    unkind = correcting(shift.sue, id, total: 1_155.92, reason: "Ann is careless.")
    _ = worlds.secretly_either(
      owner: shift.sue,
      outsiders: [shift.ann, shift.bo, anonymous()],
      () => shift.sue.post_call(kind),
      () => shift.sue.post_call(unkind),
    )

    if is_final { shift.ann.send(Server.counting.recount(id, busy_drawer())) }
    if is_promoted {
      signed_in("manager").send(Server.people.set_role(shift.ann_id, :supervisor))
    }

    expect_every_action_refused(shift, id)
  })
}

test "nor can she tell the reason for a check" with scenarios {
  set_time_limit(5m)
  is_promoted = each(false, true)
  two_worlds.run(play, worlds => {
    shift = new_shift()
    id = start_busy_drawer(shift)
    shift.ann.send(Server.counting.count(id, busy_drawer()))
    (unchecked, found) = (seen_by(shift.sue, id), only([(:one, 44)]))
    _ = worlds.secretly_either(
      owner: shift.sue,
      outsiders: [shift.ann, shift.bo, anonymous()],
      () => shift.sue.post_call(Server.review.check(unchecked, found, "One was a coupon.")),
      () => shift.sue.post_call(Server.review.check(unchecked, found, "Ann is careless.")),
    )

    if is_promoted {
      signed_in("manager").send(Server.people.set_role(shift.ann_id, :supervisor))
    }

    expect_every_action_refused(shift, id)
  })
}

test "a cashier can't tell what her total is, before her count or during the recount"
    with scenarios {
  set_time_limit(5m)
  expect_blind(has_counted: each(false, true), is_canceled: false, is_promoted: false)
}

test "a cashier can't tell what her total is once she's been promoted" with scenarios {
  set_time_limit(5m)
  expect_blind(has_counted: each(false, true), is_canceled: false, is_promoted: true)
}

test "a cashier can't tell what her total was once the closing is canceled" with scenarios {
  set_time_limit(5m)
  expect_blind(has_counted: each(false, true), is_canceled: true, is_promoted: false)
}

test "nor can she if it's canceled and she's promoted too" with scenarios {
  set_time_limit(5m)
  expect_blind(has_counted: each(false, true), is_canceled: true, is_promoted: true)
}

// List what a lower role may use after `except`, so that a route that's added later is refused too.
const only_for_managers = """
  /_calls/people/* except /_calls/people/list /_calls/people/invite /_calls/people/withdraw
  /_calls/people/set_disabled
  """

// This is called for each of two users, on one server. If the test can't make an export work, it
// prints a line to add here, and a release waits for that.
fn set_up_users(name: Str) -> Customer {
  ((user, user_id), (signed_out, _), manager) =
    (invited(name), invited("old-{name}"), signed_in("manager"))
  expect signed_out.post("/_calls/sign_out", "").status() == 204
  ((supervisor, _), (leaver, leaver_id)) =
    (invited("supervisor-{name}", :supervisor), invited("left-{name}", :supervisor))
  give_drawers(leaver, user, user_id, name)
  Customer {
    people: [user],
    staff: [copy manager, copy supervisor],  // They may see every user's data.
    staff_only: ["/_calls/people/*", "/_calls/board/*", "/_calls/review/*", "/_calls/history/*"],
    refused: [(signed_out, "/_calls/account/me"), (supervisor, only_for_managers)],
    leavers: [(leaver, manager.new_call(Server.people.set_disabled(leaver_id, true)))],
  }
}

// Leaves the cashier with a drawer at each stage.
fn give_drawers(supervisor: TestClient, cashier: TestClient, cashier_id: Str, name: Str) {
  ids = [1, 2, 3, 4, 5, 6].map(lane => {
    drawer = closing.DrawerName.of("{name} {lane}") else panic("that's short enough")
    supervisor.send(Server.board.start(drawer, cashier_id, 1_146.92, 150))
  })

  hand_over(supervisor, ids[0], invited("relief-{name}").1)
  hand_over(supervisor, ids[0], cashier_id)
  cashier.send(Server.counting.count(ids[1], miscounted(:one, 54)))
  cashier.send(Server.counting.count(ids[2], busy_drawer()))
  cashier.send(Server.counting.count(ids[3], miscounted(:one, 54)))
  cashier.send(Server.counting.recount(ids[3], busy_drawer()))
  _ = cashier.send(Server.counting.leave_note(ids[3], Edit.of("", "One was torn.")))
  supervisor.send(
    Server.review.check(seen_by(supervisor, ids[3]), only([(:one, 44)]), "It's no good.")
  )
  cashier.send(Server.counting.count(ids[4], busy_drawer()))
  supervisor.send(Server.review.sign_off(seen_by(supervisor, ids[4]), ""))
  supervisor.send(Server.review.cancel(seen_by(supervisor, ids[5]), "Wrong lane"))
}
