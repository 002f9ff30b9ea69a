// The supervisors' board, where a closing is started and followed.
import calls
import unicode
import server/backend { Staff, Tx }
import server/private_rows { Private }
import ../share/drawers { drawer_key }
import ../share/money { ChangeAmount, DrawerTotal }
import ./access
import ./account
import ./closing { Closing, DrawerName, Expected, ExpectedTotal, Stamp }
import ./state { database, State }
import ./summaries
import ./summaries { Summary }

pub data Cashier { key id: Text, name: Text }

// A drawer that has been closed before, and the change that it was last given.
pub data KnownDrawer { name: Text, change_wanted: ChangeAmount }

// A final count that nobody has signed off. It has no amounts, since any supervisor may ask.
pub data WaitingCount { key id: Text, drawer: Text, cashier: Text, at: Moment }

// Drawers are suggested from this many of the latest closings, so a retired one drops out by
// itself.
const remembered_closings = 200

// The closings that haven't been signed off or canceled, oldest first.
export query open_closings(staff: Staff, db: State) -> List<Summary> {
  summaries.of_each(db, staff, db.closings.all_by(it => it.unfinished).to_list())
}

// The people who can be given a drawer.
export query cashiers(_: Staff) -> List<Cashier> {
  claim never uses access.expected

  database.members()
    .list().items
    .filter(access.may_be_given_a_drawer)
    .map(member => Cashier { id: member.id, name: account.name_of(database.state(), member.id) })
    .sorted_by(cashier => unicode.name_key(cashier.name))
}

// The drawers that have been closed lately, apart from those that are being counted now.
export query free_drawers(_: Staff, db: State) -> List<KnownDrawer> {
  claim never uses access.expected

  var latest = Map<Text, KnownDrawer>()
  for closing in db.closings.all().reversed().limit(remembered_closings).values() {
    known = KnownDrawer { name: closing.drawer, change_wanted: closing.change_wanted }
    _ = latest.get_or_insert(drawer_key(closing.drawer), known)
  }

  latest.values().filter(it => not is_under_way(db, it.name)).sorted_by(it => drawer_key(it.name))
}

fn is_under_way(db: State, drawer: Str) -> Bool {
  db.closings.count_by(it => it.under_way, drawer_key(drawer)) > 0
}

// Whether this closing is of that drawer, and its count is waiting for review.
spec fn is_waiting(db: State, id: Text, drawer: Str) -> Bool {
  db.closings.row(id) is some(saved)
    and saved.stage() is :to_review
    and drawer_key(saved.drawer) == drawer_key(drawer)
}

fn waiting_ids(db: State, drawer: Str) -> List<Text> {
  db.closings.all_with_key(it => it.to_review, drawer_key(drawer)).keys()
}

// What a supervisor is told of when `start` stops her, oldest first.
export query waiting_counts(_: Staff, db: State, drawer: DrawerName) -> List<WaitingCount> {
  claim never uses access.expected
  claim succeeds and every id: Text { result.any(it => it.id == id) == is_waiting(db, id, drawer) }
  claim if succeeds {
    every it in result {
      db.closings.row(it.id) is some(saved)
        and it.cashier == account.name_of(db, saved.cashier_id)
        and it.at == saved.final_count?.at
    }
  }

  waiting_ids(db, drawer).map(id => {
    closing = db.closings.get(id) else panic("it's in the index")
    WaitingCount {
      id,
      drawer: closing.drawer,
      cashier: account.name_of(db, closing.cashier_id),
      at: closing.final_count?.at else panic("its count is final"),
    }
  })
}

// `told_of` has the ids of the waiting counts that the supervisor has been told of.
export mutation start(
  _: Staff,
  edit db: State,
  edit tx: Tx,
  drawer: DrawerName,
  cashier_id: Text,
  expected: DrawerTotal,
  change_wanted: ChangeAmount,
  told_of: List<Text> = [],
) -> Text {
  claim never uses access.expected
  claim if succeeds {
    db.closings.row(result) is some(saved)
      and saved.drawer == drawer
      and saved.cashier_id == cashier_id
      and saved.change_wanted == change_wanted
      and saved.stage() is :counting
      and access.latest_total(db, result) == expected
  }

  // The same cash is never counted twice without her knowing.
  claim if succeeds {
    every id: Text {
      if is_waiting(old db, id, drawer) { told_of.has(id) }
    }
  }

  if not access.may_give_a_drawer_to(tx, cashier_id) {
    fail calls.invalid("Choose one of the cashiers who work here now.", field: "cashier_id")
  }

  if is_under_way(db, drawer) {
    fail calls.invalid("That drawer is already being counted.", field: "drawer")
  }

  if not waiting_ids(db, drawer).all(it => told_of.has(it)) {
    fail calls.invalid("That drawer's last count was waiting for review, so it wasn't started.")
      .with_code("count_waiting")
  }

  id = tx.new_id()
  started = Stamp { person_id: tx.user_id, at: tx.now }
  db.closings.insert(id, Closing { drawer, cashier_id, started, change_wanted, order: [:total] })
  db.expected.insert(id, Private(id, Expected {
    latest: ExpectedTotal { amount: expected, entered: started, is_after_count: false },
  }))

  id
}
