// The supervisors' board, where a closing is started and followed.
import calls
import unicode
import server/backend { Staff, Tx }
import server/private_rows { Private }
import ../share/money { ChangeAmount, DrawerTotal }
import ./access
import ./account
import ./closing { Closing, DrawerName, Expected, Figure, Stamp }
import ./state { database, State }
import ./summaries
import ./summaries { Summary }

pub data Cashier { key id: Text, name: Text }

// The closings that haven't been signed off or canceled, oldest first.
export query open_closings(staff: Staff, db: State) -> List<Summary> {
  db.closings
    .all_by(it => it.unfinished)
    .map(row => summaries.of(db, staff, row.key(), row.value()))
}

// The people who can be given a drawer.
export query cashiers(_: Staff) -> List<Cashier> {
  database.members()
    .list().items
    .filter(access.may_be_given_a_drawer)
    .map(member => Cashier { id: member.id, name: account.name_of(database.state(), member.id) })
    .sorted_by(cashier => unicode.name_key(cashier.name))
}

export mutation start(
  _: Staff,
  edit db: State,
  edit tx: Tx,
  drawer: DrawerName,
  cashier_id: Text,
  expected: DrawerTotal,
  change_wanted: ChangeAmount,
) -> Text {
  is_cashier = tx.members.get(cashier_id) is some(member) and access.may_be_given_a_drawer(member)
  if not is_cashier or cashier_id == tx.user_id {
    fail calls.invalid("Choose one of the cashiers who work here now.", field: "cashier_id")
  }

  if db.closings.find(it => it.under_way, unicode.name_key(drawer)) is not none {
    fail calls.invalid("That drawer is already being counted.", field: "drawer")
  }

  id = tx.new_id()
  started = Stamp { person_id: tx.user_id, at: tx.now }
  db.closings.insert(id, Closing { drawer, cashier_id, started, change_wanted })
  db.expected.insert(id, Private(id, Expected {
    latest: Figure { amount: expected, entered: started },
  }))

  id
}
