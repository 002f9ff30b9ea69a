// What the server saves, and the rules that it follows. Rows are held in memory, and each change is
// synced to a log on disk before the reply is sent.
import unicode
import server/members
import server/saved_state
import server/store
import ./closing { Closing }
import ./roles { Role }

// A form shows the message that follows each `where`.
pub type UserName = Text
  where not it.is_blank() and it.char_count() <= 100, "Enter a name of up to 100 characters."

pub data ClosingIndexes {
  under_way: store.Index<Text>,  // by the drawer's name, while it's being counted
}

pub ClosingIndexes is store.Indexes<Text, Closing> {
  fn add_keys(edit self, _id: Text, closing: Closing) {
    @under_way.add_unique(unicode.name_key(closing.drawer))
  }
}

pub type State {
  // By user id. Show these to others, and not email addresses.
  pub names: store.Table<Text, UserName> = store.Table(),

  // By an id that sorts in the order that they were started.
  pub closings: store.Table<Text, Closing, store.InMemory, ClosingIndexes> = store.Table(),
}

pub State is store.Tables

pub const database = saved_state.Database<State>.new()

// Users sign in with an email address that they've shown is theirs. Their session is in a cookie.
pub const store_options: saved_state.Options = saved_state.Options {
  members: members.Options {
    token_transport: :cookie,
    names: :confirmed_emails,
    // So that a manager who leaves can be removed by another.
    top_role: Role.manager.rank(),
  },
}

pub State is saved_state.Stored {
  keeps_members = true
  keeps_jobs = true
  staff_role = Role.supervisor.rank()  // The lowest rank for an export that takes `Staff`.

  // This runs after every change. If a rule is broken, nothing is saved.
  fn rules(before: State, after: State, edit tx: saved_state.Tx) {
    State { names, closings } = after
    is_supervisor = tx.role >= Role.supervisor.rank()

    only_own_name = names.all_changes(before.names, (member_id, _, _) => member_id == tx.user_id)
    tx.guard_rule("only a supervisor can set someone else's name", only_own_name or is_supervisor)

    properly_started = closings.all_changes(before.closings, (_, was, now) => {
      closing = now else return false
      if was is some(earlier) {
        (closing.drawer, closing.cashier_id, closing.started)
          == (earlier.drawer, earlier.cashier_id, earlier.started)
      } else {
        is_supervisor
          and closing.started.person_id == tx.user_id
          and closing.cashier_id != tx.user_id
      }
    })

    tx.guard_rule(
      "a supervisor starts a closing for someone else, and it's never reassigned or deleted",
      properly_started,
    )
  }
}
