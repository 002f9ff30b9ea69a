// What supervisors and managers do to other people's accounts. Each can change those of a lower
// rank, and managers can also demote or disable each other. Nobody can change their own, so a
// manager is always left. Stet's `Staff` is a caller in either role.
//
// Nothing here sets a password or an address, since whoever can do that can sign in as anyone, and
// read what's private to them. People choose their own passwords, by a link that's mailed to them.
import calls
import settings
import server/backend { After, Staff, Tx }
import server/config
import server/members
import server/password_reset
import ./account
import ./account { UserName }
import ./account_mail
import ./roles
import ./roles { Role }
import ./state { database, State }

// If the role went to whoever joined first, a stranger could take over a new server. If no manager
// can sign in, a new ADMIN_EMAIL adds another, who can then disable the old ones.
pub fn add_first_manager() {
  name = UserName.of("{settings.text("ADMIN_NAME") else "Store manager"}")
    else fail config.invalid("ADMIN_NAME", "set it to a name of up to 100 characters")

  members.add_admin_from_env_with(
    "ADMIN_EMAIL",
    "ADMIN_PASSWORD",
    database,
    Role.manager.rank(),
    (draft, manager) => { draft.state.names.insert(manager.id, name) },
  )
}

pub data Person {
  key id: Text,
  name: Text,
  email: Text,
  role: Role,
  is_invited: Bool,
  is_disabled: Bool,
  may_change: Bool,
}

export query list(caller: Staff) -> List<Person> {
  database.members().list().items.map(member => Person {
    id: member.id,
    name: account.name_of(database.state(), member.id),
    email: member.name,
    role: roles.with_rank(member.role),
    is_invited: member.invited,
    is_disabled: member.disabled,
    may_change: member.role < caller.role
      or (member.role == caller.role
        and caller.role >= Role.manager.rank()
        and member.id != caller.id),
  })
}

// Adds a member, and mails them a link. Until they've used it, inviting them again sends a new one.
// Checking the mail settings needs a port, which a transaction can't use. So this returns `After`,
// and Invitation's `save` is the transaction.
export mutation invite(_: Staff, name: UserName, email: Text, role: Role) -> After<Invitation, ()> {
  account_mail.check_can_send()
  After(Invitation { name, email, role })
}

data Invitation { name: UserName, email: Text, role: Role }

Invitation is backend.Change {
  fn save(self, caller: Staff, edit db: State, edit tx: Tx) {
    if @role is not :cashier { roles.check_at_least(caller.role, :manager) }
    member = password_reset.invite(edit tx, @email, members.as_staff(caller), database)
    members.set_role(edit tx, member.id, @role.rank(), members.as_staff(caller), database)

    // Someone who is invited again keeps their id. Failing takes back the new link and its mail.
    if db.names.get(member.id) is some(was) and was != @name and db.is_on_a_closing(member.id) {
      fail calls.invalid(
        "A closing names {was}, who was invited at that address. To use it for someone else, delete {was}'s invitation first.",
        field: "email",
      )
    }

    db.names.put(member.id, @name)
  }
}

// Removes someone who hasn't accepted, which ends their link and frees their address. Their
// name stays, since they may have been given a drawer.
export mutation withdraw(caller: Staff, edit _db: State, edit tx: Tx, id: Text) {
  members.withdraw_invitation(edit tx, id, members.as_staff(caller), database)
}

export mutation set_role(caller: Staff, edit _db: State, edit tx: Tx, id: Text, role: Role) {
  roles.check_at_least(caller.role, :manager)
  members.set_role(edit tx, id, role.rank(), members.as_staff(caller), database)
}

// For someone who has left. They're signed out and can't sign in, and their rows stay.
export mutation set_disabled(
  caller: Staff,
  edit _db: State,
  edit tx: Tx,
  id: Text,
  is_disabled: Bool,
) {
  if is_disabled {
    members.disable(edit tx, id, members.as_staff(caller), database)
  } else {
    members.enable(edit tx, id, members.as_staff(caller), database)
  }
}
