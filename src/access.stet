// Who may see and do what. Queries and mutations get their rows from these functions, and don't
// test the user themselves.
import calls
import server/members { Member }
import ./roles

// Supervisors see every total, so a drawer is only ever given to a cashier.
pub fn may_be_given_a_drawer(member: Member) -> Bool {
  roles.with_rank(member.role) is :cashier and not member.disabled
}
