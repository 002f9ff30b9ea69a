// Each account has one role, which is saved as its rank (`user.role`). An export that takes `Staff`
// in place of `User` is for supervisors and managers, and refuses a cashier.
import calls

pub type Role = cashier | supervisor | manager

// The gap is for roles that you add later, since a saved rank can't change its meaning.
pub table Role.rank(self) -> Int {
  :cashier    => 0
  :supervisor => 1
  :manager    => 5
}

pub fn with_rank(rank: Int) -> Role {
  Role.all.filter(role => role.rank() <= rank).max_by(role => role.rank()) else :cashier
}

pub fn check_at_least(rank: Int, least: Role) {
  if rank < least.rank() { fail calls.forbidden("You aren't allowed to do that.") }
}
