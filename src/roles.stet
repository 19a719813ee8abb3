// Each account has one role, which is saved as its rank (`user.role`). An export that takes `Staff`
// in place of `User` refuses anyone whose rank is below an agent's.
import calls

pub type Role = traveler | agent | supervisor | admin

// A saved rank can't change its meaning, so the gaps leave room for a new role.
pub table Role.rank(self) -> Int {
  :traveler   => 0
  :agent      => 1
  :supervisor => 3
  :admin      => 5
}

pub fn with_rank(rank: Int) -> Role {
  Role.all.filter(role => role.rank() <= rank).max_by(role => role.rank()) else :traveler
}

pub fn check_at_least(rank: Int, least: Role) {
  if rank < least.rank() { fail calls.forbidden("You aren't allowed to do that.") }
}
