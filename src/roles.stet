// Each account has one role, which is saved as its rank (`user.role`). An export that takes `Staff`
// in place of `User` refuses anyone whose rank is below an officer's.
import calls

pub type Role = warden | officer | admin

// Accounts are saved with these numbers, so none can change its meaning.
pub table Role.rank(self) -> Int {
  :warden  => 0
  :officer => 1
  :admin   => 5
}

pub fn with_rank(rank: Int) -> Role {
  Role.all.filter(role => role.rank() <= rank).max_by(role => role.rank()) else :warden
}

pub fn is_officer(rank: Int) -> Bool { rank >= Role.officer.rank() }

pub fn check_at_least(rank: Int, least: Role) {
  if rank < least.rank() { fail calls.forbidden("You aren't allowed to do that.") }
}
