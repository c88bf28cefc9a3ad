// Each account has one role, which is saved as its rank (`user.role`). An export that takes `Staff`
// in place of `User` refuses anyone whose rank is below a dispatcher's.
import calls

pub type Role = caretaker | dispatcher | admin

// Accounts are saved with these ranks, so none can be renumbered.
pub table Role.rank(self) -> Int {
  :caretaker  => 0
  :dispatcher => 1
  :admin      => 5
}

pub fn with_rank(rank: Int) -> Role {
  Role.all.filter(role => role.rank() <= rank).max_by(role => role.rank()) else :caretaker
}

pub fn check_at_least(rank: Int, least: Role) {
  if rank < least.rank() { fail calls.forbidden("You aren't allowed to do that.") }
}

// An admin can do all that a dispatcher can.
pub fn can_dispatch(rank: Int) -> Bool { rank >= Role.dispatcher.rank() }
