// Each account has one role, which is saved as its rank (`user.role`). An export that takes `Staff`
// in place of `User` refuses anyone but a manager.

pub type Role = resident | manager

// The gap is for roles that are added later, since a saved rank can't change its meaning.
pub table Role.rank(self) -> Int {
  :resident => 0
  :manager  => 5
}

pub fn is_manager(rank: Int) -> Bool { rank >= Role.manager.rank() }

pub fn with_rank(rank: Int) -> Role {
  if is_manager(rank) { :manager } else { :resident }
}
