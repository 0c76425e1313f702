// Each account has one role, which is saved as its rank (`user.role`). An export that takes `Staff`
// in place of `User` is only for keepers.

pub type Role = reporter | keeper

// The gap is for roles that may be added later, since a saved rank can't change its meaning.
pub table Role.rank(self) -> Int {
  :reporter => 0
  :keeper   => 5
}

pub fn with_rank(rank: Int) -> Role {
  if rank >= Role.keeper.rank() { :keeper } else { :reporter }
}
