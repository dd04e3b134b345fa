// Each account has one role, which is saved as its rank (`user.role`). Only an admin can call an
// export that takes `Staff`. A higher rank doesn't include a lower: an admin isn't a specialist.
pub type Role = auditor | specialist | admin

// The gap is for roles that are added later, since a saved rank can't change its meaning.
pub table Role.rank(self) -> Int {
  :auditor    => 0
  :specialist => 1
  :admin      => 5
}

pub fn with_rank(rank: Int) -> Role {
  Role.all.filter(role => role.rank() <= rank).max_by(role => role.rank()) else :auditor
}
