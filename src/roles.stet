// Each account has one role, which is saved as its rank (`user.role`). An export that takes `Staff`
// in place of `User` refuses anyone whose rank is below the staff's.

pub type Role = responder | coordinator | admin

// The gap is for roles that you add later, since a saved rank can't change its meaning.
pub table Role.rank(self) -> Int {
  :responder   => 0
  :coordinator => 1
  :admin       => 5
}

// The rules compare ranks with a coordinator's, so they'd still be proved if a responder had it.
claim Role.responder.rank() == 0
claim Role.responder.rank() < Role.coordinator.rank() < Role.admin.rank()

pub fn with_rank(rank: Int) -> Role {
  Role.all.filter(role => role.rank() <= rank).max_by(role => role.rank()) else :responder
}
