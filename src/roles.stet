// Each account has one role, which is saved as its rank (`user.role`). An export that takes `Staff`
// in place of `User` refuses anyone who is below a lab manager.
import calls

// Someone who joins by themselves is a newcomer, until a manager lets them in.
pub type Role = newcomer | scientist | manager | admin

// The gap is for roles that are added later, since a saved rank can't change its meaning.
pub table Role.rank(self) -> Int {
  :newcomer  => 0
  :scientist => 1
  :manager   => 3
  :admin     => 5
}

// The claims about who may do what go by these ranks, and would say nothing if two were equal.
// Anyone who joins is given 0.
pub proof fn ranks_are_in_order() {
  claim 0 == Role.newcomer.rank() < Role.scientist.rank() < Role.manager.rank() < Role.admin.rank()
}

pub fn with_rank(rank: Int) -> Role {
  Role.all.filter(role => role.rank() <= rank).max_by(role => role.rank()) else :newcomer
}

pub fn check_at_least(rank: Int, least: Role) {
  if rank < least.rank() { fail calls.forbidden("You aren't allowed to do that.") }
}
