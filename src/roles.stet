// Each account has one role, which is saved as its rank (`user.role`). Rank decides who may manage
// whose account. It doesn't decide the rest: access.stet says what each role may do.
import calls

pub type Role = operator | quality | admin

// The gap is for roles that are added later, since a saved rank can't change its meaning.
pub table Role.rank(self) -> Int {
  :operator => 0
  :quality  => 1
  :admin    => 5
}

pub fn with_rank(rank: Int) -> Role {
  claim every role: Role {
    if rank == role.rank() { result == role }
  }

  if rank >= Role.admin.rank() { return :admin }
  if rank >= Role.quality.rank() { :quality } else { :operator }
}

pub fn check_at_least(rank: Int, least: Role) {
  if rank < least.rank() { fail calls.forbidden("You aren't allowed to do that.") }
}
