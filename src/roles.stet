// Each account has one role, which is saved as its rank (`user.role`). An export that takes `Staff`
// in place of `User` refuses anyone whose rank is below a marshal's.
import calls

pub type Role = hiker | marshal | organizer

// The gap is for roles that you add later, since a saved rank can't change its meaning.
pub table Role.rank(self) -> Int {
  :hiker     => 0
  :marshal   => 1
  :organizer => 5
}

pub fn with_rank(rank: Int) -> Role {
  if rank >= Role.organizer.rank() { return :organizer }
  if rank >= Role.marshal.rank() { :marshal } else { :hiker }
}

pub fn check_at_least(rank: Int, least: Role) {
  if rank < least.rank() { fail calls.forbidden("You aren't allowed to do that.") }
}
