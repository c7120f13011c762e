// Each account has one role, which is saved as its rank (`user.role`). An export that takes `Staff`
// in place of `User` refuses anyone below a manager. Whoever joins starts as an engraver.
import calls

pub type Role = engraver | editor | manager | admin

// The gaps are for later roles, since a saved rank can't change its meaning.
pub table Role.rank(self) -> Int {
  :engraver => 0
  :editor   => 2
  :manager  => 4
  :admin    => 6
}

// Every other claim about a role goes by these ranks. Whoever joins is given rank 0, which mustn't
// make them anything but an engraver.
claim 0 == Role.engraver.rank()
  and Role.engraver.rank() < Role.editor.rank() < Role.manager.rank() < Role.admin.rank()

pub fn with_rank(rank: Int) -> Role {
  Role.all.filter(role => role.rank() <= rank).max_by(role => role.rank()) else :engraver
}

pub fn check_at_least(rank: Int, least: Role) {
  if rank < least.rank() { fail calls.forbidden("You aren't allowed to do that.") }
}
