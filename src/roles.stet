// Each account has one role, which is saved as its rank (`user.role`). An export that takes `Staff`
// in place of `User` refuses anyone whose rank is below the staff's.
import calls

pub type Role = member | staff | admin

// Accounts save these numbers, so none of them can change.
pub table Role.rank(self) -> Int {
  :member => 0
  :staff  => 1
  :admin  => 5
}

pub fn with_rank(rank: Int) -> Role {
  Role.all.filter(role => role.rank() <= rank).max_by(role => role.rank()) else :member
}

// ## What a rank allows

// Each can change the accounts of a lower rank, and admins can also change each other's. Nobody can
// change their own, so an admin is always left. Stet's sign-in holds each change to the same rule.
pub fn may_change(rank: Int, their_rank: Int, is_own: Bool) -> Bool {
  not is_own and (their_rank < rank or (their_rank == rank and rank >= Role.admin.rank()))
}

pub fn may_correct(rank: Int, their_rank: Int, is_own: Bool) -> Bool {
  may_change(rank, their_rank, is_own) or (is_own and rank >= Role.admin.rank())
}

pub fn may_invite(rank: Int, their_rank: Int) -> Bool {
  rank >= if their_rank == Role.member.rank() { Role.staff.rank() } else { Role.admin.rank() }
}

pub fn may_give_roles(rank: Int) -> Bool { rank >= Role.admin.rank() }

pub fn refuse_unless(is_allowed: Bool) {
  if not is_allowed { fail calls.forbidden("You aren't allowed to do that.") }
}
