// What staff and admins do to other people's accounts. roles.stet says who may do which.
//
// Nothing here sets a password or an address, since whoever can do that can sign in as anyone, and
// read what's private to them. People choose their own passwords, by a link that's mailed to them.
//
// An export's address has its module's name, and open pages go on calling that after a deploy. So
// these two files are parts of this module, and the page calls theirs as `Server.people` too.
part corrections, invitations

import calls { Edit }
import fields
import server/backend { After, Staff, Tx }
import server/members
import server/password_reset
import ./account_mail
import ./moving_on
import ./person { ClassYear, Person, Standing, UserName }
import ./roles
import ./roles { Role }
import ./state { database, State }

pub data Account {
  key id: Text,
  name: UserName,
  class_year: ClassYear?,
  email: Text,
  role: Role,
  is_invited: Bool,
  invitations_sent: List<Text>,  // by address, and only those that are still open
  standing: Standing,
  may_change: Bool,
  may_correct: Bool,  // This is true whenever `may_change` is, and for an admin's own account.
}

pub Account is fields.Fields

export query list(staff: Staff) -> List<Account> {
  database.members().list().items.map(member => {
    owner = database.state().people.get(member.id) else panic("each account has a person")
    is_own = member.id == staff.id
    Account {
      id: member.id,
      name: owner.name,
      class_year: owner.class_year(),
      email: member.name,
      role: roles.with_rank(member.role),
      is_invited: member.invited,
      invitations_sent: addresses_invited_by(member.id),
      standing: owner.standing(),
      may_change: roles.may_change(staff.role, member.role, is_own),
      may_correct: roles.may_correct(staff.role, member.role, is_own),
    }
  })
}

// Lowering a role withdraws the invitations that its owner could no longer send.
export mutation set_role(staff: Staff, edit db: State, edit tx: Tx, id: Text, role: Role) {
  roles.refuse_unless(roles.may_give_roles(staff.role))
  is_lowered = tx.members.get(id) is some(account) and role.rank() < account.role
  members.set_role(edit tx, id, role.rank(), members.as_staff(staff), database)
  if not is_lowered { return }
  too_high =
    open_invitations(db, tx.members, id).filter(it => not roles.may_invite(role.rank(), it.role))
  withdraw_all(staff, edit db, edit tx, too_high)
}

// For someone who has left. They're signed out and can't sign in, and their rows stay. Their
// invitations are withdrawn, since one may be to an address of their own.
export mutation set_disabled(
  staff: Staff,
  edit db: State,
  edit tx: Tx,
  id: Text,
  is_disabled: Bool,
) {
  if is_disabled {
    members.disable(edit tx, id, members.as_staff(staff), database)
  } else {
    members.enable(edit tx, id, members.as_staff(staff), database)
  }

  _ = db.people.update(id, owner => { owner.is_disabled = is_disabled })
  if is_disabled {
    moving_on.go_on_without(edit db, id, tx.now)
    withdraw_all(staff, edit db, edit tx, open_invitations(db, tx.members, id))
  }
}
