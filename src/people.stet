// What staff and admins do to other people's accounts. roles.stet says who may do which.
//
// Nothing here sets a password or an address, since whoever can do that can sign in as anyone, and
// read what's private to them. People choose their own passwords, by a link that's mailed to them.
import calls { Edit }
import fields
import server/backend { After, Staff, Tx }
import server/members
import server/password_reset
import ./account_mail
import ./moving_on
import ./person { ClassYear, Person, Standing, UserName }
import ./roles
import ./roles { Role }
import ./state { database, State }

// If the role went to whoever joined first, a stranger could take over a new server. If no admin
// can sign in, a new ADMIN_EMAIL adds another, who can then disable the old ones.
pub fn add_first_admin() {
  members.add_admin_from_env_with(
    "ADMIN_EMAIL",
    "ADMIN_PASSWORD",
    database,
    Role.admin.rank(),
    (draft, admin) => {
      draft.state.people.insert(admin.id, Person { name: "Admin" })
    },
  )
}

pub data Account {
  key id: Text,
  name: UserName,
  class_year: ClassYear?,
  email: Text,
  role: Role,
  is_invited: Bool,
  invitations_sent: List<Text>,  // by address, and only those that are still open
  standing: Standing,
  may_change: Bool,
  may_correct: Bool,  // This is true whenever `may_change` is, and for an admin's own account.
}

pub Account is fields.Fields

export query list(staff: Staff) -> List<Account> {
  database.members().list().items.map(member => {
    owner = database.state().people.get(member.id) else panic("each account has a person")
    is_own = member.id == staff.id
    Account {
      id: member.id,
      name: owner.name,
      class_year: owner.class_year(),
      email: member.name,
      role: roles.with_rank(member.role),
      is_invited: member.invited,
      invitations_sent: addresses_invited_by(member.id),
      standing: owner.standing(),
      may_change: roles.may_change(staff.role, member.role, is_own),
      may_correct: roles.may_correct(staff.role, member.role, is_own),
    }
  })
}

// This leaves out the invitations that have been accepted.
pub fn addresses_invited_by(id: Str) -> List<Text> {
  database.state().open_invitations(database.members(), id).map(invitee => invitee.name)
}

// What the office checks against its records. Someone who has no profile has no class year.
pub data Particulars { name: UserName, class_year: ClassYear? }

export mutation correct(
  _staff: Staff,
  edit db: State,
  edit tx: Tx,
  id: Text,
  change: Edit<Particulars>,
) -> Particulars {
  claim if succeeds {
    (old tx).members.get(id) is some(account)
      and (account.role < old tx.role or old tx.role >= Role.admin.rank())
  }

  // It changes their name and their year, and nothing else.
  claim identical(db, State { ..old db, people: db.people })
    and db.people.differs_only_at((old db).people, id)
  claim if succeeds {
    (old db).people.row(id) is some(was)
      and db.people.row(id) is some(saved)
      and saved == Person { ..was, name: result.name, profile: saved.profile }
      and saved.class_year() == result.class_year
      and person.is_same_but_for_year(was.profile, saved.profile)
  }

  account = tx.members.get(id) else fail calls.not_found("There's no such person.")
  roles.refuse_unless(roles.may_correct(tx.role, account.role, id == tx.user_id))

  var owner = db.people.get(id) else panic("each account has a person")
  corrected = change.over(Particulars { name: owner.name, class_year: owner.class_year() })
  owner.name = corrected.name
  if edit owner.profile is some(profile) {
    profile.class_year = corrected.class_year else fail calls.invalid("Enter their class year.")
  } else if corrected.class_year is not none {
    fail calls.invalid("They have no class year until they've filled in their profile.")
  }

  db.people.put(id, owner)
  corrected
}

// Adds a member, and mails them a link. Until they've used it, inviting them again sends a new one.
// Checking the mail settings needs a port, which a transaction can't use. So this returns `After`,
// and Invitation's `save` is the transaction.
export mutation invite(_: Staff, name: UserName, email: Text, role: Role) -> After<Invitation, ()> {
  account_mail.check_can_send()
  After(Invitation { name, email, role })
}

data Invitation { name: UserName, email: Text, role: Role }

Invitation is backend.Change {
  fn save(self, staff: Staff, edit db: State, edit tx: Tx) {
    roles.refuse_unless(roles.may_invite(staff.role, @role.rank()))
    member = password_reset.invite(edit tx, @email, members.as_staff(staff), database)
    members.set_role(edit tx, member.id, @role.rank(), members.as_staff(staff), database)

    // Staff have vouched for whoever they invite, so that person needn't wait to be admitted.
    invitee = db.people.get(member.id) else Person { name: @name }
    if invitee.profile is not none { fail calls.invalid("They've already joined.") }
    db.people.put(member.id, Person {
      ..invitee,
      name: @name,
      is_admitted: true,
      is_disabled: member.disabled,
    })

    db.inviters.put(member.id, tx.user_id)
  }
}

// Removes someone who hasn't accepted, which ends their link and frees their address.
export mutation withdraw(staff: Staff, edit db: State, edit tx: Tx, id: Text) {
  members.withdraw_invitation(edit tx, id, members.as_staff(staff), database)
  if db.people.get(id)?.profile is not none { fail calls.invalid("They've already joined.") }
  db.people.remove(id)
  db.inviters.remove(id)
}

fn withdraw_all(staff: Staff, edit db: State, edit tx: Tx, invitees: [members.Member]) {
  claim if succeeds { has_only_lost_invitees(old db, db) }

  for invitee in invitees {
    invariant has_only_lost_invitees(old db, db)

    withdraw(staff, edit db, edit tx, invitee.id)
  }
}

// Nobody who has a profile is touched, and nor is anything that they've saved.
spec fn has_only_lost_invitees(before: State, after: State) -> Bool {
  identical(after, State { ..before, people: after.people, inviters: after.inviters })
    and every id: Text {
      after.people.row(id) == before.people.row(id)
        or (after.people.row(id) is none and before.people.row(id)?.profile is none)
    }
}

// Lowering a role withdraws the invitations that its owner could no longer send.
export mutation set_role(staff: Staff, edit db: State, edit tx: Tx, id: Text, role: Role) {
  roles.refuse_unless(roles.may_give_roles(staff.role))
  is_lowered = tx.members.get(id) is some(account) and role.rank() < account.role
  members.set_role(edit tx, id, role.rank(), members.as_staff(staff), database)
  if not is_lowered { return }
  too_high =
    db.open_invitations(tx.members, id).filter(it => not roles.may_invite(role.rank(), it.role))
  withdraw_all(staff, edit db, edit tx, too_high)
}

// For someone who has left. They're signed out and can't sign in, and their rows stay. Their
// invitations are withdrawn, since one may be to an address of their own.
export mutation set_disabled(
  staff: Staff,
  edit db: State,
  edit tx: Tx,
  id: Text,
  is_disabled: Bool,
) {
  if is_disabled {
    members.disable(edit tx, id, members.as_staff(staff), database)
  } else {
    members.enable(edit tx, id, members.as_staff(staff), database)
  }

  _ = db.people.update(id, owner => { owner.is_disabled = is_disabled })
  if is_disabled {
    moving_on.go_on_without(edit db, id, tx.now)
    withdraw_all(staff, edit db, edit tx, db.open_invitations(tx.members, id))
  }
}
