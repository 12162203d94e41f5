// Invitations. `State.inviters` has who sent each, and the invited account says whether it has been
// accepted.
part of people

// ## Sending one

// Adds a member, and mails them a link. Until they've used it, inviting them again sends a new one.
// Checking the mail settings needs a port, which a transaction can't use. So this returns `After`,
// and Invitation's `save` is the transaction.
export mutation invite(_: Staff, name: UserName, email: Text, role: Role) -> After<Invitation, ()> {
  account_mail.check_can_send()
  After(Invitation { name, email, role })
}

data Invitation { name: UserName, email: Text, role: Role }

Invitation is backend.Change {
  fn save(self, staff: Staff, edit db: State, edit tx: Tx) {
    roles.refuse_unless(roles.may_invite(staff.role, @role.rank()))
    member = password_reset.invite(edit tx, @email, members.as_staff(staff), database)
    members.set_role(edit tx, member.id, @role.rank(), members.as_staff(staff), database)

    // Staff have vouched for whoever they invite, so that person needn't wait to be admitted.
    invitee = db.people.get(member.id) else Person { name: @name }
    if invitee.profile is not none { fail calls.invalid("They've already joined.") }
    db.people.put(member.id, Person {
      ..invitee,
      name: @name,
      is_admitted: true,
      is_disabled: member.disabled,
    })

    db.inviters.put(member.id, tx.user_id)
  }
}

// ## Those that are open

// The accounts that `sender` was the last to invite, and whose invitations haven't been accepted.
pub fn open_invitations(db: State, accounts: members.Members, sender: Str) -> List<members.Member> {
  invitees = db.inviters.all_with_key(it => it.sender, sender).keys()
  invitees.filter_map(id => accounts.get(id)).filter(account => account.invited)
}

pub fn addresses_invited_by(sender: Str) -> List<Text> {
  open_invitations(database.state(), database.members(), sender).map(invitee => invitee.name)
}

// ## Withdrawing them

// Removes someone who hasn't accepted, which ends their link and frees their address.
export mutation withdraw(staff: Staff, edit db: State, edit tx: Tx, id: Text) {
  members.withdraw_invitation(edit tx, id, members.as_staff(staff), database)
  if db.people.get(id)?.profile is not none { fail calls.invalid("They've already joined.") }
  db.people.remove(id)
  db.inviters.remove(id)
}

fn withdraw_all(staff: Staff, edit db: State, edit tx: Tx, invitees: [members.Member]) {
  // The rules are proved of each change that calls this, and the prover can't work out for itself
  // that the loop leaves members alone. Without this claim, rules 2 and 13 aren't proved of
  // disabling someone.
  claim if succeeds { has_only_lost_invitees(old db, db) }

  for invitee in invitees {
    invariant has_only_lost_invitees(old db, db)

    withdraw(staff, edit db, edit tx, invitee.id)
  }
}

// Nobody who has a profile is touched, and nor is anything that they've saved.
spec fn has_only_lost_invitees(before: State, after: State) -> Bool {
  identical(after, State { ..before, people: after.people, inviters: after.inviters })
    and every id: Text {
      after.people.row(id) == before.people.row(id)
        or (after.people.row(id) is none and before.people.row(id)?.profile is none)
    }
}
