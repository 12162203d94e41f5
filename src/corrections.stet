// The office corrects names and class years.
part of people

// What the office checks against its records. Someone who has no profile has no class year.
pub data Particulars { name: UserName, class_year: ClassYear? }

export mutation correct(
  _staff: Staff,
  edit db: State,
  edit tx: Tx,
  id: Text,
  change: Edit<Particulars>,
) -> Particulars {
  claim if succeeds {
    (old tx).members.get(id) is some(account)
      and (account.role < old tx.role or old tx.role >= Role.admin.rank())
  }

  // It changes their name and their year, and nothing else.
  claim identical(db, State { ..old db, people: db.people })
    and db.people.differs_only_at((old db).people, id)
  claim if succeeds {
    (old db).people.row(id) is some(was)
      and db.people.row(id) is some(saved)
      and saved == Person { ..was, name: result.name, profile: saved.profile }
      and saved.class_year() == result.class_year
      and person.is_same_but_for_year(was.profile, saved.profile)
  }

  account = tx.members.get(id) else fail calls.not_found("There's no such person.")
  roles.refuse_unless(roles.may_correct(tx.role, account.role, id == tx.user_id))

  var owner = db.people.get(id) else panic("each account has a person")
  corrected = change.over(Particulars { name: owner.name, class_year: owner.class_year() })
  owner.name = corrected.name
  if edit owner.profile is some(profile) {
    profile.class_year = corrected.class_year else fail calls.invalid("Enter their class year.")
  } else if corrected.class_year is not none {
    fail calls.invalid("They have no class year until they've filled in their profile.")
  }

  db.people.put(id, owner)
  corrected
}
