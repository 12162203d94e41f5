// A person's own profile, which they can fill in before they're admitted.
import calls { Edit }
import server/backend { Now, Tx, User }
import ../share/career_fields { CareerField }
import ./access
import ./person { Person, Profile }
import ./state { State }

export query mine(user: User, db: State) -> Profile? { access.own_person(db, user.id).profile }

// `count` is how many requests have reached someone in the last 30 days.
pub data Load { count: Int, has_room: Bool }

export query load(user: User, db: State, now: Now) -> Load {
  Load { count: db.count_of(user.id, now), has_room: db.has_room(user.id, now) }
}

export mutation save(edit db: State, edit tx: Tx, change: Edit<Profile?>) -> Profile? {
  // Not even an admin changes their year this way, so an old form can't undo a correction.
  claim if (old db).people.row(old tx.user_id) is some(was)
      and was.is_admitted
      and was.profile is some(checked) {
    db.people.row(old tx.user_id)?.profile?.class_year == checked.class_year
  }

  me = access.own_person(db, tx.user_id)
  var profile = change.over(me.profile) else fail calls.invalid("Fill in your profile first.")
  if me.is_admitted
      and me.class_year() is some(checked_year)
      and profile.class_year != checked_year {
    fail calls.invalid("To change your class year, ask the alumni office.")
  }

  if profile.is_advising and profile.fields.is_empty() {
    fail calls.invalid("To give advice, choose at least one field.")
  }

  profile.fields = CareerField.all.filter(field => profile.fields.has(field))
  db.people.put(tx.user_id, Person { ..me, profile })
  profile
}
