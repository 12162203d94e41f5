// Who may see and do what. Queries and mutations get their rows from these functions, and don't
// test the user themselves.
import calls
import ./person { Person }
import ./state { State }

pub fn own_person(db: State, user_id: Str) -> Person {
  db.people.get(user_id) else panic("a person is saved with each account")
}

// A caller who belongs to the network. Only this module can make one, so a function that takes a
// Member can't be reached by a newcomer.
pub check Member { pub readonly id: Text }

pub fn member(db: State, user_id: Str) -> Member {
  claim succeeds == db.is_member(user_id)
  claim if succeeds { result.id == user_id }

  if not db.is_member(user_id) {
    fail calls.forbidden(
      "This opens once you've filled in your profile and staff have admitted you."
    )
  }

  Member { id: user_id }
}
