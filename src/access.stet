// Who may see and do what. Queries and mutations get their rows from these functions, and don't
// test the user themselves.
import ./person { Person }
import ./state { State }

pub fn own_person(db: State, user_id: Str) -> Person {
  db.people.get(user_id) else panic("a person is saved with each account")
}
