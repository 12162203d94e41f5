// Who can be put on the list of people whom a request is kept from. No refusal here depends on
// where the request has been, or an asker could try names to learn who had it or had declined.
import calls
import ../share/kept_from_limit { max_kept_from }
import ./state { State }

pub fn of(db: State, asker: Str, picked: [Text]) -> Set<Text> {
  claim if succeeds {
    every person: Text { result.has(person) == picked.has(person) }
  }

  claim if succeeds {
    result.size <= 5 and every person in picked { person != asker and db.is_member(person) }
  }

  var list = Set<Text>()
  for person in picked { add(db, asker, edit list, person) }
  list
}

pub fn add(db: State, asker: Str, edit list: Set<Text>, person: Str) {
  claim succeeds == may_add(db, asker, old list, person)
  claim if succeeds {
    every other: Text {
      list.has(other) == (other == person or (old list).has(other))
    }
  }

  if list.has(person) { return }
  if person == asker { fail calls.invalid("Choose someone other than yourself.") }
  if not db.is_member(person) {
    fail calls.invalid("Someone you picked isn't in the network.")
  }

  if list.size >= max_kept_from {
    fail calls.invalid("You can keep a request from up to {max_kept_from} people.")
  }

  list.add(person)
}

pub spec fn may_add(db: State, asker: Str, list: Set<Text>, person: Str) -> Bool {
  list.has(person) or (person != asker and db.is_member(person) and list.size < 5)
}
