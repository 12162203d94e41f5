// Who can be put on the list of people whom a request is kept from. No refusal here depends on
// where the request has been, or an asker could try names to learn who had it or had declined.
import calls
import ../share/list_size { max_kept_from }
import ./state { State }

pub fn list_of(db: State, asker: Str, picked: [Text]) -> Set<Text> {
  var list = Set<Text>()
  for person in picked { add(db, asker, edit list, person) }
  list
}

pub fn add(db: State, asker: Str, edit list: Set<Text>, person: Str) {
  if list.has(person) { return }
  if person == asker { fail calls.invalid("Choose someone other than yourself.") }
  if not db.is_member(person) {
    fail calls.invalid("Someone you picked isn't in the network.")
  }

  if list.size >= max_kept_from {
    fail calls.invalid("You can keep a request from up to {max_kept_from} people.")
  }

  list.add(person)
}
