// What the directory and the search for names have in common.
import calls
import ./access { Member }
import ./state { State }

// Each search reads every member, and the time to read the directory's Query also grows with the
// square of its size.
const max_search_bytes = 4_000

pub fn check_size(bytes: Int) {
  if bytes > max_search_bytes { fail calls.invalid("That search is too long.") }
}

// Those whom a member's search can find, from the oldest account to the newest.
pub fn other_members(db: State, me: Member) -> List<Text> {
  db.people.all().keys().filter(id => id != me.id and db.is_member(id))
}
