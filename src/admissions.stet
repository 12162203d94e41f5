// Staff admit each newcomer to the network.
import calls { Seen }
import server/backend { Staff, Tx }
import ./cards { Card }
import ./notices
import ./people
import ./person { Person }
import ./state { database, State }

// Staff decide on the `application`. If it changes before they've done so, they look again.
// Only one who is already staff can have `invitations_sent`, which turning them away withdraws.
pub data Applicant { application: Card, email: Text, invitations_sent: List<Text> }

export query waiting(_staff: Staff) -> List<Applicant> {
  database.members().list().items.filter_map(account => {
    newcomer = try database.state().people.get(account.id)
    Applicant {
      application: try application_of(account.id, newcomer),
      email: account.name,
      invitations_sent: people.addresses_invited_by(account.id),
    }
  })
}

export mutation admit(_staff: Staff, edit db: State, edit tx: Tx, seen: Seen<Card>) {
  id = seen.value.id
  if db.people.get(id)?.is_admitted == true { return }
  db.people.put(id, Person { ..still_waiting(db, seen), is_admitted: true })
  notices.tell_admitted(edit tx, id)
}

export mutation turn_away(staff: Staff, edit db: State, edit tx: Tx, seen: Seen<Card>) {
  _ = still_waiting(db, seen)
  people.set_disabled(staff, edit db, edit tx, seen.value.id, true)
}

// Refuses a decision unless the application is as it was seen, and nobody else has decided it.
fn still_waiting(db: State, seen: Seen<Card>) -> Person {
  id = seen.value.id
  newcomer = db.people.get(id) else fail calls.not_found("There's no such person.")
  application =
    application_of(id, newcomer) else fail calls.invalid("They aren't waiting to be admitted.")
  seen.check_unchanged(application)
  newcomer
}

fn application_of(id: Str, newcomer: Person) -> Card? {
  if newcomer.standing() != :waiting { return none }
  cards.make_card(id, newcomer)
}
