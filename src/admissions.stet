// Staff admit each newcomer to the network.
import calls { Seen }
import server/backend { Staff, Tx }
import ./cards { Card }
import ./notices
import ./person { Person }
import ./state { database, State }

// Staff decide on the `application`. If it changes before they've done so, they look again.
pub data Applicant { application: Card, email: Text }

export query waiting(_staff: Staff) -> List<Applicant> {
  database.members().list().items.filter_map(account => {
    newcomer = try database.state().people.get(account.id)
    Applicant { application: try application_of(account.id, newcomer), email: account.name }
  })
}

export mutation admit(_staff: Staff, edit db: State, edit tx: Tx, seen: Seen<Card>) {
  id = seen.value.id
  newcomer = db.people.get(id) else fail calls.not_found("There's no such person.")
  if newcomer.is_admitted { return }
  application =
    application_of(id, newcomer) else fail calls.invalid("They aren't waiting to be admitted.")
  seen.check_unchanged(application)
  db.people.put(id, Person { ..newcomer, is_admitted: true })
  notices.tell_admitted(edit tx, id)
}

fn application_of(id: Str, newcomer: Person) -> Card? {
  if newcomer.standing() != :waiting { return none }
  cards.make_card(id, newcomer)
}
