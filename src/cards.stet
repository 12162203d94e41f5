// What one member is shown of another.
import ../share/career_fields { CareerField }
import ./access { Member }
import ./person { Person }
import ./state { State }

// This leaves out whether they're willing to advise, which would help an asker to guess who had
// declined.
pub data Card {
  key id: Text,
  name: Text,
  class_year: Int,
  occupation: Text,
  city: Text,
  fields: List<CareerField>,
}

// Someone who has no profile has no card.
pub fn make_card(id: Str, shown: Person) -> Card? {
  person.Profile { class_year, occupation, city, fields, .. } = try shown.profile
  Card { id, name: shown.name, class_year, occupation, city, fields }
}

// `id` has to be someone who is or was a member.
pub fn card_of(db: State, _viewer: Member, id: Str) -> Card {
  shown = db.people.get(id) else panic("a member is never removed")
  make_card(id, shown) else panic("a member has a profile")
}

// Something that a person wrote about a request.
pub data Letter { author: Card, text: Text, sent_at: Moment }

pub fn letter_by(db: State, viewer: Member, request_id: Str, author: Str) -> Letter? {
  message = try access.message(db, viewer, request_id, author)
  Letter { author: card_of(db, viewer, author), text: message.text, sent_at: message.sent_at }
}
