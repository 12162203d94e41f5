// What one member is shown of another. It has no email address.
import ./access { Member }
import ./person { Profile }
import ./state { State }

pub data Card { key id: Text, name: Text, profile: Profile }

// `id` has to be someone who is or was a member. Such a person is never removed.
pub fn card_of(db: State, _viewer: Member, id: Str) -> Card {
  shown = db.people.get(id) else panic("a member is never removed")
  Card { id, name: shown.name, profile: shown.profile else panic("a member has a profile") }
}

// Something that a person wrote about a request.
pub data Letter { author: Card, text: Text, sent_at: Moment }

pub fn letter_by(db: State, viewer: Member, request_id: Str, author: Str) -> Letter? {
  message = try access.message(db, viewer, request_id, author)
  Letter { author: card_of(db, viewer, author), text: message.text, sent_at: message.sent_at }
}
