// Whom a member knows, and the directory in which they find more people.
import calls
import fields
import text_search
import extra/data_table { Query, ServerPage }
import server/backend { Tx, User }
import ./access { Member }
import ./cards { Card, card_of }
import ./searching
import ./state { State }

// How someone stands with the viewer. A "no" isn't shown to the person whom it's about, so for
// them it stays `awaiting_them`. Someone is `away` if the viewer knows them, and they're disabled.
pub type Relation = acquainted | awaiting_them | awaiting_you | away | stranger

pub data Contact { card: Card, relation: Relation }

pub Contact is fields.Fields

fn relation_to(db: State, me: Member, id: Str) -> Relation {
  match (db.knows.get((me.id, id)), db.knows.get((id, me.id))) {
    (some(true), _) if not db.is_member(id) => :away
    (some(true), some(true)) => :acquainted
    (some(true), _) => :awaiting_them
    (none, some(true)) if db.is_member(id) => :awaiting_you
    else => :stranger
  }
}

fn contact_of(db: State, me: Member, id: Str) -> Contact {
  Contact { card: card_of(db, me, id), relation: relation_to(db, me, id) }
}

// Everyone whom the member has said anything about, or who has said anything about them.
fn linked_to(db: State, me: Member) -> List<Text> {
  claim every id: Text {
    if db.knows.row((me.id, id)) is some(true) { result.has(id) }
  }

  named_by_me = db.knows.all().under(me.id).keys().map(key => key.1)
  naming_me = db.knows.all_with_key(it => it.about, me.id).keys().map(key => key.0)
  named_by_me + naming_me.filter(id => not db.knows.has((me.id, id)))
}

// Gives everyone who isn't a stranger, by name.
export query mine(user: User, db: State) -> List<Contact> {
  // A member sees everyone whom they've said that they know, and nobody else who isn't a member.
  claim if succeeds {
    every id: Text {
      if db.knows.row((user.id, id)) is some(true) {
        any it in result { it.card.id == id }
      }
    }
  }

  claim if succeeds {
    every it in result {
      db.is_member(it.card.id) or db.knows.row((user.id, it.card.id)) is some(true)
    }
  }

  me = access.member(db, user)
  contacts = linked_to(db, me).map(id => contact_of(db, me, id))
  prove every id: Text {
    if db.knows.row((me.id, id)) is some(true) {
      any it in contacts { it.card.id == id and it.relation != :stranger }
    }
  }

  contacts.filter(it => it.relation != :stranger).sorted_by(it => text_search.fold(it.card.name))
}

export query directory(user: User, db: State, query: Query) -> ServerPage<Contact> {
  me = access.member(db, user)
  searching.check_size(query.search.size + query.filter.size + query.sort.size)

  (words, field_names) = (query.search_words(), query.filter_values("fields"))
  var found = searching.other_members(db, me).map(id => contact_of(db, me, id))
  found.retain(it => words.all(word => mentions(it.card, word)))
  if not field_names.is_empty() {
    found.retain(it => it.card.fields.any(field => field_names.has(field.name)))
  }

  order = query.order("name")
  found.sort_by(it => text_search.fold(it.card.name))
  if order.field == "class" { found.sort_by(it => it.card.class_year) }
  if order.is_descending { found.reverse() }
  query.page_of(found)
}

fn mentions(card: Card, word: Str) -> Bool {
  text_search.contains("{card.name} {card.class_year} {card.occupation} {card.city}", word)
}

// Records whether the caller knows someone.
export mutation set_known(edit db: State, edit tx: Tx, id: Text, is_known: Bool) {
  // A member can always take their word back, whatever has become of the other person.
  spec key = (old tx.user_id, id)
  claim if not is_known
      and (old db).is_member(key.0)
      and id != key.0
      and (old db).knows.row(key) is some(true) {
    succeeds and db.knows.row(key) is not some(true)
  }

  claim if succeeds and is_known { (old db).is_member(id) }

  me = access.acting_member(db, tx)
  if id == me.id { fail calls.invalid("Choose someone other than yourself.") }
  is_taking_back = not is_known and db.knows.has((me.id, id))
  if not db.is_member(id) and not is_taking_back {
    fail calls.not_found("That person isn't in the network.")
  }

  // A "no" is only kept as an answer to their "yes". Otherwise, taking back a slip would hide a
  // "yes" that they send later.
  if is_known or db.knows.get((id, me.id)) == true {
    db.knows.put((me.id, id), is_known)
  } else if db.knows.get((me.id, id)) == true {
    db.knows.remove((me.id, id))
  }
}
