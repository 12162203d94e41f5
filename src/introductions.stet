// A request as it's seen by someone whom it has reached, and what they can decide about it.
import calls { Seen }
import server/backend { Now, Tx, User }
import server/private_rows { Private }
import ../share/career_fields { CareerField }
import ./access { Member }
import ./cards { Card, Letter, card_of, letter_by }
import ./history
import ./notices
import ./request { Decision, Request }
import ./routing
import ./state { State }
import ./words { Message, Prose }

// `led_to_advice` is for someone who passed it on in the chain that was answered.
pub type Status = waiting | passed_on | led_to_advice | advised | declined | moved_on | withdrawn

// `sender` is the name of the person just before them in the chain, unless that's the asker.
pub data Introduction {
  key id: Text,
  asker: Card,
  sender: Text?,
  field: CareerField,
  subject: Text,
  received_at: Moment,
  deadline: Moment?,
  is_adviser: Bool,
  status: Status,
}

// The friend whom a holder would be passing a request to. One who agreed on an earlier chain isn't
// asked again, so it goes straight past them.
pub data Next { card: Card, has_agreed: Bool }

// `next` is none if they've decided, or if the request wouldn't go on from them.
pub data Thread {
  introduction: Introduction,
  question: Letter,
  notes: List<Letter>,
  own_words: Letter?,
  thanks: Letter?,
  next: Next?,
}

// Gives the latest to arrive first.
export query mine(user: User, db: State) -> List<Introduction> {
  claim if succeeds {
    db.is_member(user.id) and every item in result {
      db.requests.row(item.id) is some(asked) and asked.turns.has(user.id)
    }
  }

  claim if succeeds {
    every item in result {
      every now: Now {
        if one(user, db, now, item.id) returns opened { item == opened.introduction }
      }
    }
  }

  me = access.member(db, user)
  ids = db.requests.all_with_key(it => it.reached, me.id).keys()
  items = ids.map(id => introduction(db, me, id))
  prove every item in items {
    every now: Now {
      if one(user, db, now, item.id) returns opened { item == opened.introduction }
    }
  }

  items.sorted_by(it => it.received_at).reversed()
}

export query one(user: User, db: State, now: Now, id: Text) -> Thread {
  claim if succeeds
      and db.requests.row(id) is some(asked)
      and history.is_sound(asked)
      and result.next is some(next) {
    may_be_next(db, asked, user.id, next.card.id, now)
      and next.has_agreed == asked.turns.has(next.card.id)
  }

  me = access.member(db, user)
  saved = access.received_request(db, me, id)

  // The proofs in privacy.stet can follow a read through `map`, and not through `filter_map`.
  notes = saved.turn_of(me.id).via().map(helper => letter_by(db, me, id, helper))
  Thread {
    introduction: introduction(db, me, id),
    question: Letter {
      author: card_of(db, me, saved.asker),
      text: access.question(db, me, id).details,
      sent_at: saved.asked_at,
    },
    notes: notes.filter_map(it => it),
    own_words: letter_by(db, me, id, me.id),
    thanks: letter_by(db, me, id, saved.asker),
    next: next_if_agreed(db, saved, me.id, now)
      .map(next => Next { card: card_of(db, me, next), has_agreed: saved.has_agreed(next) }),
  }
}

fn introduction(db: State, me: Member, id: Str) -> Introduction {
  saved = access.received_request(db, me, id)
  turn = saved.turn_of(me.id)
  Introduction {
    id,
    asker: card_of(db, me, saved.asker),
    sender: turn.via().last().map(helper => card_of(db, me, helper).name),
    field: saved.field,
    subject: access.question(db, me, id).subject,
    received_at: turn.asked_at,
    deadline: if saved.is_held_by(me.id) { saved.deadline } else { none },
    is_adviser: turn.is_adviser(),
    status: status_for(saved, me.id),
  }
}

fn status_for(saved: Request, id: Str) -> Status {
  match (saved.decisions.get(id), saved.stage) {
    (some(:agreed), :answered(adviser)) if saved.came_through(adviser, id) => :led_to_advice
    (some(:agreed), _) => :passed_on
    (some(:advised), _) => :advised
    (some(:declined), _) => :declined
    (none, :withdrawn) => :withdrawn
    (none, _) => if saved.is_held_by(id) { :waiting } else { :moved_on }
  }
}

// Only the holder is told who is next, and that's never someone who has declined, stayed silent or
// been left out, or who would be asked without room or while they're on its list.
spec fn may_be_next(db: State, saved: Request, holder: Str, next: Str, now: Moment) -> Bool {
  saved.is_held_by(holder)
    and db.are_acquainted(holder, next)
    and not saved.left_out.has(next)
    and if saved.turns.has(next) {
      saved.decisions.get(next) is some(:agreed)
    } else {
      not saved.kept_from.has(next) and db.is_known_to_have_room(next, now)
    }
}

// Tries agreeing on a copy, so that the answer allows for a chain that has broken.
fn next_if_agreed(db: State, saved: Request, id: Str, now: Moment) -> Text? {
  claim if history.is_sound(saved) and result is some(next) {
    may_be_next(db, saved, id, next, now)
  }

  turn = saved.turn_of(id)
  if not saved.is_held_by(id) or turn.is_adviser() { return none }
  var trial = copy saved
  routing.agree(db, edit trial, id, now)
  next_after(trial, id)
}

// Who follows `helper` on the way to the request's holder. It's none if the request has gone round
// them, or to someone who comes before them in a new chain.
fn next_after(moved: Request, helper: Str) -> Text? {
  :held(holder) = moved.stage else return none
  turn = moved.turn_of(holder)
  place = 1 + try turn.via().find_last_where(id => id == helper)
  turn.chain[place + 1]
}

// `next` is the id of the person whom they believe that they're passing it to.
export mutation pass_on(edit db: State, edit tx: Tx, id: Text, next: Seen<Text?>, note: Prose) {
  claim if succeeds { decision_of(db, id, old tx.user_id) is some(:agreed) }
  claim if succeeds {
    db.requests.row(id) is some(moved) and went_as_told(moved, old tx.user_id, next.value)
  }

  me = access.acting_member(db, tx)
  var saved = access.held_request(db, me, id)
  if saved.turn_of(me.id).is_adviser() {
    fail calls.invalid("You're at the end of this chain, so you can answer or decline.")
  }

  routing.agree(db, edit saved, me.id, tx.now)
  next.check_unchanged(
    next_after(saved, me.id),
    message: "The next person in the chain has changed. Check who it is, and send your note again.",
  )

  db.requests.put(id, saved)
  notices.tell_moved(edit tx, id, saved)
  db.messages.insert((id, me.id), Private(me.id, Message { text: note, sent_at: tx.now }))
}

// Whoever has the request now can read the helper's note just if the helper was told of someone
// next, and it came to them by way of that person.
spec fn went_as_told(moved: Request, helper: Str, next: Text?) -> Bool {
  if moved.stage is :held(holder)
      and moved.turns.get(holder) is some(turn)
      and moved.came_through(holder, helper) {
    any i in 1..turn.place { turn.chain[i] == helper and next == turn.chain[i + 1] }
  } else {
    next is none
  }
}

export mutation decline(edit db: State, edit tx: Tx, id: Text) {
  claim if succeeds { decision_of(db, id, old tx.user_id) is some(:declined) }

  me = access.acting_member(db, tx)
  var saved = access.held_request(db, me, id)
  routing.decline(db, edit saved, me.id, tx.now)
  db.requests.put(id, saved)
  notices.tell_moved(edit tx, id, saved)
}

export mutation advise(edit db: State, edit tx: Tx, id: Text, advice: Prose) {
  claim if succeeds { decision_of(db, id, old tx.user_id) is some(:advised) }

  me = access.acting_member(db, tx)
  var saved = access.held_request(db, me, id)
  if not saved.turn_of(me.id).is_adviser() {
    fail calls.invalid("You were asked to pass this on, and not to answer it.")
  }

  saved.decisions[me.id] = :advised
  saved.stage = :answered(me.id)
  db.requests.put(id, saved)
  notices.tell_moved(edit tx, id, saved)
  db.messages.insert((id, me.id), Private(me.id, Message { text: advice, sent_at: tx.now }))
}

spec fn decision_of(db: State, id: Str, person: Str) -> Decision? {
  (try db.requests.row(id)).decisions.get(person)
}
