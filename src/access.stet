// Who is a member, and who may see or decide a request. A member's queries and mutations get
// requests and their words from these functions. The office's go by rank instead, as roles.stet
// says.
import calls
import server/backend { Tx, User }
import server/private_rows
import ./history
import ./person { Person }
import ./request { Request }
import ./state { State }
import ./words { Message, Question }

pub fn own_person(db: State, user_id: Str) -> Person {
  db.people.get(user_id) else panic("a person is saved with each account")
}

// A caller who belongs to the network. Only this module can make one, so a function that takes a
// Member can't be reached by a newcomer. Nor can an export get one for anyone but its caller, since
// only the server's library can make a User or a Tx.
pub check Member { pub readonly id: Text }

pub fn member(db: State, user: User) -> Member {
  claim succeeds == db.is_member(user.id)
  claim if succeeds { result.id == user.id }

  member_with_id(db, user.id)
}

// This is `member` for a mutation.
pub fn acting_member(db: State, tx: Tx) -> Member {
  claim succeeds == db.is_member(tx.user_id)
  claim if succeeds { result.id == tx.user_id }

  member_with_id(db, tx.user_id)
}

fn member_with_id(db: State, user_id: Str) -> Member {
  if not db.is_member(user_id) {
    fail calls.forbidden(
      "This opens once you've filled in your profile and staff have admitted you."
    )
  }

  Member { id: user_id }
}

// Someone who may not see a request is told the same as if there were none.
const no_such_request = "That request doesn't exist, or hasn't come to you."

pub fn own_request(db: State, me: Member, id: Str) -> Request {
  claim succeeds == (db.requests.row(id) is some(asked) and asked.asker == me.id)
  claim if succeeds {
    db.requests.row(id) is some(asked) and identical(result, asked)
  }

  if db.requests.get(id) is some(saved) and saved.asker == me.id { return saved }
  fail calls.not_found(no_such_request)
}

pub fn received_request(db: State, me: Member, id: Str) -> Request {
  claim succeeds == (db.requests.row(id) is some(asked) and asked.turns.has(me.id))
  claim if succeeds {
    db.requests.row(id) is some(asked) and identical(result, asked)
  }

  if db.requests.get(id) is some(saved) and saved.turns.has(me.id) { return saved }
  fail calls.not_found(no_such_request)
}

// Returns the request if it's waiting for this member's decision.
pub fn held_request(db: State, me: Member, id: Str) -> Request {
  claim succeeds
    == (db.requests.row(id) is some(asked)
      and asked.stage == :held(me.id)
      and asked.turns.has(me.id)
      and not asked.decisions.has(me.id))
  claim if succeeds {
    db.requests.row(id) is some(asked) and identical(result, asked)
  }

  saved = received_request(db, me, id)
  if saved.decisions.has(me.id) {
    fail calls.invalid("You've already replied to this request.")
  }

  if saved.stage is :withdrawn { fail calls.invalid("This request has been withdrawn.") }
  if not saved.is_held_by(me.id) { fail calls.invalid("This request has moved on without you.") }
  saved
}

// Rule 17 in NOTES.md says who may read a question or a message.
pub fn question(db: State, me: Member, id: Str) -> Question {
  claim if succeeds {
    db.requests.row(id) is some(asked) and (asked.asker == me.id or asked.turns.has(me.id))
  }

  saved = db.requests.get(id) else fail calls.not_found(no_such_request)
  if saved.asker != me.id and not saved.turns.has(me.id) { fail calls.not_found(no_such_request) }
  stored = db.questions.get(id) else panic("a question is saved with each request")
  stored.read(private_rows.read_as(saved.asker)) else panic("its asker owns a question")
}

// Returns what `author` wrote about a request, if they did and this member may read it.
pub fn message(db: State, me: Member, id: Str, author: Str) -> Message? {
  // It's never given to the wrong person. Unlike the next claim, this holds even if the request is
  // missing or its history isn't sound, so it doesn't rest on `State.invariants`.
  claim if result is not none and author != me.id {
    db.requests.row(id) is some(asked) and is_meant_for(asked, me.id, author)
  }

  // If the history is sound, it's given to all of its readers, and to nobody else.
  claim if db.requests.row(id) is some(asked) and history.is_sound(asked) {
    is_written = db.messages.row((id, author)) is some(row) and row.owner == author
    (result is not none) == (is_written and is_reader(asked, me.id, author))
  }

  saved = try db.requests.get(id)
  if not may_read(saved, me.id, author) { return none }
  stored = try db.messages.get((id, author))
  stored.read(private_rows.read_as(author))
}

fn may_read(saved: Request, reader: Str, author: Str) -> Bool {
  claim if history.is_sound(saved) { result == is_reader(saved, reader, author) }

  if reader == author { return true }
  if reader != saved.asker and author != saved.asker { return saved.came_through(reader, author) }
  :answered(adviser) = saved.stage else return false
  if reader == saved.asker { return author == adviser }
  reader == adviser or saved.came_through(adviser, reader)
}

spec fn is_meant_for(saved: Request, reader: Str, author: Str) -> Bool {
  is_note_to_them = reader != saved.asker and saved.came_through(reader, author)
  is_advice_to_them =
    reader == saved.asker and saved.stage is :answered(writer) and writer == author
  is_thanks_to_them = author == saved.asker
    and saved.stage is :answered(adviser)
    and (reader == adviser or saved.came_through(adviser, reader))
  is_note_to_them or is_advice_to_them or is_thanks_to_them
}

// This tells a note from advice by what its author decided, and not by where the turns put them.
pub spec fn is_reader(saved: Request, reader: Str, author: Str) -> Bool {
  opaque
  if reader == author { return true }
  match saved.decisions.get(author) {
    some(:agreed) => reader != saved.asker and is_earlier_in_chain(saved, author, reader)
    some(:advised) => reader == saved.asker
    some(:declined) => false
    none => author == saved.asker
      and saved.stage is :answered(adviser)
      and (reader == adviser or is_earlier_in_chain(saved, reader, adviser))
  }
}

spec fn is_earlier_in_chain(saved: Request, helper: Str, later: Str) -> Bool {
  saved.turns.get(later) is some(turn) and turn.chain[1..turn.place].has(helper)
}
