// Rule 19: this proves that the queries about requests give nothing away, even by a refusal. Each
// proof makes a reply, changes a secret, and makes the reply again. Nothing calls this code.
import server/backend { Now, User }
import server/private_rows { Private }
import ./access
import ./history
import ./introductions { Thread }
import ./person { Person, Profile, RequestLimit }
import ./request { Request, Turn }
import ./requests { OwnRequest }
import ./state { State }
import ./words { Message, Question }

// Each query that opens a request. The two lists claim to hold nothing but what these give.
pub type Read = own_request(id: Text) | thread(id: Text, now: Now)

type Reply = own_request(OwnRequest) | thread(Thread)
type Outcome<E> = replied(Reply) | refused(E)

// Who is next has a claim of its own, since two searches aren't proved to break a tie the same way.
fn reply_to(db: State, user: User, query: Read) -> Reply {
  match query {
    :own_request(id) => :own_request(requests.one(user, db, id))
    :thread(id, now) => :thread(Thread { ..introductions.one(user, db, now, id), next: none })
  }
}

fn outcome<E>(reply: fn() -> Reply fails E) -> Outcome<E> {
  :replied(reply() catch refusal { return :refused(refusal) })
}

pub fn question_is_hidden(
  edit db: State,
  user: User,
  query: Read,
  id: Str,
  other: Question,
) -> ProofOnly<Bool> fails nothing {
  claim result

  saved = db.requests.get(id) else return proof_only(true)
  if saved.asker == user.id or saved.turns.has(user.id) { return proof_only(true) }
  before = outcome(() => reply_to(db, user, query))
  db.questions.put(id, Private(saved.asker, other))
  after = outcome(() => reply_to(db, user, query))
  proof_only(identical(before, after))
}

// Someone who may not read a message can't tell what it says, or whether there is one.
pub fn message_is_hidden(
  edit db: State,
  user: User,
  query: Read,
  id: Str,
  author: Str,
  other: Message,
) -> ProofOnly<Bool> fails nothing {
  claim result

  saved = db.requests.get(id) else return proof_only(true)
  spec is_outsider = history.is_sound(saved) and not access.is_reader(saved, user.id, author)
  spec earlier = db
  before = outcome(() => reply_to(db, user, query))
  db.messages.put((id, author), Private(author, other))
  after = outcome(() => reply_to(db, user, query))
  prove if is_outsider and access.member(db, user) returns me {
    every about: Text {
      every writer: Text {
        identical(access.message(earlier, me, about, writer), access.message(db, me, about, writer))
      }
    }
  }

  proof_only(if is_outsider { identical(before, after) })
}

pub fn limit_is_hidden(
  edit db: State,
  user: User,
  query: Read,
  id: Str,
  limit: RequestLimit,
) -> ProofOnly<Bool> fails nothing {
  claim result

  saved = db.people.get(id) else return proof_only(true)
  profile = saved.profile else return proof_only(true)
  spec earlier = db
  before = outcome(() => reply_to(db, user, query))
  db.people.put(id, Person { ..saved, profile: Profile { ..profile, limit } })
  after = outcome(() => reply_to(db, user, query))
  prove if access.member(db, user) returns me {
    every about: Text {
      every writer: Text {
        identical(access.message(earlier, me, about, writer), access.message(db, me, about, writer))
      }
    }
  }

  proof_only(identical(before, after))
}

// Nobody but its asker can tell who is on a request's list, or whether anyone is.
pub fn list_is_hidden(
  edit db: State,
  user: User,
  query: Read,
  id: Str,
  kept_from: Set<Text>,
) -> ProofOnly<Bool> fails nothing {
  claim result

  saved = db.requests.get(id) else return proof_only(true)
  if saved.asker == user.id { return proof_only(true) }
  spec earlier = db
  before = outcome(() => reply_to(db, user, query))
  db.requests.put(id, Request { ..saved, kept_from })
  after = outcome(() => reply_to(db, user, query))
  prove if access.member(db, user) returns me {
    every about: Text {
      every writer: Text {
        identical(access.message(earlier, me, about, writer), access.message(db, me, about, writer))
      }
    }
  }

  proof_only(identical(before, after))
}

// ## Who declined
// These swap a request's whole history for any other that agrees on what the user may know. So they
// can't tell who else has declined, stayed silent, been left out, has the request now or is still
// to come.

pub fn refusers_are_hidden_from_asker(
  edit db: State,
  user: User,
  opened_id: Text,
  id: Str,
  other: Request,
) -> ProofOnly<Bool> fails nothing {
  claim result

  saved = db.requests.get(id) else return proof_only(true)
  look_alike = is_same_asking(saved, other)
    and (user.id != saved.asker or (is_as_far(saved, other) and has_same_list(saved, other)))
  if not look_alike { return proof_only(true) }
  before = outcome(() => reply_to(db, user, :own_request(opened_id)))
  db.requests.put(id, other)
  after = outcome(() => reply_to(db, user, :own_request(opened_id)))
  proof_only(identical(before, after))
}

pub fn refusers_are_hidden_from_helpers(
  edit db: State,
  user: User,
  now: Now,
  opened_id: Text,
  id: Str,
  other: Request,
) -> ProofOnly<Bool> fails nothing {
  claim result

  saved = db.requests.get(id) else return proof_only(true)
  if not history.is_sound(saved) or not history.is_sound(other) { return proof_only(true) }
  look_alike = is_same_asking(saved, other) and has_same_part(saved, other, user.id)
  if not look_alike { return proof_only(true) }
  proof same_part_reads_the_same(saved, other, user.id)
  spec earlier = db
  before = outcome(() => reply_to(db, user, :thread(opened_id, now)))
  db.requests.put(id, other)
  after = outcome(() => reply_to(db, user, :thread(opened_id, now)))
  prove if access.member(db, user) returns me and (opened_id != id or saved.turns.has(user.id)) {
    every author: Text {
      identical(
        access.message(earlier, me, opened_id, author),
        access.message(db, me, opened_id, author),
      )
    }
  }

  proof_only(identical(before, after))
}

fn is_same_asking(one: Request, other: Request) -> Bool {
  one.asker == other.asker and one.field == other.field and one.asked_at == other.asked_at
}

fn has_same_list(one: Request, other: Request) -> Bool {
  one.kept_from.keys() == other.kept_from.keys()
}

// What else an asker may know: who agreed, how far it has come, whether anyone off its chain was
// asked, who answered, and whether the app is still looking.
fn is_as_far(one: Request, other: Request) -> Bool {
  if one.agreed() != other.agreed() { return false }
  match (one.stage, other.stage) {
    (:held(holder), :held(other_holder)) => is_same_progress(one, holder, other, other_holder)
    (:answered(adviser), _) =>
      one.stage == other.stage and is_same_progress(one, adviser, other, adviser)
    else => one.stage == other.stage and one.is_looking() == other.is_looking()
  }
}

fn is_same_progress(one: Request, latest: Str, other: Request, other_latest: Str) -> Bool {
  one.turns.get(latest) is some(turn)
    and other.turns.get(other_latest) is some(other_turn)
    and has_same_helpers(turn, other_turn)
    and turn.chain.size == other_turn.chain.size
    and (one.turns.size > turn.place) == (other.turns.size > turn.place)
}

// What anyone else may know: how and when it came to them, what they did, whether it's waiting for
// them or was withdrawn, and whether it was answered through them.
fn has_same_part(one: Request, other: Request, id: Str) -> Bool {
  turn = one.turns.get(id) else return not other.turns.has(id)
  other_turn = other.turns.get(id) else return false
  has_same_helpers(turn, other_turn)
    and turn.asked_at == other_turn.asked_at
    and turn.is_adviser() == other_turn.is_adviser()
    and one.decisions.get(id) == other.decisions.get(id)
    and one.is_held_by(id) == other.is_held_by(id)
    and (one.deadline == other.deadline or not one.is_held_by(id))
    and (one.stage is :withdrawn) == (other.stage is :withdrawn)
    and (one.stage == :answered(id)) == (other.stage == :answered(id))
    and is_answered_through(one, id) == is_answered_through(other, id)
}

fn is_answered_through(saved: Request, id: Str) -> Bool {
  saved.stage is :answered(adviser) and saved.came_through(adviser, id)
}

// In a sound history, these people have all agreed.
fn has_same_helpers(one: Turn, other: Turn) -> Bool {
  one.chain[1..one.place] == other.chain[1..other.place]
}

proof fn same_part_reads_the_same(one: Request, other: Request, id: Str) {
  require history.is_sound(one) and history.is_sound(other)
  require is_same_asking(one, other) and has_same_part(one, other, id)

  claim if one.turns.has(id) {
    every author: Text {
      access.is_reader(one, id, author) == access.is_reader(other, id, author)
    }
  }
}
