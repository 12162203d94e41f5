// Proves that the queries about requests give nothing away, even by a refusal. Each proof makes a
// reply, changes a secret, and makes the reply again. Nothing calls this code.
import server/backend { User }
import server/private_rows { Private }
import ./access
import ./history
import ./introductions { Thread }
import ./requests { OwnRequest }
import ./state { State }
import ./words { Message, Question }

// Each query that opens a request. The two lists claim to hold nothing but what these give.
pub type Read = own_request(id: Text) | thread(id: Text)

type Reply = own_request(OwnRequest) | thread(Thread)
type Outcome<E> = replied(Reply) | refused(E)

// This leaves out who is next, since no proof can tell that two searches break a tie the same way.
fn reply_to(db: State, user: User, query: Read) -> Reply {
  match query {
    :own_request(id) => :own_request(requests.one(user, db, id))
    :thread(id) => :thread(Thread { ..introductions.one(user, db, id), next: none })
  }
}

fn outcome<E>(reply: fn() -> Reply fails E) -> Outcome<E> {
  :replied(reply() catch refusal { return :refused(refusal) })
}

pub fn question_is_hidden(
  edit db: State,
  user: User,
  query: Read,
  id: Str,
  other: Question,
) -> ProofOnly<Bool> fails nothing {
  claim result

  saved = db.requests.get(id) else return proof_only(true)
  if saved.asker == user.id or saved.turns.has(user.id) { return proof_only(true) }
  before = outcome(() => reply_to(db, user, query))
  db.questions.put(id, Private(saved.asker, other))
  after = outcome(() => reply_to(db, user, query))
  proof_only(identical(before, after))
}

// Someone who may not read a message can't tell what it says, or whether there is one.
pub fn message_is_hidden(
  edit db: State,
  user: User,
  query: Read,
  id: Str,
  author: Str,
  other: Message,
) -> ProofOnly<Bool> fails nothing {
  claim result

  saved = db.requests.get(id) else return proof_only(true)
  spec is_outsider = history.is_sound(saved) and not access.is_reader(saved, user.id, author)
  before = outcome(() => reply_to(db, user, query))
  db.messages.put((id, author), Private(author, other))
  after = outcome(() => reply_to(db, user, query))
  proof_only(if is_outsider { identical(before, after) })
}
