// How a saved request may change. rules.stet applies each of these to every change. They're
// written apart from routing.stet on purpose, so that one slip can't change both. `was` is a
// request before the change, and `saved` is what the change saves.
import ./looks { Look }
import ./request { Request }
import ./routing { is_on_plan, is_on_shortest, remains }
import ./state { State }

// `was` is none for a new request, which is judged as a change to one that has reached nobody.
pub fn blank_if_new(was: Request?, saved: Request) -> Request {
  was else Request {
    asker: saved.asker,
    field: saved.field,
    asked_at: saved.asked_at,
    left_out: saved.left_out,
    next_look: none,
    kept_from: saved.kept_from,
  }
}

// ## Whom a request reaches

pub fn waits_for_agreement(was: Request, saved: Request) -> Bool {
  saved.turns.all((id, turn) => {
    was.turns.has(id)
      or (turn.chain[0] == saved.asker
        and turn.chain[turn.place] == id
        and turn.chain[1..turn.place].all(earlier => saved.decisions.get(earlier) is some(:agreed)))
  })
}

// A turn lets someone read the question, so nobody gets one without getting the request.
pub fn shows_only_holder(was: Request, saved: Request) -> Bool {
  saved.turns.all((id, _) => was.turns.has(id) or (saved.stage is :held(holder) and holder == id))
}

// No turn is forgotten, so a request that only moves to someone who has had none can't come back.
pub fn asks_nobody_twice(was: Request, saved: Request) -> Bool {
  if not was.turns.all((id, turn) => saved.turns.get(id) == turn) { return false }
  :held(holder) = saved.stage else return true
  saved.stage == was.stage
    or (holder != saved.asker and saved.turns.has(holder) and not was.turns.has(holder))
}

pub fn avoids_those_left_out(was: Request, saved: Request) -> Bool {
  saved.left_out == was.left_out and saved.turns.all((id, turn) => {
    was.turns.has(id) or turn.chain[1..].all(person => not saved.left_out.has(person))
  })
}

// Whether a request that's made at `now` leaves out those who have lately declined, and nobody
// else. This is proved and never run, since a check would repeat the code that finds them.
pub spec fn leaves_out_refusers(made: Request, now: Moment, db: State) -> Bool {
  every person: Text {
    made.left_out.has(person) == any id: Text {
      db.requests.row(id) is some(earlier)
        and earlier.asker == made.asker
        and earlier.field == made.field
        and earlier.decisions.get(person) is some(:declined)
        and earlier.turns.get(person) is some(turn)
        and now < turn.asked_at + 720h
    }
  }
}

// Both lists count, so that no change can take a name off or put it on while it reaches them.
pub fn avoids_those_listed(was: Request, saved: Request) -> Bool {
  saved.turns.all(
    (id, _) => was.turns.has(id) or not (was.kept_from.has(id) or saved.kept_from.has(id))
  )
}

pub fn leaves_list_to_asker(was: Request, saved: Request, user_id: Str) -> Bool {
  saved.kept_from == was.kept_from
    or (user_id == was.asker and saved == Request { ..was, kept_from: saved.kept_from })
}

// Whether the request with this id has just reached this person.
pub spec fn has_arrived(before: State, after: State, id: Text, person: Text) -> Bool {
  after.requests.row(id) is some(saved)
    and saved.turns.has(person)
    and not (before.requests.row(id) is some(was) and was.turns.has(person))
}

// Whoever has just got the request is within their limit now that they have it. This counts their
// requests one by one, so it would notice a slip in `State.count_of`, or several that came
// together.
pub fn keeps_within_limit(was: Request, saved: Request, now: Moment, db: State) -> Bool {
  saved.turns.all((id, _) => {
    if was.turns.has(id) { return true }
    profile = db.people.get(id)?.profile else return false
    received = db.requests.all_with_key(it => it.reached, id).values()
    received.count(it => now < it.turn_of(id).asked_at + 720h) <= profile.limit
  })
}

// ## Who decides

pub fn belongs_to_asker(was: Request?, saved: Request, user_id: Str, db: State) -> Bool {
  earlier = was else return saved.asker == user_id and db.is_member(user_id)
  is_being_withdrawn = saved.stage is :withdrawn and earlier.stage is not :withdrawn
  saved.asker == earlier.asker
    and saved.field == earlier.field
    and saved.asked_at == earlier.asked_at
    and (saved.asker == user_id or not is_being_withdrawn)
}

pub fn stays_closed(was: Request, saved: Request) -> Bool {
  was.stage is :held(_) | :stuck or saved == was
}

pub fn leaves_decision_to_holder(was: Request, saved: Request, user_id: Str) -> Bool {
  was.decisions.all((id, decision) => saved.decisions.get(id) == decision)
    and saved.decisions.all((id, _) => {
      was.decisions.has(id) or (id == user_id and was.stage is :held(holder) and holder == id)
    })
}

pub fn leaves_answer_to_adviser(was: Request, saved: Request, user_id: Str) -> Bool {
  :answered(adviser) = saved.stage else return true
  saved.stage == was.stage
    or (adviser == user_id
      and was.stage is :held(holder)
      and holder == adviser
      and was.turns.get(adviser) is some(turn)
      and turn.place == turn.chain.size - 1
      and saved.decisions.get(adviser) is some(:advised))
}

// The other rules say that only the holder can decide, and only the asker can withdraw.
pub fn stays_with_holder(was: Request, saved: Request, now: Moment) -> Bool {
  :held(holder) = was.stage else return true
  has_decided = saved.decisions.has(holder) and not was.decisions.has(holder)
  is_overdue = was.deadline is some(deadline) and deadline <= now
  saved.stage == was.stage or saved.stage is :withdrawn or has_decided or is_overdue
}

// Without this, anyone could take a request from its holder by moving the deadline first.
pub fn gives_holder_a_week(was: Request, saved: Request, now: Moment, db: State) -> Bool {
  :held(holder) = saved.stage else return true
  has_just_arrived = saved.turns.has(holder) and not was.turns.has(holder)
  if has_just_arrived { return saved.deadline == now + 168h }
  someone_has_left = not db.is_member(holder) or not db.is_member(saved.asker)
  saved.deadline == was.deadline or (someone_has_left and saved.deadline == now)
}

// ## Chains

pub fn follows_acquaintances(was: Request, saved: Request, db: State) -> Bool {
  saved.turns.all((id, turn) => {
    was.turns.has(id)
      or (db.is_line_of_friends(turn.chain)
        and db.advises(turn.chain[turn.chain.size - 1], saved.field))
  })
}

// A move is judged from `before`, since it takes some of its new holder's room.
pub spec fn all_take_shortest_chains(before: State, after: State, now: Moment) -> Bool {
  every id: Text {
    if after.requests.row(id) is some(saved) {
      takes_shortest_chain(before.requests.row(id), saved, now, before)
    }
  }
}

// This is proved and never run, since a check would repeat the search. It shares only definitions
// with routing.stet, and none of its code.
pub spec fn takes_shortest_chain(was: Request?, saved: Request, now: Moment, db: State) -> Bool {
  if saved.stage is :answered(_) | :withdrawn or was?.stage == saved.stage { return true }
  earlier = blank_if_new(was, saved)
  decided = Request { ..earlier, decisions: saved.decisions }
  if earlier.stage is :held(holder)
      and not earlier.decisions.has(holder)
      and saved.decisions.get(holder) is some(:agreed)
      and earlier.turns.get(holder) is some(turn) {
    is_on_plan(db, decided, saved, turn.chain, now)
  } else {
    is_on_shortest(db, decided, saved, now)
  }
}

// No test can break a rule that's never run, so this shows that it rules out the harm. If a friend
// of the asker's friend could still advise, a refusal neither ends the request nor sends it
// farther.
pub proof fn refusal_misses_no_near_adviser(
  db: State,
  was: Request,
  saved: Request,
  now: Moment,
  refuser: Text,
  friend: Text,
  adviser: Text,
) {
  require takes_shortest_chain(was, saved, now, db)
  require was.stage == :held(refuser) and saved.decisions.get(refuser) is some(:declined) | none
  require saved.stage != was.stage and saved.stage is :held(_) | :stuck
  require db.are_acquainted(was.asker, friend) and db.are_acquainted(friend, adviser)
  require friend != was.asker
    and if was.turns.has(friend) {
      saved.decisions.get(friend) is some(:agreed)
    } else {
      db.has_room(friend, now) and not was.kept_from.has(friend)
    }

  require db.has_room(adviser, now) and not was.kept_from.has(adviser)
  require adviser != was.asker and not was.turns.has(adviser) and db.advises(adviser, was.field)
  require not was.left_out.has(friend) and not was.left_out.has(adviser)

  claim saved.stage is :held(next) and saved.turns.get(next) is some(turn) and turn.chain.size <= 3

  prove remains(
    db,
    Request { ..was, decisions: saved.decisions },
    [was.asker, friend, adviser],
    now,
  )
}

// Like `takes_shortest_chain`, this is proved and never run.
pub spec fn keeps_looking(
  was: Request?,
  saved: Request,
  now: Moment,
  user_id: Str,
  db: State,
) -> Bool {
  if was is some(earlier) and earlier.stage is :stuck {
    is_due = earlier.next_look is some(look) and look.since + 24h * look.number <= now
    if saved.stage is not :stuck { return is_due or user_id == saved.asker }
    saved.next_look == earlier.next_look
      or (is_due
        and (every chain: List<Text> { not remains(db, earlier, chain, now) })
        and earlier.next_look is some(made)
        and is_first_look_after(saved.next_look, made.since, now))
  } else {
    saved.stage is not :stuck or is_first_look_after(saved.next_look, now, now)
  }
}

// The looks come every 24 hours from `since`, and the last is after exactly 30 days.
pub spec fn is_first_look_after(next: Look?, since: Moment, now: Moment) -> Bool {
  look = next else return since + 720h <= now
  look.since == since
    and look.number <= 30
    and since + 24h * (look.number - 1) <= now < since + 24h * look.number
}

// ## Words

pub fn comes_with_words(id: Str, was: Request?, saved: Request, db: State) -> Bool {
  earlier = was else return db.questions.has(id)
  saved.decisions.all((author, decision) => {
    earlier.decisions.has(author) or decision is :declined or db.messages.has((id, author))
  })
}
