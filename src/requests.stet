// A request as its asker sees it, and what they can do with it.
import calls
import json { Json }
import server/backend { Now, Tx, User }
import server/private_rows { Private }
import ../share/career_fields { CareerField }
import ./access { Member }
import ./cards { Card, Letter, card_of, letter_by }
import ./kept_from_list
import ./notices
import ./refusals
import ./request { Request, Turn }
import ./routing
import ./state { State }
import ./words { Message, Prose, Question, Subject }

// Each request asks a favor of several people, so nobody may send many.
const max_per_week = 5
const week = 24h * 7

// This never says who has the request, since its moving on would then show that they'd declined.
pub type Progress = traveling(people_left: Int) | answered(advice: Letter) | stuck | withdrawn

// `agreed_on_any_chain` is in the order that they agreed, and `kept_from` in the order that they
// were added. `is_looking` says whether the app will look again by itself.
pub data OwnRequest {
  key id: Text,
  field: CareerField,
  subject: Text,
  details: Text,
  asked_at: Moment,
  progress: Progress,
  agreed_on_any_chain: List<Card>,
  agreed_on_this_chain: List<Card> = [],
  is_rerouted: Bool = false,
  is_looking: Bool,
  thanks: Letter?,
  kept_from: List<Card>,
}

// A page that was opened before a deploy still reads these two by their earlier names.
pub OwnRequest is Json {
  agreed_on_any_chain as "passed_on_by", agreed_on_this_chain as "helpers"
}

fn shown(db: State, me: Member, id: Str) -> OwnRequest {
  saved = access.own_request(db, me, id)
  Question { subject, details } = access.question(db, me, id)
  turn = latest_turn(saved)
  OwnRequest {
    id,
    field: saved.field,
    subject,
    details,
    asked_at: saved.asked_at,
    progress: progress_shown(db, me, id, saved),
    agreed_on_any_chain: saved.agreed().map(helper => card_of(db, me, helper)),
    agreed_on_this_chain: match turn {
      some(latest) => latest.via().map(helper => card_of(db, me, helper))
      none => []
    },
    is_rerouted: turn is some(latest) and saved.turns.size > latest.place,
    is_looking: saved.is_looking(),
    thanks: letter_by(db, me, id, me.id),
    kept_from: saved.kept_from.keys().map(person => card_of(db, me, person)),
  }
}

// The turn of whoever has the request, or has answered it. It's none if there's no chain to show.
fn latest_turn(saved: Request) -> Turn? {
  match saved.stage {
    :held(person) | :answered(person) => saved.turn_of(person)
    :stuck | :withdrawn => none
  }
}

fn progress_shown(db: State, me: Member, id: Str, saved: Request) -> Progress {
  match saved.stage {
    :held(holder) => {
      turn = saved.turn_of(holder)
      :traveling(turn.chain.size - turn.place)
    }
    :answered(adviser) =>
      :answered(letter_by(db, me, id, adviser) else panic("advice is saved with each answer"))
    :stuck => :stuck
    :withdrawn => :withdrawn
  }
}

// Gives the newest first.
export query mine(user: User, db: State) -> List<OwnRequest> {
  claim if succeeds {
    db.is_member(user.id) and every own in result {
      db.requests.row(own.id) is some(asked) and asked.asker == user.id
    }
  }

  claim if succeeds {
    every own in result {
      if one(user, db, own.id) returns opened { own == opened }
    }
  }

  me = access.member(db, user)
  db.requests.all_with_key(it => it.asker, me.id).reversed().keys().map(id => shown(db, me, id))
}

export query one(user: User, db: State, id: Text) -> OwnRequest {
  claim if succeeds {
    db.requests.row(id) is some(asked) and (result.progress is :stuck) == (asked.stage is :stuck)
  }

  claim if succeeds {
    db.requests.row(id) is some(asked)
      and asked.asker == user.id
      and result.kept_from.map(card => card.id) == asked.kept_from.keys()
  }

  // Rule 18: whatever has become of it, it names everyone who agreed, once each, and nobody else.
  claim if succeeds {
    names = result.agreed_on_any_chain.map(card => card.id)
    db.requests.row(id) is some(asked)
      and (every person: Text {
        names.has(person) == (asked.decisions.get(person) is some(:agreed))
      })
      and every i in 0..names.size {
        every j in 0..i { names[i] != names[j] }
      }
  }

  shown(db, access.member(db, user), id)
}

// How many people would be between the user and the adviser if they asked now, if there's a chain.
// The time is the server's, since a caller who could choose it could see past those left out.
export query distance(
  user: User,
  db: State,
  now: Now,
  field: CareerField,
  kept_from: List<Text> = [],
) -> Int? {
  me = access.member(db, user)
  trial = refusals.new_request(db, me.id, field, kept_from_list.of(db, me.id, kept_from), now)
  routing.shortest_chain(db, trial, now).map(chain => chain.size - 2)
}

// A request is saved even if it has no chain, since there may be one later.
export mutation ask(
  edit db: State,
  edit tx: Tx,
  field: CareerField,
  subject: Subject,
  details: Prose,
  kept_from: List<Text> = [],
) -> Text {
  // Its list is just those who were picked, and it hasn't gone to any of them.
  claim if succeeds {
    db.requests.row(result) is some(made)
      and (every person: Text { made.kept_from.has(person) == kept_from.has(person) })
      and every person in kept_from { not made.turns.has(person) }
  }

  claim if succeeds {
    db.requests.row(result) is some(made)
      and made.kept_from.size <= 5
      and every person in kept_from { person != made.asker and (old db).is_member(person) }
  }

  me = access.acting_member(db, tx)
  check_limits(db, me, field, tx.now)
  var asked =
    refusals.new_request(db, me.id, field, kept_from_list.of(db, me.id, kept_from), tx.now)
  routing.take_shortest(db, edit asked, tx.now)

  id = tx.new_id()
  db.requests.insert(id, asked)
  db.questions.insert(id, Private(me.id, Question { subject, details }))
  notices.tell_moved(edit tx, id, asked)
  id
}

fn check_limits(db: State, me: Member, field: CareerField, now: Moment) {
  earlier = db.requests.all_with_key(it => it.asker, me.id).values()
  if earlier.any(it => it.is_open() and it.field == field) {
    fail calls.invalid(
      "You already have an open request in this field. Withdraw it to ask a new one."
    )
  }

  if earlier.count(it => now < it.asked_at + week) >= max_per_week {
    fail calls.invalid("You've made {max_per_week} requests in the last week, which is the limit.")
  }
}

export mutation look_again(edit db: State, edit tx: Tx, id: Text) {
  // Its asker is refused only if there's still no chain.
  claim if (old db).requests.row(id) is some(asked)
      and asked.stage is :stuck
      and asked.asker == old tx.user_id
      and (old db).is_member(asked.asker) {
    if succeeds {
      db.requests.row(id) is some(moved) and moved.stage is :held(_)
    } else {
      every chain: List<Text> { not routing.remains(old db, asked, chain, old tx.now) }
    }
  }

  var saved = access.own_request(db, access.acting_member(db, tx), id)
  if saved.stage is :held(_) { return }
  if saved.stage is not :stuck { fail calls.invalid("This request is closed.") }
  routing.take_shortest(db, edit saved, tx.now)
  if saved.stage is :stuck {
    fail calls.invalid("There's still no chain to a willing adviser.")
  }

  db.requests.put(id, saved)
  notices.tell_moved(edit tx, id, saved)
}

// Puts someone on a request's list, or takes them off. That counts from the request's next move.
export mutation set_kept_from(edit db: State, edit tx: Tx, id: Text, person: Text, is_kept: Bool) {
  // Whom the request has reached makes no difference to whether this is refused.
  claim succeeds
    == ((old db).requests.row(id) is some(asked)
      and asked.asker == old tx.user_id
      and (old db).is_member(asked.asker)
      and asked.stage is :held(_) | :stuck
      and (not is_kept or kept_from_list.may_add(old db, asked.asker, asked.kept_from, person)))
  claim if succeeds {
    (old db).requests.row(id) is some(asked)
      and db.requests.row(id) is some(changed)
      and identical(changed, Request { ..asked, kept_from: changed.kept_from })
      and every other: Text {
        changed.kept_from.has(other)
          == if other == person { is_kept } else { asked.kept_from.has(other) }
      }
  }

  me = access.acting_member(db, tx)
  var saved = access.own_request(db, me, id)
  if not saved.is_open() { fail calls.invalid("This request is closed.") }
  if is_kept {
    kept_from_list.add(db, me.id, edit saved.kept_from, person)
  } else {
    saved.kept_from.retain(other => other != person)
  }

  db.requests.put(id, saved)
}

export mutation withdraw(edit db: State, edit tx: Tx, id: Text) {
  var saved = access.own_request(db, access.acting_member(db, tx), id)
  if saved.stage is :answered(_) {
    fail calls.invalid("This request has already been answered.")
  }

  saved.stage = :withdrawn
  db.requests.put(id, saved)
}

export mutation thank(edit db: State, edit tx: Tx, id: Text, thanks: Prose) {
  me = access.acting_member(db, tx)
  saved = access.own_request(db, me, id)
  if saved.stage is not :answered(_) { fail calls.invalid("This request hasn't been answered.") }
  if db.messages.has((id, me.id)) { fail calls.invalid("You've already sent your thanks.") }
  db.messages.insert((id, me.id), Private(me.id, Message { text: thanks, sent_at: tx.now }))
  notices.tell_thanked(edit tx, id, saved)
}
