// For tests that call the code directly, with no server, so that each call has an exact time. Each
// person's id is one letter.
import calls { Seen }
import time
import server/backend { Now, fake_user }
import server/saved_state { Tx, fake_tx }
import ../introductions
import ../moving_on
import ../person { Person, Profile, RequestLimit }
import ../request { Request }
import ../requests
import ../routing
import ../state { State }

// ## A network

// One of the six people in `network_of`, for a test that draws them.
pub type Initial = a | b | c | d | e | f

// Each word of `pairs` is two people who know each other. Everyone works in law,
// and the `advisers` are willing to advise on it.
pub fn network_of(pairs: Str, advisers: Str) -> State {
  var db = State {}
  for id in "a b c d e f".words() { add_member(edit db, id, advisers.contains(id)) }
  for pair in pairs.words() {
    db.knows.put((pair[..1], pair[1..]), true)
    db.knows.put((pair[1..], pair[..1]), true)
  }

  db
}

fn add_member(edit db: State, id: Str, is_advising: Bool) {
  profile = Profile { class_year: 2015, fields: [:law], is_advising }
  db.people.put(id, Person { name: "Someone", profile, is_admitted: true })
}

// Adds 2,000 members who know 20 of each other. `friend` knows one of them.
pub fn add_crowd(edit db: State, friend: Str) {
  for i in 0..2_000 {
    id: Text = "m{i}"
    add_member(edit db, id, false)
    for step in 1..=10 {
      other: Text = if i == 0 and step == 1 { friend } else { "m{(i + step) % 2_000}" }
      db.knows.put((id, other), true)
      db.knows.put((other, id), true)
    }
  }
}

pub fn set_limit(edit db: State, id: Str, limit: RequestLimit) {
  _ = db.people.update(id, it => {
    if edit it.profile is some(profile) { profile.limit = limit }
  })
}

// ## Times

pub const noon = Moment.epoch() + 12h

pub fn at(when: Str) -> Now { time.parse("2027-{when}:00Z") else panic("that's a time") }

// ## Requests

pub fn request_from_a(db: State) -> Request {
  var request = Request { asker: "a", field: :law, asked_at: noon }
  routing.take_shortest(db, edit request, noon)
  request
}

pub fn a_asks(edit db: State, when: Str) -> Text {
  var tx = fake_tx("a", at(when))
  requests.ask(edit db, edit tx, :law, "Law", "How?")
}

pub type Choice = help | decline | stay_silent

pub fn choose(edit db: State, id: Text, holder: Str, choice: Choice, now: Moment) {
  thread = introductions.one(fake_user(holder), db, now, id)
  next = Seen.of(thread.next.map(it => Text(it.card.id)))
  var tx = fake_tx(if choice == :stay_silent { "" } else { holder }, now)
  match choice {
    :help if thread.introduction.is_adviser => introductions.advise(edit db, edit tx, id, "Advice")
    :help => introductions.pass_on(edit db, edit tx, id, next, "A note")
    :decline => introductions.decline(edit db, edit tx, id)
    :stay_silent => moving_on.skip_holder(edit db, edit tx, id)
  }
}

// ## The rules

// The name of the first rule that refuses this change, if any does.
pub fn broken_rule(before: State, after: State, take tx: Tx) -> Text? {
  saved_state.run_rules(before, after, edit tx)
  tx.broken_rule.map(rule => "{rule.text()}")
}
