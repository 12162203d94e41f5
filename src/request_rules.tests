// These break each rule about requests on purpose, through `State.rules`. A's request is with B, on
// the chain A, B, C, D. A also knows E, who knows C, and D and F are advisers.
import server/private_rows { Private }
import server/saved_state { fake_tx }
import ./request { Stage, Turn }
import ./words { Message, Question }
import ./testing/tables { broken_rule, network_of, noon, request_from_a, set_limit }

fn network() -> State { network_of("ab bc cd ae ec", "d f") }

fn broken_by(user_id: Str, stage: Stage = :held("b"), change: fn(edit Request)) -> Text? {
  broken_from(Request { ..request_from_a(network()), stage }, user_id, change)
}

fn broken_from(
  start: Request,
  user_id: Str,
  now: Moment = noon,
  change: fn(edit Request),
) -> Text? {
  var before = network(), saved = copy start
  before.requests.insert("1", saved)
  change(edit saved)
  var after = copy before
  after.requests.put("1", saved)
  after.messages.put(("1", user_id), Private(user_id, Message { text: "Hello", sent_at: now }))
  broken_rule(before, after, fake_tx(user_id, now))
}

fn force_turn(edit saved: Request, people: Str, place: Int) {
  chain = people.words().list().map(id => Text(id))
  saved.stage = :held(chain[place])
  saved.turns[chain[place]] = Turn { chain, place, asked_at: Moment.epoch() }
}

fn agree_and_force(edit saved: Request, people: Str, place: Int) {
  saved.decisions["b"] = :agreed
  force_turn(edit saved, people, place)
}

test "a request reaches someone only after everyone before them has agreed" {
  rule = "a request reaches someone only after everyone before them has agreed"
  expect broken_by("b", it => agree_and_force(edit it, "a b c d", 2)) is none
  expect broken_by("b", it => force_turn(edit it, "a b c d", 2)) == rule
  expect broken_by("b", it => agree_and_force(edit it, "a b c d", 3)) == rule
  expect broken_by("b", it => force_turn(edit it, "c d", 1)) == rule
  expect rule == broken_by("b", it => {
    it.decisions["b"] = :declined
    force_turn(edit it, "a b c d", 2)
  })
}

test "nobody is asked about a request twice, or about their own" {
  rule = "nobody is asked about a request twice, or about their own"
  expect broken_by("b", it => force_turn(edit it, "a b c d", 1)) == rule
  expect broken_by("a", stage: :stuck, it => { it.stage = :held("b") }) == rule
  expect broken_by("a", stage: :stuck, it => { it.turns = Map() }) == rule
  expect broken_by("b", it => agree_and_force(edit it, "a b a e c d", 2)) == rule
}

test "a request never reaches, or goes through, someone whom it leaves out" {
  rule = "a request never reaches, or goes through, someone whom it leaves out"
  (left_out, expected) = each(("c", some(rule)), ("d", some(rule)), ("e", none))
  start = Request { ..request_from_a(network()), left_out: Set.of([Text(left_out)]) }
  expect broken_from(start, "b", it => agree_and_force(edit it, "a b c d", 2)) == expected
  expect broken_from(start, "a", it => { it.left_out = Set() }) == rule
  expect broken_from(start, "a", it => it.left_out.add("f")) == rule
}

test "a request never reaches someone while it's kept from them" {
  rule = "a request never reaches someone while it's kept from them"
  (listed, expected) = each(("c", some(rule)), ("b", none), ("d", none))
  start = Request { ..request_from_a(network()), kept_from: Set.of([Text(listed)]) }
  expect broken_from(start, "b", it => agree_and_force(edit it, "a b c d", 2)) == expected
}

test "nor can the change that reaches them put them on its list, or take them off" {
  start = request_from_a(network())
  var moved = copy start
  agree_and_force(edit moved, "a b c d", 2)
  kept_from = Set.of([Text("c")])
  expect not avoids_those_listed(Request { ..start, kept_from }, moved)
  expect not avoids_those_listed(start, Request { ..moved, kept_from })
}

test "only its asker changes a request's list, and that doesn't move it" {
  rule = "only its asker changes a request's list, and that doesn't move it"
  start = Request { ..request_from_a(network()), stage: :stuck, kept_from: Set.of([Text("f")]) }
  kept_from = each(Set<Text>(), Set.of([Text("f"), Text("d")]))
  expect broken_from(start, "a", it => { it.kept_from = kept_from }) is none
  expect broken_from(start, each("b", "f", ""), it => { it.kept_from = kept_from }) == rule
  expect rule == broken_from(start, "a", it => {
    it.kept_from = kept_from
    force_turn(edit it, "a e c d", 1)
  })

  expect rule == broken_from(start, "a", it => {
    it.kept_from = kept_from
    it.next_look = Look { since: noon }
  })
}

test "only whoever has a request decides, and that's final" {
  rule = "only whoever has a request decides, and that's final"
  expect broken_by("a", it => { it.decisions["b"] = :agreed }) == rule
  expect broken_by("c", it => { it.decisions["c"] = :agreed }) == rule

  var declined = request_from_a(network_of("ab bc", "c"))
  var agreed = copy declined
  declined.decisions["b"] = :declined
  agreed.decisions["b"] = :agreed
  expect not leaves_decision_to_holder(declined, agreed, "b")
}

test "a chain runs through acquaintances to a willing adviser" {
  expect broken_by("b", it => agree_and_force(edit it, each("a b d", "a b c", "a b c f"), 2))
    == "a chain runs through acquaintances to a willing adviser"
}

test "an answered or withdrawn request goes no further" {
  closed = each(Stage.withdrawn, Stage.answered("b"))
  expect broken_by("a", stage: closed, it => force_turn(edit it, "a e c d", 1))
    == "an answered or withdrawn request goes no further"
  expect broken_by("a", stage: closed, it => it.kept_from.add("f"))
    == "an answered or withdrawn request goes no further"
}

test "a member makes and withdraws only their own requests" {
  rule = "a member makes and withdraws only their own requests"
  expect broken_by("a", it => { it.stage = :withdrawn }) is none
  expect broken_by("b", it => { it.stage = :withdrawn }) == rule
  expect broken_by("b", it => { it.asker = "b" }) == rule
  expect broken_by("a", it => { it.field = :arts }) == rule
  expect broken_by("a", it => { it.asked_at = Moment.epoch() }) == rule

  db = network_of("ab", "b")
  expect belongs_to_asker(none, request_from_a(db), "a", db)
  expect not belongs_to_asker(none, request_from_a(db), "b", db)
  expect not belongs_to_asker(none, request_from_a(db), "a", State {})
}

test "only the person who gets a request gains a turn" {
  rule = "only the person who gets a request gains a turn"
  stage = each(Stage.held("b"), Stage.withdrawn)
  expect rule == broken_by("a", it => {
    force_turn(edit it, "a e c d", 1)
    it.stage = stage
  })

  expect rule == broken_by("b", it => {
    force_turn(edit it, "a e c d", 1)
    agree_and_force(edit it, "a b c d", 2)
  })
}

// The same request, once B and C have passed it on to D.
fn with_adviser() -> Request {
  var saved = request_from_a(network())
  agree_and_force(edit saved, "a b c d", 2)
  saved.decisions["c"] = :agreed
  force_turn(edit saved, "a b c d", 3)
  saved
}

fn answer(edit saved: Request, id: Str) {
  saved.decisions[id] = :advised
  saved.stage = :answered(id)
}

test "only the adviser who has a request can answer it" {
  (rule, saved) = ("only the adviser who has a request can answer it", with_adviser())
  expect broken_from(saved, "d", it => answer(edit it, "d")) is none
  expect broken_by("b", it => answer(edit it, "b")) == rule

  named = each("c", "d", "f")
  expect broken_from(saved, each("a", named), it => { it.stage = :answered(named) }) == rule
  expect rule == broken_from(saved, "d", it => {
    answer(edit it, "d")
    it.decisions["d"] = :declined
  })
}

test "a request stays with its holder until they decide, it's withdrawn or their time is up" {
  rule = "a request stays with its holder until they decide, it's withdrawn or their time is up"
  user_id = each("a", "b", "e", "")
  expect broken_by(user_id, it => { it.stage = :stuck }) == rule
  expect broken_by_rerouting(user_id, noon + 168h - 1ms) == rule
  expect broken_by_rerouting(user_id, noon + 168h) is none
}

fn broken_by_rerouting(user_id: Str, now: Moment) -> Text? {
  broken_from(request_from_a(network()), user_id, now: now, it => {
    force_turn(edit it, "a e c d", 1)
    it.deadline = now + 168h
  })
}

test "a holder has a week, unless they or the asker have left" {
  rule = "a holder has a week, unless they or the asker have left"
  deadline: Moment? = each(none, some(noon), some(noon + 167h), some(noon + 169h))
  expect broken_by(each("a", "b"), it => { it.deadline = deadline }) == rule
  expect rule == broken_by("b", it => {
    agree_and_force(edit it, "a b c d", 2)
    it.deadline = deadline
  })
}

test "a deadline is brought forward only if the one who has left is its holder or its asker" {
  (leaver, is_allowed) = each(("a", true), ("b", true), ("c", false))
  var db = network()
  saved = request_from_a(db)
  _ = db.people.update(leaver, person => { person.is_disabled = true })
  expect gives_holder_a_week(saved, Request { ..saved, deadline: noon }, noon, db) == is_allowed
}

const needs_words = "a request has a question, an agreement has a note, and an answer has advice"

test "a request has a question" {
  before = network()
  var after = copy before
  after.requests.insert("1", request_from_a(before))
  expect broken_rule(before, after, fake_tx("a", noon)) == needs_words
  after.questions.insert("1", Private("a", Question { subject: "Law", details: "How?" }))
  expect broken_rule(before, after, fake_tx("a", noon)) is none
}

test "an agreement has a note, and an answer has advice" {
  holder = each("b", "d")
  var before = network()
  var saved = if holder == "b" { request_from_a(before) } else { with_adviser() }
  before.requests.insert("1", saved)
  if holder == "b" { agree_and_force(edit saved, "a b c d", 2) } else { answer(edit saved, "d") }
  var after = copy before
  after.requests.put("1", saved)
  expect broken_rule(before, after, fake_tx(holder, noon)) == needs_words
}

// Adds a request of A's that has just reached B.
fn add_request(edit db: State, id: Text) {
  db.requests.insert(id, request_from_a(network()))
  db.questions.insert(id, Private("a", Question { subject: "Law", details: "How?" }))
}

test "a request never reaches someone who has no room, even if one change moves several" {
  (limit, earlier, added, is_allowed) = each(
    (0, 0, 1, false),
    (2, 1, 1, true),
    (2, 2, 1, false),
    (2, 0, 2, true),
    (2, 1, 2, false),
    (1, 6, 0, true),
  )
  var before = network()
  set_limit(edit before, "b", limit)
  for i in 0..earlier { add_request(edit before, "earlier {i}") }
  var after = copy before
  for i in 0..added { add_request(edit after, "new {i}") }
  expect broken_rule(before, after, fake_tx("a", noon))
    == if is_allowed { none } else { some("a request never reaches someone who has no room") }
}
