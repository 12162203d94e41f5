// A's request has been passed on by B and declined by C. It's now with D, on the chain A, B, D, E.
import server/saved_state { fake_tx }
import ./request { Decision, Stage, Turn }
import ./routing
import ./testing/tables { broken_rule, network_of, noon, request_from_a }

fn rerouted() -> Request {
  db = network_of("ab bc bd de", "c e")
  var saved = request_from_a(db)
  routing.agree(db, edit saved, "b", noon)
  routing.decline(db, edit saved, "c", noon)
  saved
}

fn is_sound_after(change: fn(edit Request)) -> Bool {
  var saved = rerouted()
  change(edit saved)
  is_sound(saved)
}

fn is_sound_with_turn(id: Str, people: Str, place: Int) -> Bool {
  chain = people.words().list().map(it => Text(it))
  is_sound_after(it => { it.turns[id] = Turn { chain, place, asked_at: noon } })
}

test is_sound_with_turn {
  "f", "a b f", 2   => true
  "f", "a b c f", 3 => false  // through someone who declined
  "f", "a b d f", 3 => false  // through someone who hasn't decided
  "f", "e b f", 2   => false  // from someone other than the asker
  "f", "a b e", 2   => false  // in someone else's place
  "a", "a b a", 2   => false
}

test "a decision fits its person's turn" {
  expect is_sound(rerouted())
  (id, decision) = each(("f", Decision.declined), ("c", Decision.agreed), ("c", Decision.advised))
  expect not is_sound_after(it => { it.decisions[id] = decision })
  expect not is_sound_after(it => {
    it.decisions["d"] = :advised
    it.stage = :answered("d")
  })
}

test "a request is held by someone who has yet to decide, and answered by someone who advised" {
  stage = each(Stage.held("c"), Stage.held("e"), Stage.answered("c"), Stage.answered("d"))
  expect not is_sound_after(it => { it.stage = stage })
  expect not is_sound_after(it => { it.deadline = none })
}

test "the store refuses a refusal that leaves the request where it was" {
  var before = network_of("ab bc bd de", "c e"), saved = rerouted()
  before.requests.insert("1", saved)
  saved.decisions["d"] = :declined
  var after = copy before
  after.requests.put("1", saved)
  expect broken_rule(before, after, fake_tx("d", noon)) == "a request's history is sound"
}
