// The proofs would say little if only equal histories counted as alike. These show that real ones
// with different refusers do.
import ./routing
import ./testing/tables { network_of, noon, request_from_a }

// B passes A's request on, and the adviser whom B knows doesn't take it. It then goes to D.
fn turned_down_by(refuser: Str, is_silent: Bool = false) -> Request {
  db = network_of("ab b{refuser} bd de", "{refuser} e")
  var saved = request_from_a(db)
  routing.agree(db, edit saved, "b", noon)
  if is_silent {
    routing.take_shortest(db, edit saved, noon)
  } else {
    routing.decline(db, edit saved, refuser, noon)
  }

  saved
}

test "histories that differ in who declined are covered by the proofs" {
  (one, other) = (turned_down_by("c"), turned_down_by("f", is_silent: each(false, true)))
  expect history.is_sound(one) and history.is_sound(other) and is_same_asking(one, other)
  expect is_as_far(one, other)
  expect "a b c d e f".words().list().filter(id => not has_same_part(one, other, id)) == ["c", "f"]
}

test "histories that differ in who has the request are covered by the proofs" {
  (one, other) =
    (request_from_a(network_of("ab bc", "c")), request_from_a(network_of("ad de", "e")))
  expect is_as_far(one, other) and has_same_part(one, other, "c")
}

test "histories that differ in whether anyone was left out are covered by the proofs" {
  one = turned_down_by("c")
  other = Request { ..one, left_out: Set.of([Text("f")]) }
  expect history.is_sound(other) and is_same_asking(one, other) and is_as_far(one, other)
  expect "a b c d e f".words().list().all(id => has_same_part(one, other, id))
}
