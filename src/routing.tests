import tasks
import ./testing/slow_search { slow_shortest }
import ./testing/tables { Initial, add_crowd, network_of, noon, request_from_a }

// Gives the holder and the chain, as in "b of abc".
fn position(request: Request) -> Text {
  :held(holder) = request.stage else return "stuck"
  turn = request.turn_of(holder)
  "{holder} of {turn.chain.join("")}"
}

test "after a refusal, someone who has agreed is passed through without being asked" {
  db = network_of("ab bc bd de", "c e")
  var request = request_from_a(db)
  expect position(request) == "b of abc"
  agree(db, edit request, "b", noon)
  expect position(request) == "c of abc"
  decline(db, edit request, "c", noon)
  expect position(request) == "d of abde"
  decline(db, edit request, "d", noon)
  expect position(request) == "stuck"
}

test "nobody advises themselves, or in a field that isn't theirs" {
  db = network_of("ab bc", "a c")
  expect position(request_from_a(db)) == "b of abc"
  expect shortest_chain(db, Request { asker: "a", field: :arts, asked_at: noon }, noon) is none
}

test "one person's word doesn't make a link" {
  var db = network_of("ab", "b")
  key: (Text, Text) = if each(true, false) { ("a", "b") } else { ("b", "a") }
  if each(true, false) { db.knows.remove(key) } else { db.knows.put(key, false) }
  expect position(request_from_a(db)) == "stuck"
}

test "a request keeps to its chain if a shorter one appears, and leaves one that has broken" {
  sent = request_from_a(network_of("ab bc cd", "d"))
  for (pairs, advisers, expected) in [
    ("ab bc cd be", "d e", "c of abcd"),
    ("ab bc be", "d e", "e of abe"),
    ("ab bc cd", "b", "stuck"),
    ("bc cd", "d", "stuck"),
  ] {
    var request = copy sent
    agree(network_of(pairs, advisers), edit request, "b", noon)
    expect position(request) == expected
  }
}

test "a whole journey matches a search of every path" (
  links: [(Initial, Initial); 9],
  willing: [Initial; 2],
  agrees: [Bool; 6],
) {
  pairs = links.map(((one, other)) => "{one.name}{other.name}").join(" ")
  var ends = willing.map(it => Text(it.name)).join(""), asked = "a", refusers = ""
  db = network_of(pairs, ends)
  ends = ends.replace("a", "")
  var request = request_from_a(db)
  for is_agreed in agrees {
    shortest = slow_shortest(pairs, ends, refusers, "a")
    :held(holder) = copy request.stage else {
      expect shortest is none
      return
    }

    turn = request.turn_of(holder)
    expect shortest == turn.chain.size and not asked.contains(holder)
    expect turn.via().all(id => asked.contains(id) and not refusers.contains(id))
    asked.add(holder)
    ends = ends.replace(holder, "")
    if is_agreed and turn.is_adviser() { return }
    if is_agreed {
      agree(db, edit request, holder, noon)
    } else {
      refusers.add(holder)
      decline(db, edit request, holder, noon)
    }
  }
}

test "finding a friend who advises doesn't take longer for all the other members" {
  var db = network_of("ab", "b")
  add_crowd(edit db, "b")
  request = tasks.isolated(limits: tasks.Limits { cpu: :total(5ms) }, () => request_from_a(db))
  expect position(request) == "b of ab"
}
