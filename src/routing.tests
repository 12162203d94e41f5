import tasks
import ./person { Person, Profile, RequestLimit }

// Each person is one letter, and each word of `pairs` is two who know each other. Everyone works in
// law, and the `advisers` are willing to advise on it.
pub fn network_of(pairs: Str, advisers: Str) -> State {
  var db = State {}
  for id in "a b c d e f".words() { add_member(edit db, id, advisers.contains(id)) }
  for pair in pairs.words() {
    db.knows.put((pair[..1], pair[1..]), true)
    db.knows.put((pair[1..], pair[..1]), true)
  }

  db
}

fn add_member(edit db: State, id: Str, is_advising: Bool) {
  profile = Profile { class_year: 2015, fields: [:law], is_advising }
  db.people.put(id, Person { name: "Someone", profile, is_admitted: true })
}

pub fn set_limit(edit db: State, id: Str, limit: RequestLimit) {
  _ = db.people.update(id, it => {
    if edit it.profile is some(profile) { profile.limit = limit }
  })
}

pub const noon = Moment.epoch() + 12h

pub fn request_from_a(db: State) -> Request {
  var request = Request { asker: "a", field: :law, asked_at: noon }
  take_shortest(db, edit request, noon)
  request
}

// Gives the holder and the chain, as in "b of abc".
fn position(request: Request) -> Text {
  :held(holder) = request.stage else return "stuck"
  turn = request.turn_of(holder)
  "{holder} of {turn.chain.join("")}"
}

test "after a refusal, someone who has agreed is passed through without being asked" {
  db = network_of("ab bc bd de", "c e")
  var request = request_from_a(db)
  expect position(request) == "b of abc"
  agree(db, edit request, "b", noon)
  expect position(request) == "c of abc"
  decline(db, edit request, "c", noon)
  expect position(request) == "d of abde"
  decline(db, edit request, "d", noon)
  expect position(request) == "stuck"
}

test "nobody advises themselves, or in a field that isn't theirs" {
  db = network_of("ab bc", "a c")
  expect position(request_from_a(db)) == "b of abc"
  expect shortest_chain(db, Request { asker: "a", field: :arts, asked_at: noon }, noon) is none
}

test "one person's word doesn't make a link" {
  var db = network_of("ab", "b")
  key: (Text, Text) = if each(true, false) { ("a", "b") } else { ("b", "a") }
  if each(true, false) { db.knows.remove(key) } else { db.knows.put(key, false) }
  expect position(request_from_a(db)) == "stuck"
}

test "a request keeps to its chain if a shorter one appears, and leaves one that has broken" {
  sent = request_from_a(network_of("ab bc cd", "d"))
  for (pairs, advisers, expected) in [
    ("ab bc cd be", "d e", "c of abcd"),
    ("ab bc be", "d e", "e of abe"),
    ("ab bc cd", "b", "stuck"),
    ("bc cd", "d", "stuck"),
  ] {
    var request = copy sent
    agree(network_of(pairs, advisers), edit request, "b", noon)
    expect position(request) == expected
  }
}

pub type Letter = a | b | c | d | e | f

// Gives the number of people in the shortest chain.
pub fn slow_shortest(pairs: Str, ends: Str, refusers: Str, asker: Str) -> Int? {
  every_chain(pairs, ends, refusers, asker).map(chain => chain.size).min()
}

// Tries every way on from `path`.
pub fn every_chain(pairs: Str, ends: Str, refusers: Str, path: Str) -> List<Text> {
  last = path[path.size - 1..]
  if ends.contains(last) { return [path] }
  onward = Letter.all.map(it => Text(it.name)).filter(next => {
    (pairs.contains("{last}{next}") or pairs.contains("{next}{last}"))
      and not path.contains(next)
      and not refusers.contains(next)
  })

  onward.flat_map(next => every_chain(pairs, ends, refusers, "{path}{next}"))
}

test "a whole journey matches a search of every path" (
  links: [(Letter, Letter); 9],
  willing: [Letter; 2],
  agrees: [Bool; 6],
) {
  pairs = links.map(((one, other)) => "{one.name}{other.name}").join(" ")
  var ends = willing.map(it => Text(it.name)).join(""), asked = "a", refusers = ""
  db = network_of(pairs, ends)
  ends = ends.replace("a", "")
  var request = request_from_a(db)
  for is_agreed in agrees {
    shortest = slow_shortest(pairs, ends, refusers, "a")
    :held(holder) = copy request.stage else {
      expect shortest is none
      return
    }

    turn = request.turn_of(holder)
    expect shortest == turn.chain.size and not asked.contains(holder)
    expect turn.via().all(id => asked.contains(id) and not refusers.contains(id))
    asked.add(holder)
    ends = ends.replace(holder, "")
    if is_agreed and turn.is_adviser() { return }
    if is_agreed {
      agree(db, edit request, holder, noon)
    } else {
      refusers.add(holder)
      decline(db, edit request, holder, noon)
    }
  }
}

// Adds 2,000 members who know 20 of each other. `friend` knows one of them.
pub fn add_crowd(edit db: State, friend: Str) {
  for i in 0..2_000 {
    id: Text = "m{i}"
    add_member(edit db, id, false)
    for step in 1..=10 {
      other: Text = if i == 0 and step == 1 { friend } else { "m{(i + step) % 2_000}" }
      db.knows.put((id, other), true)
      db.knows.put((other, id), true)
    }
  }
}

test "finding a friend who advises doesn't take longer for all the other members" {
  var db = network_of("ab", "b")
  add_crowd(edit db, "b")
  request = tasks.isolated(limits: tasks.Limits { cpu: :total(5ms) }, () => request_from_a(db))
  expect position(request) == "b of ab"
}
