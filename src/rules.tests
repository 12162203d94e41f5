// These tests break the rules about people, invitations and words on purpose, and those about
// requests are in request_rules.tests. The mutations never do, so nothing else would notice if a
// rule were weakened or removed.
import server/members
import server/password_reset
import server/private_rows { Private }
import ./person { Profile }
import ./roles { Role }
import ./state { database }
import ./words { Message, Question }
import ./testing/tables { broken_rule }

const cy = Person { name: "Cy", profile: Profile { class_year: 2015 }, is_admitted: true }

// Returns the name of the rule that stops `user_id` from making this edit, if any does.
fn broken_by(user_id: Str, role: Role = :member, make_edit: fn(edit State)) -> Text? {
  var before = State {}
  before.people.insert("ann", Person { name: "Ann" })
  before.people.insert("cy", cy)
  before.people.insert("di", Person { ..cy, is_disabled: true })
  before.knows.insert(("cy", "di"), false)
  before.questions.insert("sent", Private("ann", Question { subject: "Law", details: "How?" }))
  before.messages.insert(("sent", "cy"), Private("cy", Message {
    text: "Hi",
    sent_at: Moment.epoch(),
  }))

  var after = copy before
  make_edit(edit after)
  broken_rule(before, after, saved_state.fake_tx(user_id, Moment.epoch(), role.rank()))
}

test "only you can change the rest of your profile" {
  ann = Person { name: "Ann", profile: Profile { class_year: 2015 } }
  expect broken_by("ann", db => db.people.put("ann", ann)) is none
  expect broken_by("bo", each(Role.member, Role.admin), db => db.people.put("ann", ann))
    == "only you can change the rest of your profile"
}

test "staff can change nothing in a profile but its year" {
  profile = each(
    Profile { class_year: 2016, occupation: "Judge" },
    Profile { class_year: 2016, city: "Leeds" },
    Profile { class_year: 2015, fields: [:law] },
    Profile { class_year: 2015, is_advising: true },
    Profile { class_year: 2015, limit: 6 },
  )
  expect broken_by("bo", each(Role.staff, Role.admin), db => db.people.put("cy", Person {
    ..cy,
    profile,
  })) == "only you can change the rest of your profile"
}

test "only the office can change a member's name or class year" {
  (changed, rule) = each(
    (Person { ..cy, name: "The Dean" }, "only the office can change a name"),
    (
      Person { ..cy, profile: Profile { class_year: 1980 } },
      "only the office can change a class year after admission",
    ),
  )
  expect broken_by("cy", each(Role.member, Role.staff), db => db.people.put("cy", changed)) == rule
  expect broken_by("bo", db => db.people.put("cy", changed)) == rule
  expect broken_by("bo", :staff, db => db.people.put("cy", changed)) is none
  expect broken_by("cy", :admin, db => db.people.put("cy", changed)) is none
}

test "only staff can admit someone" {
  admitted = Person { name: "Someone", is_admitted: true }
  id = each("ann", "new")
  expect broken_by("bo", :staff, db => db.people.put(id, admitted)) is none
  expect broken_by(id, db => db.people.put(id, admitted)) == "only staff can admit someone"
}

test "only staff can disable or enable someone" {
  (id, is_disabled) = each(("cy", true), ("di", false))
  switched = Person { ..cy, is_disabled }
  expect broken_by("bo", :staff, db => db.people.put(id, switched)) is none
  expect broken_by(each(id, "bo", ""), db => db.people.put(id, switched))
    == "only staff can disable or enable someone"
}

test "someone who is disabled has no invitation out" {
  rule = "someone who is disabled has no invitation out"
  expect broken_by("cy", :staff, db => db.inviters.put("ann", "cy")) is none
  expect broken_by("di", :staff, db => db.inviters.put("ann", "di")) == rule

  var before = State {}, tx = saved_state.fake_tx("bo", Moment.epoch(), Role.admin.rank())
  sam = password_reset.invite(edit tx, "sam@example.com", members.allowed_by_app(), database)
  before.people.insert("cy", cy)
  before.inviters.insert(sam.id, "cy")
  var after = copy before
  after.people.put("cy", Person { ..cy, is_disabled: true })
  if each(false, true) { after.inviters.remove(sam.id) }
  expect broken_rule(before, after, tx) == rule
}

test "a person keeps their admission and a profile" {
  rule = "a person keeps their admission and a profile"
  changed = each(Person { ..cy, is_admitted: false }, Person { ..cy, profile: none })
  role = each(Role.member, Role.admin)
  expect broken_by("cy", role, db => db.people.put("cy", changed)) == rule
  expect broken_by("cy", role, db => db.people.remove("cy")) == rule
}

test "only staff can rename or remove someone who has no profile yet" {
  renamed = Person { name: "Anne" }
  expect broken_by("bo", :staff, db => db.people.put("ann", renamed)) is none
  expect broken_by("bo", :staff, db => db.people.remove("ann")) is none
  expect broken_by("ann", db => db.people.put("ann", renamed))
    == "only the office can change a name"
  expect broken_by("bo", db => db.people.remove("ann"))
    == "a person keeps their admission and a profile"
}

test "only you can say whom you know" {
  expect broken_by("ann", db => db.knows.put(("ann", "ed"), true)) is none
  expect broken_by("ed", each(Role.member, Role.admin), db => db.knows.put(("ann", "ed"), true))
    == "only you can say whom you know"
}

test "someone stays ignored until you say that you know them" {
  expect broken_by("cy", db => db.knows.put(("cy", "di"), true)) is none
  expect broken_by("cy", db => db.knows.remove(("cy", "di")))
    == "someone stays ignored until you say that you know them"
}

test "you write only in your own name, and what's sent isn't changed" {
  rule = "you write only in your own name, and what's sent isn't changed"
  question = Private("ann", Question { subject: "Another", details: "Question" })
  expect broken_by("ann", db => db.questions.put("new", question)) is none
  expect broken_by("bo", db => db.questions.put("new", question)) == rule
  expect broken_by("ann", db => db.questions.put("sent", question)) == rule

  note = Private("bo", Message { text: "Hello", sent_at: Moment.epoch() })
  expect broken_by("bo", db => db.messages.put(("sent", "bo"), note)) is none
  expect broken_by("ann", db => db.messages.put(("sent", "bo"), note)) == rule
  expect broken_by("ann", db => db.messages.put(("sent", "ann"), note)) == rule

  edited = Private("cy", Message { text: "Goodbye", sent_at: Moment.epoch() })
  expect broken_by("cy", db => db.messages.put(("sent", "cy"), edited)) == rule
  expect broken_by("cy", db => db.messages.remove(("sent", "cy"))) == rule
}
