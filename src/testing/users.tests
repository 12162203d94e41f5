// The people in a scene: their accounts, profiles, circles and mail. Each has the address
// NAME@example.com, and the password "a-password".
import calls { Edit, Seen }
import server/scenarios {
  Checkpoint, Reply, TestClient, anonymous, as_user, becomes_true, checkpoint, last_as_reply, wait,
}
import ../../share/career_fields { CareerField }
import ../../share/joining { anyone_may_join }
import ../account
import ../admissions
import ../cards { Card }
import ../circle
import ../people { Particulars }
import ../person { ClassYear, OwnFields, Profile, RequestLimit, UserName }
import ../profiles
import ../reset
import ../roles { Role }

// ## Accounts

// `Server.FILE.NAME(…)` makes the call that the page would. A client's `send` sends it and returns
// the result, or fails as it would on the page. `post_call` returns the whole reply.
pub fn joined(name: Str) -> TestClient {
  if not anyone_may_join { return invited(name).0 }
  since = checkpoint()
  _ = post_join(name, none)
  as_user(name).with_login(post_join(name, mailed_code(name, since)))
}

pub fn post_join(name: Str, code: Text?) -> Reply {
  anonymous().post_call(Server.account.join(name, "{name}@example.com", "a-password", code))
}

// The settings in `play` add an admin, who is `signed_in("admin")`.
pub fn signed_in(name: Str) -> TestClient {
  signing_in = Server.account.sign_in("{name}@example.com", "a-password")
  as_user(name).with_login(anonymous().post_call(signing_in))
}

// Returns the code in their link.
pub fn sends_invitation(sender: TestClient, name: Str, role: Role = :member) -> Text {
  since = checkpoint()
  sender.send(Server.people.invite(name, "{name}@example.com", role))
  mailed_code(name, since)
}

pub fn is_accepted(code: Str) -> Bool {
  anonymous().send(Server.reset.set_password(code, "a-password")) catch refusal {
    expect refusal.code == "bad-link"
    return false
  }

  true
}

// Has someone accept an invitation from the admin, and returns them with their account's id.
pub fn invited(name: Str, role: Role = :member) -> (TestClient, Text) {
  admin = signed_in("admin")
  expect is_accepted(sends_invitation(admin, name, role))
  (signed_in(name), id_of(admin, name))
}

pub fn id_of(staff: TestClient, name: Str) -> Text {
  everyone = staff.send(Server.people.list())
  copy (everyone.first_where(it => it.email == "{name}@example.com") else panic("not listed")).id
}

pub fn particulars_of(id: Str) -> Particulars {
  everyone = signed_in("admin").send(Server.people.list())
  account = everyone.first_where(it => it.id == id) else panic("not listed")
  Particulars { name: account.name, class_year: account.class_year }
}

pub fn corrects(staff: TestClient, id: Str, name: UserName, class_year: ClassYear?) {
  change = Edit.of(particulars_of(id), Particulars { name, class_year })
  _ = staff.send(Server.people.correct(id, change))
}

// ## Members

pub data Graduate { id: Text, client: TestClient }

// Has someone join and be admitted. With `advises`, they're willing to advise in that field.
pub fn admitted(name: Str, advises: CareerField? = none) -> Graduate {
  var profile = Profile { class_year: 2015, is_advising: advises is not none }
  if advises is some(field) { profile.fields = [field] }
  admitted_with(name, profile)
}

pub fn admitted_with(name: Str, profile: Profile) -> Graduate {
  (client, admin) = (joined(name), signed_in("admin"))
  save_profile(client, profile)
  application = application_by(name, admin)
  admin.send(Server.admissions.admit(Seen.of(application)))
  Graduate { id: application.id, client }
}

pub fn application_by(name: Str, staff: TestClient) -> Card {
  applications = staff.send(Server.admissions.waiting()).map(it => it.application)
  applications.first_where(it => it.name == name) else panic("they aren't waiting")
}

pub fn save_profile(client: TestClient, profile: Profile) {
  saved = client.send(Server.profiles.mine())
  _ = client.send(Server.profiles.save(Edit.of(saved, some(profile))))
}

// Signs them in again. A session ends after 30 days, or when its user is disabled.
pub fn back_again(graduate: Graduate, name: Str) -> Graduate {
  Graduate { ..graduate, client: signed_in(name) }
}

pub fn advises_in(graduate: Graduate, fields: OwnFields) {
  save_profile(graduate.client, Profile { class_year: 2015, fields, is_advising: true })
}

pub fn sets_limit(graduate: Graduate, limit: RequestLimit) {
  saved = graduate.client.send(Server.profiles.mine()) else panic("a member has a profile")
  save_profile(graduate.client, Profile { ..saved, limit })
}

pub fn count_of(graduate: Graduate) -> Int { graduate.client.send(Server.profiles.load()).count }

// Has each of these people and the next confirm that they know each other.
pub fn acquaint(line: [Graduate]) {
  for i in 1..line.size {
    line[i - 1].client.send(Server.circle.set_known(line[i].id, true))
    line[i].client.send(Server.circle.set_known(line[i - 1].id, true))
  }
}

// ## Mail

// Returns the code in the newest mail to them, which starts with that or with a link that ends in
// it.
pub fn mailed_code(name: Str, since: Checkpoint) -> Text {
  to_them: Text = "MAIL {name.lower_ascii()}@example.com"
  expect becomes_true(20s, () => not since.outgoing_calls(to_them).is_empty())
  line = copy last_as_reply(since.outgoing_calls(to_them)).body.lines()[0]
  Text(line.cut('#').1 else line)
}

// Gives each mail on one line.
pub fn mail_to(name: Str, since: Checkpoint) -> List<Text> {
  wait(10s)
  since.outgoing_calls("MAIL {name}@example.com").map(call => call.body.words().list().join(" "))
}
