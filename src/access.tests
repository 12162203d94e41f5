// Each test here tries every route as each of its people, so it's slow. One has taken 287 seconds
// on a busy machine, and they all get 20 minutes to leave room for a slower one. Stet only takes
// that limit as a literal in a test's own block, so each test has to repeat it.
import calls { Edit, Seen }
import server/access_test { Customer }
import server/scenarios { TestClient, anonymous }
import server/two_worlds
import ../share/career_fields { CareerField }
import ./admissions
import ./circle
import ./introductions
import ./main { play }
import ./people
import ./person { Profile }
import ./requests
import ./profiles
import ./testing/casts { ForkAtBo, fork_at_bo }
import ./testing/steps {
  adds, ask_about_law, ask_and_be_declined, latest_request, passes_on, progress_of,
}
import ./testing/users {
  Graduate, acquaint, admitted, advises_in, application_by, corrects, id_of, invited, joined,
  save_profile, sets_limit, signed_in,
}

// This fails if a user can see or change what's another's, or use what's only for staff. It finds
// each export by itself. What the app is meant to share is listed here.
test "each route keeps users apart" with scenarios {
  set_time_limit(20m)  // The top of this file says why.
  access_test.run(play, set_up_users, [
    :shared("/_calls/account/join"),
    :shared("/_calls/reset/*"),
    :shared_reply("/_calls/circle/directory"),
    :shared_reply("/_calls/name_search/suggest"),
    :shared_input("/_calls/circle/set_known", "id"),
    :shared_input("/_calls/requests/ask", "kept_from"),
    :shared_input("/_calls/requests/distance", "kept_from"),
    :shared_input("/_calls/requests/set_kept_from", "person"),
  ])
}

// Rule 19, and other secrets. The test above lets a `:shared` route send anything. Each of the rest
// plays a scene twice, changing only a secret, and fails if any route then sends an outsider
// something different.
test "only staff can tell what a member's email address is" with scenarios {
  set_time_limit(20m)
  two_worlds.run(play, worlds => {
    (admin, (bo, _)) = (curious_admin(), invited("bo"))
    _ = worlds.secretly_either(
      owner: admin,
      outsiders: [bo, anonymous()],
      () => admin.post_call(Server.people.invite("Ann", "ann@example.com", :member)),
      () => admin.post_call(Server.people.invite("Ann", "amy@example.com", :member)),
    )
    save_profile(bo, Profile { class_year: 2015 })
    bo.send(Server.circle.set_known(id_of(admin, "pat"), true))
  })
}

// An admin who is also a member, and so may call every route. Their set-up shows two_worlds how to
// call those that it can't work out.
fn curious_admin() -> TestClient {
  (admin, _) = invited("pat", :admin)
  save_profile(admin, Profile { class_year: 2015 })
  admin.send(Server.people.invite("Gus", "gus@example.com", :member))
  corrects(admin, id_of(admin, "gus"), "Gustav", none)
  admin.send(Server.people.withdraw(id_of(admin, "gus")))
  save_profile(joined("jo"), Profile { class_year: 2015 })
  admin.send(Server.admissions.turn_away(Seen.of(application_by("jo", admin))))
  admin
}

test "nobody can tell what a request says before it reaches them, not even an admin"
    with scenarios {
  set_time_limit(20m)
  two_worlds.run(play, worlds => {
    (ForkAtBo { ann, cy, .. }, admin) = (fork_at_bo(), curious_admin())
    asked = worlds.secretly_either(
      owner: ann.client,
      outsiders: [cy.client, admin],
      () => ann.client.post_call(Server.requests.ask(:law, "Leaving", "I'm unhappy.")),
      () => ann.client.post_call(Server.requests.ask(:law, "Staying", "I'm content.")),
    )
    thanking = Server.requests.thank(asked.text_at(""), "Thank you.")
    for outsider in [cy.client, admin] {
      expect outsider.send(thanking) fails e and e.kind is :not_found
    }
  })
}

test "an asker can't tell what a note says about them" with scenarios {
  set_time_limit(20m)
  two_worlds.run(play, worlds => {
    (ForkAtBo { ann, bo, cy, di, .. }, admin) = (fork_at_bo(), curious_admin())
    (id, next) = (ask_about_law(ann), Seen.of(some(cy.id)))
    _ = worlds.secretly_either(
      owner: bo.client,
      outsiders: [ann.client, di.client, admin],
      () => bo.client.post_call(Server.introductions.pass_on(id, next, "She's brilliant.")),
      () => bo.client.post_call(Server.introductions.pass_on(id, next, "She's difficult.")),
    )
  })
}

test "those who passed a request on can't tell what the advice was" with scenarios {
  set_time_limit(20m)
  two_worlds.run(play, worlds => {
    (ForkAtBo { ann, bo, cy, .. }, admin) = (fork_at_bo(), curious_admin())
    id = ask_about_law(ann)
    passes_on(bo, id, cy)
    _ = worlds.secretly_either(
      owner: cy.client,
      outsiders: [bo.client, admin],
      () => cy.client.post_call(Server.introductions.advise(id, "Leave now.")),
      () => cy.client.post_call(Server.introductions.advise(id, "Stay there.")),
    )
  })
}

test "an asker can't tell which of a friend's friends declined" with scenarios {
  set_time_limit(20m)
  two_worlds.run(play, worlds => {
    (ann, bo, cy, flo) =
      (admitted("ann"), admitted("bo"), admitted("cy", :law), admitted("flo", :law))
    _ = worlds.secretly_either(
      owner: cy.client,
      outsiders: [ann.client, curious_admin()],
      () => ask_and_be_declined(ann, bo, cy),
      () => ask_and_be_declined(ann, bo, flo),
    )
  })
}

test "on a new chain, nobody can tell who declined in an earlier one" with scenarios {
  set_time_limit(20m)
  two_worlds.run(play, worlds => {
    (ForkAtBo { ann, bo, cy, di, flo }, admin) = (fork_at_bo(), curious_admin())
    (hal, ivy) = (lawyer_known_to(bo, "hal"), lawyer_known_to(bo, "ivy"))
    id = ask_about_law(ann)
    passes_on(bo, id, cy)
    _ = worlds.secretly_either(
      owner: hal.client,
      outsiders: [ann.client, bo.client, cy.client, di.client, admin],
      () => decline_in_turn(id, cy, hal),
      () => decline_in_turn(id, cy, ivy),
    )
    expect di.client.send(Server.introductions.one(id)).next?.card.id == flo.id
  })
}

// They list law, and aren't yet willing to advise on it.
fn lawyer_known_to(friend: Graduate, name: Str) -> Graduate {
  lawyer = admitted(name)
  save_profile(lawyer.client, unwilling)
  acquaint([friend, lawyer])
  lawyer
}

const unwilling = Profile { class_year: 2015, fields: [:law] }

fn offer_advice(lawyer: Graduate) -> scenarios.Reply {
  change = Edit.of(some(unwilling), some(Profile { ..unwilling, is_advising: true }))
  lawyer.client.post_call(Server.profiles.save(change))
}

fn decline_in_turn(id: Str, holder: Graduate, lawyer: Graduate) -> scenarios.Reply {
  _ = offer_advice(lawyer)
  holder.client.send(Server.introductions.decline(id))
  lawyer.client.post_call(Server.introductions.decline(id))
}

test "nobody can tell who has been left out of a new request" with scenarios {
  set_time_limit(20m)
  two_worlds.run(play, worlds => {
    (ForkAtBo { ann, bo, cy, di, .. }, admin) = (fork_at_bo(), curious_admin())
    (hal, ivy) = (lawyer_known_to(bo, "hal"), lawyer_known_to(bo, "ivy"))
    first = ask_about_law(ann)
    passes_on(bo, first, cy)
    _ = worlds.secretly_either(
      owner: hal.client,
      outsiders: [ann.client, bo.client, admin],
      () => decline_in_turn(first, cy, hal),
      () => decline_in_turn(first, cy, ivy),
    )
    ann.client.send(Server.requests.withdraw(first))
    second = ask_about_law(ann)
    passes_on(bo, second, di)
    adds(ann, second, hal)
  })
}

test "a helper can't tell whether the person they passed it to declined" with scenarios {
  set_time_limit(20m)
  two_worlds.run(play, worlds => {
    (ForkAtBo { ann, bo, cy, flo, .. }, admin) = (fork_at_bo(), curious_admin())
    id = ask_about_law(ann)
    passes_on(bo, id, cy)
    _ = worlds.secretly(
      owner: cy.client,
      outsiders: [bo.client, flo.client, admin],
      () => cy.client.post_call(Server.introductions.decline(id)),
    )
  })
}

test "nor can a helper tell that once they've been thanked" with scenarios {
  set_time_limit(20m)
  two_worlds.run(play, worlds => {
    (ForkAtBo { ann, bo, cy, di, flo }, admin) = (fork_at_bo(), curious_admin())
    id = ask_about_law(ann)
    passes_on(bo, id, cy)
    advising = Server.introductions.advise(id, "Never too late.")
    _ = worlds.secretly_either(
      owner: cy.client,
      outsiders: [bo.client, admin],
      () => {
        cy.client.send(Server.introductions.decline(id))
        passes_on(di, id, flo)
        flo.client.post_call(advising)
      },
      () => cy.client.post_call(advising),
    )
    ann.client.send(Server.requests.thank(id, "Thank you."))
  })
}

// She can tell that one of them is, which NOTES.md accepts.
test "an asker can't tell which of her friends is willing to advise" with scenarios {
  set_time_limit(20m)
  two_worlds.run(play, worlds => {
    (ann, admin) = (admitted("ann"), curious_admin())
    (hal, ivy) = (lawyer_known_to(ann, "hal"), lawyer_known_to(ann, "ivy"))
    _ = worlds.secretly_either(
      owner: hal.client,
      outsiders: [ann.client, admin],
      () => offer_advice(hal),
      () => offer_advice(ivy),
    )
    expect progress_of(ann, ask_about_law(ann)) == :traveling(1)
  })
}

fn post_profile(graduate: Graduate, change: fn(edit Profile)) -> scenarios.Reply {
  saved = graduate.client.send(Server.profiles.mine()) else panic("a member has a profile")
  var changed = copy saved
  change(edit changed)
  graduate.client.post_call(Server.profiles.save(Edit.of(some(saved), some(changed))))
}

test "nobody else can tell what a limit is while there's room, not even an admin" with scenarios {
  set_time_limit(20m)
  two_worlds.run(play, worlds => {
    (ForkAtBo { ann, bo, cy, .. }, admin) = (fork_at_bo(), curious_admin())
    _ = worlds.secretly_either(
      owner: cy.client,
      outsiders: [ann.client, bo.client, admin],
      () => post_profile(cy, it => { it.limit = 17 }),
      () => post_profile(cy, it => { it.limit = 43 }),
    )
    _ = ask_about_law(ann)
  })
}

// Cy's count differs too, since Hal's request reaches her in just one of the worlds.
test "nobody can tell that a chain went round someone for lack of room" with scenarios {
  set_time_limit(20m)
  two_worlds.run(play, worlds => {
    (ForkAtBo { ann, bo, cy, di, .. }, admin, hal) =
      (fork_at_bo(), curious_admin(), admitted("hal"))
    acquaint([hal, cy])
    sets_limit(cy, 1)
    id = ask_about_law(ann)
    _ = worlds.secretly_either(
      owner: cy.client,
      outsiders: [ann.client, bo.client, admin],
      () => {
        _ = ask_about_law(hal)
        post_profile(cy, it => { it.is_advising = true })
      },
      () => post_profile(cy, it => { it.is_advising = false }),
    )
    passes_on(bo, id, di)
  })
}

// The list doesn't touch this chain, so everyone else is sent just what they would be without it.
test "nobody else can tell that a request was made with a list, not even those on it"
    with scenarios {
  set_time_limit(20m)
  two_worlds.run(play, worlds => {
    (ForkAtBo { ann, bo, cy, di, .. }, admin) = (fork_at_bo(), curious_admin())
    asked = worlds.secretly_either(
      owner: ann.client,
      outsiders: [bo.client, cy.client, di.client, admin],
      () => ann.client.post_call(Server.requests.ask(:law, "Leaving", "How?", [di.id])),
      () => ann.client.post_call(Server.requests.ask(:law, "Leaving", "How?")),
    )
    passes_on(bo, asked.text_at(""), cy)
    try_as_its_asker([bo.client, cy.client, di.client, admin], asked.text_at(""), di)
  })
}

test "nobody can tell that a chain went round someone because they were added to a list"
    with scenarios {
  set_time_limit(20m)
  two_worlds.run(play, worlds => {
    (ForkAtBo { ann, bo, cy, .. }, admin) = (fork_at_bo(), curious_admin())
    hal = admitted("hal", :law)

    // Ivy keeps Hal's own forecast from depending on Cy.
    acquaint([bo, hal, admitted("ivy", :law)])
    id = ask_about_law(ann)
    _ = worlds.secretly_either(
      owner: ann.client,
      outsiders: [bo.client, hal.client, admin],
      () => ann.client.post_call(Server.requests.set_kept_from(id, cy.id, true)),
      () => post_profile(cy, it => { it.limit = 0 }),
    )
    expect passes_on(bo, id, cy) fails e
      and e.message.contains("next person in the chain has changed")
    passes_on(bo, id, hal)
    try_as_its_asker([bo.client, hal.client, admin], id, cy)
  })
}

test "someone who is added can't tell, whether they have the request, had it or never get it"
    with scenarios {
  set_time_limit(20m)
  two_worlds.run(play, worlds => {
    (ForkAtBo { ann, bo, cy, flo, .. }, admin) = (fork_at_bo(), curious_admin())
    id = ask_about_law(ann)
    passes_on(bo, id, cy)
    _ = worlds.secretly(
      owner: ann.client,
      outsiders: [bo.client, cy.client, flo.client, admin],
      () => {
        for person in [bo, cy] { adds(ann, id, person) }
        ann.client.post_call(Server.requests.set_kept_from(id, flo.id, true))
      },
    )
    try_as_its_asker([bo.client, cy.client, flo.client, admin], id, flo)
  })
}

test "adding a name doesn't tell an asker whether that person declined" with scenarios {
  set_time_limit(20m)
  two_worlds.run(play, worlds => {
    (ann, bo, cy, flo) =
      (admitted("ann"), admitted("bo"), admitted("cy", :law), admitted("flo", :law))
    _ = worlds.secretly_either(
      owner: cy.client,
      outsiders: [ann.client, curious_admin()],
      () => ask_and_be_declined(ann, bo, cy),
      () => ask_and_be_declined(ann, bo, flo),
    )
    adds(ann, latest_request(ann), cy)
  })
}

test "nobody can tell that their word has been ignored, or that another's has" with scenarios {
  set_time_limit(20m)
  two_worlds.run(play, worlds => {
    (ForkAtBo { ann, bo, cy, .. }, admin) = (fork_at_bo(), curious_admin())
    ann.client.send(Server.circle.set_known(cy.id, true))
    _ = worlds.secretly(
      owner: cy.client,
      outsiders: [ann.client, bo.client, admin],
      () => cy.client.post_call(Server.circle.set_known(ann.id, false)),
    )
    for is_known in [false, true] {
      ann.client.send(Server.circle.set_known(cy.id, is_known))
      _ = ann.client.send(Server.circle.mine())
    }
  })
}

test "those off the answered chain can't tell that thanks were sent" with scenarios {
  set_time_limit(20m)
  two_worlds.run(play, worlds => {
    (ForkAtBo { ann, bo, cy, di, flo }, admin) = (fork_at_bo(), curious_admin())
    id = ask_about_law(ann)
    passes_on(bo, id, cy)
    acquaint([ann, di])  // so that the next chain leaves Bo out
    cy.client.send(Server.introductions.decline(id))
    passes_on(di, id, flo)
    flo.client.send(Server.introductions.advise(id, "Never too late."))
    _ = worlds.secretly(
      owner: ann.client,
      outsiders: [bo.client, cy.client, admin],
      () => ann.client.post_call(Server.requests.thank(id, "Thank you.")),
    )
    try_as_its_asker([bo.client, cy.client, admin], id, flo)
  })
}

// These are the calls that two_worlds can't always work out by itself.
fn try_as_its_asker(outsiders: [TestClient], id: Str, person: Graduate) {
  for outsider in outsiders {
    expect outsider.send(Server.requests.thank(id, "Thank you.")) fails e and e.kind is :not_found
    expect outsider.send(Server.requests.set_kept_from(id, person.id, false)) fails e
      and e.kind is :not_found
  }
}

// Three people who know only each other. Every kind of call is made once, and a last request is
// left waiting for the friend.
fn set_up_chain(name: Str) -> (Graduate, Graduate, Graduate) {
  (asker, friend, adviser) = (admitted(name), admitted("friend-{name}"), admitted("adviser-{name}"))
  advises_in(adviser, [:finance, :law])
  acquaint([asker, friend, adviser])
  expect asker.client.send(Server.requests.distance(:law)) == 1
  asking = Server.requests.ask(:law, "{name}'s subject", "{name}'s details")

  both: List<Text> = [friend.id, adviser.id]
  expect asker.client.send(Server.requests.distance(:law, both)) is none
  _ = asker.client.send(Server.requests.ask(:design, "{name}'s boss", "{name}'s plans", both))

  answered = asker.client.send(asking)
  passes_on(friend, answered, adviser, "{name}'s note")
  adviser.client.send(Server.introductions.advise(answered, "{name}'s advice"))
  asker.client.send(Server.requests.thank(answered, "{name}'s thanks"))

  // This is in another field, or the last request would leave the friend out.
  declined = asker.client.send(Server.requests.ask(:finance, "{name}'s debts", "{name}'s worries"))
  friend.client.send(Server.introductions.decline(declined))
  asker.client.send(Server.requests.withdraw(declined))

  waiting = asker.client.send(asking)
  asker.client.send(Server.requests.look_again(waiting))
  for is_kept in [true, false] {
    asker.client.send(Server.requests.set_kept_from(waiting, adviser.id, is_kept))
  }

  (asker, friend, adviser)
}

// The weekly limit keeps the test from trying every field by itself.
fn ask_in_every_field(name: Str) {
  for i, fields in CareerField.all.chunks(5) {
    asker = admitted("asker{i}-{name}").client
    for field in fields {
      _ = asker.send(Server.requests.ask(field, "{name}'s subject", "{name}'s details"))
    }
  }
}

const only_for_members = """
  /_calls/* except /_calls/account/* /_calls/profiles/* /_calls/reset/* /_calls/session
  /_calls/sign_out
  """

// List what a lower role may use after `except`, so that a route that's added later is refused too.
const only_for_admins = """
  /_calls/people/* except /_calls/people/list /_calls/people/invite /_calls/people/withdraw
  /_calls/people/set_disabled /_calls/people/correct
  """

// This is called for each of two users, on one server. If the test can't make an export work, it
// prints a line to add here, and a release waits for that.
fn set_up_users(name: Str) -> Customer {
  ask_in_every_field(name)
  (newcomer, signed_out, admin) = (joined("new-{name}"), joined("old-{name}"), signed_in("admin"))
  expect signed_out.post("/_calls/sign_out", "").status() == 204
  ((clerk, _), leaver) = (invited("clerk-{name}", :staff), admitted("left-{name}", :arts))
  _ = ask_about_law(leaver)
  save_profile(newcomer, Profile { class_year: 2015, city: "{name} town" })
  (asker, friend, adviser) = set_up_chain(name)

  // The leaver has a request of the customer's to lose.
  acquaint([asker, leaver])
  _ = asker.client.send(Server.requests.ask(:arts, "{name}'s painting", "{name}'s doubts"))
  Customer {
    people: [friend.client, asker.client, adviser.client, copy newcomer],
    staff: [copy admin, copy clerk],  // They may see every user's data.
    staff_only: ["/_calls/people/*", "/_calls/admissions/*"],
    refused: [
      (signed_out, "/_calls/account/me"),
      (newcomer, only_for_members),
      (clerk, only_for_admins),
    ],
    leavers: [(leaver.client, admin.new_call(Server.people.set_disabled(leaver.id, true)))],
  }
}
