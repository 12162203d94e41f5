import tasks
import test_tabs { css }
import server/backend { fake_user }
import server/saved_state { fake_tx }
import server/scenarios { checkpoint, kill, start, wait }
import ./circle
import ./introductions
import ./main { play }
import ./moving_on
import ./people
import ./profiles
import ./request { Stage }
import ./requests
import ./state { State }
import ./testing/casts { ann_bo_and_cy }
import ./testing/pages { about_list, too_late }
import ./testing/steps { ask_about_law, is_refused_another_look, statuses }
import ./testing/tables { a_asks, at, choose, network_of, set_limit }
import ./testing/users { acquaint, admitted, back_again, mail_to, sets_limit, signed_in }

// A scene starts just after 9:00 on 1 March.
fn wait_until(when: Str) { wait(Duration.from_ms(at(when).ms() - checkpoint().at)) }

test "a request goes out at the first look after room comes back, even across a restart"
    with scenarios {
  set_time_limit(120s)
  play(() => {
    (ann, bo, cy) = ann_bo_and_cy()
    sets_limit(cy, 1)
    wait_until("03-01T12:00")
    cy.client.send(Server.introductions.advise(ask_about_law(bo), "Never too late."))
    wait_until("03-10T09:00")
    since = checkpoint()
    id = ask_about_law(ann)
    wait_until("03-20T15:00")
    kill()
    start([])

    wait_until("03-31T11:59")
    expect is_refused_another_look(back_again(ann, "Ann"), id)
    wait_until("04-01T08:59")
    expect ["Ann", "Bo", "Cy"].all(name => mail_to(name, since).is_empty())
    expect statuses(back_again(bo, "Bo")).is_empty()
    wait(1m)
    expect statuses(back_again(bo, "Bo")) == [:waiting]
    expect mail_to("Bo", since)
      == ["A request for advice is waiting for you. https://app.example/introductions/{id}"]
  })
}

test "the last look is after exactly 30 days, unless the request is withdrawn" with scenarios {
  set_time_limit(120s)
  is_withdrawn = each(false, true)
  play(() => {
    (ann, bo, cy) = ann_bo_and_cy()
    sets_limit(cy, 0)
    id = ask_about_law(ann)
    if is_withdrawn { ann.client.send(Server.requests.withdraw(id)) }
    wait_until("03-31T08:00")
    sets_limit(cy, 5)
    wait_until("03-31T08:59")
    expect statuses(bo).is_empty()
    wait(2m)
    expect statuses(back_again(bo, "Bo")).size == if is_withdrawn { 0 } else { 1 }
  })
}

const still_looking = "The app is still looking. It tries once a day for 30 days, and sends your request on if it finds a chain."

test "after the last look, the page says so, and Look again still works" with scenarios, test_tabs {
  set_time_limit(120s)
  play(() => {
    (ann, bo, cy) = ann_bo_and_cy()
    sets_limit(cy, 0)
    since = checkpoint()
    id = ask_about_law(ann)
    wait_until("03-31T08:00")
    early = ann.client.open_tab("/requests/{id}")
    expect early.is_visible(still_looking)
    early.close()

    wait_until("03-31T10:00")
    sets_limit(back_again(cy, "Cy"), 5)
    wait_until("04-02T10:00")
    tab = signed_in("Ann").open_tab("/requests/{id}")
    expect tab.is_visible("The app has stopped looking, but you can look again at any time.")
    expect tab.screen().contains("People may only be busy")
    expect mail_to("Ann", since).all(mail => not mail.contains(id))
    tab.click("Look again")
    expect statuses(back_again(bo, "Bo")) == [:waiting]
  })
}

test "the page has the same words, whatever left a request with no chain"
    with scenarios, test_tabs {
  play(() => {
    (ann, bo, cy) = ann_bo_and_cy()
    cause = each("no room", "no link", "a refusal")
    if cause == "no room" { sets_limit(cy, 0) }
    if cause == "no link" { cy.client.send(Server.circle.set_known(bo.id, false)) }
    id = ask_about_law(ann)
    if cause == "a refusal" { bo.client.send(Server.introductions.decline(id)) }
    expect ann.client.open_tab("/requests/{id}").texts(css(".card p")) == [
      "No chain of confirmed acquaintances can take this to a willing adviser just now. People may only be busy, and more chains open as you add people you know. Nobody who has seen it will be asked again.",
      still_looking,
      about_list,
      "Nobody is on the list.",
      too_late,
    ]
  })
}

test "no look sends the request of someone who is disabled, until they're enabled" with scenarios {
  play(() => {
    ((ann, bo, cy), admin) = (ann_bo_and_cy(), signed_in("admin"))
    sets_limit(cy, 0)
    _ = ask_about_law(ann)
    sets_limit(cy, 5)
    for (is_disabled, reached) in [(true, 0), (false, 1)] {
      admin.send(Server.people.set_disabled(ann.id, is_disabled))
      wait(24h + 1m)
      expect statuses(bo).size == reached
    }
  })
}

test "of two looks and a new request at once, just one takes someone's last place" with scenarios {
  set_time_limit(120s)
  play(() => {
    (cy, askers) = (admitted("Cy", :law), ["Ann", "Bo", "Di"].map(name => admitted(name)))
    for asker in askers { acquaint([asker, cy]) }
    sets_limit(cy, 0)
    wait_until("03-01T10:00")
    for asker in askers[..2] { _ = ask_about_law(asker) }
    sets_limit(cy, 1)
    wait_until("03-02T10:00")
    _ = simulate(only: [], () => tasks.all(() => ask_about_law(askers[2]), () => wait(5s)))
    expect statuses(cy) == [:waiting]
  })
}

// ## The times of the looks
// These call the step directly, so that each call has an exact time.

// Runs the step, and gives the time at which the store would next run it.
fn look_at(edit db: State, id: Str, when: Str) -> Moment? {
  var tx = fake_tx("", at(when))
  moving_on.keep_looking(edit db, edit tx, id)
  next_due(db)
}

fn next_due(db: State) -> Moment? {
  due = try db.requests.all_by(it => it.next_look.index).values().first()
  due.next_look.map(look => look.time())
}

test "looks keep their times if one is late, early or missed, or if Look again is refused" {
  var db = network_of("ab", ""), tx = fake_tx("a", at("03-02T15:00"))
  id = a_asks(edit db, "03-01T09:00")
  expect look_at(edit db, id, "03-02T08:59") == at("03-02T09:00")
  expect look_at(edit db, id, "03-02T09:00") == at("03-03T09:00")
  expect requests.look_again(edit db, edit tx, id) fails _
  expect next_due(db) == at("03-03T09:00")
  expect look_at(edit db, id, "03-03T17:00") == at("03-04T09:00")
  expect look_at(edit db, id, "03-30T09:00") == at("03-31T09:00")
  expect look_at(edit db, id, "03-31T09:00") is none
}

test "a look that was due while the server was down is made, even after the 30 days" {
  var db = network_of("ab", "b")
  set_limit(edit db, "b", 0)
  id = a_asks(edit db, "03-01T09:00")
  set_limit(edit db, "b", 1)
  _ = look_at(edit db, id, "04-05T12:00")
  expect db.requests.get(id)?.stage == Stage.held("b")
}

test "a request that loses its chain again gets a new 30 days" {
  var db = network_of("ab bc", "c")
  set_limit(edit db, "c", 0)
  id = a_asks(edit db, "03-01T09:00")
  set_limit(edit db, "c", 1)
  expect look_at(edit db, id, "03-20T09:00") is none

  set_limit(edit db, "c", 0)
  choose(edit db, id, "b", each(:help, :decline, :stay_silent), at("03-27T10:30"))
  expect next_due(db) == at("03-28T10:30")
  expect look_at(edit db, id, "04-25T10:30") == at("04-26T10:30")
  expect look_at(edit db, id, "04-26T10:30") is none
}

test "what was saved before limits and looks counts, and waits for Look again" {
  var db = network_of("bc dc", "c"), tx = fake_tx("a", at("03-08T09:00"))
  id = a_asks(edit db, "03-01T09:00")

  // The last release saved no looks, and let any number of requests reach someone.
  _ = db.requests.update(id, it => { it.next_look = none })
  set_limit(edit db, "c", 50)
  var last = ""
  for i, asker in ["b", "b", "b", "d", "d", "d"] {
    var askers = fake_tx(asker, at("03-0{i + 2}T09:00"))
    last = requests.ask(edit db, edit askers, :law, "Law", "How?")
    if i < 5 { requests.withdraw(edit db, edit askers, last) }
  }

  set_limit(edit db, "c", 5)
  for link in [("a", "b"), ("b", "a")] { db.knows.put(link, true) }
  expect profiles.load(fake_user("c"), db, tx.now) == profiles.Load { count: 6, has_room: false }
  choose(edit db, last, "c", :help, tx.now)
  expect requests.look_again(edit db, edit tx, id) fails _

  set_limit(edit db, "c", 10)
  expect look_at(edit db, id, "03-10T09:00") is none
  waiting = requests.one(fake_user("a"), db, id)
  expect waiting.progress is :stuck and not waiting.is_looking
  tx = fake_tx("a", at("03-10T09:00"))
  requests.look_again(edit db, edit tx, id)
  expect db.requests.get(id)?.stage == Stage.held("b")
}
