// Chains go round those who have no room.
import tasks
import test_tabs
import server/backend { fake_user }
import server/saved_state { fake_tx }
import server/scenarios { becomes_true, checkpoint, wait }
import ./circle
import ./introductions
import ./main { play }
import ./profiles
import ./request { Stage }
import ./requests
import ./state
import ./testing/casts { ann_bo_and_cy }
import ./testing/steps { ask_about_law, is_refused_another_look, passes_on, progress_of, statuses }
import ./testing/tables { a_asks, at, choose, network_of, set_limit }
import ./testing/users { Graduate, acquaint, admitted, advises_in, count_of, mail_to, sets_limit }

test "a request has no chain while its only adviser has no room" with scenarios {
  play(() => {
    (ann, bo, cy) = ann_bo_and_cy()
    sets_limit(cy, 1)
    bos = ask_about_law(bo)
    match each("answered", "declined", "withdrawn") {
      "answered" => cy.client.send(Server.introductions.advise(bos, "Never too late."))
      "declined" => cy.client.send(Server.introductions.decline(bos))
      else => bo.client.send(Server.requests.withdraw(bos))
    }

    wait(10s)
    since = checkpoint()
    expect count_of(cy) == 1 and ann.client.send(Server.requests.distance(:law)) is none
    id = ask_about_law(ann)
    expect progress_of(ann, id) is :stuck and is_refused_another_look(ann, id)
    expect mail_to("Bo", since).is_empty() and mail_to("Cy", since).is_empty()
    for other in [bo, cy] {
      expect other.client.send(Server.introductions.one(id)) fails e and e.kind is :not_found
    }

    sets_limit(cy, 2)
    ann.client.send(Server.requests.look_again(id))
    expect statuses(bo) == [:waiting]
  })
}

test "room isn't reserved, and running out of it isn't declining" with scenarios, test_tabs {
  play(() => {
    (ann, bo, cy) = ann_bo_and_cy()
    (di, ed, flo) = (admitted("Di"), admitted("Ed"), admitted("Flo", :law))
    acquaint([di, cy])
    acquaint([bo, ed, flo])
    sets_limit(cy, 1)
    id = ask_about_law(ann)
    tab = bo.client.open_tab("/introductions/{id}")
    expect tab.is_visible("Will you pass this on to Cy?")

    _ = ask_about_law(di)
    expect passes_on(bo, id, cy) fails e
      and e.message.contains("next person in the chain has changed")
    expect becomes_true(3s, () => tab.is_visible("Will you pass this on to Ed?"))
    tab.close()
    passes_on(bo, id, ed, "From Bo")
    expect not ann.client.send(Server.requests.one(id)).is_rerouted
    ed.client.send(Server.introductions.decline(id))
    expect progress_of(ann, id) is :stuck

    sets_limit(cy, 2)
    wait(24h + 1m)
    expect cy.client.send(Server.introductions.one(id)).notes.map(it => it.text) == ["From Bo"]
    expect statuses(bo) == [:passed_on] and statuses(cy) == [:waiting, :waiting]
  })
}

test "someone who has no room is still gone through if they've agreed, and can still ask"
    with scenarios {
  play(() => {
    (ann, bo, cy) = ann_bo_and_cy()
    advises_in(cy, [:finance, :law])
    flo = admitted("Flo", :law)
    acquaint([bo, flo])
    sets_limit(bo, 1)
    id = ask_about_law(ann)
    passes_on(bo, id, cy)
    cy.client.send(Server.introductions.decline(id))
    expect statuses(flo) == [:waiting] and count_of(bo) == 1

    in_finance = Server.requests.ask(:finance, "Debts", "How?")
    expect progress_of(ann, ann.client.send(in_finance)) is :stuck
    _ = bo.client.send(in_finance)
    expect statuses(cy) == [:waiting, :declined]
  })
}

test "of two requests at once, just one takes someone's last place" with scenarios {
  set_time_limit(120s)
  play(() => {
    (_, bo, cy) = ann_bo_and_cy()
    askers = [bo, admitted("Di")]
    acquaint([askers[1], cy])
    sets_limit(cy, 1)
    ids = simulate(only: [], () => tasks.map_index(2, i => ask_about_law(askers[i])))
    progress = [0, 1].map(i => progress_of(askers[i], ids[i]))
    expect progress.has(:traveling(1)) and progress.has(:stuck) and statuses(cy) == [:waiting]
  })
}

test "lowering a limit takes away no request" with scenarios {
  play(() => {
    (_, bo, cy) = ann_bo_and_cy()
    id = ask_about_law(bo)
    sets_limit(cy, 0)
    wait(144h)
    cy.client.send(Server.introductions.advise(id, "Never too late."))
    expect progress_of(bo, id) is :answered(_)
  })
}

// Has this many requests reach someone, from a friend who then leaves their circle.
fn raise_count(graduate: Graduate, count: Int, name: Str) {
  friend = admitted(name)
  acquaint([friend, graduate])
  for _ in 0..count {
    friend.client.send(Server.requests.withdraw(ask_about_law(friend)))
  }

  friend.client.send(Server.circle.set_known(graduate.id, false))
  expect count_of(graduate) == count
}

test "length comes first, then the lowest sum of counts, and then the older accounts"
    with scenarios {
  (bos_count, knows_flo, expected) = each((2, false, "Di"), (1, false, "Bo"), (1, true, "Flo"))
  play(() => {
    (ann, bo, _) = ann_bo_and_cy()
    (di, jo, flo) = (admitted("Di"), admitted("Jo", :law), admitted("Flo", :law))
    raise_count(bo, bos_count, "Gus")
    raise_count(jo, 1, "Hal")
    raise_count(flo, 4, "Ivy")
    acquaint([ann, di, jo])
    if knows_flo { acquaint([ann, flo]) }

    _ = ask_about_law(ann)
    for (name, friend) in [("Bo", bo), ("Di", di), ("Flo", flo)] {
      expect statuses(friend).has(:waiting) == (name == expected)
    }
  })
}

// ## The end of the 30 days
// These call the exports directly, so that each call has an exact time.

// C's limit is 1, and a request of B's reached them at noon on 1 March.
fn full_in_march(pairs: Str, advisers: Str) -> state.State {
  var db = network_of(pairs, advisers), tx = fake_tx("b", at("03-01T12:00"))
  set_limit(edit db, "c", 1)
  id = requests.ask(edit db, edit tx, :law, "Law", "How?")
  choose(edit db, id, "c", :help, at("03-03T12:00"))
  db
}

test "room comes back exactly 30 days after a request reached someone" {
  var db = full_in_march("ab bc", "c")
  id = a_asks(edit db, "03-10T09:00")
  (when, has_room) = each(("03-31T11:59", false), ("03-31T12:00", true))
  expect profiles.load(fake_user("c"), db, at(when))
    == profiles.Load { count: if has_room { 0 } else { 1 }, has_room }
  expect (requests.distance(fake_user("a"), db, at(when), :law) is not none) == has_room

  var tx = fake_tx("a", at(when))
  _ = requests.look_again(edit db, edit tx, id) catch _ {}
  expect db.requests.get(id)?.stage == if has_room { Stage.held("b") } else { Stage.stuck }
}

test "who is next depends on who has room now, and not when the holder got the request" {
  var db = full_in_march("ab bc bd", "c d")
  id = a_asks(edit db, "03-30T09:00")
  set_limit(edit db, "d", 0)
  (when, expected) = each(("03-31T11:59", none), ("03-31T12:00", some("c")))
  expect introductions.one(fake_user("b"), db, at(when), id).next?.card.id == expected
}
