import calls
import test_tabs { BrowserTab, css }
import server/backend { fake_user }
import server/saved_state { fake_tx }
import server/scenarios { becomes_true, checkpoint, wait }
import ./introductions
import ./main { play }
import ./person { Profile }
import ./request { Stage }
import ./requests
import ./testing/casts { ann_bo_and_cy }
import ./testing/pages { filled_form }
import ./testing/steps {
  ask_about_law, ask_and_be_declined, is_refused_another_look, latest_request, passes_on,
  progress_of, statuses,
}
import ./testing/tables { a_asks, at, choose, network_of }
import ./testing/users { acquaint, admitted, advises_in, back_again, mail_to, save_profile }

test "someone who declined isn't reached by the asker's next request in that field" with scenarios {
  play(() => {
    (ann, bo, cy) = ann_bo_and_cy()
    _ = ask_and_be_declined(ann, bo, cy)
    ann.client.send(Server.requests.withdraw(latest_request(ann)))
    wait(10s)

    expect ann.client.send(Server.requests.distance(:law)) is none
    since = checkpoint()
    id = ann.client.send(Server.requests.ask(:law, "The bar", "In other words"))
    expect progress_of(ann, id) is :stuck and is_refused_another_look(ann, id)
    expect statuses(bo) == [:passed_on] and statuses(cy) == [:declined]
    expect mail_to("Bo", since).is_empty() and mail_to("Cy", since).is_empty()
    for other in [bo, cy] {
      expect other.client.send(Server.introductions.one(id)) fails e and e.kind is :not_found
    }
  })
}

test "a refusal doesn't cover another field, or another asker" with scenarios {
  play(() => {
    (ann, bo, cy) = ann_bo_and_cy()
    advises_in(cy, [:finance, :law])
    _ = ask_and_be_declined(ann, bo, cy)
    ann.client.send(Server.requests.withdraw(latest_request(ann)))
    passes_on(bo, ann.client.send(Server.requests.ask(:finance, "Debts", "How?")), cy)
    _ = ask_about_law(bo)
    expect statuses(cy) == [:waiting, :waiting, :declined]
  })
}

test "a new request goes round a helper who declined, without a word of it"
    with scenarios, test_tabs {
  play(() => {
    (ann, bo, _) = ann_bo_and_cy()
    di = admitted("Di")
    acquaint([ann, di, admitted("Ed"), admitted("Flo", :law)])
    first = ask_about_law(ann)
    bo.client.send(Server.introductions.decline(first))
    ann.client.send(Server.requests.withdraw(first))

    expect ann.client.send(Server.requests.distance(:law)) == 2
    id = ask_about_law(ann)
    expect statuses(di) == [:waiting, :withdrawn] and progress_of(ann, id) == :traveling(3)
    tab = ann.client.open_tab("/requests/{id}")
    expect tab.texts(css("p[role=status]"))
      == ["Each person has a week to decide, and you'll see their name if they say yes."]
    tab.close()

    // Bo stays out whichever way it moves on.
    if each(true, false) { di.client.send(Server.introductions.decline(id)) } else { wait(169h) }
    expect progress_of(ann, id) is :stuck and statuses(bo) == [:declined]
  })
}

test "someone who let their week run out is asked about the next request" with scenarios {
  play(() => {
    (ann, bo, _) = ann_bo_and_cy()
    first = ask_about_law(ann)
    wait(169h)
    ann.client.send(Server.requests.withdraw(first))
    _ = ask_about_law(ann)
    expect statuses(bo) == [:waiting, :withdrawn]
  })
}

// ## The form for asking

const no_chain = "No chain leads to an adviser in this field yet."

fn forecast_on(tab: BrowserTab) -> Text { tab.texts(css(".forecast")).join("") }

test "the form gives everyone the rule, and its forecast follows it" with scenarios, test_tabs {
  play(() => {
    (ann, bo, cy) = ann_bo_and_cy()
    advises_in(cy, [:finance, :law])
    _ = ask_and_be_declined(ann, bo, cy)
    ann.client.send(Server.requests.withdraw(latest_request(ann)))
    (anns, bos) = (filled_form(ann), filled_form(bo))
    for tab in [anns, bos] {
      expect tab.is_visible(
        "Anyone who declined a request of yours in the same field is left out of this one, if that request reached them less than 30 days ago."
      )
    }

    expect forecast_on(anns).starts_with(no_chain)
    expect forecast_on(bos) == "Someone in your own circle advises in this field."
    anns.type("Field", "Finance")
    expect forecast_on(anns) == "The nearest adviser is 1 introduction away."
    for tab in [anns, bos] { tab.close() }

    wait(719h)
    expect ann.client.send(Server.requests.distance(:law)) is none
    wait(1h)  // Her session ends too.
    expect forecast_on(filled_form(back_again(ann, "Ann")))
      == "The nearest adviser is 1 introduction away."
  })
}

test "an open form keeps up with the network, even after an outage" with scenarios, test_tabs {
  play(() => {
    (ann, _, cy) = ann_bo_and_cy()
    tab = filled_form(ann)
    expect forecast_on(tab) == "The nearest adviser is 1 introduction away."
    acquaint([ann, cy])
    expect becomes_true(
      2s,
      () => forecast_on(tab) == "Someone in your own circle advises in this field.",
    )

    if each(false, true) {
      tab.set_network(:offline)
      wait(2m)
      tab.set_network(:ok)
    }

    save_profile(cy.client, Profile { class_year: 2015 })
    expect becomes_true(31s, () => forecast_on(tab).starts_with(no_chain))
  })
}

// ## The end of the 30 days
// These call the exports directly, so that each call has an exact time.

fn a_withdraws(edit db: State, id: Text, when: Str) {
  var tx = fake_tx("a", at(when))
  requests.withdraw(edit db, edit tx, id)
}

// A's request reaches C at noon on 1 March, and C declines it on 3 March.
fn declined_in_march() -> State {
  var db = network_of("ab bc", "c")
  id = a_asks(edit db, "02-27T12:00")
  choose(edit db, id, "b", :help, at("03-01T12:00"))
  choose(edit db, id, "c", :decline, at("03-03T12:00"))
  a_withdraws(edit db, id, "03-03T13:00")
  db
}

test "someone is left out until 30 days after the request that they declined reached them" {
  var db = declined_in_march()
  (when, expected) = each(("03-31T11:59", Stage.stuck), ("03-31T12:00", Stage.held("b")))
  forecast = requests.distance(fake_user("a"), db, at(when), :law)
  id = a_asks(edit db, when)
  expect (forecast is none) == (expected is :stuck)
  expect db.requests.get(id)?.stage == expected
}

test "they're left out for a request's whole life, which doesn't start another 30 days" {
  var db = declined_in_march(), tx = fake_tx("a", at("04-02T12:00"))
  early = a_asks(edit db, "03-31T11:59")
  expect requests.look_again(edit db, edit tx, early) fails calls.CallError(e)
    and e.message == "There's still no chain to a willing adviser."

  a_withdraws(edit db, early, "04-02T12:00")
  id = a_asks(edit db, "04-02T12:00")
  choose(edit db, id, "b", :help, at("04-02T13:00"))
  expect db.requests.get(id)?.stage == Stage.held("c")
}
