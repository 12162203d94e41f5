import test_tabs { BrowserTab, css }
import server/scenarios { anonymous, becomes_true, kill, start, wait }
import ./introductions
import ./main { play }
import ./people
import ./testing/casts { ForkAtAnn, ForkAtBo, fork_at_ann, fork_at_bo }
import ./testing/pages { chain_on }
import ./testing/steps {
  ask_about_law, asks_without, latest_request, passes_on, progress_of, statuses,
}
import ./testing/users { Graduate, acquaint, admitted, joined, signed_in }

with scenarios

test "a request that has no chain can be sent once there is one" {
  play(() => {
    (ann, bo, cy) = (admitted("ann"), admitted("bo"), admitted("cy", :law))
    id = ask_about_law(ann)
    expect progress_of(ann, id) is :stuck
      and ann.client.send(Server.requests.distance(:law)) is none
    expect ann.client.send(Server.requests.look_again(id)) fails e
      and e.message == "There's still no chain to a willing adviser."

    acquaint([ann, bo, cy])
    expect ann.client.send(Server.requests.distance(:law)) == 1

    // The second call mustn't take the request away from Bo.
    for _ in 0..2 { ann.client.send(Server.requests.look_again(id)) }
    expect progress_of(ann, id) == :traveling(2)

    ann.client.send(Server.requests.withdraw(id))
    expect ann.client.send(Server.requests.look_again(id)) fails e
      and e.message == "This request is closed."
  })
}

test "a member has one open request in a field, and makes five in a week" {
  play(() => {
    ann = admitted("ann")
    for _ in 0..5 {
      id = ask_about_law(ann)
      expect ask_about_law(ann) fails e and e.message.contains("already have an open request")
      ann.client.send(Server.requests.withdraw(id))
    }

    wait(167h)
    expect ask_about_law(ann) fails e and e.message.contains("5 requests in the last week")
    wait(1h)
    _ = ask_about_law(ann)
  })
}

test "only a member can ask, and only they can open or change their request" {
  play(() => {
    (id, bo) = (ask_about_law(admitted("ann")), admitted("bo").client)
    asking = Server.requests.ask(:law, "Hello", "Hello")
    expect anonymous().send(asking) fails e and e.kind is :signed_out
    expect joined("cy").send(asking) fails e and e.kind is :forbidden
    expect signed_in("admin").send(Server.requests.one(id)) fails e and e.kind is :forbidden
    expect bo.send(Server.requests.mine()).is_empty()
    expect bo.send(Server.requests.one(id)) fails e and e.kind is :not_found
    expect bo.send(Server.requests.look_again(id)) fails e and e.kind is :not_found
    expect bo.send(Server.requests.withdraw(id)) fails e and e.kind is :not_found
  })
}

test "a request is made once, even if it's sent again after the server is killed" {
  play(() => {
    ann = admitted("ann")
    same_call = Graduate { ..ann, client: ann.client.with_header("idempotency-key", "k1") }
    id = ask_about_law(same_call)
    kill()
    start([])
    expect ask_about_law(same_call) == id and ann.client.send(Server.requests.mine()).size == 1
  })
}

// ## The asker's pages

fn comes_to_show(tab: BrowserTab, chain: Str) -> Bool {
  becomes_true(15s, () => chain_on(tab) == chain)
}

test "an asker watches their request go round a refusal, and reads the answer" with test_tabs {
  play(() => {
    ForkAtBo { ann, bo, cy, di, flo } = fork_at_bo()
    tab = ann.client.open_tab("/")
    tab.click("Ask for advice")
    tab.type("Field", "Design")
    expect tab.has_text(css(".forecast"), "No chain leads to an adviser")
    tab.type("Field", "Law")
    expect tab.texts(css(".forecast")) == ["The nearest adviser is 1 introduction away."]
    tab.type("Your question in a line", "Law at forty?")
    tab.type("The details", "Is it too late?")
    tab.click("Send request")
    expect chain_on(tab) == "You asked, Someone has it now, An adviser to come"

    id = latest_request(ann)
    passes_on(bo, id, cy)
    expect comes_to_show(tab, "You asked, Bo passed it on, An adviser has it now")
    expect not tab.screen().contains("An earlier chain")
    cy.client.send(Server.introductions.decline(id))
    expect comes_to_show(tab, "You asked, Bo passed it on, Someone has it now, An adviser to come")
    expect tab.screen().contains("An earlier chain didn't work out")
    passes_on(di, id, flo)
    flo.client.send(Server.introductions.advise(id, "Never too late."))
    expect comes_to_show(tab, "You asked, Bo passed it on, Di passed it on, Flo answered")
    expect tab.texts(css(".prose")) == ["Is it too late?", "Never too late."]
  })
}

test "a blank subject and a long one are each refused in their own words" with test_tabs {
  play(() => {
    ann = admitted("Ann").client
    tab = ann.open_tab("/ask")
    tab.type("Field", "Law")
    tab.type("The details", "Is it too late?")
    for (subject, refusal) in [
      (" ".repeat(3), "Enter your question."),
      ("?".repeat(121), "Sum it up in 120 characters or fewer."),
    ] {
      tab.type("Your question in a line", subject)
      tab.click("Send request")
      expect tab.is_visible(refusal) and ann.send(Server.requests.mine()).is_empty()
    }
  })
}

test "a request was asked just now until it's a minute old" with test_tabs {
  play(() => {
    ann = admitted("Ann")
    id = ask_about_law(ann)
    wait(each(0s, 25s))
    tab = ann.client.open_tab("/requests/{id}")
    var seen = Set<Text>()
    for _ in 0..75 {
      seen.add(tab.texts(css("hgroup p")).join(""))
      wait(1s)
    }

    expect seen.keys() == ["Law · You asked just now", "Law · You asked 1 minute ago"]
  })
}

test "an asker is told that no chain is left, looks again, and withdraws" with test_tabs {
  play(() => {
    ForkAtBo { ann, bo, flo, .. } = fork_at_bo()
    bo.client.send(Server.introductions.decline(ask_about_law(ann)))
    tab = ann.client.open_tab("/")
    expect tab.texts(css(".tile .badge")) == ["No chain left"]
    tab.click(css("a.tile"))
    tab.click("Look again")
    expect tab.is_visible("There's still no chain to a willing adviser.")

    acquaint([ann, flo])
    tab.click("Look again")
    expect chain_on(tab) == "You asked, An adviser has it now"
    tab.click("Withdraw")
    tab.click("Withdraw it")
    tab.click("Home")
    expect tab.texts(css(".tile .badge")) == ["Withdrawn"] and statuses(flo) == [:withdrawn]
  })
}

test "thanks go once, to the chain that led to the advice" with test_tabs {
  play(() => {
    ForkAtBo { ann, bo, cy, di, flo } = fork_at_bo()
    id = ask_about_law(ann)
    thanking = Server.requests.thank(id, "Thanks.")
    expect ann.client.send(thanking) fails e and e.message == "This request hasn't been answered."
    passes_on(bo, id, cy, "From Bo")
    cy.client.send(Server.introductions.decline(id))
    passes_on(di, id, flo, "From Di")
    flo.client.send(Server.introductions.advise(id, "From Flo"))
    expect bo.client.send(thanking) fails e and e.kind is :not_found

    tab = ann.client.open_tab("/requests/{id}")
    tab.type("Say thank you", "From Ann")
    tab.click("Send thanks")
    expect tab.texts(css(".prose"))[1..].join(", ") == "From Flo, From Ann"
    expect ann.client.send(thanking) fails e and e.message == "You've already sent your thanks."
    for (reader, expected) in [
      (bo, "From Bo, From Ann"),
      (cy, "From Bo"),
      (di, "From Bo, From Di, From Ann"),
      (flo, "From Bo, From Di, From Flo, From Ann"),
    ] {
      expect reader.client.open_tab("/introductions/{id}").texts(css(".prose"))[1..].join(", ")
        == expected
    }
  })
}

// ## Who passed it on

fn helpers_on(tab: BrowserTab) -> List<Text> {
  tab.reload()
  tab.texts(css(".passed-on strong"))
}

test "an asker is shown everyone who passed a request on, after their chains have ended"
    with test_tabs {
  set_time_limit(120s)
  play(() => {
    ForkAtAnn { ann, bo, cy, di, ed, .. } = fork_at_ann()
    (id, is_silent) = (ask_about_law(ann), each(false, true))
    for (helper, refuser, names, chain) in [
      (bo, cy, "Bo", "You asked, Someone has it now, Someone to come, An adviser to come"),
      (di, ed, "Bo, Di", ""),
    ] {
      passes_on(helper, id, refuser)
      if is_silent {
        wait(168h + 1m)
      } else {
        refuser.client.send(Server.introductions.decline(id))
      }

      tab = ann.client.open_tab("/requests/{id}")
      expect helpers_on(tab).join(", ") == names and chain_on(tab) == chain
      expect not tab.screen().contains("Cy") and not tab.screen().contains("Ed")
      tab.close()
      dis = di.client.open_tab("/introductions/{id}")
      expect dis.screen().contains("Is it too late?") and not dis.screen().contains("Bo")
      dis.close()
    }

    kill()
    start([])
    tab = ann.client.open_tab("/requests/{id}")
    expect tab.is_visible("No chain is left")
    ann.client.send(Server.requests.withdraw(id))
    expect helpers_on(tab) == ["Bo", "Di"] and tab.screen().contains("You withdrew this request")
  })
}

// Di agrees before Bo, though his name and his account both come before hers.
test "an answered request names its helpers in the order that they agreed, even a disabled one"
    with test_tabs {
  play(() => {
    ForkAtAnn { ann, bo, cy, di, ed, .. } = fork_at_ann()
    id = asks_without(ann, [bo])
    passes_on(di, id, ed)
    ann.client.send(Server.requests.set_kept_from(id, bo.id, false))
    ed.client.send(Server.introductions.decline(id))
    passes_on(bo, id, cy)
    cy.client.send(Server.introductions.advise(id, "Leave."))
    signed_in("admin").send(Server.people.set_disabled(di.id, true))
    kill()
    start([])
    tab = ann.client.open_tab("/requests/{id}")
    expect helpers_on(tab) == ["Di", "Bo"]
    expect chain_on(tab) == "You asked, Bo passed it on, Cy answered"
  })
}
